// How amounts are read, in the roll and in the options.
import sim
import server/scenarios { CommandResult, run_command }
import ../building
import ../main { expect_golden, refusal, with_tool }

pub const thousands_advice =
  "has to be written without a thousands separator, and with at most two decimals"

// Every place where an amount can be written, with the exit code for a bad one.
table Place      | exit_code: u8 {
  rent           | 1
  market_rent    | 1
  refit          | 1
  renewal_refit  | 1
  empty_cost     | 1
  extension_cost | 1
  costs          | 2
  budget         | 2
}

// Each amount but the budget shows in this ledger, since one tenant extends and renews, and the
// other is replaced.
fn ledger_with(place: Place, amount: Str) -> CommandResult {
  columns = Place.all.filter(column => column is not :costs | :budget)
  names = columns.map(column => column.name).join(",")
  cells = columns.map(column => "\"{if column == place { amount } else { "1" }}\"").join(",")
  costs = if place == :costs { amount } else { "1" }
  budget = if place == :budget { " \"--budget={amount}\"" } else { "" }
  planned = if place == :budget { 0 } else { 1 }
  roll = """
    suite,tenant,area,expires,renewal_odds,empty_months,max_extension,planned_extension,{names}
    1,Acme,1,2027-02,100,1,1,{planned},{cells}
    2,Bolt,1,2027-02,0,1,,,{cells}
    """
  run_command("- --start 2027-01 --years 1 --ledger 0 \"--costs={costs}\"{budget}", input: roll)
}

type Thousands = Int where 1 <= it <= 999_999
type Ones = Int where 0 <= it <= 999

test "a point between thousands is refused, in the roll and in --costs" with scenarios {
  roll = "suite,tenant,area,rent,expires,renewal_odds,refit\n1,Alder,400,900,2027-06,50"
  with_tool(() => {
    expect run_command("- --start 2027-01 --years 1", input: "{roll},45.000\n")
      == refusal(1, "line 2: refit {thousands_advice}")
    expect run_command("- --start 2027-01 --years 1 --costs 260.000", input: "{roll},45000\n")
      == refusal(2, "--costs {thousands_advice} (see --help)")
  })
}

test "no thousands separator gets past, wherever the amount is" (thousands: Thousands, ones: Ones)
    with scenarios {
  grouped = (1000 * thousands + ones).with_commas()
  other = grouped.replace(",", sim.one_of([",", " ", "'", "_", "\u{a0}"]))
  with_points = grouped.replace(",", ".")
  with_tool(() => {
    for place in Place.all {
      for amount in [with_points, other, "{with_points},50", "{other}.50"] {
        result = ledger_with(place, amount)
        expect (result.exit_code, result.stdout) == (place.exit_code, "")
        expect result.stderr.contains("{place.name} {thousands_advice}") == (amount == with_points)
      }
    }
  })
}

test "an export with spare commas is read, unless something is written there" with scenarios {
  stray = """
    suite,tenant,area,rent,expires,renewal_odds,refit,,
    1,Alder,400,900,2027-06,50,45000,,
    2,Birch,400,900,2027-06,50,45,000,
    """
  with_tool(() => {
    expect_golden("spare-commas", "--years 1 --market flat --costs 260.00 --ledger 0")
    expect run_command("- --start 2027-01 --years 1", input: stray)
      == refusal(1, "line 3: column 8 has no name, so it has to be blank")
  })
}

test "only an amount with exactly three decimals is in doubt" (cents: building.Cents)
    with scenarios {
  usual = "{cents / 100}.{(cents % 100).zero_pad(2)}"
  with_tool(() => {
    for place in Place.all {
      result = ledger_with(place, usual)
      expect result.exit_code == 0
      expect ledger_with(place, "{usual}00") == result
      expect ledger_with(place, "{usual}0").exit_code == place.exit_code
    }
  })
}

test "every amount can be up to a billion, and no more" with scenarios {
  place = each(Place.all)
  with_tool(() => {
    expect ledger_with(place, "1000000000").exit_code == 0
    expect ledger_with(place, "1000000000.01").exit_code == place.exit_code
  })
}
