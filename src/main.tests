// These tests run the real main on a simulated machine.
import sim
import server/scenarios { CommandResult, run_command, start_command }

// Nothing here is left to chance: Acme is sure to leave, and the suite to be let a month later.
const certain_roll = """
  suite,tenant,area,rent,market_rent,expires,renewal_odds,refit,empty_months,empty_cost,free_months
  100,Acme,300,1000.25,1200,2027-03,0,5000,1,50,2
  200,Bolt,700,2000,,2040-01,50,0,,,
  """

fn with_tool(scene: fn()) {
  scenarios.run(main, autostart: false, files: [("roll.csv", certain_roll)], scene)
}

fn refusal(exit_code: u8, message: Str) -> CommandResult {
  CommandResult { exit_code, stderr: "outlook: {message}\n" }
}

test "a roll is read from a file or from standard input" with scenarios {
  with_tool(() => {
    from_file = run_command("roll.csv --start 2027-01 --futures 3")
    expect from_file.stdout.starts_with(
      "2 suites with a floor area of 1,000, of which 0% is vacant."
    )
    expect run_command("- --start 2027-01 --futures 3", input: certain_roll) == from_file
  })
}

test "a ledger has each month of one future" with scenarios {
  expected = """
    month,market,occupied,rent_free,vacant,rent,refits,costs,cash,running_cash,events
    2027-02,0,1000,0,0,3000.25,0.00,100.10,2900.15,2900.15,
    2027-03,0,1000,0,0,3000.25,0.00,100.10,2900.15,5800.30,suite 100 leaves at expiry
    2027-04,0,700,0,300,2000.00,5000.00,150.10,-3150.10,2650.20,suite 100 is let
    2027-05,0,1000,300,0,2000.00,0.00,100.10,1899.90,4550.10,
    2027-06,0,1000,300,0,2000.00,0.00,100.10,1899.90,6450.00,
    2027-07,0,1000,0,0,3200.00,0.00,100.10,3099.90,9549.90,
    """
  with_tool(() => {
    result =
      run_command("roll.csv --start 2027-02 --years 1 --market flat --costs 100.10 --ledger 3")
    expect result.stdout.lines().size == 13
    expect result.stdout.lines()[..7].join("\n") == expected
  })
}

test "--check adds a line to the same report" with scenarios {
  with_tool(() => {
    command = "roll.csv --start 2027-01 --years 2 --futures 17"
    line = "Checked: every month of every future matches a plain run, to the cent."
    expect run_command("{command} --check")
      == CommandResult { stdout: "{run_command(command).stdout}\n{line}\n" }
    expect run_command("{command} --check --ledger 1").exit_code == 2
  })
}

test "a bad roll exits with 1, and a bad command with 2" with scenarios {
  with_tool(() => {
    expect run_command("roll.csv --start 2027-04")
      == refusal(1, "line 2: expires is before the outlook starts, in 2027-04")
    expect run_command("x") == refusal(2, "\"x\": no such file or folder")
    expect run_command("roll.csv --costs=-1").exit_code == 2
    expect run_command("roll.csv --start 9999-01").exit_code == 2
    expect run_command("--help").stdout.contains("usage")
  })
}

test "a reader that goes away ends the tool with 141" with scenarios {
  with_tool(() => {
    process = start_command("roll.csv --start 2027-01 --futures 3")
    process.close_output()
    expect process.wait_for_exit(1m) == 141
  })
}

const thousands_advice =
  "has to be written without a thousands separator, and with at most two decimals"

test "a point between thousands is refused, in the roll and in --costs" with scenarios {
  roll = "suite,tenant,area,rent,expires,renewal_odds,refit\n1,Alder,400,900,2027-06,50"
  with_tool(() => {
    expect run_command("- --start 2027-01 --years 1", input: "{roll},45.000\n")
      == refusal(1, "line 2: refit {thousands_advice}")
    expect run_command("- --start 2027-01 --years 1 --costs 260.000", input: "{roll},45000\n")
      == refusal(2, "--costs {thousands_advice} (see --help)")
  })
}

// Every place where an amount can be written, with the exit code for a bad one.
table Place      | exit_code: u8 {
  rent           | 1
  market_rent    | 1
  refit          | 1
  renewal_refit  | 1
  empty_cost     | 1
  extension_cost | 1
  costs          | 2
  budget         | 2
}

// Each amount but the budget shows in this ledger, since one tenant extends and renews, and the
// other is replaced.
fn ledger_with(place: Place, amount: Str) -> CommandResult {
  columns = Place.all.filter(column => column is not :costs | :budget)
  names = columns.map(column => column.name).join(",")
  cells = columns.map(column => "\"{if column == place { amount } else { "1" }}\"").join(",")
  costs = if place == :costs { amount } else { "1" }
  budget = if place == :budget { " \"--budget={amount}\"" } else { "" }
  planned = if place == :budget { 0 } else { 1 }
  roll = """
    suite,tenant,area,expires,renewal_odds,empty_months,max_extension,planned_extension,{names}
    1,Acme,1,2027-02,100,1,1,{planned},{cells}
    2,Bolt,1,2027-02,0,1,,,{cells}
    """
  run_command("- --start 2027-01 --years 1 --ledger 0 \"--costs={costs}\"{budget}", input: roll)
}

type Thousands = Int where 1 <= it <= 999_999
type Ones = Int where 0 <= it <= 999

test "no thousands separator gets past, wherever the amount is" (thousands: Thousands, ones: Ones)
    with scenarios {
  grouped = (1000 * thousands + ones).with_commas()
  other = grouped.replace(",", sim.one_of([",", " ", "'", "_", "\u{a0}"]))
  with_points = grouped.replace(",", ".")
  with_tool(() => {
    for place in Place.all {
      for amount in [with_points, other, "{with_points},50", "{other}.50"] {
        result = ledger_with(place, amount)
        expect (result.exit_code, result.stdout) == (place.exit_code, "")
        expect result.stderr.contains("{place.name} {thousands_advice}") == (amount == with_points)
      }
    }
  })
}

test "only an amount with exactly three decimals is in doubt" (cents: building.Cents)
    with scenarios {
  usual = "{cents / 100}.{(cents % 100).zero_pad(2)}"
  with_tool(() => {
    for place in Place.all {
      result = ledger_with(place, usual)
      expect result.exit_code == 0
      expect ledger_with(place, "{usual}00") == result
      expect ledger_with(place, "{usual}0").exit_code == place.exit_code
    }
  })
}

test "every amount can be up to a billion, and no more" with scenarios {
  place = each(Place.all)
  with_tool(() => {
    expect ledger_with(place, "1000000000").exit_code == 0
    expect ledger_with(place, "1000000000.01").exit_code == place.exit_code
  })
}

// Each .csv there is a roll, and each .txt is what's printed for one of them.
const golden = embed "golden/"

fn golden_file(wanted: Str) -> Text {
  (_, bytes) = golden.first_where(((name, _)) => name == wanted) else panic("it's in golden/")
  bytes.utf8_lossy()
}

fn expect_output(roll: Str, options: Str, output: Str) {
  expect run_command("- --start 2027-01 {options}", input: golden_file("{roll}.csv"))
    == CommandResult { stdout: golden_file("{output}.txt") }
}

// This is for a roll with just one output, which has the same name.
fn expect_golden(name: Str, options: Str) { expect_output(name, options, name) }

test "a report ends with a warning for each way in which the suggested terms are worse"
    with scenarios {
  name = each("higher-vacancy", "worse-in-every-way", "same-as-printed")
  with_tool(() => expect_golden(name, "--years 10 --futures 500 --costs 30000"))
}

test "an export with spare commas is read, unless something is written there" with scenarios {
  stray = """
    suite,tenant,area,rent,expires,renewal_odds,refit,,
    1,Alder,400,900,2027-06,50,45000,,
    2,Birch,400,900,2027-06,50,45,000,
    """
  with_tool(() => {
    expect_golden("spare-commas", "--years 1 --market flat --costs 260.00 --ledger 0")
    expect run_command("- --start 2027-01 --years 1", input: stray)
      == refusal(1, "line 3: column 8 has no name, so it has to be blank")
  })
}

test "a ledger says who left and why, in a market that rises and falls" with scenarios {
  with_tool(() => expect_golden("every-event", "--years 1 --market rough --costs 1000 --ledger 0"))
}

const extension_header =
  "suite,tenant,area,rent,expires,renewal_odds,refit,max_extension,extension_cost,planned_extension"

test "a mistake in an extension is refused by line and column" with scenarios {
  too_long = """
    {extension_header}
    1,Alder,400,900,2027-06,50,45000,12,100,12
    2,Birch,400,900,2027-06,50,45000,12,100,13
    """
  ambiguous = "{extension_header}\n1,Alder,8000,24000,2027-06,50,360000,12,2.000,\n"
  with_tool(() => {
    expect run_command("- --start 2027-01 --years 1", input: too_long)
      == refusal(1, "line 3: planned_extension has to be from 0 to max_extension")
    expect run_command("- --start 2027-01 --years 1", input: ambiguous)
      == refusal(1, "line 2: extension_cost {thousands_advice}")
  })
}

test "a ledger follows the planned extensions" with scenarios {
  with_tool(
    () => expect_golden("planned-extensions", "--years 1 --market flat --costs 1000 --ledger 0")
  )
}

test "a budget brings suggested extensions, or says that none are better" with scenarios {
  (roll, options, output) = each(
    ("five-suites", "--years 10 --budget 100000", "ample-budget"),
    ("five-suites", "--years 10 --budget 56249.99 --check", "cent-short"),
    ("suggestions-copied", "--years 10 --budget 56250", "suggestions-copied"),
    ("extension-dropped", "--years 6 --budget 100000", "extension-dropped"),
  )
  with_tool(() => expect_output(roll, "--futures 500 --costs 30000 {options}", output))
}

test "the budget has to cover the planned extensions, which a ledger still follows" with scenarios {
  roll = "{extension_header}\n1,Alder,400,900,2027-06,50,45000,12,100,6\n"
  with_tool(() => {
    expect run_command(
      "- --start 2027-01 --years 1 --budget 599.99{each("", " --ledger 0")}",
      input: roll,
    ) == refusal(2, "--budget is less than the planned extensions' cost, 600.00 (see --help)")
    ledger = run_command("- --start 2027-01 --years 1 --ledger 0", input: roll)
    expect ledger.stdout.contains("suite 1 extends to 2027-12")
    expect run_command("- --start 2027-01 --years 1 --ledger 0 --budget 600", input: roll) == ledger
  })
}

test "without a budget, planned extensions stand and have no section" with scenarios {
  roll = """
    {extension_header},min_term,max_term
    1,Alder,400,900,2027-06,50,45000,24,100,6,36,84
    2,Birch,400,900,2027-12,50,45000,24,100,,,
    """
  with_tool(() => {
    report = run_command("- --start 2027-01 --years 1 --futures 3", input: roll).stdout
    expect report.contains("1      Alder   2027-12  36-84")
    expect report.contains("SUGGESTED TERMS WOULD") and not report.contains("EXTENSIONS")
  })
}

test "--whole-years suggests whole years, and compares them with the plan as it was written"
    with scenarios {
  (roll, options, output) = each(
    ("three-suites", "", "any-months"),
    ("three-suites", " --whole-years", "whole-years"),
    ("nearest-years", " --whole-years", "nearest-years"),
    ("no-better-years", " --whole-years", "no-better-years"),
    ("years-after-extensions", " --budget 40000 --check --whole-years", "years-after-extensions"),
  )
  with_tool(() => expect_output(roll, "--years 10 --futures 500 --costs 30000{options}", output))
}

test "--whole-years is in the help, and changes nothing in a ledger" with scenarios {
  with_tool(() => {
    expect run_command("--help").stdout.contains("--whole-years ")
    expect_golden(
      "planned-months",
      "--years 1 --market flat --ledger 0{each("", " --whole-years")}",
    )
  })
}

test "a tenant's suites that expire together share their luck" with scenarios {
  (name, options) = each(
    ("ten-suites", "--costs 150000"),
    ("shared-luck", "--years 1 --market flat --ledger 3"),
    ("one-suite-extended", "--years 10 --futures 500 --costs 30000 --budget 30000 --check"),
  )
  with_tool(() => expect_golden(name, options))
}

test "a break that's mistyped into the past is mentioned" with scenarios {
  with_tool(() => expect_golden("past-break", "--futures 500 --costs 15000"))
}

test "a report without costs says so, ahead of any breaks" with scenarios {
  with_tool(() => expect_golden("no-costs", "--years 5 --futures 500{each(" --costs 0", "")}"))
}

test "--whole-years says who is left on odd months, and why" with scenarios {
  (name, options) = each(
    ("odd-months", " --costs 30000"),
    ("odd-months-after-table", ""),
    ("odd-months-after-extensions", " --costs 30000 --budget 1200"),
  )
  with_tool(() => expect_golden(name, "--years 10 --futures 500 --whole-years{options}"))
}

// Birch's whole years end nearer to Alder's renewal than its planned term did.
test "terms that bring leases closer aren't said to spread them out" with scenarios {
  with_tool(() => {
    report = run_command(
      "- --start 2027-01 --whole-years",
      input: golden_file("odd-months-after-extensions.csv"),
    ).stdout
    expect report.lines().has("Careful: the suggested terms need a larger reserve than yours.")
  })
}

// The command has to succeed.
fn output_of(roll: Str, options: Str) -> Text {
  result = run_command("- {options}", input: roll)
  expect result.exit_code == 0
  result.stdout
}

// The paragraph that starts with the heading, and all that follow it.
fn paragraphs_from(heading: Str, report: Str) -> List<Text> {
  paragraphs = report.split_text("\n\n").list()
  at = paragraphs.find_where(it => it.starts_with(heading)) else return []
  paragraphs[at..].map(it => copy it)
}

// The words of each row in the table under a heading, without any bars.
fn table_under(heading: Str, report: Str) -> List<List<Text>> {
  paragraphs = paragraphs_from(heading, report)
  if paragraphs.is_empty() { return [] }
  paragraphs[1].lines()[1..]
    .map(line => line.words().map(word => copy word).filter(word => word.is_ascii()))
}

const six_years = "--start 2027-01 --years 6 --futures 20"

// A tenant's cells up to the longest extension, and the extension and term that are planned.
data Tenant { cells: Text, extension: Text, term: Text }

fn any_tenant() -> Tenant {
  (rent, expires) = (1000 * (1 + Sim.below(9)), "2028-0{1 + Sim.below(9)}")
  breaks = sim.one_of(["", "2027-06"])
  Tenant {
    cells: "{rent},{expires},{breaks},20,{40 + Sim.below(50)},9000,{Sim.below(500)}.25,14",
    extension: "{sim.one_of([0, Sim.below(15)])}",
    term: "{12 + Sim.below(25)}",
  }
}

fn roll_of(tenants: [Tenant], range: Str) -> Text {
  var roll = "suite,tenant,area,rent,expires,breaks,break_odds,renewal_odds,refit,extension_cost,"
  roll.add("max_extension,planned_extension,planned_term,min_term,max_term\n")
  for i, tenant in tenants {
    roll.add("{i},T,{100 + i},{tenant.cells},{tenant.extension},{tenant.term},{range}\n")
  }

  roll
}

test "--whole-years changes nothing above the renewal terms" (seed: u32) with scenarios {
  tenants = List.filled_by(3, _ => any_tenant())
  with_tool(() => {
    in_months = output_of(roll_of(tenants, "12,36"), "{six_years} --seed {seed} --budget 22000")
    in_years =
      output_of(roll_of(tenants, "12,36"), "{six_years} --seed {seed} --budget 22000 --whole-years")
    expect in_years.cut_text("RENEWAL TERMS").0 == in_months.cut_text("RENEWAL TERMS").0
    for words in table_under("RENEWAL TERMS,", in_years) {
      expect words[5] is "same" | "12" | "24" | "36"
    }
  })
}

// The last table and then the rent at risk, in column 0 for Planned or 1 for Suggested.
fn figures_in(report: Str, column: Int) -> List<Text> {
  rows = table_under("WHAT THE", report) + table_under("RENT AT RISK", report)
  rows.map(words => words[words.size - 2 + column])
}

test "copying the suggestions into the plan gives the figures that were shown" (seed: u32)
    with scenarios {
  var tenants = List.filled_by(3, _ => any_tenant())
  unit = each("", " --whole-years")
  with_tool(() => {
    first =
      output_of(roll_of(tenants, "12,36"), "{six_years} --seed {seed} --budget 22000 --check{unit}")
    for i, words in table_under("EXTENSIONS,", first) {
      if words[5] != "same" { tenants[i].extension = words[5] }
    }

    for i, words in table_under("RENEWAL TERMS,", first) {
      if words[5] != "same" { tenants[i].term = words[5] }
    }

    // Wider ranges leave the plan alone, and nearly always bring the last two tables back.
    second = output_of(roll_of(tenants, "1,120"), "{six_years} --seed {seed}")
    (shown, planned) = (figures_in(first, 1), figures_in(second, 0))
    if shown.is_empty() { return }
    expect second.lines()
      .any(line => line.starts_with("Enough in 95%") and line.ends_with(" {shown[0]}"))
    if not planned.is_empty() { expect planned == shown }
  })
}

const from_march = "--start 2027-03 --years 2 --futures 9"

fn opening_lines(report: Str) -> List<Text> { report.cut_text("\n\n").0.lines().map(it => copy it) }

// The rows' names run backward, so that row order isn't name order.
fn roll_with_breaks(rows: [List<Text>]) -> Text {
  var roll = "suite,tenant,area,rent,expires,breaks,break_odds,renewal_odds,refit\n"
  for i, breaks in rows {
    roll.add("{9 - i},T,1,100,2030-01,{breaks.join(" ")},40,50,900\n")
  }

  roll
}

// Most are within a few months of the start, so that they often repeat.
fn any_break() -> Text {
  sim.one_of(["2027-0{1 + Sim.below(4)}", "{Sim.below(2030).zero_pad(4)}-1{Sim.below(3)}"])
}

test "a report names each break before the start, and no ledger does" (seed: u32) with scenarios {
  written = List.filled_by(1 + Sim.below(4), _ => List.filled_by(Sim.below(6), _ => any_break()))
  to_come = written.map(breaks => breaks.filter(date => date >= "2027-03"))
  var notices = List<Text>()
  for i, breaks in written {
    for date in Set.of(breaks).keys().sorted().filter(date => date < "2027-03") {
      notices.push("Suite {9 - i}'s break in {date} is before the start, and is ignored.")
    }
  }

  (written_roll, clean_roll) = (roll_with_breaks(written), roll_with_breaks(to_come))
  options = "{from_march} --seed {seed} --costs {sim.one_of([0, 50])}"
  with_tool(() => {
    (report, without) = (output_of(written_roll, options), output_of(clean_roll, options))
    expect not without.contains("ignored")
    expect opening_lines(report) == opening_lines(without) + notices
    expect report.cut_text("\n\n").1 == without.cut_text("\n\n").1
    expect output_of(written_roll, "{options} --ledger 0")
      == output_of(clean_roll, "{options} --ledger 0")
  })
}

test "the third line says that costs are 0, just when they are" (cents: building.Cents)
    with scenarios {
  notice = "--costs is 0, so staff, loans and other running costs aren't counted."
  rows = List.filled_by(1 + Sim.below(3), _ => List.filled_by(Sim.below(3), _ => any_break()))
  roll = roll_with_breaks(rows)
  with_tool(() => {
    with_costs = opening_lines(output_of(roll, "{from_march} --costs 0.01"))
    expect not with_costs.has(notice)
    if cents > 0 {
      expect opening_lines(output_of(roll, "{from_march} --costs {Amount.units(cents)}"))
        == with_costs
    }

    for option in ["", "--costs 0", "--costs 0.00"] {
      expect opening_lines(output_of(roll, "{from_march} {option}"))
        == with_costs[..2] + [notice] + with_costs[2..]
      expect not output_of(roll, "{from_march} {option} --ledger 0").contains("--costs")
    }
  })
}

data Renewal { shortest: Int, planned: Int, longest: Int }

fn any_renewal() -> Renewal {
  planned = 40 + Sim.below(40)
  Renewal { shortest: planned - Sim.below(12), planned, longest: planned + Sim.below(12) }
}

// These tenants pay little today, so it's their renewals that crowd the worst twelve months. The
// vacant suite's term is odd too, but it's no tenant's.
fn crowded_roll(renewals: [Renewal]) -> Text {
  var roll = "suite,area,market_rent,renewal_odds,refit,term,tenant,rent,expires,"
  roll.add("min_term,planned_term,max_term,max_extension,extension_cost\n")
  roll.add("lobby,1,1,90,0,241,,,,,,,,\n")
  for i, it in renewals {
    expires = "{2028 + Sim.below(2)}-0{1 + Sim.below(9)}"
    roll.add("{9 - i},1,900,90,0,240,T,9,{expires},{it.shortest},{it.planned},{it.longest},3,1\n")
  }

  roll
}

test "with --whole-years, each tenant is offered those or is named as keeping odd months" (
  seed: u32,
) with scenarios {
  renewals = List.filled_by(1 + Sim.below(4), _ => any_renewal())
  roll = crowded_roll(renewals)
  command = "- --start 2027-01 --years 1 --futures 3 --seed {seed}{sim.one_of(["", " --budget 4"])}"
  with_tool(() => {
    expect not run_command(command, input: roll).stdout.contains(" keeps ")
    report = run_command("{command} --whole-years", input: roll).stdout
    table = table_under("RENEWAL TERMS,", report)
    var notices = List<Text>()
    for i, it in renewals {
      term = table.get(i)?.get(5)?.to_int() else it.planned
      if term % 12 == 0 { continue }
      reason = if (any months in it.shortest..=it.longest { months % 12 == 0 }) {
        "whole years would raise the risk in the worst twelve months"
      } else {
        "its range has no whole year"
      }

      notices.push("Suite {9 - i} keeps its {term}-month term, since {reason}.")
    }

    expect report.count(" keeps ") == notices.size
    if notices.is_empty() { return }
    paragraphs = paragraphs_from("RENEWAL TERMS", report)
    expect paragraphs[if table.is_empty() { 1 } else { 2 }].lines() == notices.map(it => it[..])
  })
}
