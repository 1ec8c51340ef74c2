// The notices that open a report, and the warnings that end it.
import sim
import server/scenarios { run_command }
import ../building { Amount }
import ../main { expect_golden, golden_file, output_of, with_tool }

const from_march = "--start 2027-03 --years 2 --futures 9"

fn opening_lines(report: Str) -> List<Text> { report.cut_text("\n\n").0.lines().map(it => copy it) }

// The rows' names run backward, so that row order isn't name order.
fn roll_with_breaks(rows: [List<Text>]) -> Text {
  var roll = "suite,tenant,area,rent,expires,breaks,break_odds,renewal_odds,refit\n"
  for i, breaks in rows {
    roll.add("{9 - i},T,1,100,2030-01,{breaks.join(" ")},40,50,900\n")
  }

  roll
}

// Most are within a few months of the start, so that they often repeat.
fn any_break() -> Text {
  sim.one_of(["2027-0{1 + Sim.below(4)}", "{Sim.below(2030).zero_pad(4)}-1{Sim.below(3)}"])
}

test "a break that's mistyped into the past is mentioned" with scenarios {
  with_tool(() => expect_golden("past-break", "--futures 500 --costs 15000"))
}

test "a report names each break before the start, and no ledger does" (seed: u32) with scenarios {
  written = List.filled_by(1 + Sim.below(4), _ => List.filled_by(Sim.below(6), _ => any_break()))
  to_come = written.map(breaks => breaks.filter(date => date >= "2027-03"))
  var notices = List<Text>()
  for i, breaks in written {
    for date in Set.of(breaks).keys().sorted().filter(date => date < "2027-03") {
      notices.push("Suite {9 - i}'s break in {date} is before the start, and is ignored.")
    }
  }

  (written_roll, clean_roll) = (roll_with_breaks(written), roll_with_breaks(to_come))
  options = "{from_march} --seed {seed} --costs {sim.one_of([0, 50])}"
  with_tool(() => {
    (report, without) = (output_of(written_roll, options), output_of(clean_roll, options))
    expect not without.contains("ignored")
    expect opening_lines(report) == opening_lines(without) + notices
    expect report.cut_text("\n\n").1 == without.cut_text("\n\n").1
    expect output_of(written_roll, "{options} --ledger 0")
      == output_of(clean_roll, "{options} --ledger 0")
  })
}

test "a report without costs says so, ahead of any breaks" with scenarios {
  with_tool(() => expect_golden("no-costs", "--years 5 --futures 500{each(" --costs 0", "")}"))
}

test "the third line says that costs are 0, just when they are" (cents: building.Cents)
    with scenarios {
  notice = "--costs is 0, so staff, loans and other running costs aren't counted."
  rows = List.filled_by(1 + Sim.below(3), _ => List.filled_by(Sim.below(3), _ => any_break()))
  roll = roll_with_breaks(rows)
  with_tool(() => {
    with_costs = opening_lines(output_of(roll, "{from_march} --costs 0.01"))
    expect not with_costs.has(notice)
    if cents > 0 {
      expect opening_lines(output_of(roll, "{from_march} --costs {Amount.units(cents)}"))
        == with_costs
    }

    for option in ["", "--costs 0", "--costs 0.00"] {
      expect opening_lines(output_of(roll, "{from_march} {option}"))
        == with_costs[..2] + [notice] + with_costs[2..]
      expect not output_of(roll, "{from_march} {option} --ledger 0").contains("--costs")
    }
  })
}

test "a report ends with a warning for each way in which the suggested terms are worse"
    with scenarios {
  name = each("higher-vacancy", "worse-in-every-way", "same-as-printed")
  with_tool(() => expect_golden(name, "--years 10 --futures 500 --costs 30000"))
}

// Birch's whole years end nearer to Alder's renewal than its planned term did.
test "terms that bring leases closer aren't said to spread them out" with scenarios {
  with_tool(() => {
    report = run_command(
      "- --start 2027-01 --whole-years",
      input: golden_file("odd-months-after-extensions.csv"),
    ).stdout
    expect report.lines().has("Careful: the suggested terms need a larger reserve than yours.")
  })
}
