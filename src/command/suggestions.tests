// The suggested terms, in months and in whole years, and what happens when a plan takes them.
import sim
import server/scenarios { run_command }
import ../main { expect_golden, expect_output, output_of, with_tool }

// The paragraph that starts with the heading, and all that follow it.
fn paragraphs_from(heading: Str, report: Str) -> List<Text> {
  paragraphs = report.split_text("\n\n").list()
  at = paragraphs.find_where(it => it.starts_with(heading)) else return []
  paragraphs[at..].map(it => copy it)
}

// The words of each row in the table under a heading, without any bars.
fn table_under(heading: Str, report: Str) -> List<List<Text>> {
  paragraphs = paragraphs_from(heading, report)
  if paragraphs.is_empty() { return [] }
  paragraphs[1].lines()[1..]
    .map(line => line.words().map(word => copy word).filter(word => word.is_ascii()))
}

// The last table and then the rent at risk, in column 0 for Planned or 1 for Suggested.
fn figures_in(report: Str, column: Int) -> List<Text> {
  rows = table_under("WHAT THE", report) + table_under("RENT AT RISK", report)
  rows.map(words => words[words.size - 2 + column])
}

const six_years = "--start 2027-01 --years 6 --futures 20"

// A tenant's cells up to the longest extension, and the extension and term that are planned.
data Tenant { cells: Text, extension: Text, term: Text }

fn any_tenant() -> Tenant {
  (rent, expires) = (1000 * (1 + Sim.below(9)), "2028-0{1 + Sim.below(9)}")
  breaks = sim.one_of(["", "2027-06"])
  Tenant {
    cells: "{rent},{expires},{breaks},20,{40 + Sim.below(50)},9000,{Sim.below(500)}.25,14",
    extension: "{sim.one_of([0, Sim.below(15)])}",
    term: "{12 + Sim.below(25)}",
  }
}

fn roll_of(tenants: [Tenant], range: Str) -> Text {
  var roll = "suite,tenant,area,rent,expires,breaks,break_odds,renewal_odds,refit,extension_cost,"
  roll.add("max_extension,planned_extension,planned_term,min_term,max_term\n")
  for i, tenant in tenants {
    roll.add("{i},T,{100 + i},{tenant.cells},{tenant.extension},{tenant.term},{range}\n")
  }

  roll
}

data Renewal { shortest: Int, planned: Int, longest: Int }

fn any_renewal() -> Renewal {
  planned = 40 + Sim.below(40)
  Renewal { shortest: planned - Sim.below(12), planned, longest: planned + Sim.below(12) }
}

// These tenants pay little today, so it's their renewals that crowd the worst twelve months. The
// vacant suite's term is odd too, but it's no tenant's.
fn crowded_roll(renewals: [Renewal]) -> Text {
  var roll = "suite,area,market_rent,renewal_odds,refit,term,tenant,rent,expires,"
  roll.add("min_term,planned_term,max_term,max_extension,extension_cost\n")
  roll.add("lobby,1,1,90,0,241,,,,,,,,\n")
  for i, it in renewals {
    expires = "{2028 + Sim.below(2)}-0{1 + Sim.below(9)}"
    roll.add("{9 - i},1,900,90,0,240,T,9,{expires},{it.shortest},{it.planned},{it.longest},3,1\n")
  }

  roll
}

test "--whole-years suggests whole years, and compares them with the plan as it was written"
    with scenarios {
  (roll, options, output) = each(
    ("three-suites", "", "any-months"),
    ("three-suites", " --whole-years", "whole-years"),
    ("nearest-years", " --whole-years", "nearest-years"),
    ("no-better-years", " --whole-years", "no-better-years"),
    ("years-after-extensions", " --budget 40000 --check --whole-years", "years-after-extensions"),
  )
  with_tool(() => expect_output(roll, "--years 10 --futures 500 --costs 30000{options}", output))
}

// Other terms may be as good. These are the ones that each search's steps and seed lead to.
test "both searches keep their choices, on a roll that's too large to try every plan"
    with scenarios {
  (unit, output) = each(("", "many-in-months"), (" --whole-years", "many-in-years"))
  with_tool(
    () => expect_output("many-suites", "--years 12 --futures 300 --costs 300000{unit}", output)
  )
}

test "two renewals that are in each other's way both get whole years" with scenarios {
  options = "--years 10 --futures 300 --costs 5000 --whole-years"
  with_tool(() => expect_golden("changing-places", options))
}

test "--whole-years is in the help, and changes nothing in a ledger" with scenarios {
  with_tool(() => {
    expect run_command("--help").stdout.contains("--whole-years ")
    expect_golden(
      "planned-months",
      "--years 1 --market flat --ledger 0{each("", " --whole-years")}",
    )
  })
}

test "--whole-years changes nothing above the renewal terms" (seed: u32) with scenarios {
  tenants = List.filled_by(3, _ => any_tenant())
  with_tool(() => {
    in_months = output_of(roll_of(tenants, "12,36"), "{six_years} --seed {seed} --budget 22000")
    in_years =
      output_of(roll_of(tenants, "12,36"), "{six_years} --seed {seed} --budget 22000 --whole-years")
    expect in_years.cut_text("RENEWAL TERMS").0 == in_months.cut_text("RENEWAL TERMS").0
    for words in table_under("RENEWAL TERMS,", in_years) {
      expect words[5] is "same" | "12" | "24" | "36"
    }
  })
}

test "--whole-years says who is left on odd months, and why" with scenarios {
  (name, options) = each(
    ("odd-months", " --costs 30000"),
    ("odd-months-after-table", ""),
    ("odd-months-after-extensions", " --costs 30000 --budget 1200"),
  )
  with_tool(() => expect_golden(name, "--years 10 --futures 500 --whole-years{options}"))
}

test "with --whole-years, each tenant is offered those or is named as keeping odd months" (
  seed: u32,
) with scenarios {
  renewals = List.filled_by(1 + Sim.below(4), _ => any_renewal())
  roll = crowded_roll(renewals)
  command = "- --start 2027-01 --years 1 --futures 3 --seed {seed}{sim.one_of(["", " --budget 4"])}"
  with_tool(() => {
    expect not run_command(command, input: roll).stdout.contains(" keeps ")
    report = run_command("{command} --whole-years", input: roll).stdout
    table = table_under("RENEWAL TERMS,", report)
    var notices = List<Text>()
    for i, it in renewals {
      term = table.get(i)?.get(5)?.to_int() else it.planned
      if term % 12 == 0 { continue }
      reason = if (any months in it.shortest..=it.longest { months % 12 == 0 }) {
        "whole years would raise the risk in the worst twelve months"
      } else {
        "its range has no whole year"
      }

      notices.push("Suite {9 - i} keeps its {term}-month term, since {reason}.")
    }

    expect report.count(" keeps ") == notices.size
    if notices.is_empty() { return }
    paragraphs = paragraphs_from("RENEWAL TERMS", report)
    expect paragraphs[if table.is_empty() { 1 } else { 2 }].lines() == notices.map(it => it[..])
  })
}

test "copying the suggestions into the plan gives the figures that were shown" (seed: u32)
    with scenarios {
  var tenants = List.filled_by(3, _ => any_tenant())
  unit = each("", " --whole-years")
  with_tool(() => {
    first =
      output_of(roll_of(tenants, "12,36"), "{six_years} --seed {seed} --budget 22000 --check{unit}")
    for i, words in table_under("EXTENSIONS,", first) {
      if words[5] != "same" { tenants[i].extension = words[5] }
    }

    for i, words in table_under("RENEWAL TERMS,", first) {
      if words[5] != "same" { tenants[i].term = words[5] }
    }

    // Wider ranges leave the plan alone, and nearly always bring the last two tables back.
    second = output_of(roll_of(tenants, "1,120"), "{six_years} --seed {seed}")
    (shown, planned) = (figures_in(first, 1), figures_in(second, 0))
    if shown.is_empty() { return }
    expect second.lines()
      .any(line => line.starts_with("Enough in 95%") and line.ends_with(" {shown[0]}"))
    if not planned.is_empty() { expect planned == shown }
  })
}
