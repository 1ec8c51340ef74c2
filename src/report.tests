import sim
import ./plain
import ./samples { any_scenario, any_terms, scenario_of }

const futures = 16

fn report_on(roll: Str, years: Int, new_terms: [building.Term], unit: Unit = :months) -> Text {
  report_of(scenario_of(roll, years), new_terms, unit)
}

fn report_of(planned: Scenario, new_terms: [building.Term], unit: Unit = :months) -> Text {
  suggested = Scenario { ..planned, building: terms.applied(planned.building, new_terms) }
  (before, after) = outlook.simulate(planned, new_terms, futures, outlook.Effort { cores: 1 })
  text(
    Forecast { scenario: planned, outlook: before },
    Forecast { scenario: suggested, outlook: after },
    has_budget: false,
    unit: unit,
  )
}

// With one space between words, a row doesn't depend on the widths of its table's columns.
fn squeezed_lines(report: Str) -> List<Text> {
  report.lines().map(line => line.words().list().join(" "))
}

// Acme pays 1,000 for a year and leaves. The suite is then empty for a month, at a cost of 100 and
// a refit of 20,000.50, and pays 1,200 from there on.
test "a report in which nothing is left to chance" {
  roll = """
    suite,tenant,area,rent,market_rent,expires,renewal_odds,refit,empty_months,empty_cost
    1,Acme,300,1000,1200,2027-12,0,20000.50,1,100
    """
  expect report_on(roll, 2, [60]) == """
    1 suite with a floor area of 300, of which 0% is vacant.
    16 futures of 2 years from 2027-01, in a flat market.
    --costs is 0, so staff, loans and other running costs aren't counted.

    NET INCOME, after refits and costs, on your planned terms
    1 future in 20 is worse than Bad, and 1 in 20 is better than Good. Loss is the chance of a loss.

    Year from     Bad  Typical    Good  Loss  Vacant
    2027-01    12,000   12,000  12,000    0%      0%          │              ●
    2028-01    -6,900   -6,900  -6,900  100%      8%  ●       │

    CASH RESERVE, on your planned terms
    Keep 20,101 to get through 95% of futures. To see one that needs it all, add --ledger 0.

    Enough in 50% of futures  20,101
    Enough in 90% of futures  20,101
    Enough in 95% of futures  20,101
    Enough in 99% of futures  20,101

    RENEWAL TERMS
    No better terms were found within the tenants' ranges, min_term to max_term.

    """
}

test "a building that never loses money is told that it needs no reserve" {
  roll = "suite,tenant,area,rent,expires,renewal_odds,refit\n1,Acme,300,1000,2030-12,0,0"
  expect report_on(roll, 1, [60]).contains("\nNo reserve is needed in 95% of futures.\n")
}

test "a suite's name can't break a notice's line" {
  roll = """
    suite,tenant,area,rent,expires,breaks,renewal_odds,refit,term
    "A\nB\u{1b}",Acme,300,1000,2030-12,2026-12,0,0,66
    """
  lines = report_on(roll, 1, [66], :whole_years).lines()
  expect lines.has(
    "Suite A\u{fffd}B\u{fffd}'s break in 2026-12 is before the start, and is ignored."
  )
  expect lines.has(
    "Suite A\u{fffd}B\u{fffd} keeps its 66-month term, since its range has no whole year."
  )
}

// The tenants are sure to renew. If both do so in the same month, that costs 1,800 more than the
// rent.
const renewing_roll = """
  suite,tenant,area,rent,expires,renewal_odds,refit,renewal_refit,min_term,max_term,planned_term
  1,Acme,300,100,2027-01,100,0,1000,1,36,23
  2,Bolt,300,100,2028-01,100,0,1000,1,36,36
  """

test "other terms are compared with the planned ones, with a warning if they need more cash" {
  lines = squeezed_lines(report_on(renewing_roll, 2, [12, 36]))
  expect lines.has("1 Acme 2027-01 1-36 23 12 2028-01")
  expect lines.has("2 Bolt 2028-01 1-36 36 same 2031-01")
  expect lines.has("Reserve for 95% of futures 800 1,800")
  expect lines.has("Worst year's income, typical 400 400")
  expect lines.has("Total income, typical 1,800 1,800")
  expect lines.any(line => line.starts_with("Careful"))
  expect not report_on(renewing_roll, 2, [36, 36]).contains("Careful")
}

// Renewing in the same month takes the reserve from 800.10 to 800.30.
test "a reserve that prints the same gets no warning" {
  roll = """
    suite,tenant,area,rent,expires,renewal_odds,refit,renewal_refit,min_term,max_term,planned_term
    1,Acme,300,100,2027-01,100,0,1000.10,1,36,23
    2,Bolt,300,100,2028-01,100,0,0.20,1,36,36
    """
  lines = squeezed_lines(report_on(roll, 2, [12, 36]))
  expect lines.has("Reserve for 95% of futures 801 801")
  expect not lines.any(line => line.starts_with("Careful"))
}

// Acme's 1,000 is half at risk at expiry, and a quarter at the end of its renewal or the next
// lease.
test "the rent at risk moves with the term" {
  roll = """
    suite,tenant,area,rent,expires,renewal_odds,refit,empty_months,term,min_term,max_term,planned_term
    1,Acme,300,1000,2027-06,50,0,2,10,12,36,12
    """
  lines = report_on(roll, 4, [24]).lines()
  at = lines.find_where(line => line.starts_with("RENT AT RISK")) else panic("it's in the report")
  expect lines[at + 3..at + 8].join("\n") == """
    Year from  Planned                           Suggested
    2027-01        500  ███████████████████████        500  ███████████████████████
    2028-01        500  ███████████████████████        250  ████████████
    2029-01          0                                 250  ████████████
    2030-01          0                                   0
    """
}

// The suite is empty for 1 month in 12.
test "a year's vacancy is shown even if it averages less than one unit of area" {
  roll = """
    suite,tenant,area,rent,expires,renewal_odds,refit,empty_months
    1,Acme,3,1000,2027-06,0,0,1
    """
  lines = squeezed_lines(report_on(roll, 1, [60]))
  expect lines.has("2027-01 11,000 11,000 11,000 0% 8% │ ●")
}

test "each year's Loss and Vacant are the shares that its plain runs have" (seed: u32) {
  scenario = any_scenario(seed)
  runs = List.filled_by(futures, future => plain.run(scenario, u32(future)))
  lines = report_of(scenario, any_terms(scenario.building)).lines()
  header = lines.find_where(line => line.starts_with("Year from")) else panic("it's in the report")
  for year in 0..scenario.years {
    losses = runs.count(run => run.chunk(year, 12).sum(month => month.cash()) < 0)
    months = runs.flat_map(run => copy run.chunk(year, 12))
    vacant = months.sum(month => month.vacant)
    occupied = months.sum(month => month.occupied)
    cells = lines[header + 1 + year].words().list()
    expect cells[4] == percent(losses, futures)
    expect cells[5] == percent(vacant, vacant + occupied)
  }
}

// Gives each suite from 1 to 9 units of area, and measures those in units `scale` times smaller.
fn with_small_areas(scenario: Scenario, scale: Int) -> Scenario {
  suites = scenario.building.suites.map(suite => building.Suite {
    ..suite,
    area: scale * (1 + suite.area % 9),
  })

  Scenario { ..scenario, building: Building { ..scenario.building, suites } }
}

test "only the report's first line depends on the unit of area" (seed: u32) {
  scenario = any_scenario(seed)
  new_terms = any_terms(scenario.building)
  coarse = report_of(with_small_areas(scenario, 1), new_terms)
  fine = report_of(with_small_areas(scenario, 1_000_000), new_terms)
  expect coarse.lines()[1..] == fine.lines()[1..]
}

// A printed figure, as a reader would rank it.
fn number_in(cell: Str) -> F64 {
  match cell {
    "<1%" => 0.5
    ">99%" => 99.5
    else => cell.trim_suffix("%").replace(",", "").to_float() else panic("it's a figure")
  }
}

// Suggested less Planned, in each row whose label starts with `label`.
fn changes_in(rows: [Str], label: Str) -> List<F64> {
  rows.filter(line => line.starts_with(label)).map(line => {
    cells = line.words().list().reversed()
    number_in(cells[0]) - number_in(cells[1])
  })
}

// This knows only what's printed.
fn expect_right_warnings(report: Str) {
  lines = report.lines()
  last = lines.find_last_where(line => line.starts_with("Total income")) else {
    expect not report.contains("Careful")
    return
  }

  rows = lines[last - 5..last]
  var warnings = List<Text>()
  if changes_in(rows, "Reserve").any(change => change > 0.0) {
    warnings.push("need a larger reserve")
  }

  if changes_in(rows, "Worst year").any(change => change < 0.0) {
    warnings.push("have a lower income in the worst year")
  }

  if changes_in(rows, "Peak vacancy").any(change => change > 0.0) {
    warnings.push("have a higher peak vacancy")
  }

  ending = warnings.map(warning => "Careful: the suggested terms {warning} than yours.\n").join("")
  expect report.ends_with("{lines[last]}\n{if warnings.is_empty() { "" } else { "\n" }}{ending}")
}

test "the warnings are those that the last table calls for" (seed: u32) {
  scenario = any_scenario(seed)
  expect_right_warnings(report_of(scenario, any_terms(scenario.building)))
}

// With amounts of a few cents and lopsided areas, figures often differ by less than is printed, and
// vacancies are often near 0% or 100%.
fn any_close_call() -> Text {
  var roll = "suite,tenant,area,rent,expires,renewal_odds,refit,renewal_refit,min_term,max_term\n"
  for suite in 0..3 {
    area = sim.one_of([1, 2, 10, 1000])
    odds = sim.one_of([50, 80, 100])
    (rent, refit, renewal) = ("0.0{Sim.below(10)}", "0.{Sim.below(100)}", "0.{Sim.below(100)}")
    roll.add(
      "{suite},T{suite},{area},{rent},2027-0{1 + Sim.below(9)},{odds},{refit},{renewal},1,12\n"
    )
  }

  roll
}

test "the warnings go by the printed figures when those are close" (seed: u32) {
  for _ in 0..8 {
    scenario = Scenario { ..scenario_of(any_close_call(), 2), seed }
    expect_right_warnings(report_of(scenario, any_terms(scenario.building)))
  }
}
