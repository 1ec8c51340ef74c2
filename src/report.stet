// Words the results for a terminal. Each section is a function that returns whole lines.
import printf
import unicode
import ./building { Building, Lease, Suite }
import ./chart { Scale }
import ./outlook { Outlook }
import ./percentile { Share }
import ./risk
import ./scenario { Scenario }
import ./survey { Percentiles, confidence, reserve_levels }
import ./terms { Unit, has_odd_months }

pub data Forecast { scenario: Scenario, outlook: Outlook }

// The two forecasts differ only in their extensions and renewal terms.
pub fn text(planned: Forecast, suggested: Forecast, has_budget: Bool, unit: Unit) -> Text {
  // It tells of every break that it ignored and, in whole years, every tenant left on odd months.
  claim tells_of_breaks(result, planned.scenario.building.suites)
  claim if unit == :whole_years {
    tells_of_odd_terms(result, suggested.scenario.building.suites)
  }

  (building, changed) = (planned.scenario.building, suggested.scenario.building)
  var report = heading(planned.scenario, planned.outlook.futures)
  add_section(edit report, income(building, planned.outlook))
  add_section(edit report, reserve(planned.outlook))
  if has_budget { add_section(edit report, extensions(building, changed)) }
  add_section(edit report, renewal_terms(building, changed))
  if unit == :whole_years { add_section(edit report, odd_month_notices(changed)) }
  if suggested.scenario != planned.scenario {
    comparison = Comparison.new(planned.outlook, suggested.outlook, building.area())
    add_section(edit report, rent_at_risk(planned.scenario, suggested.scenario))
    add_section(edit report, what_would_change(what_is_suggested(building, changed), comparison))
    add_section(edit report, warnings(comparison))
  }

  report
}

// A blank line comes before each section, unless it has nothing to say.
fn add_section(edit report: Text, section: Str) {
  if not section.is_empty() { report.add("\n{section}") }
}

spec fn tells_of_breaks(lines: Str, suites: [Suite]) -> Bool {
  every suite in suites {
    if suite.lease is some(lease) {
      every date in lease.past_breaks {
        lines.contains("Suite {name_of(suite)}'s break in {date} is before the start")
      }
    }
  }
}

spec fn tells_of_odd_terms(lines: Str, suites: [Suite]) -> Bool {
  every suite in suites {
    if suite.lease is some(lease) and lease.planned_term % 12 != 0 {
      lines.contains("Suite {name_of(suite)} keeps its {lease.planned_term}-month term")
    }
  }
}

fn heading(scenario: Scenario, futures: Int) -> Text {
  claim tells_of_breaks(result, scenario.building.suites)

  building = scenario.building
  vacant = building.suites.filter(suite => suite.lease is none).sum(suite => suite.area)
  """
    {counted(building.suites.size, "suite")} with a floor area of {building.area().with_commas()}, of which {percent(vacant, building.area())} is vacant.
    {counted(futures, "future")} of {counted(scenario.years, "year")} from {building.start}, in a {scenario.market.name} market.
    {no_costs_notice(building)}{past_break_notices(building)}
    """
}

fn no_costs_notice(building: Building) -> Str {
  if building.costs > 0 { return "" }
  "--costs is 0, so staff, loans and other running costs aren't counted.\n"
}

fn past_break_notices(building: Building) -> Text {
  claim tells_of_breaks(result, building.suites)

  var lines = ""
  for suite in building.suites {
    lease = suite.lease else continue
    for date in lease.past_breaks {
      lines.add("Suite {name_of(suite)}'s break in {date} is before the start, and is ignored.\n")
    }
  }

  lines
}

// A name may hold a line break or an escape code. Tables make their own cells safe.
fn name_of(suite: Suite) -> Text { printf.replace_control_chars(suite.name) }

fn income(building: Building, planned: Outlook) -> Text {
  var low = 0, high = 0
  for year in planned.years {
    (low, high) = (min(low, year.income.low), max(high, year.income.high))
  }

  scale = Scale { low, high, width: 24 }

  var rows: List<List<Text>> = [["Year from", "Bad", "Typical", "Good", "Loss", "Vacant"]]
  for i, year in planned.years {
    rows.push([
      "{building.date_of(12 * i)}",
      money(year.income.low),
      money(year.income.typical),
      money(year.income.high),
      percent(year.losses, planned.futures),
      percent(year.vacancy, 12 * planned.futures * building.area()),
      scale.range(year.income.low, year.income.typical, year.income.high),
    ])
  }

  """
    NET INCOME, after refits and costs, on your planned terms
    1 future in 20 is worse than Bad, and 1 in 20 is better than Good. Loss is the chance of a loss.

    {unicode.format_table(rows, [:left, :right, :right, :right, :right, :right])}
    """
}

fn reserve(planned: Outlook) -> Text {
  var rows = List<List<Text>>()
  for level in reserve_levels {
    rows.push(["Enough in {level}% of futures", money_up(planned.reserve.percentile(level))])
  }

  needed = planned.reserve.percentile(confidence)
  advice = if needed == 0 {
    "No reserve is needed in {confidence}% of futures."
  } else {
    "Keep {money_up(needed)} to get through {confidence}% of futures. "
      + "To see one that needs it all, add --ledger {planned.hard_future}."
  }

  """
    CASH RESERVE, on your planned terms
    {advice}

    {unicode.format_table(rows, [:left, :right])}
    """
}

fn extensions_differ(planned: Building, suggested: Building) -> Bool {
  leases_differ(planned, suggested, lease => lease.planned_extension)
}

fn leases_differ(planned: Building, suggested: Building, months: fn(Lease) -> Int) -> Bool {
  any i, suite in planned.suites {
    suite.lease is some(lease) and months(lease) != months(lease_in(suggested, i))
  }
}

fn lease_in(suggested: Building, suite: Size) -> read Lease {
  suggested.suites[suite].lease else panic("the suites have the same tenants")
}

fn extensions(planned: Building, suggested: Building) -> Text {
  if not extensions_differ(planned, suggested) {
    return "EXTENSIONS\nNo better extensions were found within the budget.\n"
  }

  var rows: List<List<Text>> = [
    ["Suite", "Tenant", "Expires", "Most", "Planned", "Suggested", "Then ends", "Cost"],
  ]
  for i, suite in planned.suites {
    lease = suite.lease else continue
    if lease.max_extension == 0 { continue }

    extended = lease_in(suggested, i)
    months = extended.planned_extension
    rows.push([
      suite.name,
      lease.tenant,
      "{planned.date_of(lease.expires)}",
      "{lease.max_extension}",
      "{lease.planned_extension}",
      if months == lease.planned_extension { "same" } else { "{months}" },
      "{planned.date_of(extended.last_month())}",
      money(suggested.suites[i].extension_bill()),
    ])
  }

  before = risk.worst_twelve_months(planned, :todays_leases)
  after = risk.worst_twelve_months(suggested, :todays_leases)
  """
    EXTENSIONS, in months, that keep today's leases from ending together
    They cost {money(suggested.extension_bill())} in all. Today's leases then have {money(after)} at risk in their worst twelve months, against {money(before)}.

    {unicode.format_table(rows, [:left, :left, :left, :right, :right, :right, :left, :right])}
    """
}

fn renewal_terms(planned: Building, suggested: Building) -> Text {
  if not leases_differ(planned, suggested, lease => lease.planned_term) {
    return "RENEWAL TERMS\nNo better terms were found within the tenants' ranges, min_term to max_term.\n"
  }

  var rows: List<List<Text>> = [
    ["Suite", "Tenant", "Expires", "Range", "Planned", "Suggested", "Then ends"],
  ]
  for i, suite in planned.suites {
    lease = suite.lease else continue
    changed = lease_in(suggested, i)
    term = changed.planned_term
    rows.push([
      suite.name,
      lease.tenant,
      "{planned.date_of(changed.last_month())}",
      "{lease.accepted_terms.shortest}-{lease.accepted_terms.longest}",
      "{lease.planned_term}",
      if term == lease.planned_term { "same" } else { "{term}" },
      "{planned.date_of(changed.last_month() + term)}",
    ])
  }

  """
    RENEWAL TERMS, in months, that keep leases from ending together

    {unicode.format_table(rows, [:left, :left, :left, :right, :right, :right])}
    """
}

// The search only leaves a tenant on odd months if none of their whole years has room.
fn odd_month_notices(suggested: Building) -> Text {
  claim tells_of_odd_terms(result, suggested.suites)

  var lines = ""
  for suite in suggested.suites {
    lease = suite.lease else continue
    if not has_odd_months(lease.planned_term) { continue }

    reason = if lease.accepted_terms.has_whole_year() {
      "whole years would raise the risk in the worst twelve months"
    } else {
      "its range has no whole year"
    }

    lines.add("Suite {name_of(suite)} keeps its {lease.planned_term}-month term, since {reason}.\n")
  }

  lines
}

fn rent_at_risk(planned: Scenario, suggested: Scenario) -> Text {
  before = risk.by_year(planned.building)
  after = risk.by_year(suggested.building)
  scale = Scale { low: 0, high: (before + after).max() else 0, width: 24 }

  var rows: List<List<Text>> = [["Year from", "Planned", "", "Suggested"]]
  for year in 0..planned.years {
    var cells: List<Text> = ["{planned.building.date_of(12 * year)}"]
    for rent in [before.get(year) else 0, after.get(year) else 0] {
      cells.extend([money(rent), scale.bar(rent)])
    }

    rows.push(cells)
  }

  """
    RENT AT RISK: the monthly rent of the leases that may end, times the chance of losing it
    This counts each suite's current lease and its next one.

    {unicode.format_table(rows, [:left, :right, :left, :right])}
    """
}

// The figures of the last table, which also decide the warnings.
type Comparison {
  reserve: Change,
  typical_worst_year: Change,
  bad_worst_year: Change,
  typical_vacancy: Change,
  bad_vacancy: Change,
  total_income: Change,
}

fn Comparison.new(planned: Outlook, suggested: Outlook, area: Int) -> Comparison {
  (peaks, new_peaks) = (planned.peak_vacancy, suggested.peak_vacancy)
  Comparison {
    reserve: change(planned.reserve, suggested.reserve, confidence, money_up),
    typical_worst_year: change(planned.worst_year, suggested.worst_year, 50, money),
    bad_worst_year: change(planned.worst_year, suggested.worst_year, 100 - confidence, money),
    typical_vacancy: change(peaks, new_peaks, 50, vacant => percent(vacant, area)),
    bad_vacancy: change(peaks, new_peaks, confidence, vacant => percent(vacant, area)),
    total_income: change(planned.total_income, suggested.total_income, 50, money),
  }
}

fn what_is_suggested(planned: Building, suggested: Building) -> Text {
  if extensions_differ(planned, suggested) { "EXTENSIONS AND TERMS" } else { "TERMS" }
}

fn what_would_change(subject: Str, comparison: Comparison) -> Text {
  rows: List<List<Text>> = [
    ["", "Planned", "Suggested"],
    comparison.reserve.row("Reserve for {confidence}% of futures"),
    comparison.typical_worst_year.row("Worst year's income, typical"),
    comparison.bad_worst_year.row("Worst year's income, bad"),
    comparison.typical_vacancy.row("Peak vacancy, typical"),
    comparison.bad_vacancy.row("Peak vacancy, bad"),
    comparison.total_income.row("Total income, typical"),
  ]

  """
    WHAT THE SUGGESTED {subject} WOULD CHANGE, in the same futures
    Longer terms put off refits and empty months, some of them until after the outlook ends.

    {unicode.format_table(rows, [:left, :right, :right])}
    """
}

fn warnings(comparison: Comparison) -> Text {
  var lines = ""
  if comparison.reserve.rises { lines.add(warning("need a larger reserve")) }
  if comparison.typical_worst_year.falls or comparison.bad_worst_year.falls {
    lines.add(warning("have a lower income in the worst year"))
  }

  if comparison.typical_vacancy.rises or comparison.bad_vacancy.rises {
    lines.add(warning("have a higher peak vacancy"))
  }

  lines
}

fn warning(drawback: Str) -> Text { "Careful: the suggested terms {drawback} than yours.\n" }

// A figure under each plan, as it's printed. If the two print the same, it neither rises nor falls.
type Change { planned: Text, suggested: Text, rises: Bool, falls: Bool }

fn change(
  planned: Percentiles,
  suggested: Percentiles,
  share: Share,
  show: fn(Int) -> Text,
) -> Change {
  (before, after) = (planned.percentile(share), suggested.percentile(share))
  is_visible = show(before) != show(after)
  Change {
    planned: show(before),
    suggested: show(after),
    rises: is_visible and after > before,
    falls: is_visible and after < before,
  }
}

fn Change.row(self, label: Str) -> List<Text> { [label, @planned, @suggested] }

fn counted(count: Int, noun: Str) -> Text {
  "{count.with_commas()} {noun}{if count == 1 { "" } else { "s" }}"
}

fn money(cents: Int) -> Text { (cents + 50).floor_div(100).with_commas() }

// A reserve is rounded up, so that the amount that's shown is enough.
fn money_up(cents: Int) -> Text { cents.ceil_div(100).with_commas() }

// 0% and 100% are kept for none and all.
fn percent(part: Int, whole: Int) -> Text {
  require 0 <= part <= whole, whole > 0

  rounded = (200 * part + whole) / (2 * whole)
  if rounded == 0 and part > 0 { return "<1%" }
  if rounded == 100 and part < whole { return ">99%" }
  "{rounded}%"
}

expect [149, 150, -149, -151, 123_456_700].map(money) == ["1", "2", "-1", "-2", "1,234,567"]
expect [0, 1, 100, 101].map(money_up) == ["0", "1", "1", "2"]

expect [0, 4, 5, 994, 995, 1000].map(part => percent(part, 1000))
  == ["0%", "<1%", "1%", "99%", ">99%", "100%"]
