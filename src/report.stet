// Words the results for a terminal. Each section is a function that returns whole lines.
import unicode
import ./building { Building }
import ./chart { Scale }
import ./outlook { Outlook, confidence }
import ./scenario { Scenario }

const reserve_levels = [50, 90, 95, 99]

pub fn text(scenario: Scenario, planned: Outlook) -> Text {
  sections = [
    heading(scenario, planned.futures),
    income(scenario.building, planned),
    reserve(planned),
  ]
  sections.join("\n")
}

fn heading(scenario: Scenario, futures: Int) -> Text {
  building = scenario.building
  vacant = building.suites.filter(suite => suite.lease is none).sum(suite => suite.area)
  """
    {counted(building.suites.size, "suite")} with a floor area of {building.area().with_commas()}, of which {percent(vacant, building.area())} is vacant.
    {counted(futures, "future")} of {counted(scenario.years, "year")} from {building.start}, in a {scenario.market.name} market.

    """
}

fn income(building: Building, planned: Outlook) -> Text {
  var low = 0, high = 0
  for year in planned.years {
    (low, high) = (min(low, year.income.low), max(high, year.income.high))
  }

  scale = Scale { low, high, width: 24 }

  var rows: List<List<Text>> = [["Year from", "Bad", "Typical", "Good", "Loss", "Vacant"]]
  for i, year in planned.years {
    rows.push([
      "{building.date_of(12 * i)}",
      money(year.income.low),
      money(year.income.typical),
      money(year.income.high),
      percent(year.losses, planned.futures),
      percent(year.vacant, building.area()),
      scale.range(year.income.low, year.income.typical, year.income.high),
    ])
  }

  """
    NET INCOME, after refits and costs, on your planned terms
    1 future in 20 is worse than Bad, and 1 is better than Good. Loss is the chance of one.

    {unicode.format_table(rows, [:left, :right, :right, :right, :right, :right])}
    """
}

fn reserve(planned: Outlook) -> Text {
  rows = reserve_levels.map(level => {
    row: List<Text> = ["Enough in {level}% of futures", money_up(planned.reserve.percentile(level))]
    row
  })

  """
    CASH RESERVE, on your planned terms
    Keep {money_up(planned.reserve.percentile(confidence))} to get through {confidence}% of futures. To see one that needs it all, add --ledger {planned.hard_future}.

    {unicode.format_table(rows, [:left, :right])}
    """
}

fn counted(count: Int, noun: Str) -> Text {
  "{count.with_commas()} {noun}{if count == 1 { "" } else { "s" }}"
}

fn money(cents: Int) -> Text { (cents + 50).floor_div(100).with_commas() }

// A reserve is rounded up, so that the amount that's shown is enough.
fn money_up(cents: Int) -> Text { cents.ceil_div(100).with_commas() }

// 0% and 100% are kept for none and all.
fn percent(part: Int, whole: Int) -> Text {
  require 0 <= part <= whole, whole > 0

  rounded = (200 * part + whole) / (2 * whole)
  if rounded == 0 and part > 0 { return "<1%" }
  if rounded == 100 and part < whole { return ">99%" }
  "{rounded}%"
}

expect [149, 150, -149, -151, 123_456_700].map(money) == ["1", "2", "-1", "-2", "1,234,567"]
expect [0, 1, 100, 101].map(money_up) == ["0", "1", "1", "2"]

expect [0, 4, 5, 994, 995, 1000].map(part => percent(part, 1000))
  == ["0%", "<1%", "1%", "99%", ">99%", "100%"]
