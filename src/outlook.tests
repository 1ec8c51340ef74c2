import sim
import ./building { Building, Lease, Suite }
import ./market { Market }
import ./plain { Statement }
import ./samples { any_scenario, any_terms, harbor_house, longest_terms, scenario_of }
import ./slow_percentiles { SortedAmounts }
import ./terms

const every_level: List<Share> = List.filled_by(100, i => Share(i + 1))

fn cash_in(statements: [Statement]) -> Int { statements.sum(statement => statement.cash()) }

// The most that's lost in any run of months.
fn deepest_fall(statements: [Statement]) -> Int {
  var deepest = 0
  for end in 0..=statements.size {
    for start in 0..end { deepest = max(deepest, -cash_in(statements[start..end])) }
  }

  deepest
}

// Keeps a bank account that starts with the reserve, and pays out anything above that.
fn stays_solvent(statements: [Statement], reserve: Int) -> Bool {
  var balance = reserve
  for statement in statements {
    balance = min(balance + statement.cash(), reserve)
    if balance < 0 { return false }
  }

  true
}

fn plain_runs(scenario: Scenario, futures: Int) -> List<List<Statement>> {
  List.filled_by(futures, future => plain.run(scenario, u32(future)))
}

fn on_planned_terms(scenario: Scenario, futures: Futures) -> Outlook {
  simulate(scenario, longest_terms(scenario.building), futures, Effort { cores: 2 }, every_level).0
}

fn expect_percentiles(found: Percentiles, take amounts: List<Int>) {
  sorted = SortedAmounts.of(amounts)
  for percent in every_level {
    expect found.percentile(percent) == sorted.percentile(percent)
  }
}

fn expect_whole_futures(outlook: Outlook, runs: [List<Statement>]) {
  falls = runs.map(run => deepest_fall(run))
  worst_years = runs.filter_map(run => run.chunks(12).map(year => cash_in(year)).min())
  peaks = runs.filter_map(run => run.map(month => month.vacant).max())
  expect_percentiles(outlook.reserve, falls)
  expect_percentiles(outlook.total_income, runs.map(run => cash_in(run)))
  expect_percentiles(outlook.worst_year, worst_years)
  expect_percentiles(outlook.peak_vacancy, peaks)
  expect outlook.hard_future == falls.find(outlook.reserve.percentile(95))
}

fn expect_years(outlook: Outlook, runs: [List<Statement>]) {
  for i, year in outlook.years {
    incomes = runs.map(run => cash_in(run[12 * i..12 * i + 12]))
    sorted = SortedAmounts.of(incomes)
    vacancy = runs.sum(run => run[12 * i..12 * i + 12].sum(month => month.vacant))
    expect year == Year {
      income: Range {
        low: sorted.percentile(5),
        typical: sorted.percentile(50),
        high: sorted.percentile(95),
      },
      losses: incomes.count(income => income < 0),
      vacancy,
    }
  }
}

// The counts leave the last vector with one lane in use, some of them or all.
table Count | futures: Futures {
  one       | 1
  vector    | 16
  more      | 21
}

test "the outlook sums up the plain runs" (seed: u32, count: Count) {
  scenario = any_scenario(seed)
  runs = plain_runs(scenario, count.futures)
  suggested = any_terms(scenario.building)
  (outlook, other) = simulate(scenario, suggested, count.futures, Effort { cores: 2 }, every_level)
  expect_whole_futures(outlook, runs)
  building = terms.applied(scenario.building, suggested)
  expect_whole_futures(other, plain_runs(Scenario { ..scenario, building }, count.futures))

  expect outlook.years.size == scenario.years
  expect_years(outlook, runs)
}

// With no margin, the first try is all but sure to drop a percentile.
test "several blocks are summed up alike, even if they have to be run again" {
  scenario = Scenario { building: harbor_house(), market: :rough, years: 3, seed: 9 }
  (suggested, futures) = (longest_terms(scenario.building), 2 * lanes + 1)
  hasty = Effort { cores: 2, margin: 0 }
  var first_try =
    run_all(Model.new(scenario, suggested), futures, hasty, Survey.new(3, every_level))
  expect outlooks(edit first_try, futures) is none

  both = simulate(scenario, suggested, futures, Effort { cores: 2 }, every_level)
  expect simulate(scenario, suggested, futures, hasty, every_level) == both
  runs = plain_runs(scenario, futures)
  expect_whole_futures(both.0, runs)
  expect_years(both.0, runs)
}

test "the reserve keeps the building solvent as often as it says, with no cent to spare" (
  seed: u32,
  percent: Share,
) {
  scenario = any_scenario(seed)
  runs = plain_runs(scenario, 20)
  reserve = on_planned_terms(scenario, 20).reserve.percentile(percent)
  expect 5 * runs.count(run => stays_solvent(run, reserve)) >= percent
  expect 5 * runs.count(run => stays_solvent(run, reserve - 1)) < percent
}

test "a shared market makes tenants leave together" {
  var roll = "suite,tenant,area,rent,expires,renewal_odds,refit\n"
  for suite in 0..60 { roll.add("{suite},Tenant {suite},1,100,2028-11,50,0\n") }
  spreads = [Market.flat, Market.rough].map(kind => {
    leavers = on_planned_terms(scenario_of(roll, 2, kind), 96).peak_vacancy
    leavers.percentile(95) - leavers.percentile(5)
  })

  expect 2 * spreads[1] > 3 * spreads[0]
}

// Moves half of a suite's area, and all of its costs, to a new row at the end of the roll.
fn with_row_split(scenario: Scenario, row: Size) -> Scenario {
  var suites = copy scenario.building.suites
  whole = suites[row]
  lease = whole.lease else return scenario
  if whole.area == 1 { return scenario }

  half = whole.area / 2
  suites[row] = Suite {
    ..whole,
    area: whole.area - half,
    refit: 0,
    renewal_refit: 0,
    empty_cost: 0,
  }

  unpaid = Lease { ..lease, rent: 0, extension_cost: 0 }
  suites.push(Suite { ..whole, name: "{whole.name}b", area: half, market_rent: 0, lease: unpaid })
  Scenario { ..scenario, building: Building { ..scenario.building, suites } }
}

test "a lease has the same outlook, however many rows it's written on" (seed: u32) {
  scenario = any_scenario(seed)
  var split = copy scenario
  for _ in 0..3 {
    split = with_row_split(split, Sim.below(split.building.suites.size))
  }

  expect on_planned_terms(split, 20) == on_planned_terms(scenario, 20)
}
