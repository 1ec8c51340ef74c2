import ./market { Market }
import ./plain { Statement }
import ./samples { any_scenario, any_terms, longest_terms, scenario_of }
import ./terms

fn cash_in(statements: [Statement]) -> Int { statements.sum(statement => statement.cash()) }

// The most that's lost in any run of months.
fn deepest_fall(statements: [Statement]) -> Int {
  var deepest = 0
  for end in 0..=statements.size {
    for start in 0..end { deepest = max(deepest, -cash_in(statements[start..end])) }
  }

  deepest
}

// Keeps a bank account that starts with the reserve, and pays out anything above that.
fn stays_solvent(statements: [Statement], reserve: Int) -> Bool {
  var balance = reserve
  for statement in statements {
    balance = min(balance + statement.cash(), reserve)
    if balance < 0 { return false }
  }

  true
}

fn plain_runs(scenario: Scenario, futures: Int) -> List<List<Statement>> {
  List.filled_by(futures, future => plain.run(scenario, u32(future)))
}

fn on_planned_terms(scenario: Scenario, futures: Futures) -> Outlook {
  simulate(scenario, longest_terms(scenario.building), futures).0
}

fn expect_whole_futures(outlook: Outlook, runs: [List<Statement>]) {
  expect outlook.reserve == Spread.of(runs.map(run => deepest_fall(run)))
  expect outlook.total_income == Spread.of(runs.map(run => cash_in(run)))
  expect outlook.worst_year
    == Spread.of(runs.filter_map(run => run.chunks(12).map(year => cash_in(year)).min()))
  expect outlook.peak_vacancy
    == Spread.of(runs.filter_map(run => run.map(month => month.vacant).max()))
  expect deepest_fall(runs[outlook.hard_future]) == outlook.reserve.percentile(95)
}

// The counts leave the last vector with one lane in use, some of them or all.
table Count | futures: Futures {
  one       | 1
  vector    | 16
  more      | 21
}

test "the outlook sums up the plain runs" (seed: u32, count: Count) {
  scenario = any_scenario(seed)
  runs = plain_runs(scenario, count.futures)
  suggested = any_terms(scenario.building)
  (outlook, other) = simulate(scenario, suggested, count.futures)
  expect_whole_futures(outlook, runs)
  building = terms.applied(scenario.building, suggested)
  expect_whole_futures(other, plain_runs(Scenario { ..scenario, building }, count.futures))

  expect outlook.years.size == scenario.years
  for i, year in outlook.years {
    incomes = runs.map(run => cash_in(run[12 * i..12 * i + 12]))
    spread = Spread.of(incomes)
    vacancy = runs.sum(run => run[12 * i..12 * i + 12].sum(month => month.vacant))
    expect year == Year {
      income: Range {
        low: spread.percentile(5),
        typical: spread.percentile(50),
        high: spread.percentile(95),
      },
      losses: incomes.count(income => income < 0),
      vacant: vacancy / (12 * runs.size),
    }
  }
}

test "the reserve keeps the building solvent as often as it says, with no cent to spare" (
  seed: u32,
  percent: Share,
) {
  scenario = any_scenario(seed)
  runs = plain_runs(scenario, 20)
  reserve = on_planned_terms(scenario, 20).reserve.percentile(percent)
  expect 5 * runs.count(run => stays_solvent(run, reserve)) >= percent
  expect 5 * runs.count(run => stays_solvent(run, reserve - 1)) < percent
}

test "a shared market makes tenants leave together" {
  var roll = "suite,tenant,area,rent,expires,renewal_odds,refit\n"
  for suite in 0..60 { roll.add("{suite},Tenant,1,100,2028-11,50,0\n") }
  spreads = [Market.flat, Market.rough].map(kind => {
    leavers = on_planned_terms(scenario_of(roll, 2, kind), 96).peak_vacancy
    leavers.percentile(95) - leavers.percentile(5)
  })

  expect 2 * spreads[1] > 3 * spreads[0]
}
