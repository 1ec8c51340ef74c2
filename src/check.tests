import tasks
import ./samples { harbor_house, longest_terms, scenario_of }

type Slip = bad_year | typical_year | good_year | losses | vacancy | hard_future | futures

const futures = 21

fn rough_years() -> Scenario {
  Scenario { building: harbor_house(), market: :rough, years: 9, seed: 3 }
}

fn simulated(scenario: Scenario) -> [Outlook; 2] {
  (planned, suggested) = outlook.simulate(
    scenario,
    longest_terms(scenario.building),
    futures,
    outlook.Effort { cores: 1 },
  )
  [planned, suggested]
}

fn passes(outlooks: [Outlook; 2]) -> Bool {
  matches_plain_runs(rough_years(), longest_terms(harbor_house()), futures, outlooks)
}

test "a true report passes" { expect passes(simulated(rough_years())) }

test "a figure that's out by one is caught" {
  var outlooks = simulated(rough_years())
  error = each(-1, 1)
  match each(Slip.all) {
    :bad_year => outlooks[0].years[3].income.low += error
    :typical_year => outlooks[0].years[0].income.typical += error
    :good_year => outlooks[0].years[8].income.high += error
    :losses => outlooks[0].years[3].losses += error
    :vacancy => outlooks[0].years[8].vacancy += error
    :hard_future => outlooks[0].hard_future += error
    :futures => outlooks[0].futures += error
  }

  expect not passes(outlooks)
}

test "percentiles of other futures are caught, on either plan" {
  var outlooks = simulated(rough_years())
  plan = each(0, 1)
  other = simulated(Scenario { ..rough_years(), seed: 4 })[plan]
  match each(0..4) {
    0 => outlooks[plan].total_income = other.total_income
    1 => outlooks[plan].worst_year = other.worst_year
    2 => outlooks[plan].peak_vacancy = other.peak_vacancy
    else => outlooks[plan].reserve = other.reserve
  }

  expect not passes(outlooks)
}

// A test fails if the simulation or its check goes over this much memory.
const room = 2 << 20

fn expect_check_to_fit(scenario: Scenario, count: Futures) {
  new_terms = longest_terms(scenario.building)
  expect tasks.isolated(limits: tasks.Limits { memory: room }, () => {
    (planned, suggested) = outlook.simulate(scenario, new_terms, count, outlook.Effort { cores: 1 })
    matches_plain_runs(scenario, new_terms, count, [planned, suggested])
  })
}

test "a building of monthly lets is checked without keeping every future's renewals" {
  var roll = "suite,tenant,area,rent,expires,renewal_odds,refit,term\n"
  for suite in 0..130 { roll.add("{suite},Tenant {suite},1,100,2027-01,100,0,1\n") }
  expect_check_to_fit(scenario_of(roll, 1), 64)
}

// In each of these, a record of every suite's every month in every future wouldn't fit.
table Bulk | suites: Int | years: Int | futures: Futures {
  tall     | 400         | 1          | 40
  long     | 130         | 8          | 16
  wide     | 70          | 1          | 256
}

test "memory doesn't grow with all that happens in all of the futures" {
  set_time_limit(120s)
  bulk = each(Bulk.all)
  renewal_odds = each(0, 50, 100)
  var roll = "suite,tenant,area,rent,expires,renewal_odds,refit,empty_months,term\n"
  for suite in 0..bulk.suites {
    roll.add("{suite},Tenant {suite},1,100,2027-01,{renewal_odds},0,1,1\n")
  }

  expect_check_to_fit(scenario_of(roll, bulk.years), bulk.futures)
}
