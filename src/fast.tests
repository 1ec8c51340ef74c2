import sim
import ./samples { Shape, any_scenario, any_terms, harbor_house, longest_terms, scenario_of, tower }

test "every lane matches the plain run, to the cent" (seed: u32, first: u16) {
  scenario = any_scenario(seed)
  (suggested, count) = (any_terms(scenario.building), 1 + Sim.below(32))
  tallies = run(scenario, suggested, first, count)
  expect tallies == plain_run(scenario, suggested, first, count)
  for tally in tallies.flatten() {
    expect tally.occupied + tally.vacant == scenario.building.area()
  }
}

test "so does each lane of a larger scenario" (seed: u32, first: u16, shape: Shape) {
  scenario = shape.any_scenario(seed)
  (suggested, count) = (any_terms(scenario.building), shape.any_lane_count())
  expect run(scenario, suggested, first, count) == plain_run(scenario, suggested, first, count)
}

fn matches_plain_run(scenario: Scenario, first: u32, count: LaneCount) -> Bool {
  suggested = longest_terms(scenario.building)
  run(scenario, suggested, first, count) == plain_run(scenario, suggested, first, count)
}

test "a real building matches the plain run in each market" {
  scenario = Scenario {
    building: harbor_house(),
    market: each(market.Market.all),
    years: 30,
    seed: 5,
  }

  expect matches_plain_run(scenario, 32, 16)
}

test "a tower matches the plain run" {
  expect matches_plain_run(
    Scenario { building: tower(), market: :normal, years: 15, seed: 5 },
    0,
    16,
  )
}

test "a full block of the highest futures matches too" {
  scenario = Scenario { building: harbor_house(), market: :rough, years: 12, seed: 5 }
  expect matches_plain_run(scenario, u32.max_value() - (lanes - 1), lanes)
}

test "a run that's started again has nothing left over from before" (seed: u32) {
  scenario = any_scenario(seed)
  model = Model.new(scenario, any_terms(scenario.building))
  var state = Run.new(model), results = List<(List<Int>, List<i32>)>()
  for first in [u32(0), 100, 0] {
    state.start(model, first, 16)
    for _ in 0..scenario.years { state.run_year(model) }
    for totals in state.books.totals { results.push((totals.income[..16], totals.vacant[..16])) }
  }

  expect results[4..] == results[..2]
}

// In a slump, the free months outlast a new lease. Acme's first break comes before it has paid.
test "a suite matches whether or not it's run as a short let" {
  term = each(5, 11)
  roll = """
    suite,tenant,area,rent,market_rent,free_until,expires,breaks,break_odds,renewal_odds,refit,renewal_refit,empty_months,empty_cost,free_months,term,min_term,max_term
    1,Acme,10,100,133.33,2027-03,2027-06,2027-01 2027-03 2027-04,20,50,70,9,2,3,{term - 1},{term},2,14
    2,,20,,177.77,,,,,50,80,11,3,5,{term - 1},{term},,
    """
  scenario = scenario_of(roll, 4, :rough)
  expect Model.new(scenario, [14, term]).short_lets.size == if term == 5 { 2 } else { 0 }
  expect matches_plain_run(scenario, 0, 70)
}
