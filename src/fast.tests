import sim
import ./samples { Shape, any_scenario, any_terms, harbor_house, longest_terms, scenario_of, tower }

// Compares each month and the report's figures with the plain run's, and adds up the areas.
fn expect_match(scenario: Scenario, blocks: [Block]) {
  suggested = any_terms(scenario.building)
  fast_traces = run(scenario, suggested, blocks)
  area = scenario.building.area()
  for traced in fast_traces {
    expect traced.tallies.all(months => months.all(tally => tally.occupied + tally.vacant == area))
  }

  expect fast_traces == traces.of_plain_runs(scenario, suggested, blocks)
}

test "every lane matches the plain run, to the cent" (seed: u32, first: u16) {
  expect_match(any_scenario(seed), [Block { first, count: 1 + Sim.below(32) }])
}

test "so does each lane of a larger scenario" (seed: u32, first: u16, shape: Shape) {
  expect_match(shape.any_scenario(seed), [Block { first, count: shape.any_lane_count() }])
}

fn matches_plain_run(scenario: Scenario, first: u32, count: LaneCount) -> Bool {
  (suggested, blocks) = (longest_terms(scenario.building), [Block { first, count }])
  run(scenario, suggested, blocks) == traces.of_plain_runs(scenario, suggested, blocks)
}

test "a real building matches the plain run in each market" {
  scenario = Scenario {
    building: harbor_house(),
    market: each(market.Market.all),
    years: 30,
    seed: 5,
  }

  expect matches_plain_run(scenario, 32, 16)
}

test "a tower matches the plain run" {
  expect matches_plain_run(
    Scenario { building: tower(), market: :normal, years: 15, seed: 5 },
    0,
    16,
  )
}

test "a full block of the highest futures matches too" {
  scenario = Scenario { building: harbor_house(), market: :rough, years: 12, seed: 5 }
  expect matches_plain_run(scenario, u32.max_value() - (lanes - 1), lanes)
}

test "a run that's started again has nothing left over from before" (seed: u32, shape: Shape) {
  blocks = [u32(0), 100, 0].map(first => Block { first, count: shape.any_lane_count() })
  expect_match(shape.any_scenario(seed), blocks)
}

// In a slump, the free months outlast a new lease. Acme's first break comes before it has paid.
test "a suite matches whether or not it's run as a short let" {
  term = each(5, 11)
  roll = """
    suite,tenant,area,rent,market_rent,free_until,expires,breaks,break_odds,renewal_odds,refit,renewal_refit,empty_months,empty_cost,free_months,term,min_term,max_term
    1,Acme,10,100,133.33,2027-03,2027-06,2027-01 2027-03 2027-04,20,50,70,9,2,3,{term - 1},{term},2,14
    2,,20,,177.77,,,,,50,80,11,3,5,{term - 1},{term},,
    """
  scenario = scenario_of(roll, 4, :rough)
  expect Model.new(scenario, [14, term]).short_lets.size == if term == 5 { 2 } else { 0 }
  expect matches_plain_run(scenario, 0, 70)
}
