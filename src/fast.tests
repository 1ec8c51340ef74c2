import sim
import ./samples { any_scenario, any_terms, harbor_house, longest_terms, tower }

test "every lane matches the plain run, to the cent" (seed: u32, first: u16) {
  scenario = any_scenario(seed)
  (suggested, count) = (any_terms(scenario.building), 1 + Sim.below(32))
  tallies = run(scenario, suggested, first, count)
  expect tallies == plain_run(scenario, suggested, first, count)
  for tally in tallies.flatten() {
    expect tally.occupied + tally.vacant == scenario.building.area()
  }
}

fn matches_plain_run(scenario: Scenario, first: u32, count: LaneCount) -> Bool {
  suggested = longest_terms(scenario.building)
  run(scenario, suggested, first, count) == plain_run(scenario, suggested, first, count)
}

test "a real building matches the plain run in each market" {
  scenario = Scenario {
    building: harbor_house(),
    market: each(market.Market.all),
    years: 30,
    seed: 5,
  }

  expect matches_plain_run(scenario, 32, 16)
}

test "a tower matches the plain run" {
  expect matches_plain_run(
    Scenario { building: tower(), market: :normal, years: 15, seed: 5 },
    0,
    16,
  )
}

test "a full block of the highest futures matches too" {
  scenario = Scenario { building: harbor_house(), market: :rough, years: 12, seed: 5 }
  expect matches_plain_run(scenario, u32.max_value() - (lanes - 1), lanes)
}

test "a run that's started again has nothing left over from before" (seed: u32) {
  scenario = any_scenario(seed)
  model = Model.new(scenario, any_terms(scenario.building))
  var state = Run.new(model), results = List<(List<Int>, List<i32>)>()
  for first in [u32(0), 100, 0] {
    state.start(model, first, 16)
    for _ in 0..scenario.years { state.run_year(model) }
    for totals in state.books.totals { results.push((totals.income[..16], totals.vacant[..16])) }
  }

  expect results[4..] == results[..2]
}
