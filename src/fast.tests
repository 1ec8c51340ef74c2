import ./samples { any_scenario, harbor_house, tower }

test "every lane matches the plain run, to the cent" (seed: u32, first: u16) {
  scenario = any_scenario(seed)
  tallies = run(scenario, first)
  expect tallies == plain_run(scenario, first)
  for tally in tallies {
    for k in 0..lanes {
      expect tally.occupied[k] + tally.vacant[k] == scenario.building.area()
    }
  }
}

test "a real building matches the plain run in each market" {
  scenario = Scenario {
    building: harbor_house(),
    market: each(market.Market.all),
    years: 12,
    seed: 5,
  }

  expect run(scenario, 32) == plain_run(scenario, 32)
}

test "a tower matches the plain run" {
  scenario = Scenario { building: tower(), market: :normal, years: 2, seed: 5 }
  expect run(scenario, 0) == plain_run(scenario, 0)
}

test "the highest futures match too" {
  scenario = Scenario { building: harbor_house(), market: :rough, years: 3, seed: 5 }
  expect run(scenario, last_first) == plain_run(scenario, last_first)
}
