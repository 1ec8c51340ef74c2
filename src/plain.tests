import ./samples { any_scenario, scenario_of }

fn events_of(statements: [Statement]) -> List<(Int, Event)> {
  var events = List<(Int, Event)>()
  for month, statement in statements {
    for happening in statement.happenings { events.push((month, happening.event)) }
  }

  events
}

test "a tenant leaves, and the suite is empty, refitted, rent-free and then paid for" {
  roll = """
    suite,tenant,area,rent,market_rent,expires,renewal_odds,refit,empty_months,empty_cost,free_months,term
    1,Acme,300,10,12,2027-02,0,50,1,1,2,5
    """
  statements = run(scenario_of(roll, 1), 0)
  expect statements.map(statement => statement.cash() / 100)
    == [10, 10, -51, 0, 0, 12, 12, 12, -51, 0, 0, 12]
  expect statements[1..6].map(statement => (statement.vacant, statement.rent_free))
    == [(0, 0), (300, 0), (0, 300), (0, 300), (0, 0)]
  expect events_of(statements) == [(1, :left_at_expiry), (2, :let), (7, :left_at_expiry), (8, :let)]
}

test "the first renewal is for the planned term, and later ones for the usual term" {
  roll = """
    suite,tenant,area,rent,market_rent,free_until,expires,renewal_odds,refit,renewal_refit,free_months,planned_term,term
    1,Acme,300,10,12,2027-01,2027-02,100,50,3,1,5,2
    """
  statements = run(scenario_of(roll, 1), 0)
  expect statements.map(statement => statement.cash() / 100)
    == [0, 7, 12, 12, 12, 12, 9, 12, 9, 12, 9, 12]
}

test "a break ends the sitting tenant's lease, but not the next tenant's" {
  roll = """
    suite,tenant,area,rent,expires,breaks,break_odds,renewal_odds,refit,empty_months
    1,Acme,300,10,2027-09,2027-02 2027-06,100,0,50,1
    """
  expect events_of(run(scenario_of(roll, 1, :rough), u32(each(0..5))))
    == [(1, :left_at_break), (2, :let)]
}

test "the market moves rents, free months and odds" {
  suite = scenario_of(
    "suite,area,market_rent,renewal_odds,refit,free_months\n1,1,10.01,0,0,3",
    1,
  ).building.suites[0]
  moods: List<Mood> = [-market.boom, -market.boom / 2, 0, market.boom]
  expect moods.map(mood => going_rent(suite, mood)) == [750, 875, 1001, 1251]
  expect moods.map(mood => free_months(suite, mood)) == [6, 5, 3, 0]
  expect moods.map(mood => nudged(odds_of(50), mood) * 1000 / dice.sides) == [250, 375, 500, 750]
}

test "in a flat market, things happen as often as the roll says" {
  roll = """
    suite,tenant,area,rent,expires,breaks,break_odds,renewal_odds,refit,empty_months
    1,Acme,1,10,2027-12,2027-01,20,70,50,2
    """
  scenario = scenario_of(roll, 1)
  var counts = Map<Event, Int>(), empty_months = 0
  for future in 0..2000 {
    statements = run(scenario, u32(future))
    for (_, event) in events_of(statements) { counts.increment(event) }
    empty_months += statements.sum(statement => statement.vacant)
  }

  // Each margin is about three standard deviations.
  expect (counts[:left_at_break] - 400).abs() < 55
  expect (counts[:renewed] - 1120).abs() < 70
  expect (empty_months - 2 * counts[:left_at_break]).abs() < 85
}

// This follows the leases from the outside, by the roll's dates and the statements' events.
test "a suite is empty only after an expiry or a permitted break" (seed: u32) {
  scenario = any_scenario(seed)
  suites = scenario.building.suites
  var last_months =
    suites.map(suite => suite.lease.map(lease => lease.expires + lease.planned_extension))
  var first_leases = suites.map(suite => suite.lease)
  for month, statement in run(scenario, 0) {
    var vacant = 0
    for i, suite in suites {
      if last_months[i] is some(last) { expect month <= last } else { vacant += suite.area }
    }

    expect statement.vacant == vacant
    expect statement.occupied == scenario.building.area() - vacant
    for Happening { suite: i, event } in statement.happenings {
      expect match event {
        :left_at_break => first_leases[i] is some(lease) and lease.breaks.has(month)
        :left_at_expiry | :renewed => last_months[i] == month
        :extended => month == 0 and first_leases[i] is some(lease) and lease.planned_extension > 0
        :let => last_months[i] is none
      }

      if event is :extended { continue }
      term = first_leases[i]?.planned_term else suites[i].term
      last_months[i] = if event is :renewed | :let { month + term } else { none }
      first_leases[i] = none
    }
  }
}

test "an extension is paid for at the start, and puts off the renewal at the same rent" {
  roll = """
    suite,tenant,area,rent,market_rent,free_until,expires,renewal_odds,refit,renewal_refit,planned_term,max_extension,extension_cost,planned_extension
    1,Acme,300,10,12,2027-01,2027-02,100,50,3,5,6,2,3
    """
  statements = run(scenario_of(roll, 1), 0)
  expect statements.map(statement => statement.cash() / 100)
    == [-6, 10, 10, 10, 7, 12, 12, 12, 12, 9, 12, 12]
  expect events_of(statements) == [(0, :extended), (4, :renewed), (9, :renewed)]
}

test "the first month begins with every planned extension, in row order" (seed: u32) {
  scenario = any_scenario(seed)
  var expected = List<Happening>()
  for i, suite in scenario.building.suites {
    if (suite.lease?.planned_extension else 0) > 0 {
      expected.push(Happening { suite: i, event: :extended })
    }
  }

  happenings = run(scenario, 0)[0].happenings
  expect happenings.first_items(expected.size) == expected
  expect happenings.count(it => it.event == :extended) == expected.size
}
