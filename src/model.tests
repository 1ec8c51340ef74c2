import ./samples { scenario_of }

const roll = """
  suite,tenant,area,rent,market_rent,free_until,expires,breaks,break_odds,renewal_odds,refit,empty_cost,free_months,term
  1,Acme,10,1,1,2027-03,2027-06,2027-02 2027-03,50,50,0,0,0,60
  2,Bolt,20,5,5,,2028-01,,,50,0,0,0,24
  3,,40,,9,,,,,50,0,2,7,8
  """

test "a model starts from the roll, with the shortest terms first" {
  model = Model.new(scenario_of(roll, 1), [70, 24, 8])
  expect model.suites.map(suite => suite.key) == [2, 1, 0].map(dice.suite_key)
  expect model.first_cash == 300
  expect model.first_vacant_area == 40
  expect model.first_vacant_suites == [0]
  expect model.longest_term == 70
  expect model.most_free_months == 8
}

test "a break only loses rent that has begun, and dates after the outlook are left out" {
  dates = Model.new(scenario_of(roll, 1), [70, 24, 8]).dates
  expect dates.map(month => month.size) == [0, 1, 2, 0, 0, 1, 0, 0, 0, 0, 0, 0]
  expect dates.flatten().map(date => date.decision.rent)
    == [:fixed(0), :fixed(0), :fixed(100), :fixed(100)]
}
