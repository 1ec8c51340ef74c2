import ./samples { harbor_house, scenario_of }

// Returns each month that has rent at risk, and how much.
fn risks_in(roll: Str) -> List<(Int, Int)> {
  var risks = List<(Int, Int)>()
  for month, rent in by_month(scenario_of(roll, 1).building) {
    if rent > 0 { risks.push((month, rent)) }
  }

  risks
}

test "rent is at risk at a break, at expiry, and when the next lease ends" {
  roll = """
    suite,tenant,area,rent,market_rent,expires,breaks,break_odds,renewal_odds,refit,empty_months,term,planned_term
    1,Acme,1,100,200,2028-01,2027-03,20,75,0,5,40,30
    """

  // The tenant leaves at the break 20% of the time, leaves at expiry 20% and renews 60%.
  expect risks_in(roll) == [(2, 2000), (12, 2000), (42, 3000), (47, 1000), (57, 1000)]
}

test "a vacant suite's first lease is at risk, and a tenant who is sure to renew is not" {
  roll = """
    suite,tenant,area,rent,market_rent,expires,renewal_odds,refit,empty_months,term
    1,,1,,200,,75,0,5,40
    2,Acme,1,100,200,2028-01,100,0,5,40
    """
  expect risks_in(roll) == [(44, 5000)]
}

test "an extension moves the expiry and what follows it, but not a break" {
  roll = """
    suite,tenant,area,rent,market_rent,expires,breaks,break_odds,renewal_odds,refit,empty_months,term,planned_term,max_extension,extension_cost,planned_extension
    1,Acme,1,100,200,2028-01,2027-03,20,75,0,5,40,30,9,1,2
    """
  expect risks_in(roll) == [(2, 2000), (14, 2000), (44, 3000), (47, 1000), (59, 1000)]
}

test "the worst twelve months can count today's leases alone" {
  roll = """
    suite,tenant,area,rent,market_rent,expires,breaks,break_odds,renewal_odds,refit,empty_months,term
    1,Acme,1,100,1000,2028-02,2027-03,20,75,0,5,40
    2,Bolt,1,10,0,2028-03,,,50,0,5,40
    """

  // Acme's break is 11 months before its expiry, and 12 before Bolt's.
  building = scenario_of(roll, 1).building
  expect worst_twelve_months(building, :todays_leases) == 4000
  expect worst_twelve_months(building, :next_leases_too) == 25_000
  expect worst_twelve_months(harbor_house(), :todays_leases) == 10_884_500
}
