import ./samples { any_scenario, scenario_of }

// These slow versions look at each pair of exposures and each window, and keep no tables.
fn exposures(suite: Suite) -> List<Exposure> {
  risks = risk.of(suite)
  lease = suite.lease else return risks.fixed
  risks.fixed + [
    Exposure {
      month: lease.last_month() + lease.planned_term,
      rent: risks.renewal,
      ending: :after_expiry,
    },
  ]
}

fn total_overlap(building: Building) -> i128 {
  suites = building.suites.map(suite => exposures(suite))
  var total: i128 = 0
  for i, suite in suites {
    for a in suite {
      for other in suites[..i] {
        for b in other {
          total += i128(a.rent) * b.rent * max(12 - (a.month - b.month).abs(), 0)
        }
      }
    }
  }

  total
}

fn worst_twelve_months(building: Building) -> Int {
  all = building.suites.flat_map(suite => exposures(suite))
  totals =
    all.map(first => all.sum(it => if 0 <= it.month - first.month < 12 { it.rent } else { 0 }))
  totals.max() else 0
}

const header =
  "suite,tenant,area,rent,expires,renewal_odds,refit,min_term,max_term,planned_term,term\n"

// The usual term is long enough to put the next tenants' leases out of the way.
fn building_of(tenants: [Str]) -> Building {
  var roll = copy header
  for i, tenant in tenants { roll.add("{i},Tenant,1,{tenant},240\n") }
  scenario_of(roll, 1).building
}

test "three leases that end together are renewed to end a year apart" {
  tenant = "1000,2029-06,50,0,36,84,60"
  expect suggest(building_of([tenant, tenant, tenant]), :months).sorted() == [48, 60, 72]
}

test "a tenant with a narrow range stays in it, and the other makes room" {
  expect suggest(building_of(["9000,2029-06,50,0,59,60,60", "10,2029-06,50,0,36,65,60"]), :months)
    == [60, 48]
}

test "terms are left alone where nothing would be gained" {
  expect suggest(building_of(["1000,2029-06,50,0,1,600,245"]), :months) == [245]
  expect suggest(building_of(["9,2029-06,50,0,36,84,60", "9,2030-06,50,0,36,84,60"]), :months)
    == [60, 60]
  expect suggest(building_of(["9,2029-06,100,0,36,84,60", "9,2029-06,50,0,36,84,60"]), :months)
    == [60, 60]
}

// Any longer term would take Acme's renewal away from Bolt's expiry, in month 48. But it would come
// within a year of month 60, when a new lease of Acme's suite would end, with far more at risk.
test "less overlap isn't bought with a worse twelve months" {
  roll = """
    suite,tenant,area,rent,market_rent,expires,renewal_odds,refit,term,min_term,max_term,planned_term
    1,Acme,1,100,1000,2027-01,50,0,51,48,60,48
    2,Bolt,1,10,0,2031-01,50,0,60,,,
    """
  expect suggest(scenario_of(roll, 1).building, :months) == [48, 60]
}

test "suggested terms are in range, and never worse than the planned ones" (seed: u32) {
  building = any_scenario(seed).building
  terms = suggest(building, :months)
  for i, suite in building.suites {
    if suite.lease is some(lease) {
      expect lease.accepted_terms.shortest <= terms[i] <= lease.accepted_terms.longest
    }
  }

  suggested = applied(building, terms)
  expect total_overlap(suggested) <= total_overlap(building)
  expect worst_twelve_months(suggested) <= worst_twelve_months(building)
}

test "the quick test passes over a suite only if no term is better" (seed: u32) {
  building = any_scenario(seed).building
  risks = building.suites.map(suite => risk.of(suite))
  renewals = List.filled_by(risks.size, i => Renewal.new(building.suites[i], risks[i]))
  var draft = Draft.new(renewals, risks), rng = random.new(seed)
  _ = draft.shake_months(renewals, Int.max_value(), edit rng)
  for i, renewal in renewals {
    term = draft.terms[i]
    may_improve = draft.may_improve(renewal, term)
    draft.lift(renewal, term)
    expect may_improve or draft.best_months(renewal, term, Int.max_value()) == term
    draft.place(renewal, term)
  }
}

// The search isn't certain to find the best plan, so these buildings are fixed.
test "it finds the best plan for these small buildings, as trying every one shows" {
  var rng = random.new(u64(each(0..12)))
  tenants = List.filled_by(4, _ => {
    shortest = rng.between(6, 18)
    "{rng.between(1, 9)}00,2028-0{rng.between(1, 9)},{rng.between(5, 9)}0,0,{shortest},{shortest + 4},{shortest + 2}"
  })

  building = building_of(tenants.map(tenant => tenant[..]))
  ceiling = worst_twelve_months(building)
  var lowest = total_overlap(building)
  for choice in 0..5.pow(4) {
    terms = List.filled_by(4, i => {
      Term((building.suites[i].lease?.planned_term else 0) - 2 + choice / 5.pow(i) % 5)
    })

    other = applied(building, terms)
    if worst_twelve_months(other) <= ceiling { lowest = min(lowest, total_overlap(other)) }
  }

  expect total_overlap(applied(building, suggest(building, :months))) == lowest
}

fn in_years(tenants: [Str]) -> List<Term> { suggest(building_of(tenants), :whole_years) }

// At odds of 100, nothing is at risk.
test "where nothing else decides, a term becomes the nearest whole years, or the shorter of two" {
  (planned, suggested) = each((1, 12), (18, 12), (60, 60), (66, 60), (67, 72), (1199, 1200))
  expect in_years(["1000,2029-06,{each(50, 100)},0,1,1200,{planned}"]) == [suggested]
}

test "whole years are searched for, where rounding would bring leases back together" {
  tenants = ["1000,2029-06,50,0,60,60,60", "1000,2030-02,50,0,36,84,60"]
  expect suggest(building_of(tenants), :months) == [60, 64]
  expect in_years(tenants) == [60, 72]
}

test "of equally good and near plans in whole years, the first row gets the shorter term" {
  (planned, suggested) = each((60, [48, 60]), (66, [60, 72]))
  tenant = "1000,2029-06,50,0,36,84,{planned}"
  expect in_years([tenant, tenant]) == suggested
}

test "a tenant's range comes before whole years" {
  (range, suggested) = each(("49,59", 55), ("55,55", 55), ("48,59", 48), ("49,60", 60))
  expect in_years(["1000,2029-06,{each(50, 100)},0,{range},55"]) == [suggested]
}

// Each tenant is given by their market rent, expiry, range and planned term. They pay nothing today
// and are likely to renew, so it's the renewals that set the worst twelve months.
fn crowded_building(tenants: [Str]) -> Building {
  var roll = "suite,tenant,area,rent,renewal_odds,refit,term,"
  roll.add("market_rent,expires,min_term,max_term,planned_term\n")
  for i, tenant in tenants { roll.add("{i},Tenant,1,0,90,0,240,{tenant}\n") }
  scenario_of(roll, 1).building
}

// At 60 months, the second renewal would end within a year of the first.
test "whole years aren't bought with a worse twelve months" {
  (longest, suggested) = each((71, 66), (72, 72))
  building = crowded_building([
    "1000,2029-01,60,60,60",
    "1000,2029-07,60,{longest},66",
    "1000,2029-01,20,30,25",
  ])
  expect suggest(building, :whole_years) == [60, suggested, 24]
}

// Neither of the first two has room for a whole year until the other has moved.
test "two renewals change places to reach whole years, even among many suites" {
  others = List.filled(each(0, 300), "0,2029-01,1,200,60"[..])
  building = crowded_building(["1000,2029-01,49,72,59", "1000,2029-11,48,71,61"] + others)
  expect suggest(building, :whole_years)[..2] == [72, 48]
}

test "whole years come before less overlap" {
  tenants = ["9,2029-01,50,0,60,60,60", "9,2029-07,50,0,60,71,66"]
  expect in_years(tenants) == [60, 60]
}

// The terms that a suite may be given in whole years.
fn yearly_choices(suite: Suite) -> List<Term> {
  lease = suite.lease else return [suite.term]
  var terms = List.filled_by(100, i => Term(12 * (i + 1)))
  terms.retain(term => lease.accepted_terms.has(term))
  terms.push_unique(lease.planned_term)
  terms
}

// The order of preference in NOTES.md. Lower is better.
fn yearly_rank(building: Building, terms: [Term]) -> (Bool, Int, i128, Int, List<Term>) {
  changed = applied(building, terms)
  var distance = 0
  for i, suite in building.suites {
    if suite.lease is some(lease) { distance += (terms[i] - lease.planned_term).abs() }
  }

  is_worse = worst_twelve_months(changed) > worst_twelve_months(building)
  (is_worse, terms.count(term => term % 12 > 0), total_overlap(changed), distance, copy terms)
}

test "whole years keep to the rules, and no change to one tenant's is better" (seed: u32) {
  building = any_scenario(seed).building
  terms = suggest(building, :whole_years)
  expect worst_twelve_months(applied(building, terms)) <= worst_twelve_months(building)

  rank = yearly_rank(building, terms)
  for i, suite in building.suites {
    expect yearly_choices(suite).has(terms[i])
    for term in yearly_choices(suite) {
      var other = copy terms
      other[i] = term
      expect rank <= yearly_rank(building, other)
    }
  }
}

test "it finds the best whole years for these crowded buildings, as trying every plan shows" {
  var rng = random.new(u64(each(0..100)))
  tenants = List.filled_by(5, _ => {
    planned = rng.between(40, 80)
    range = "{planned - rng.below(14)},{planned + rng.below(14)}"
    "{rng.between(5, 9)}00,{rng.between(2027, 2030)}-0{rng.between(1, 9)},{range},{planned}"
  })

  building = crowded_building(tenants.map(tenant => tenant[..]))
  var plans: List<List<Term>> = [[]]
  for suite in building.suites {
    choices = yearly_choices(suite)
    plans = plans.flat_map(plan => choices.map(term => plan + [term]))
  }

  expect plans.min_by(plan => yearly_rank(building, plan)) == suggest(building, :whole_years)
}
