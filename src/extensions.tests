import sim
import ./building { max_cents }
import ./samples { any_scenario, harbor_house, scenario_of }

// These slow versions follow the rules' own words, and keep no tables.
fn worst_of(exposures: [(Int, Int)]) -> Int {
  totals = exposures.map(((first, _)) => {
    exposures.sum(((month, rent)) => if 0 <= month - first < 12 { rent } else { 0 })
  })

  totals.max() else 0
}

fn todays_exposures(suite: Suite) -> List<(Int, Int)> {
  var exposures = List<(Int, Int)>(), staying = 1_000_000
  lease = suite.lease else return exposures
  for month in lease.breaks {
    leaving = staying * lease.break_odds / 100
    exposures.push((month, lease.rent * leaving / 1_000_000))
    staying -= leaving
  }

  leaving = staying * (100 - suite.renewal_odds) / 100
  exposures.push((lease.expires + lease.planned_extension, lease.rent * leaving / 1_000_000))
  exposures
}

fn worst_with_next_leases(building: Building) -> Int {
  worst_of(building.suites.flat_map(suite => risk.exposures(suite).map(it => (it.month, it.rent))))
}

fn months_in(building: Building) -> List<Extension> {
  building.suites.map(suite => suite.lease?.planned_extension else 0)
}

fn cost_of(building: Building, months: [Extension]) -> Int {
  List
    .filled_by(months.size, i => months[i] * (building.suites[i].lease?.extension_cost else 0))
    .sum()
}

// Lower is better.
type Rank = (Int, Int, Int, List<Extension>)

// This is none for a choice that's ruled out.
fn rank_of(building: Building, budget: Cents, months: [Extension]) -> Rank? {
  cost = cost_of(building, months)
  if cost > budget { return none }
  extended = applied(building, months)
  if worst_with_next_leases(extended) > worst_with_next_leases(building) { return none }

  todays = worst_of(extended.suites.flat_map(suite => todays_exposures(suite)))
  (todays, cost, months.sum(it => Int(it)), copy months)
}

fn every_choice(building: Building) -> List<List<Extension>> {
  var choices: List<List<Extension>> = [[]]
  for suite in building.suites {
    count = 1 + (suite.lease?.max_extension else 0)
    choices = choices.flat_map(earlier => List.filled_by(count, it => earlier + [Extension(it)]))
  }

  choices
}

const header = "suite,tenant,area,refit,rent,market_rent,expires,renewal_odds,max_extension,extension_cost,planned_extension,breaks,break_odds,empty_months,term,planned_term\n"

// Few different amounts make for many ties, and short terms bring the next leases into play.
fn any_crowded_building(tenants: Int, longest: Int) -> Building {
  var roll = "{header}vacant,,1,0,,{Sim.below(300)},,50,,,,,,1,{1 + Sim.below(30)},\n"
  for i in 0..tenants {
    expires = samples.start.plus_months(3 + Sim.below(16)) else panic("it's in the calendar")
    most = sim.one_of([longest, Sim.below(longest + 1)])
    planned = sim.one_of([0, Sim.below(most + 1)])
    roll.add("{i},T,1,0,{100 * (1 + Sim.below(3))},{100 * Sim.below(4)},{expires},")
    roll.add("{sim.one_of([50, 0, 80, 100])},{most},{Sim.below(3)},{planned},")
    roll.add("{sim.one_of(["", "2027-03"])},20,2,{1 + Sim.below(30)},{1 + Sim.below(30)}\n")
  }

  scenario_of(roll, 1).building
}

fn any_budget(building: Building) -> Cents {
  spare = sim.one_of([0, 100 * Sim.below(20), Sim.below(10_000), max_cents])
  min(building.extension_bill() + spare, max_cents)
}

test "with few combinations, it finds the very best" (_seed: u32) {
  (tenants, longest) = sim.one_of([(2, 14), (3, 5), (4, 3)])
  building = any_crowded_building(tenants, longest)
  budget = any_budget(building)
  best = every_choice(building).filter_map(months => rank_of(building, budget, months)).min()
  expect rank_of(building, budget, months_in(suggest(building, budget))) == best
}

// For a long range, this tries only the shortest and the longest, and those near the suggestion.
fn expect_no_better_change(building: Building, budget: Cents) {
  suggested = suggest(building, budget)
  months = months_in(suggested)
  expect suggested == applied(building, months)
  rank = rank_of(building, budget, months) else panic("a suggestion can't be ruled out")
  expect rank_of(building, budget, months_in(building)) is some(planned) and rank <= planned
  for i, suite in building.suites {
    most = suite.lease?.max_extension else 0
    expect months[i] <= most
    for other in 0..=most {
      if 24 < other < most and (other - months[i]).abs() > 2 { continue }
      var changed = copy months
      changed[i] = other
      if rank_of(building, budget, changed) is some(others) { expect rank <= others }
    }
  }
}

test "with many, it's as good as the plan and as any change to one tenant" (_seed: u32) {
  building = any_crowded_building(4 + Sim.below(4), 20)
  expect_no_better_change(building, any_budget(building))
}

test "that holds at the limits of amounts and dates too" (seed: u32) {
  building = any_scenario(seed).building
  expect_no_better_change(building, any_budget(building))
}

// Each tenant is a rent, a market rent, an expiry, renewal odds and an extension's three cells.
fn suggestion_for(tenants: [Str], budget: Cents, planned_term: Int = 120) -> List<Extension> {
  var roll = copy header
  for i, tenant in tenants { roll.add("{i},T,1,0,{tenant},,,1,240,{planned_term}\n") }
  months_in(suggest(scenario_of(roll, 1).building, budget))
}

test "the budget can be spent to the cent, and no further" {
  tenants = ["100,0,2029-06,50,24,10,", "100,0,2029-09,50,24,10,"]
  expect suggestion_for(tenants, 9000) == [0, 9]
  expect suggestion_for(tenants, 8999) == [0, 0]
}

test "a tie goes to the cheaper, then to fewer months, then to the earlier row's shorter" {
  expect suggestion_for(["9,0,2029-06,50,24,1,", "9,0,2029-07,50,24,2,"], 9000) == [13, 0]
  expect suggestion_for(["9,0,2029-07,50,24,0,", "9,0,2029-06,50,24,0,"], 0) == [11, 0]
  expect suggestion_for(["9,0,2029-06,50,24,1,", "9,0,2029-06,50,24,1,"], 9000) == [0, 12]
}

// The renewals end 13 months after the expiries. Any extension that parts today's first two leases
// takes the second one's renewal to within a year of the third one's.
test "today's leases aren't spread out at the price of a worse twelve months later" {
  tenants = ["100,0,2029-06,50,,,", "100,4000,2029-06,50,20,1,", "1,4000,2031-01,50,,,"]
  expect suggestion_for(tenants, 9000, planned_term: 13) == [0, 0, 0]
}

// Nothing is gained until both pairs are parted. There are 100 times 100 combinations.
test "the very best is found at the limit on combinations" {
  tenants = [
    "9,0,2029-06,50,,,", "9,0,2029-06,50,99,1,", "9,0,2039-06,50,,,", "9,0,2039-06,50,99,1,",
  ]
  expect suggestion_for(tenants, 2400) == [0, 12, 0, 12]
}

test "two years that are equally bad are both spread out, with many combinations too" {
  tenants = ["2029-06", "2029-06", "2039-06", "2039-06"].map(date => "9,0,{date},50,99,1,")
  months = suggestion_for(tenants.map(tenant => tenant[..]), 2400)
  expect months[..2].sorted() == [0, 12] and months[2..].sorted() == [0, 12]
}

const harbor_house_roll: [u8] = embed "../examples/harbor-house-extensions.csv"

// Each tenant would add 36 months, at a twelfth of their rent, rounded down to a whole unit.
fn with_offers(suite: Suite) -> Suite {
  lease = suite.lease else return suite
  Suite {
    ..suite,
    lease: Lease { ..lease, max_extension: 36, extension_cost: lease.rent / 1200 * 100 },
  }
}

test "200,000 takes Harbor House to 45,000 at risk or less, in either order of its rows" {
  var building = scenario_of(harbor_house_roll.utf8_lossy(), 1).building
  expect building.suites == harbor_house().suites.map(suite => with_offers(suite))
  if each(false, true) {
    building = Building { ..building, suites: building.suites.reversed() }
  }

  rank = rank_of(building, 20_000_000, months_in(suggest(building, 20_000_000)))
  expect rank is some((at_risk, _, _, _)) and at_risk <= 4_500_000
}
