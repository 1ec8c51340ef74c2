// Buildings for the other tests.
import sim
import time { YearMonth }
import ./building { Building, Lease, Month, Suite, Term, TermRange }
import ./market { Market }
import ./rent_roll
import ./scenario { Scenario, Years }

pub const start = YearMonth { year: 2027, month: 1 }

const harbor_house_roll: [u8] = embed "../examples/harbor-house.csv"

pub fn harbor_house() -> Building {
  rent_roll.read(harbor_house_roll.utf8_lossy(), start, 26_000_000)
}

const tower_roll: [u8] = embed "../examples/tower.csv"

pub fn tower() -> Building {
  rent_roll.read(tower_roll.utf8_lossy(), start, 2_500_000_000)
}

pub fn scenario_of(roll: Str, years: Years, market: Market = :flat) -> Scenario {
  Scenario { building: rent_roll.read(roll, start, 0), market, years, seed: 1 }
}

// This is for a test with parameters. It favors short leases, so that much happens in a few years,
// and the ends of each range.
pub fn any_scenario(seed: u32) -> Scenario {
  suites = List.filled_by(1 + Sim.below(5), i => any_suite("{i}"))
  building = Building { start, suites, costs: any_cents() }
  Scenario { building, market: sim.one_of(Market.all), years: 1 + Sim.below(3), seed }
}

pub fn any_terms(building: Building) -> List<Term> {
  building.suites.map(suite => {
    lease = suite.lease else return suite.term
    sim.one_of([lease.accepted_terms.shortest, lease.planned_term, lease.accepted_terms.longest])
  })
}

pub fn longest_terms(building: Building) -> List<Term> {
  building.suites.map(suite => suite.lease?.accepted_terms.longest else suite.term)
}

fn any_suite(name: Str) -> Suite {
  term = any_term()
  Suite {
    name,
    area: sim.one_of([1, 1 + Sim.below(50_000), building.max_area / 5]),
    lease: if Sim.below(4) == 3 { none } else { any_lease() },
    market_rent: any_cents(),
    renewal_odds: any_percent(),
    refit: any_cents(),
    renewal_refit: any_cents(),
    empty_months: any_term(),
    empty_cost: any_cents(),
    free_months: Sim.below(term),
    term,
  }
}

fn any_lease() -> Lease {
  last_month = if Sim.below(10) == 9 { building.latest_month } else { Sim.below(20) }
  var breaks = List<Month>()
  for month in 0..min(last_month, 20) {
    if Sim.below(4) == 3 { breaks.push(month) }
  }

  terms = [any_term(), any_term(), any_term()].sorted()
  Lease {
    tenant: "Tenant",
    rent: any_cents(),
    first_paid_month: sim.one_of([0, Sim.below(last_month + 2)]),
    last_month,
    breaks,
    break_odds: any_percent(),
    accepted_terms: TermRange { shortest: terms[0], longest: terms[2] },
    planned_term: terms[1],
  }
}

fn any_cents() -> Int {
  sim.one_of([1 + Sim.below(9_999_999), 0, building.max_cents - Sim.below(9)])
}

fn any_percent() -> Int { sim.one_of([50, Sim.below(101), 0, 100]) }

fn any_term() -> Int {
  if Sim.below(10) == 9 { building.max_term } else { 1 + Sim.below(12) }
}
