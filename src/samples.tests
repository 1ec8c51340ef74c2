// Buildings for the other tests.
import sim
import time { YearMonth }
import ./building { Building, Lease, Month, Suite, Term, TermRange }
import ./market { Market }
import ./rent_roll
import ./scenario { Scenario, Years }

pub const start = YearMonth { year: 2027, month: 1 }

const harbor_house_roll: [u8] = embed "../examples/harbor-house.csv"

pub fn harbor_house() -> Building {
  rent_roll.read(harbor_house_roll.utf8_lossy(), start, 26_000_000)
}

const tower_roll: [u8] = embed "../examples/tower.csv"

pub fn tower() -> Building {
  rent_roll.read(tower_roll.utf8_lossy(), start, 2_500_000_000)
}

pub fn scenario_of(roll: Str, years: Years, market: Market = :flat) -> Scenario {
  Scenario { building: rent_roll.read(roll, start, 0), market, years, seed: 1 }
}

// This is for a test with parameters. It favors short leases, so that much happens in a few years,
// and the ends of each range.
pub fn any_scenario(seed: u32) -> Scenario {
  scenario_of_size(1 + Sim.below(5), 1 + Sim.below(3), seed)
}

// The most that's drawn of each. To be large in every way at once would take too long here, so
// that's left to test/drawn.sh. More than 64 suites take a second group of vacancies.
pub table Shape | suites: Int | years: Int | lanes: Int {
  tall          | 150         | 4          | 4
  long          | 8           | 50         | 6
  wide          | 4           | 3          | 256
  middling      | 12          | 12         | 20
}

pub fn Shape.any_scenario(self, seed: u32) -> Scenario {
  scenario_of_size(up_to(@suites), up_to(@years), seed)
}

pub fn Shape.any_lane_count(self) -> Int { up_to(@lanes) }

fn up_to(most: Int) -> Int {
  sim.one_of([1 + Sim.below(most), most - Sim.below(most), most])
}

fn scenario_of_size(suite_count: Int, years: Years, seed: u32) -> Scenario {
  largest_area = building.max_area / suite_count
  largest_bill = building.max_cents / suite_count
  suites =
    List.filled_by(suite_count, i => any_suite("{i}", largest_area, largest_bill, 12 * years))
  Scenario {
    building: Building { start, suites, costs: any_cents() },
    market: sim.one_of(Market.all),
    years,
    seed,
  }
}

pub fn any_terms(building: Building) -> List<Term> {
  building.suites.map(suite => {
    lease = suite.lease else return suite.term
    TermRange { shortest, longest } = lease.accepted_terms
    sim.one_of([
      shortest,
      lease.planned_term,
      longest,
      shortest + Sim.below(longest - shortest + 1),
    ])
  })
}

pub fn longest_terms(building: Building) -> List<Term> {
  building.suites.map(suite => suite.lease?.accepted_terms.longest else suite.term)
}

fn any_suite(name: Str, largest_area: Int, largest_bill: Int, months: Int) -> Suite {
  term = any_term()
  Suite {
    name,
    area: sim.one_of([1, 1 + Sim.below(50_000), largest_area]),
    lease: if Sim.below(4) == 3 {
      none
    } else {
      with_any_extension(any_lease(sim.one_of(["Tenant {name}", "Acme"]), months), largest_bill)
    },
    market_rent: any_cents(),
    renewal_odds: any_percent(),
    refit: any_cents(),
    renewal_refit: any_cents(),
    empty_months: any_term(),
    empty_cost: any_cents(),
    free_months: Sim.below(term),
    term,
  }
}

fn any_lease(tenant: Str, months: Int) -> Lease {
  expires = match Sim.below(10) {
    0..=5 => Sim.below(20)
    6..=8 => Sim.below(months + 2)
    else => building.latest_month
  }

  var breaks = List<Month>()
  for month in 0..min(expires, 20) {
    if Sim.below(4) == 3 { breaks.push(month) }
  }

  if expires > 20 and Sim.below(2) == 1 { breaks.push(20 + Sim.below(min(expires - 20, months))) }

  terms = [any_term(), any_term(), any_term()].sorted()
  Lease {
    tenant,
    rent: any_cents(),
    first_paid_month: sim.one_of([0, Sim.below(expires + 2)]),
    expires,
    breaks,
    break_odds: any_percent(),
    accepted_terms: TermRange { shortest: terms[0], longest: terms[2] },
    planned_term: terms[1],
  }
}

fn with_any_extension(lease: Lease, largest_bill: Int) -> Lease {
  if Sim.below(3) == 0 { return lease }
  most = min(any_term(), building.latest_month - lease.expires)
  planned = sim.one_of([0, Sim.below(most + 1), most])
  Lease {
    ..lease,
    max_extension: most,
    extension_cost: min(any_cents(), largest_bill / max(planned, 1)),
    planned_extension: planned,
  }
}

fn any_cents() -> Int {
  sim.one_of([1 + Sim.below(9_999_999), 0, building.max_cents - Sim.below(9)])
}

fn any_percent() -> Int { sim.one_of([50, Sim.below(101), 0, 100]) }

fn any_term() -> Int {
  match Sim.below(12) {
    0..=6 => 1 + Sim.below(12)
    7 => 13 + Sim.below(24)
    8 => 13 + Sim.below(168)
    9 => sim.one_of([24, 36, 60, 120])
    10 => 1 + Sim.below(building.max_term)
    else => building.max_term
  }
}
