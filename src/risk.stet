// When rent is at risk. The rent that's at risk on a date is the monthly rent, times the chance in
// a normal market that it's lost on that date.
//
// This looks one lease ahead in each suite: at the sitting tenant's lease, and then at its renewal
// or the next tenant's lease. Later ones are too uncertain to plan around.
import ./building { Building, Suite }

// Dates that are less than this many months apart count as together.
pub const window = 12

// Chances are counted in millionths.
const certain = 1_000_000

// Rent may be lost when today's lease ends, or when the lease that comes after it does.
pub table Ending | is_todays: Bool | moves_with_expiry: Bool {
  at_break       | true            | false
  at_expiry      | true            | true
  after_break    | false           | false
  after_expiry   | false           | true
  after_vacancy  | false           | false
}

// Rent that may be lost at the end of a month.
pub data Exposure { month: Int, rent: Int, ending: Ending }

pub type Scope = todays_leases | next_leases_too

pub data Risks {
  fixed: List<Exposure>,  // those that the renewal's term doesn't move
  renewal: Int,           // the rent that's at risk when the renewal ends
}

// The exposure's part in the twelve months that end with `end`.
pub spec fn in_window(month: Int, rent: Int, end: Int) -> Int {
  if end - 12 < month <= end { rent } else { 0 }
}

pub spec fn total_in_window(exposures: [Exposure], end: Int) -> Int {
  exposures.sum(exposure => in_window(exposure.month, exposure.rent, end))
}

pub fn of_each(suites: [Suite]) -> List<Risks> {
  claim result.size == suites.size

  suites.map(suite => of(suite))
}

pub fn of(suite: Suite) -> Risks {
  lease = suite.lease
    else return Risks { fixed: [next_tenant(suite, -1, certain, :after_vacancy)], renewal: 0 }

  var fixed = List<Exposure>(), staying = certain
  for month in lease.breaks + [lease.last_month()] {
    is_break = month < lease.last_month()
    odds = if is_break { lease.break_odds } else { 100 - suite.renewal_odds }
    leaving = staying * odds / 100
    fixed.push(Exposure {
      month,
      rent: lease.rent * leaving / certain,
      ending: if is_break { :at_break } else { :at_expiry },
    })

    fixed.push(
      next_tenant(suite, month, leaving, if is_break { :after_break } else { :after_expiry })
    )
    staying -= leaving
  }

  Risks { fixed, renewal: later_risk(suite, staying) }
}

// The end of the lease that follows, if the suite is given up at the end of `month`.
fn next_tenant(suite: Suite, month: Int, chance: Int, ending: Ending) -> Exposure {
  Exposure {
    month: month + suite.empty_months + suite.term,
    rent: later_risk(suite, chance),
    ending,
  }
}

// The rent that's at risk at the end of a lease that has this chance of being signed.
fn later_risk(suite: Suite, chance: Int) -> Int {
  suite.market_rent * (chance * (100 - suite.renewal_odds) / 100) / certain
}

// All of a suite's exposures, on its planned term.
pub fn exposures(suite: Suite) -> List<Exposure> {
  risks = of(suite)
  lease = suite.lease else return risks.fixed
  month = lease.last_month() + lease.planned_term
  risks.fixed + [Exposure { month, rent: risks.renewal, ending: :after_expiry }]
}

// Returns the rent that's at risk in each month on the planned terms, up to the last that has any.
pub fn by_month(building: Building, scope: Scope = :next_leases_too) -> List<Int> {
  var months = List<Int>()
  for suite in building.suites {
    for exposure in exposures(suite) {
      if exposure.ending.is_todays or scope == :next_leases_too { add(edit months, exposure) }
    }
  }

  months
}

pub fn worst_twelve_months(building: Building, scope: Scope) -> Int {
  months = by_month(building, scope)
  var worst = 0
  for first in 0..months.size {
    worst = max(worst, months[first..].first_items(window).sum())
  }

  worst
}

pub fn by_year(building: Building) -> List<Int> {
  by_month(building).chunks(12).map(year => year.sum())
}

fn add(edit months: List<Int>, exposure: Exposure) {
  if exposure.rent == 0 { return }
  months.grow_to(exposure.month + 1, 0)
  months[exposure.month] += exposure.rent
}
