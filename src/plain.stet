// The plain run, which follows one future and one suite at a time. It's the definition of the
// model, so keep it obvious, and share no arithmetic on leases or money with a faster run.
//
// Each month, rent and costs are counted first. Leases are then signed and given up at its end.
import ./building { Month, Percent, Suite, Term }
import ./dice { Roll }
import ./market { Mood }
import ./scenario { Scenario }

pub type Event = renewed | left_at_expiry | left_at_break | let

pub data Happening { suite: Size, event: Event }

// One month of one future.
pub data Statement {
  mood: Mood,
  occupied: Int = 0,
  rent_free: Int = 0,  // This area is part of the occupied one.
  vacant: Int = 0,
  rent: Int = 0,
  refits: Int = 0,
  costs: Int,  // the building's own, and those of its empty suites
  happenings: List<Happening> = [],
}

pub fn Statement.cash(self) -> Int { @rent - @refits - @costs }

// The lease that a suite is under. Only a sitting tenant's first lease has breaks.
data Tenancy { is_first: Bool, rent: Int, first_paid_month: Int, last_month: Int }

// Returns a statement for each month.
pub fn run(scenario: Scenario, future: u32) -> List<Statement> {
  claim result.size == 12 * scenario.years
  claim every statement in result {
    statement.occupied + statement.vacant == scenario.building.suites.sum(suite => suite.area)
  }

  // No month is short of the tenants who have had no chance to leave yet.
  claim every month, statement in result {
    statement.occupied >= committed_area(scenario.building.suites, month)
  }

  suites = scenario.building.suites
  future_key = dice.future_key(scenario.seed, future)
  var tenancies = suites.map(suite => first_tenancy(suite))
  var statements = List<Statement>(), mood: Mood = 0
  for month in 0..scenario.months() {
    // This is why no month is short of its committed tenants.
    invariant keeps_commitments(suites, tenancies, month)

    key = dice.month_key(future_key, u32(month))
    var statement = Statement { mood, costs: scenario.building.costs }
    run_month(suites, edit tenancies, month, key, edit statement)
    statements.push(statement)
    mood = market.next_mood(mood, scenario.market.step, dice.roll(key, dice.market_key))
  }

  statements
}

spec fn is_committed(suite: Suite, month: Int) -> Bool {
  suite.lease is some(lease)
    and month <= lease.last_month
    and every at in lease.breaks { month <= at }
}

spec fn committed_area(suites: [Suite], month: Int) -> Int {
  suites.sum(suite => if is_committed(suite, month) { suite.area } else { 0 })
}

spec fn keeps_commitments(suites: [Suite], tenancies: [Tenancy?], month: Int) -> Bool {
  tenancies.size == suites.size and every i, suite in suites {
    if is_committed(suite, month) { tenancies[i] == first_tenancy(suite) }
  }
}

fn first_tenancy(suite: Suite) -> Tenancy? {
  lease = try suite.lease
  Tenancy {
    is_first: true,
    rent: lease.rent,
    first_paid_month: lease.first_paid_month,
    last_month: lease.last_month,
  }
}

fn run_month(
  suites: [Suite],
  edit tenancies: [Tenancy?],
  month: Month,
  key: u32,
  edit statement: Statement,
) {
  proved require keeps_commitments(suites, tenancies, month)
  claim keeps_commitments(suites, tenancies, month + 1)
  claim statement.occupied + statement.vacant
    == old statement.occupied + old statement.vacant + suites.sum(suite => suite.area)
  claim statement.occupied >= old statement.occupied + committed_area(suites, month)

  for i, suite in suites {
    statement.count(suite, tenancies[i], month)
    roll = dice.roll(key, dice.suite_key(i))
    event = end_month(suite, edit tenancies[i], month, statement.mood, roll) else continue
    statement.happenings.push(Happening { suite: i, event })
    statement.refits += match event {
      :let => suite.refit
      :renewed => suite.renewal_refit
      :left_at_expiry | :left_at_break => 0
    }
  }
}

fn Statement.count(edit self, suite: Suite, tenancy: Tenancy?, month: Int) {
  if tenancy is some(lease) {
    @occupied += suite.area
    if month < lease.first_paid_month { @rent_free += suite.area } else { @rent += lease.rent }
  } else {
    @vacant += suite.area
    @costs += suite.empty_cost
  }
}

// Decides who is in the suite next month.
fn end_month(suite: Suite, edit tenancy: Tenancy?, month: Month, mood: Mood, roll: Roll) -> Event? {
  // A lease stands unchanged until it expires, unless the tenant leaves at one of its breaks.
  claim if old tenancy is some(before) and month != before.last_month and tenancy != old tenancy {
    tenancy is none and before.is_first and suite.lease is some(lease) and lease.breaks.has(month)
  }

  // Nobody stays on without a new lease, and a new lease has no breaks.
  claim if old tenancy is some(before) and month == before.last_month and tenancy is some(after) {
    after.last_month > month and not after.is_first
  }

  current = tenancy else {
    if roll >= nudged(dice.sides / suite.empty_months, mood) { return none }
    tenancy = new_tenancy(suite, month, suite.term, free_months(suite, mood), mood)
    return :let
  }

  first_lease = if current.is_first { suite.lease } else { none }
  if month == current.last_month {
    if roll >= nudged(odds_of(suite.renewal_odds), mood) {
      tenancy = none
      return :left_at_expiry
    }

    tenancy = new_tenancy(suite, month, first_lease?.planned_term else suite.term, 0, mood)
    return :renewed
  }

  if first_lease is some(lease) and lease.breaks.has(month) {
    if roll >= nudged(odds_of(100 - lease.break_odds), mood) {
      tenancy = none
      return :left_at_break
    }
  }

  none
}

// The lease is signed in `month`, and begins in the next.
fn new_tenancy(suite: Suite, month: Int, term: Term, free: Int, mood: Mood) -> Tenancy {
  Tenancy {
    is_first: false,
    rent: going_rent(suite, mood),
    first_paid_month: month + 1 + free,
    last_month: month + term,
  }
}

// Rents are up to a quarter above or below normal. This rounds down to a cent.
fn going_rent(suite: Suite, mood: Int) -> Int {
  suite.market_rent * (4 * market.boom + mood) / (4 * market.boom)
}

// A boom has no free months, and the deepest slump has twice the usual. This rounds to the nearest.
fn free_months(suite: Suite, mood: Int) -> Int {
  (suite.free_months * (market.boom - mood) + market.boom / 2) / market.boom
}

// Odds are the number of the dice's sides that win.
type Odds = Int where 0 <= it <= dice.sides

fn odds_of(percent: Percent) -> Odds { percent * dice.sides / 100 }

// Moves odds of p by p * (1 - p) times the mood, so what's certain or impossible stays so.
fn nudged(odds: Odds, mood: Mood) -> Int {
  claim 0 <= result <= dice.sides
  claim if odds == 0 or odds == dice.sides or mood == 0 { result == odds }
  claim if mood >= 0 { result >= odds } else { result <= odds }

  leeway = odds * (dice.sides - odds) / dice.sides
  odds + (leeway * mood).floor_div(market.boom)
}
