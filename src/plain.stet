// The plain run, which follows one future and one suite at a time. It's the definition of the
// model, so keep it obvious, and share no arithmetic on leases or money with a faster run.
//
// Each month, rent and costs are counted first. Leases are then signed and given up at its end.
//
// The rules for one suite's month come first, and then the loops that apply them. The claims show
// that the run follows rules.stet, which goes on to prove when a tenant can leave.
part proofs/plain

import ./building { Month, Percent, Suite, Term, planned_terms }
import ./dice { Roll }
import ./market { Mood }
import ./rules { Future, Luck, Site, Tenure }
import ./scenario { Scenario }

pub type Event = extended | renewed | left_at_expiry | left_at_break | let

pub data Happening { suite: Size, event: Event }

// One month of one future.
pub data Statement {
  mood: Mood,
  occupied: Int = 0,
  rent_free: Int = 0,  // This area is part of the occupied one.
  vacant: Int = 0,
  rent: Int = 0,
  refits: Int = 0,
  costs: Int,  // the building's own, and those of its empty suites
  happenings: List<Happening> = [],
}

pub fn Statement.cash(self) -> Int {
  claim result == @exact_cash()

  @rent - @refits - @costs
}

// The lease that a suite is under. Only a sitting tenant's first lease has breaks.
data Tenancy { is_first: Bool, rent: Int, first_paid_month: Int, last_month: Int }

fn first_tenancy(suite: Suite) -> Tenancy? {
  lease = try suite.lease
  Tenancy {
    is_first: true,
    rent: lease.rent,
    first_paid_month: lease.first_paid_month,
    last_month: lease.last_month(),
  }
}

// Decides who is in the suite next month.
fn end_month(suite: Suite, edit tenancy: Tenancy?, month: Month, mood: Mood, roll: Roll) -> Event? {
  // A lease stands unchanged until it expires, unless the tenant leaves at one of its breaks.
  claim if old tenancy is some(before) and month != before.last_month and tenancy != old tenancy {
    tenancy is none and before.is_first and suite.lease is some(lease) and lease.breaks.has(month)
  }

  // Nobody stays on without a new lease, and a new lease has no breaks.
  claim if old tenancy is some(before) and month == before.last_month and tenancy is some(after) {
    after.last_month > month and not after.is_first
  }

  current = tenancy else {
    if roll >= nudged(dice.sides / suite.empty_months, mood) { return none }
    tenancy = new_tenancy(suite, month, suite.term, free_months(suite, mood), mood)
    return :let
  }

  first_lease = if current.is_first { suite.lease } else { none }
  if month == current.last_month {
    if roll >= nudged(odds_of(suite.renewal_odds), mood) {
      tenancy = none
      return :left_at_expiry
    }

    tenancy = new_tenancy(suite, month, first_lease?.planned_term else suite.term, 0, mood)
    return :renewed
  }

  if first_lease is some(lease) and lease.breaks.has(month) {
    if roll >= nudged(odds_of(100 - lease.break_odds), mood) {
      tenancy = none
      return :left_at_break
    }
  }

  none
}

// The lease is signed in `month`, and begins in the next.
fn new_tenancy(suite: Suite, month: Int, term: Term, free: Int, mood: Mood) -> Tenancy {
  Tenancy {
    is_first: false,
    rent: going_rent(suite, mood),
    first_paid_month: month + 1 + free,
    last_month: month + term,
  }
}

// Rents are up to a quarter above or below normal. This rounds down to a cent.
fn going_rent(suite: Suite, mood: Mood) -> Int {
  claim result == rules.rent_in(suite.market_rent, mood)

  suite.market_rent * (4 * market.boom + mood) / (4 * market.boom)
}

// A boom has no free months, and the deepest slump has twice the usual. This rounds to the nearest.
fn free_months(suite: Suite, mood: Mood) -> Int {
  claim result == rules.free_months_in(suite.free_months, mood)

  (suite.free_months * (market.boom - mood) + market.boom / 2) / market.boom
}

// Odds are the number of the dice's sides that win.
type Odds = Int where 0 <= it <= dice.sides

fn odds_of(percent: Percent) -> Odds { percent * dice.sides / 100 }

// Moves odds of p by p * (1 - p) times the mood, so what's certain or impossible stays so.
fn nudged(odds: Odds, mood: Mood) -> Int {
  claim result == rules.odds_in(odds, mood)
  claim 0 <= result <= dice.sides
  claim if odds == 0 or odds == dice.sides or mood == 0 { result == odds }
  claim if mood >= 0 { result >= odds } else { result <= odds }

  leeway = odds * (dice.sides - odds) / dice.sides
  odds + (leeway * mood).floor_div(market.boom)
}

// Extensions are agreed and paid for before anything else happens.
fn Statement.extend_leases(edit self, suites: [Suite]) {
  claim @exact_cash() == (old self).exact_cash() - rules.bill_of(suites)

  for i, suite in suites {
    if suite.lease is some(lease) and lease.planned_extension > 0 {
      @happenings.push(Happening { suite: i, event: :extended })
      @refits += lease.planned_extension * lease.extension_cost
    }
  }
}

// Adds one suite's area, and its rent or its cost, to the month.
fn Statement.count(edit self, suite: Suite, tenancy: Tenancy?, month: Int) {
  if tenancy is some(lease) {
    @occupied += suite.area
    if month < lease.first_paid_month { @rent_free += suite.area } else { @rent += lease.rent }
  } else {
    @vacant += suite.area
    @costs += suite.empty_cost
  }
}

// A refit is paid in the month of signing.
fn Statement.record(edit self, i: Size, suite: Suite, event: Event) {
  @happenings.push(Happening { suite: i, event })
  @refits += match event {
    :let => suite.refit
    :renewed => suite.renewal_refit
    :extended | :left_at_expiry | :left_at_break => 0
  }
}

// Returns a statement for each month.
pub fn run(scenario: Scenario, future: u32) -> List<Statement> {
  claim result.size == 12 * scenario.years
  claim every statement in result { statement.has_whole_area(scenario.building.suites) }
  claim every month, statement in result { statement.is_as_ruled(scenario, future, month) }

  run_with_keys(scenario, dice.suite_keys(scenario.building.suites), future)
}

spec fn Statement.has_whole_area(self, suites: [Suite]) -> Bool {
  @occupied + @vacant == suites.sum(suite => suite.area)
}

// Its cash, its vacant area and its market are those that the rules give.
spec fn Statement.is_as_ruled(self, scenario: Scenario, future: u32, month: Int) -> Bool {
  ruled = Future.of(scenario, planned_terms(scenario.building.suites), future)
  @exact_cash() == ruled.cash(month)
    and @vacant == ruled.vacant(month)
    and @mood == ruled.luck.mood(month)
}

// The suites' keys are the same in every future, so a caller that runs many can work them out once.
pub fn run_with_keys(scenario: Scenario, suite_keys: [u32], future: u32) -> List<Statement> {
  proved require suite_keys == rules.suite_keys(scenario.building.suites)
  claim result.size == 12 * scenario.years
  claim every statement in result { statement.has_whole_area(scenario.building.suites) }
  claim every month, statement in result { statement.is_as_ruled(scenario, future, month) }

  suites = scenario.building.suites
  spec planned = Future.of(scenario, planned_terms(suites), future)
  future_key = dice.future_key(scenario.seed, future)
  var tenancies = suites.map(suite => first_tenancy(suite))
  var statements = List<Statement>(), mood: Mood = 0
  for month in 0..scenario.months() {
    invariant mood == planned.luck.mood(month) and follows(planned, suites, tenancies, month)

    key = dice.month_key(future_key, u32(month))
    var statement = Statement { mood, costs: scenario.building.costs }
    if month == 0 { statement.extend_leases(suites) }
    run_month(suites, suite_keys, edit tenancies, month, key, edit statement, proof_only(planned))
    statements.push(statement)
    mood = market.next_mood(mood, scenario.market.step, dice.roll(key, dice.market_key))
  }

  statements
}

fn run_month(
  suites: [Suite],
  suite_keys: [u32],
  edit tenancies: [Tenancy?],
  month: Month,
  key: u32,
  edit statement: Statement,
  future: ProofOnly<Future>,
) {
  proved require follows(future, suites, tenancies, month)
  proved require suite_keys == rules.suite_keys(suites)
  proved require key == future.luck.month_key(month), statement.mood == future.luck.mood(month)
  claim follows(future, suites, tenancies, month + 1)
  claim statement.exact_cash()
    == (old statement).exact_cash() + future.own_costs(month) + future.cash(month)
  claim statement.vacant == old statement.vacant + future.vacant(month)
  claim statement.occupied + statement.vacant
    == old statement.occupied + old statement.vacant + suites.sum(suite => suite.area)

  spec (sites, luck) = (future.sites, future.luck)
  for i, suite in suites {
    invariant statement.exact_cash()
      == (old statement).exact_cash() + sites[..i].sum(site => site.cash(luck, month))

    roll = dice.roll(key, suite_keys[i])
    statement.run_suite(i, suite, edit tenancies[i], month, roll, proof_only((sites[i], luck)))
  }
}

fn Statement.run_suite(
  edit self,
  i: Size,
  suite: Suite,
  edit tenancy: Tenancy?,
  month: Month,
  roll: Roll,
  ruled: ProofOnly<(Site, Luck)>,
) {
  spec site = ruled.0
  spec luck = ruled.1
  proved require site == site_of(suite, site.key), @mood == luck.mood(month)
  proved require roll == rules.roll(luck.month_key(month), site.key)
  claim tenure_of(tenancy) == site.next(tenure_of(old tenancy), luck, month)
  claim @exact_cash()
    == (old self).exact_cash() + site.cash_under(tenure_of(old tenancy), luck, month)
  claim @vacant == old @vacant + if old tenancy is none { suite.area } else { 0 }
  claim @occupied == old @occupied + if old tenancy is none { 0 } else { suite.area }

  @count(suite, tenancy, month)
  event = end_month(suite, edit tenancy, month, @mood, roll) else return
  @record(i, suite, event)
}
