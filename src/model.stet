// What's the same in every future, worked out once in the form that the fast run needs.
import ./building { Cents, Lease, Suite, Term }
import ./chance { Chance }
import ./dice
import ./market { Mood, Step, boom, mood_bits }
import ./scenario { Scenario }
import ./vacancies { Listing }

type Area = i32 where 0 <= it <= building.max_area
type Months = u16 where it <= building.max_term

// One suite's figures. They fill one cache line.
pub data Rates {
  market_rent: Cents,
  refit: Cents,
  renewal_refit: Cents,
  empty_cost: Cents,
  term: Term,
  renewal: Chance,
  key: u32,
  area: Area,
  free_months: Months,
}

// What a lease pays each month: a rent that's on the roll, or the going one in the month of
// signing.
pub type Rent = fixed(Cents) | signed_in(Size)

// A choice that a tenant makes at a month's end, in many lanes at once.
pub data Decision {
  staying: Chance,
  rent: Rent,      // what the books have them paying next month, if nothing is entered
  new_rent: Rent,  // if they stay
  refit: Cents = 0,
}

// A break in a sitting tenant's lease, its expiry, or the end of its free months.
pub data Date {
  suite: u16,
  decision: Decision,
  renewal_terms: [Term; 2]? = none,  // at its expiry, the planned one and the suggested one
}

// A suite that's left to short_lets.stet, and isn't one of the model's `suites`.
pub data ShortLet {
  rates: Rates,
  letting: Chance,
  lease: Lease?,
  terms: [Term; 2],  // the planned one and the suggested one
}

pub data Model {
  step: Step,
  seed: u32,
  suites: List<Rates> = [],
  listings: List<Listing> = [],
  short_lets: List<ShortLet> = [],
  short_let_dates: List<List<u16>>,  // for each month, those whose sitting tenant may leave
  dates: List<List<Date>>,           // for each month
  first_cash: Int,
  first_vacant_area: Area = 0,
  first_vacant_suites: List<u16> = [],
  longest_term: Size = 0,
  most_free_months: Size = 0,
}

// `suggested_terms` has a term for each suite, in the building's order.
pub fn Model.new(scenario: Scenario, suggested_terms: [Term]) -> Model {
  suites = scenario.building.suites
  var model = Model {
    step: scenario.market.step,
    seed: scenario.seed,
    short_let_dates: List.filled(scenario.months(), List<u16>()),
    dates: List.filled(scenario.months(), List<Date>()),
    first_cash: -scenario.building.costs,
  }

  // In this order, the processor can predict which new leases will outlast the outlook.
  for row in suites.sorted_indexes((a, b) => a.term < b.term) {
    (suite, rates) = (suites[row], Rates.new(suites[row], dice.suite_key(row)))
    if suite.lease is none { model.first_vacant_area += rates.area }
    if is_short_let(suite) {
      model.add_short_let(suite, rates, suggested_terms[row])
    } else {
      model.add_suite(suite, rates, suggested_terms[row])
    }
  }

  model
}

pub fn Model.months(self) -> Size { @dates.size }

pub inline fn Rates.going_rent(self, mood: Mood) -> Int { rent_in_mood(@market_rent, mood) }

pub inline fn rent_in_mood(normal: Cents, mood: Mood) -> Int {
  (normal * (Int(mood) + 4 * boom)) >> (mood_bits + 2)
}

pub inline fn Rates.free_months_in(self, mood: Mood) -> i32 {
  (i32(@free_months) * (boom - mood) + boom / 2) >> mood_bits
}

// In a slump, a lease may end before its tenant has paid anything.
pub inline fn Rates.unpaid_months(self, mood: Mood) -> Size {
  min(Int(@free_months_in(mood)), @term)
}

pub fn Rates.renewal_in(self, month: Size, rent: Rent) -> Decision {
  Decision { staying: @renewal, rent, new_rent: :signed_in(month), refit: @renewal_refit }
}

fn Rates.new(suite: Suite, key: u32) -> Rates {
  Rates {
    market_rent: suite.market_rent,
    refit: suite.refit,
    renewal_refit: suite.renewal_refit,
    empty_cost: suite.empty_cost,
    term: suite.term,
    renewal: Chance.of_percent(suite.renewal_odds),
    key,
    area: Area(suite.area),
    free_months: Months(suite.free_months),
  }
}

fn letting_chance(suite: Suite) -> Chance { Chance.new(dice.sides / suite.empty_months) }

// Entering a renewal takes about as long as working out 6 months, and a change of tenant 15.
fn is_short_let(suite: Suite) -> Bool {
  leaving = 100 - suite.renewal_odds
  6 * suite.renewal_odds + 15 * leaving > 100 * suite.term + leaving * suite.empty_months
}

fn Model.add_short_let(edit self, suite: Suite, rates: Rates, suggested_term: Term) {
  if suite.lease is some(lease) {
    for month in lease.breaks + [lease.last_month] {
      if month < @months() { @short_let_dates[month].push(u16(@short_lets.size)) }
    }
  }

  terms: [Term; 2] = [suite.lease?.planned_term else suite.term, suggested_term]
  @short_lets.push(ShortLet { rates, letting: letting_chance(suite), lease: suite.lease, terms })
}

fn Model.add_suite(edit self, suite: Suite, rates: Rates, suggested_term: Term) {
  index = u16(@suites.size)
  @listings.push(Listing { key: rates.key, letting: letting_chance(suite) })
  @suites.push(rates)

  @longest_term = max(@longest_term, suite.term)
  @most_free_months = max(@most_free_months, rates.unpaid_months(-boom))
  if suite.lease is some(lease) {
    @add_lease(index, lease, suggested_term)
  } else {
    @first_cash -= suite.empty_cost
    @first_vacant_suites.push(index)
  }
}

fn Model.add_lease(edit self, suite: u16, lease: Lease, suggested_term: Term) {
  rent = Rent.fixed(lease.rent)
  if lease.first_paid_month == 0 {
    @first_cash += lease.rent
  } else {
    decision = Decision { staying: Chance.of_percent(100), rent: :fixed(0), new_rent: rent }
    @add_date(lease.first_paid_month - 1, Date { suite, decision })
  }

  staying = Chance.of_percent(100 - lease.break_odds)
  for month in lease.breaks {
    paid = if month + 1 >= lease.first_paid_month { rent } else { Rent.fixed(0) }
    @add_date(month, Date { suite, decision: Decision { staying, rent: paid, new_rent: paid } })
  }

  @longest_term = max(@longest_term, max(lease.planned_term, suggested_term))
  @add_date(lease.last_month, Date {
    suite,
    decision: @suites[suite].renewal_in(lease.last_month, rent),
    renewal_terms: [lease.planned_term, suggested_term],
  })
}

fn Model.add_date(edit self, month: Size, date: Date) {
  if month < @months() { @dates[month].push(date) }
}
