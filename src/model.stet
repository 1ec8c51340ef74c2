// What's the same in every future, worked out once in the form that the fast run needs.
part proofs/model

import ./books { Plan }
import ./building { Cents, Lease, Suite, Term, planned_terms }
import ./chance { Chance }
import ./dice
import ./market { Mood, Step, boom, mood_bits }
import ./plain
import ./probe { Probe, only_if }
import ./prospects { at_expiry, leaving, opening, ruled, while_empty, while_sitting }
import ./rules { Luck, Site }
import ./scenario { Scenario }
import ./terms as search
import ./vacancies { Listing }

type Area = i32 where 0 <= it <= building.max_area
type Months = u16 where it <= building.max_term

// One suite's figures. They fill one cache line.
pub type Rates {
  pub readonly market_rent: Cents,
  pub readonly refit: Cents,
  pub readonly renewal_refit: Cents,
  pub readonly empty_cost: Cents,
  pub readonly term: Term,
  pub readonly renewal: Chance,
  pub readonly key: u32,
  pub readonly area: Area,
  free_months: Months,
  planned: ProofOnly<Site>,
  suggested_term: ProofOnly<Term>,
}
  claim @market_rent == @planned.market_rent and @empty_cost == @planned.empty_cost
  claim @refit == @planned.refit and @renewal_refit == @planned.renewal_refit
  claim @term == @planned.term and @free_months == @planned.free_months
  claim @renewal.odds == @planned.renewal_odds and @key == @planned.key and @area == @planned.area

pub spec fn Rates.site(self, plan: Plan) -> Site {
  Site {
    ..@planned,
    renewal_term: if plan == books.planned { @planned.renewal_term } else { @suggested_term },
  }
}

// What a lease pays each month: a rent that's on the roll, or the going one in the month of
// signing.
pub type Rent = fixed(Cents) | signed_in(Size)

// A choice that a tenant makes at a month's end, in many lanes at once.
pub data Decision {
  staying: Chance,
  rent: Rent,      // what the books have them paying next month, if nothing is entered
  new_rent: Rent,  // if they stay
  refit: Cents = 0,
}

// A break in a sitting tenant's lease, its expiry, or the end of its free months.
pub data Date {
  suite: u16,
  decision: Decision,
  renewal_terms: [Term; 2]? = none,  // at its expiry, the planned one and the suggested one
}

// A suite that's left to short_lets.stet, and isn't one of the model's `suites`.
pub type ShortLet {
  pub readonly rates: Rates,
  pub readonly letting: Chance,
  pub readonly lease: Lease?,
  pub readonly terms: [Term; 2],  // the planned one and the suggested one
}
  claim @letting.odds == @rates.planned.letting_odds and @rates.has_lease(@lease)
  claim @lease is none or every plan in 0..2 { @terms[plan] == @rates.site(plan).renewal_term }

pub spec fn Rates.has_lease(self, sitting: Lease?) -> Bool {
  lease = sitting else return @planned.first is none
  @planned.first is some(first)
    and (first.rent, first.first_paid_month, first.last_month)
      == (lease.rent, lease.first_paid_month, lease.last_month())
    and @planned.breaks == lease.breaks
    and @planned.odds_at_break == (100 - lease.break_odds) * dice.sides / 100
}

pub type Model {
  pub readonly step: Step,
  pub readonly seed: u32,
  pub readonly costs: ProofOnly<Cents>,
  pub readonly extension_bill: Cents,
  pub readonly suites: List<Rates> = [],
  pub readonly listings: List<Listing> = [],
  pub readonly short_lets: List<ShortLet> = [],
  pub readonly short_let_dates: List<List<u16>>,  // for each month, those whose tenant may leave
  pub readonly dates: List<List<Date>>,           // for each month
  pub readonly first_cash: Int,
  pub readonly first_vacant_area: Area = 0,
  pub readonly first_vacant_suites: List<u16> = [],
  pub readonly longest_term: Size = 0,
  pub readonly most_free_months: Size = 0,
}
  claim are_listings(@listings, @suites) and every rates in @suites { rates.term <= @longest_term }
  claim @dates.size % 12 == 0 and are_in_range(@dates, @suites.size, @longest_term)
  claim every i, rates in @suites { has_dates_of(@dates, i, rates) }
  claim @short_let_dates.size == @dates.size and are_short_let_dates(@short_let_dates, @short_lets)
  claim @first_cash == @suites.sum(rates => rates.opening(true)) - @costs
  claim @first_vacant_area
    == @suites.sum(rates => rates.opening(false))
      + @short_lets.sum(suite => suite.rates.opening(false))
  claim every suite in @first_vacant_suites { suite < @suites.size }
  claim every i, rates in @suites {
    (rates.planned.first is none) == any suite in @first_vacant_suites { suite == i }
  }

pub spec fn Rates.opening(self, is_cash: Bool) -> Int { opening(@planned, is_cash) }

pub spec fn Rates.ruled(self, p: Probe) -> Int { ruled(@site(p.plan), p) }

pub spec fn Model.luck(self, future: Int) -> Luck {
  Luck { key: rules.future_key(@seed, future), step: @step }
}

// The sum of all the suites' parts of a figure.
pub spec fn Model.ruled(self, p: Probe) -> Int {
  @suites.sum(rates => rates.ruled(p)) + @short_lets.sum(suite => suite.rates.ruled(p))
}

pub spec fn Model.figure(self, p: Probe) -> Int { @ruled(p) + @own_part(p) }

// The part of a figure that's the building's own, and no suite's.
pub spec fn Model.own_part(self, p: Probe) -> Int {
  p.payment(0, @extension_bill) - only_if(p.is_cash, @costs)
}

pub spec fn terms_under(plan: Plan, suites: [Suite], suggested: [Term]) -> [Term] {
  if plan == books.planned { planned_terms(suites) } else { suggested }
}

// It has each of the building's suites once, with its luck and terms.
pub spec fn Model.is_of(self, scenario: Scenario, suggested: [Term]) -> Bool {
  suites = scenario.building.suites
  @step == scenario.market.step
    and @seed == scenario.seed
    and @costs == scenario.building.costs
    and @extension_bill == rules.bill_of(suites)
    and @dates.size == 12 * scenario.years
    and every p: Probe {
      @ruled(p) == rules.sites_of(suites, terms_under(p.plan, suites, suggested))
        .sum(site => ruled(site, p))
    }
}

// Under each plan, the model's cash and vacant area are a plain run's, in every month of every
// future.
pub proof fn matches_plain_run(
  model: Model,
  scenario: Scenario,
  suggested: [Term],
  future: u32,
  p: Probe,
) {
  require suggested.size == scenario.building.suites.size, model.is_of(scenario, suggested)
  require p.month < 12 * scenario.years, p.luck == model.luck(future)
  claim if p.plan == books.planned and plain.run(scenario, future) returns months {
    model.figure(p) == figure_in(months[p.month], p)
  }

  claim if p.plan == books.suggested
      and search.applied(scenario.building, suggested) returns changed
      and plain.run(Scenario { ..scenario, building: changed }, future) returns months {
    model.figure(p) == figure_in(months[p.month], p)
  }

  spec ruled_future =
    rules.Future.of(scenario, terms_under(p.plan, scenario.building.suites, suggested), future)
  prove model.figure(p)
    == if p.is_cash { ruled_future.cash(p.month) } else { ruled_future.vacant(p.month) }
}

spec fn figure_in(statement: plain.Statement, p: Probe) -> Int {
  if p.is_cash { statement.exact_cash() } else { statement.vacant }
}

// `suggested_terms` has a term for each suite, in the building's order.
pub fn Model.new(scenario: Scenario, suggested_terms: [Term]) -> Model {
  require suggested_terms.size == scenario.building.suites.size
  claim result.is_of(scenario, suggested_terms)

  suites = scenario.building.suites
  keys = dice.suite_keys(suites)
  var model = Model {
    step: scenario.market.step,
    seed: scenario.seed,
    costs: proof_only(scenario.building.costs),
    extension_bill: scenario.building.extension_bill(),
    short_let_dates: List.filled(scenario.months(), List<u16>()),
    dates: List.filled(scenario.months(), List<Date>()),
    first_cash: -scenario.building.costs,
  }

  // In this order, the processor can predict which new leases will outlast the outlook.
  rows = suites.sorted_indexes((a, b) => a.term < b.term)
  for done, row in rows {
    invariant every p: Probe {
      model.ruled(p) == ruled_in_rows(rows[..done], suites, suggested_terms, p)
    }

    (suite, term) = (suites[row], suggested_terms[row])
    rates = Rates.new(suite, keys[row], proof_only(term))
    prove every p: Probe {
      rates.ruled(p) == ruled_in_row(row, suites, suggested_terms, p)
    } by {
      prove rates.site(p.plan)
        == rules.sites_of(suites, terms_under(p.plan, suites, suggested_terms))[row]
    }

    if is_short_let(suite) {
      model.add_short_let(suite, rates, term)
    } else {
      model.add_suite(suite, rates, term)
    }
  }

  prove every p: Probe {
    model.ruled(p) == rules.sites_of(suites, terms_under(p.plan, suites, suggested_terms))
      .sum(site => ruled(site, p))
  } by {
    order_is_ignored(rows, suites, suggested_terms, p)
  }

  model
}

pub fn Model.months(self) -> Size { @dates.size }

pub inline fn Rates.going_rent(self, mood: Mood) -> Int { rent_in_mood(@market_rent, mood) }

pub inline fn rent_in_mood(normal: Cents, mood: Mood) -> Int {
  claim result == rules.rent_in(normal, mood)

  (normal * (Int(mood) + 4 * boom)) >> (mood_bits + 2)
}

pub inline fn Rates.free_months_in(self, mood: Mood) -> i32 {
  claim result == rules.free_months_in(@free_months, mood)

  (i32(@free_months) * (boom - mood) + boom / 2) >> mood_bits
}

// In a slump, a lease may end before its tenant has paid anything.
pub inline fn Rates.unpaid_months(self, mood: Mood) -> Size {
  min(Int(@free_months_in(mood)), @term)
}

pub fn Rates.renewal_in(self, month: Size, rent: Rent) -> Decision {
  Decision { staying: @renewal, rent, new_rent: :signed_in(month), refit: @renewal_refit }
}

fn Rates.new(suite: Suite, key: u32, suggested_term: ProofOnly<Term>) -> Rates {
  claim result.key == key and result.is_of(suite, suggested_term)

  Rates {
    market_rent: suite.market_rent,
    refit: suite.refit,
    renewal_refit: suite.renewal_refit,
    empty_cost: suite.empty_cost,
    term: suite.term,
    renewal: Chance.of_percent(suite.renewal_odds),
    key,
    area: Area(suite.area),
    free_months: Months(suite.free_months),
    planned: proof_only(Site.of(suite, key, suite.lease?.planned_term else suite.term)),
    suggested_term: proof_only(if suite.lease is none { suite.term } else { suggested_term }),
  }
}

fn letting_chance(suite: Suite) -> Chance { Chance.new(dice.sides / suite.empty_months) }

// Entering a renewal takes about as long as working out 6 months, and a change of tenant 15.
fn is_short_let(suite: Suite) -> Bool {
  leaving = 100 - suite.renewal_odds
  6 * suite.renewal_odds + 15 * leaving > 100 * suite.term + leaving * suite.empty_months
}

fn Model.add_short_let(edit self, suite: Suite, rates: Rates, suggested_term: Term) {
  proved require rates.is_of(suite, suggested_term)
  claim every p: Probe { @ruled(p) == (old self).ruled(p) + rates.ruled(p) }

  if suite.lease is some(lease) {
    mark_months(edit @short_let_dates, lease.breaks + [lease.last_month()], u16(@short_lets.size))
  } else {
    @first_vacant_area += rates.area
  }

  terms: [Term; 2] = [suite.lease?.planned_term else suite.term, suggested_term]
  @short_lets.push(ShortLet { rates, letting: letting_chance(suite), lease: suite.lease, terms })
}

fn mark_months(edit calendar: [List<u16>], months: [building.Month], suite: u16) {
  claim are_marked(calendar, old calendar, months, suite)

  for month in months {
    if month < calendar.size { calendar[month].push(suite) }
  }
}

fn Model.add_suite(edit self, suite: Suite, rates: Rates, suggested_term: Term) {
  proved require rates.is_of(suite, suggested_term)
  claim every p: Probe { @ruled(p) == (old self).ruled(p) + rates.ruled(p) }

  index = u16(@suites.size)
  @listings.push(Listing { key: rates.key, letting: letting_chance(suite) })
  @suites.push(rates)

  @longest_term = max(@longest_term, suite.term)
  @most_free_months = max(@most_free_months, rates.unpaid_months(-boom))
  if suite.lease is some(lease) {
    @longest_term = max(@longest_term, max(lease.planned_term, suggested_term))
    if lease.first_paid_month == 0 { @first_cash += lease.rent }
    add_lease(edit @dates, index, rates, lease, suggested_term)
    proof dates_bring_the_prospect(old @dates, @dates, index, rates, lease)
    proof keeps_other_dates(old @dates, @dates, old @suites, index, rates, lease, @longest_term)
  } else {
    @first_cash -= suite.empty_cost
    @first_vacant_area += rates.area
    @first_vacant_suites.push(index)
    prove has_dates_of(@dates, index, rates)
  }
}

fn add_lease(
  edit calendar: [List<Date>],
  suite: u16,
  rates: Rates,
  lease: Lease,
  suggested_term: Term,
) {
  proved require suggested_term == rates.suggested_term
  claim has_added_lease(calendar, old calendar, suite, rates, lease)

  if lease.first_paid_month > 0 {
    add_date(edit calendar, lease.first_paid_month - 1, Date.rent_begins(suite, lease))
  }

  spec before_breaks = calendar
  for done, month in lease.breaks {
    invariant every at, dates in calendar {
      dates == before_breaks[at] + break_dates(suite, lease, lease.breaks[..done], at)
    }

    add_date(edit calendar, month, Date.at_break(suite, lease, month + 1 >= lease.first_paid_month))
  }

  add_date(edit calendar, lease.last_month(), Date.expiry(suite, rates, lease, suggested_term))
}

fn add_date(edit calendar: [List<Date>], month: Size, date: Date) {
  if month < calendar.size { calendar[month].push(date) }
}

fn Date.rent_begins(suite: u16, lease: Lease) -> Date {
  staying = Chance.of_percent(100)
  Date { suite, decision: Decision { staying, rent: :fixed(0), new_rent: :fixed(lease.rent) } }
}

fn Date.at_break(suite: u16, lease: Lease, is_paying: Bool) -> Date {
  (staying, rent) =
    (Chance.of_percent(100 - lease.break_odds), Rent.fixed(if is_paying { lease.rent } else { 0 }))
  Date { suite, decision: Decision { staying, rent, new_rent: rent } }
}

fn Date.expiry(suite: u16, rates: Rates, lease: Lease, suggested_term: Term) -> Date {
  Date {
    suite,
    decision: rates.renewal_in(lease.last_month(), :fixed(lease.rent)),
    renewal_terms: [lease.planned_term, suggested_term],
  }
}
