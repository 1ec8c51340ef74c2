// Why a model's dates are just those of the sitting tenants' leases.
part of model

spec fn Rates.is_of(self, suite: Suite, suggested_term: Term) -> Bool {
  @planned == Site.of(suite, @key, suite.lease?.planned_term else suite.term)
    and @suggested_term == if suite.lease is none { suite.term } else { suggested_term }
}

pub spec fn are_listings(listings: [Listing], suites: [Rates]) -> Bool {
  listings.size == suites.size and every i, rates in suites {
    listings[i].key == rates.key and listings[i].letting.odds == rates.planned.letting_odds
  }
}

pub spec fn lists(suites: [u16], suite: Int) -> Bool {
  any listed in suites { listed == suite }
}

pub spec fn has_date(site: Site, month: Int) -> Bool {
  site.first is some(lease) and (lease.last_month == month or site.has_break(month))
}

pub spec fn are_short_let_dates(calendar: [List<u16>], suites: [ShortLet]) -> Bool {
  every month, due in calendar {
    every i: Size {
      lists(due, i) == (i < suites.size and has_date(suites[i].rates.planned, month))
    }
  }
}

spec fn are_marked(calendar: [List<u16>], before: [List<u16>], months: [Int], suite: u16) -> Bool {
  calendar.size == before.size and every month, due in calendar {
    every i: Size {
      lists(due, i) == (lists(before[month], i) or i == suite and months.has(month))
    }
  }
}

pub spec fn Date.is_in_range(self, month: Int, suites: Int, longest_term: Int) -> Bool {
  @suite < suites
    and @decision.rent is :fixed(_)
    and (if @decision.new_rent is :signed_in(signed) { signed == month })
    and (if @renewal_terms is some(terms) { max(terms[0], terms[1]) <= longest_term })
}

pub spec fn are_in_range(calendar: [List<Date>], suites: Int, longest_term: Int) -> Bool {
  every month, dates in calendar {
    every date in dates { date.is_in_range(month, suites, longest_term) }
  }
}

pub spec fn Rent.amount(self, site: Site, p: Probe) -> Int {
  match self {
    :fixed(amount) => amount
    :signed_in(month) => prospects.going_rent(site, month, p)
  }
}

// What's entered for the decision, and the suite's prospect if it's given up.
pub spec fn Decision.gain(self, site: Site, month: Int, p: Probe) -> Int {
  rent = @rent.amount(site, p)
  if p.luck.wins(site.key, @staying.odds, month) {
    p.payment(month, @refit) + p.cash_from(month + 1, @new_rent.amount(site, p) - rent)
  } else {
    leaving(site, month, rent, p) + while_empty(site, month + 1, p)
  }
}

// One sitting tenant, going through one month's dates.
pub spec data Visit { suite: Int, site: Site, month: Int, p: Probe }

pub spec fn Visit.of(suite: Int, rates: Rates, month: Int, p: Probe) -> Visit {
  Visit { suite, site: rates.site(p.plan), month, p }
}

pub spec fn Visit.stays_at(self, date: Date) -> Bool {
  date.suite != @suite or @p.luck.wins(@site.key, date.decision.staying.odds, @month)
}

pub spec fn Visit.gain_at(self, date: Date) -> Int {
  if date.suite != @suite { return 0 }
  date.decision.gain(@site, @month, @p)
    + if @stays_at(date) and date.renewal_terms is some(terms) {
      at_expiry(@site, @month + terms[@p.plan], prospects.going_rent(@site, @month, @p), @p)
    } else {
      0
    }
}

pub spec fn Visit.stays(self, dates: [Date]) -> Bool {
  dates.size == 0 or @stays(dates[..dates.size - 1]) and @stays_at(dates[dates.size - 1])
}

pub spec fn Visit.gain(self, dates: [Date]) -> Int {
  if dates.size == 0 { return 0 }
  earlier = dates[..dates.size - 1]
  @gain(earlier) + only_if(@stays(earlier), @gain_at(dates[dates.size - 1]))
}

// Going through the dates brings in just this month's part of the tenant's prospect.
pub spec fn Visit.is_served_by(self, dates: [Date]) -> Bool {
  opaque
  while_sitting(@site, @month, @p)
    == @gain(dates) + only_if(@stays(dates), while_sitting(@site, @month + 1, @p))
}

pub spec fn has_dates_of(calendar: [List<Date>], suite: Int, rates: Rates) -> Bool {
  every month, dates in calendar {
    every p: Probe { Visit.of(suite, rates, month, p).is_served_by(dates) }
  }
}

spec fn is_among(month: Int, months: [Int]) -> Bool { months.has(month) }

spec fn break_dates(suite: u16, lease: Lease, breaks: [Int], month: Int) -> [Date] {
  if is_among(month, breaks) {
    [Date.at_break(suite, lease, month + 1 >= lease.first_paid_month)]
  } else {
    []
  }
}

spec fn lease_dates(suite: u16, rates: Rates, lease: Lease, month: Int) -> [Date] {
  begins: List<Date> = if month + 1 == lease.first_paid_month {
    [Date.rent_begins(suite, lease)]
  } else {
    []
  }

  ends: List<Date> = if month == lease.last_month() {
    [Date.expiry(suite, rates, lease, rates.suggested_term)]
  } else {
    []
  }

  begins + break_dates(suite, lease, lease.breaks, month) + ends
}

spec fn has_added_lease(
  calendar: [List<Date>],
  before: [List<Date>],
  suite: u16,
  rates: Rates,
  lease: Lease,
) -> Bool {
  calendar.size == before.size and every month, dates in calendar {
    dates == before[month] + lease_dates(suite, rates, lease, month)
  }
}

proof fn visits_in_turn(visit: Visit, first: [Date], then: [Date]) {
  claim visit.stays(first + then) == (visit.stays(first) and visit.stays(then))
  claim visit.gain(first + then)
    == visit.gain(first) + only_if(visit.stays(first), visit.gain(then))

  if then.size > 0 { visits_in_turn(visit, first, then[..then.size - 1]) }
}

spec fn lacks_dates(calendar: [List<Date>], suite: Int) -> Bool {
  every dates in calendar {
    every visit: Visit {
      if visit.suite == suite { visit.stays(dates) and visit.gain(dates) == 0 }
    }
  }
}

proof fn certainty_always_wins(p: Probe, key: u32, month: Int) {
  claim p.luck.wins(key, dice.sides, month)
}

proof fn one_month_brings_its_part(suite: u16, rates: Rates, lease: Lease, month: Int, p: Probe) {
  require month >= 0
  require rates.has_lease(lease), rates.planned.renewal_term == lease.planned_term

  spec visit = Visit.of(suite, rates, month, p)
  spec dates = lease_dates(suite, rates, lease, month)
  claim visit.is_served_by(dates)

  certainty_always_wins(p, rates.key, month)
  prove if is_among(month, lease.breaks) { month < lease.last_month() }
  unfold visit.gain(dates) 3
}

proof fn dates_bring_the_prospect(
  before: [List<Date>],
  calendar: [List<Date>],
  suite: u16,
  rates: Rates,
  lease: Lease,
) {
  require rates.has_lease(lease), rates.planned.renewal_term == lease.planned_term
  require lacks_dates(before, suite), has_added_lease(calendar, before, suite, rates, lease)
  claim every month, dates in calendar {
    every p: Probe { Visit.of(suite, rates, month, p).is_served_by(dates) }
  } by {
    one_month_brings_its_part(suite, rates, lease, month, p)
    visits_in_turn(
      Visit.of(suite, rates, month, p),
      before[month],
      lease_dates(suite, rates, lease, month),
    )
  }
}

proof fn keeps_other_dates(
  before: [List<Date>],
  calendar: [List<Date>],
  others: [Rates],
  suite: u16,
  rates: Rates,
  lease: Lease,
  longest_term: Int,
) {
  require suite == others.size, has_added_lease(calendar, before, suite, rates, lease)
  require every i, other in others { has_dates_of(before, i, other) }
  require are_in_range(before, suite, longest_term),
    max(lease.planned_term, rates.suggested_term) <= longest_term
  claim are_in_range(calendar, suite + 1, longest_term)
  claim every i, other in others {
    every month, dates in calendar {
      every p: Probe { Visit.of(i, other, month, p).is_served_by(dates) }
    }
  } by {
    visits_in_turn(
      Visit.of(i, other, month, p),
      before[month],
      lease_dates(suite, rates, lease, month),
    )
  }
}

spec fn ruled_in_row(row: Int, suites: [Suite], suggested: [Term], p: Probe) -> Int {
  sites = rules.sites_of(suites, terms_under(p.plan, suites, suggested))
  if 0 <= row < sites.size { ruled(sites[row], p) } else { 0 }
}

spec fn ruled_in_rows(rows: [Int], suites: [Suite], suggested: [Term], p: Probe) -> Int {
  rows.sum(row => ruled_in_row(row, suites, suggested, p))
}

proof fn order_is_ignored(rows: [Int], suites: [Suite], suggested: [Term], p: Probe) {
  require suggested.size == suites.size, rows.all_distinct(row => row)
  require every row in 0..suites.size { rows.has(row) }
  claim ruled_in_rows(rows, suites, suggested, p)
    == rules.sites_of(suites, terms_under(p.plan, suites, suggested)).sum(site => ruled(site, p))

  sums_each_once(rows, suites.size, row => ruled_in_row(row, suites, suggested, p))
}

proof fn sums_each_once(rows: [Int], count: Size, amount: fn(Int) -> Int) {
  require rows.all_distinct(row => row)
  claim rows.sum(row => only_if(0 <= row < count, amount(row)))
    == range_list(0, count).sum(row => only_if(rows.has(row), amount(row)))

  if rows.last() is some(last) {
    spec others = rows[..rows.size - 1]
    sums_each_once(others, count, amount)
    prove not others.has(last)
    if 0 <= last < count {
      sum_differs_at(
        range_list(0, count),
        last,
        row => only_if(rows.has(row), amount(row)),
        row => only_if(others.has(row), amount(row)),
      )
    }
  }
}
