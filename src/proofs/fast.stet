// Why the fast run follows the rules.
//
// Each suite is waiting somewhere: as a vacancy, a sitting tenant, in a cohort or as a lane lease.
// The *gain* of each of those is the sum of its suites' prospects. Every step takes as much from
// the gains as it enters in the books, and no gain is left for a month that's over.
part of fast

spec fn Run.fits(self, model: Model) -> Bool {
  @books.months == model.dates.size
    and @sitting.size == model.suites.size
    and @vacancies.listings == model.listings
    and @moods.size == min(model.longest_term, model.dates.size) + 2
}

// This holds as each month begins.
spec fn Run.follows(self, model: Model, p: Probe) -> Bool {
  @books.has(p)
    and p.luck == Luck { key: @future_keys[p.lane], step: model.step }
    and remembers(@moods, @month, p)
    and @short_lets.follows(model.short_lets, @month, p)
    and @foreseen(model.suites, @month, p) - short_lets.booked(model.short_lets, @month, p)
      == ruled_total(model.suites, p) + model.own_part(p)
}

spec fn Run.is_running(self, model: Model, futures: Block) -> Bool {
  @fits(model) and @books.used == futures.count and every p: Probe {
    if is_in_block(p, model, futures) { @follows(model, p) }
  }
}

spec fn ruled_total(suites: [Rates], p: Probe) -> Int { suites.sum(rates => rates.ruled(p)) }

spec fn Run.foreseen(self, suites: [Rates], month: Int, p: Probe) -> Int {
  @books.shows(p)
    + vacant_gain(suites, @vacancies, month, p)
    + sitting_gain(suites, @sitting, month, p)
    + cohort_gain(suites, @cohorts, month, p)
    + lease_gain(suites, @lane_leases, month, p)
}

// These are parts of that, once this month's new tenants have been found.
spec fn Run.entered(self, suites: [Rates], p: Probe) -> Int {
  @books.shows(p) + vacant_gain(suites, @vacancies, @month + 1, p)
}

spec fn Run.decided(self, suites: [Rates], from: Int, p: Probe) -> Int {
  @entered(suites, p) + cohort_gain(suites, @cohorts, from, p)
}

// This month's market has been rolled for the probe's future.
spec fn Run.deals(self, p: Probe) -> Bool {
  @books.has(p)
    and p.is_dealt(@keys, @moods[@month % @moods.size], @month)
    and remembers(@moods, @month + 1, p)
}

spec fn remembers(history: [Moods], latest: Int, p: Probe) -> Bool {
  every month in max(latest + 1 - history.size, 0)..latest + 1 {
    history[month % history.size][p.lane] == p.luck.mood(month)
  }
}

// The mood that set this rent hasn't been overwritten.
spec fn Run.knows(self, rent: Rent) -> Bool {
  if rent is :signed_in(month) { @month + 2 - @moods.size <= month <= @month }
}

spec fn remembers_signings(calendar: [List<Cohort>], history_size: Int) -> Bool {
  every month, due in calendar {
    every cohort in due { month + 2 - history_size <= cohort.signed_in <= month }
  }
}

proof fn remembers_one_more(before: [Moods], after: [Moods], month: Size, p: Probe) {
  require before.size >= 2, after.size == before.size

  spec next = (month + 1) % after.size

  require every i, moods in after { i == next or moods == before[i] }

  claim if remembers(before, month, p) { after[month % after.size][p.lane] == p.luck.mood(month) }
  claim if remembers(before, month, p) and after[next][p.lane] == p.luck.mood(month + 1) {
    remembers(after, month + 1, p)
  }
}

// Vacancies

spec fn is_vacant(all: Vacancies, suite: Int, p: Probe) -> Bool {
  0 <= suite < all.listings.size and all.is_vacant(Spot { suite, plan: p.plan, lane: p.lane })
}

spec fn vacancy_gain(suites: [Rates], all: Vacancies, suite: Int, month: Int, p: Probe) -> Int {
  if suite < suites.size and is_vacant(all, suite, p) {
    while_empty(suites[suite].site(p.plan), month, p)
  } else {
    0
  }
}

spec fn vacant_gain(suites: [Rates], all: Vacancies, month: Int, p: Probe) -> Int {
  opaque
  range_list(0, suites.size).sum(i => vacancy_gain(suites, all, i, month, p))
}

// The same, once the first `groups` have had this month's roll.
spec fn rolled_gain(suites: [Rates], all: Vacancies, groups: Int, month: Int, p: Probe) -> Int {
  opaque
  range_list(0, suites.size)
    .sum(i => vacancy_gain(suites, all, i, month + Int(i / group_size < groups), p))
}

spec fn letting_gain(suites: [Rates], suite: Int, mood: Mood, month: Int, p: Probe) -> Int {
  if not (0 <= suite < suites.size) { return 0 }
  site = suites[suite].site(p.plan)
  prospects.letting(site, month, mood, p)
    + at_expiry(site, month + site.term, rules.rent_in(site.market_rent, mood), p)
}

spec fn signing_gain(suites: [Rates], new: [LaneLease], month: Int, p: Probe) -> Int {
  new.sum(it => only_if(p.reads(it.account), letting_gain(suites, it.suite, it.mood, month, p)))
}

spec fn times_let(new: [LaneLease], suite: Int, p: Probe) -> Int {
  new.count(it => it.suite == suite and p.reads(it.account))
}

spec fn gain_if_let(suites: [Rates], new: [LaneLease], suite: Int, month: Int, p: Probe) -> Int {
  only_if(times_let(new, suite, p) > 0, letting_gain(suites, suite, p.luck.mood(month), month, p))
}

proof fn signings_by_suite(suites: [Rates], new: [LaneLease], month: Int, p: Probe) {
  require every i in 0..suites.size { times_let(new, i, p) <= 1 }
  require every lease in new {
    if p.reads(lease.account) { lease.mood == p.luck.mood(month) }
  }

  claim signing_gain(suites, new, month, p)
    == range_list(0, suites.size).sum(i => gain_if_let(suites, new, i, month, p))

  if new.last() is some(last) {
    spec others = new[..new.size - 1]
    prove every i in 0..suites.size {
      times_let(new, i, p)
        == times_let(others, i, p) + Int(last.suite == i and p.reads(last.account))
    }

    signings_by_suite(suites, others, month, p)
    if last.suite < suites.size {
      sum_differs_at(
        range_list(0, suites.size),
        last.suite,
        i => gain_if_let(suites, new, i, month, p),
        i => gain_if_let(suites, others, i, month, p),
      )
    }
  }
}

spec fn was_filled(
  before: Vacancies,
  after: Vacancies,
  group: Int,
  new: [LaneLease],
  keys: Keys,
  moods: Moods,
) -> Bool {
  after.listings == before.listings and have_moods(new, moods) and every spot: Spot {
    is_let = spot.suite / group_size == group and before.finds_tenant(spot, keys, moods)
    spot.count_in(new) == Int(is_let)
      and after.is_vacant(spot) == (before.is_vacant(spot) and not is_let)
  }
}

proof fn group_is_rolled(
  suites: [Rates],
  before: Vacancies,
  after: Vacancies,
  group: Int,
  new: [LaneLease],
  keys: Keys,
  moods: Moods,
  month: Int,
) {
  require model.are_listings(before.listings, suites),
    was_filled(before, after, group, new, keys, moods)
  claim every p: Probe {
    if p.is_dealt(keys, moods, month) {
      rolled_gain(suites, before, group, month, p)
        == rolled_gain(suites, after, group + 1, month, p) + signing_gain(suites, new, month, p)
    }
  } by {
    prove every i in 0..suites.size {
      suite_is_rolled(suites, before, after, group, new, i, month, p)
    } by {
      rolls_one_suite(suites, before, after, group, new, keys, moods, i, month, p)
    }

    signings_by_suite(suites, new, month, p)
    unfold rolled_gain(suites, before, group, month, p)
    unfold rolled_gain(suites, after, group + 1, month, p)
  }
}

spec fn suite_is_rolled(
  suites: [Rates],
  before: Vacancies,
  after: Vacancies,
  group: Int,
  new: [LaneLease],
  i: Int,
  month: Int,
  p: Probe,
) -> Bool {
  times_let(new, i, p) <= 1
    and vacancy_gain(suites, before, i, month + Int(i / group_size < group), p)
      == vacancy_gain(suites, after, i, month + Int(i / group_size < group + 1), p)
        + gain_if_let(suites, new, i, month, p)
}

proof fn rolls_one_suite(
  suites: [Rates],
  before: Vacancies,
  after: Vacancies,
  group: Int,
  new: [LaneLease],
  keys: Keys,
  moods: Moods,
  i: Int,
  month: Int,
  p: Probe,
) {
  require model.are_listings(before.listings, suites),
    was_filled(before, after, group, new, keys, moods)
  require p.is_dealt(keys, moods, month), 0 <= i < suites.size
  claim suite_is_rolled(suites, before, after, group, new, i, month, p)

  prove times_let(new, i, p) == Spot { suite: i, plan: p.plan, lane: p.lane }.count_in(new)
}

spec fn has_vacated(
  after: Vacancies,
  before: Vacancies,
  suite: Int,
  book: Book,
  mask: [u64],
) -> Bool {
  every spot: Spot {
    is_added = spot.suite == suite
      and suite < before.listings.size
      and (book == spot.plan or book == books.both)
      and block.has(mask, spot.lane)
    Int(after.is_vacant(spot)) == Int(before.is_vacant(spot)) + Int(is_added)
  }
}

proof fn one_more_vacancy(
  suites: [Rates],
  before: Vacancies,
  after: Vacancies,
  suite: Int,
  is_added: Bool,
  month: Int,
  p: Probe,
) {
  require 0 <= suite < suites.size
  require every i in 0..suites.size {
    Int(is_vacant(after, i, p)) == Int(is_vacant(before, i, p)) + Int(i == suite and is_added)
  }

  claim vacant_gain(suites, after, month, p)
    == vacant_gain(suites, before, month, p)
      + only_if(is_added, while_empty(suites[suite].site(p.plan), month, p))

  sum_differs_at(
    range_list(0, suites.size),
    suite,
    i => vacancy_gain(suites, after, i, month, p),
    i => vacancy_gain(suites, before, i, month, p),
  )
}

// Sitting tenants

spec fn is_sitting(sitting: [Mask], suite: Int, p: Probe) -> Bool {
  0 <= suite < sitting.size and p.is_in(sitting[suite])
}

spec fn sitting_gain(suites: [Rates], sitting: [Mask], month: Int, p: Probe) -> Int {
  opaque
  range_list(0, suites.size)
    .sum(i => only_if(is_sitting(sitting, i, p), while_sitting(suites[i].site(p.plan), month, p)))
}

spec fn visit_gain(
  suites: [Rates],
  sitting: [Mask],
  dates: [Date],
  suite: Int,
  month: Int,
  p: Probe,
) -> Int {
  if suite < suites.size and is_sitting(sitting, suite, p) {
    Visit.of(suite, suites[suite], month, p).gain(dates)
  } else {
    0
  }
}

spec fn dates_gain(suites: [Rates], sitting: [Mask], dates: [Date], month: Int, p: Probe) -> Int {
  opaque
  range_list(0, suites.size).sum(i => visit_gain(suites, sitting, dates, i, month, p))
}

spec fn have_stayed(
  suites: [Rates],
  first: [Mask],
  now: [Mask],
  dates: [Date],
  month: Int,
  p: Probe,
) -> Bool {
  every i, rates in suites {
    is_sitting(now, i, p) == (is_sitting(first, i, p) and Visit.of(i, rates, month, p).stays(dates))
  }
}

proof fn one_more_date(
  suites: [Rates],
  first: [Mask],
  before: [Mask],
  after: [Mask],
  dates: [Date],
  done: Int,
  month: Int,
) {
  require 0 <= done < dates.size, before.size == suites.size, after.size == suites.size

  spec suite = dates[done].suite

  require suite < suites.size, every i, mask in after { i == suite or mask == before[i] }

  claim every p: Probe {
    visit = Visit.of(suite, suites[suite], month, p)
    if have_stayed(suites, first, before, dates[..done], month, p)
        and p.is_in(after[suite]) == (p.is_in(before[suite]) and visit.stays_at(dates[done])) {
      have_stayed(suites, first, after, dates[..done + 1], month, p)
        and dates_gain(suites, first, dates[..done + 1], month, p)
          == dates_gain(suites, first, dates[..done], month, p)
            + only_if(p.is_in(before[suite]), visit.gain_at(dates[done]))
    }
  } by {
    sum_differs_at(
      range_list(0, suites.size),
      suite,
      i => visit_gain(suites, first, dates[..done + 1], i, month, p),
      i => visit_gain(suites, first, dates[..done], i, month, p),
    )
  }
}

proof fn dates_are_reached(model: Model, before: [Mask], after: [Mask], month: Size, p: Probe) {
  require month < model.dates.size,
    have_stayed(model.suites, before, after, model.dates[month], month, p)

  spec suites = model.suites
  claim sitting_gain(suites, before, month, p)
    == dates_gain(suites, before, model.dates[month], month, p)
      + sitting_gain(suites, after, month + 1, p)

  prove every i, rates in suites {
    only_if(is_sitting(before, i, p), while_sitting(rates.site(p.plan), month, p))
      == visit_gain(suites, before, model.dates[month], i, month, p)
        + only_if(is_sitting(after, i, p), while_sitting(rates.site(p.plan), month + 1, p))
  }
}

// Cohorts

spec fn Cohort.gain(self, suites: [Rates], month: Int, p: Probe) -> Int {
  if not (@suite < suites.size and p.reads_book(@book) and p.is_in(@members)) { return 0 }
  site = suites[@suite].site(p.plan)
  at_expiry(site, month, prospects.going_rent(site, @signed_in, p), p)
}

spec fn cohorts_due_gain(suites: [Rates], due: [Cohort], month: Int, p: Probe) -> Int {
  due.sum(cohort => cohort.gain(suites, month, p))
}

spec fn cohort_gain(suites: [Rates], calendar: [List<Cohort>], from: Int, p: Probe) -> Int {
  opaque

  decreases max(calendar.size - from, 0)

  if not (0 <= from < calendar.size) or from > p.month { return 0 }
  cohorts_due_gain(suites, calendar[from], from, p) + cohort_gain(suites, calendar, from + 1, p)
}

proof fn one_more_cohort(
  suites: [Rates],
  before: [List<Cohort>],
  after: [List<Cohort>],
  from: Int,
  month: Int,
  cohort: Cohort,
  p: Probe,
) {
  require from >= 0, after.size == before.size, p.month < before.size
  require every i, due in before {
    after[i] == if i == month and cohort.members != no_lanes { due + [cohort] } else { due }
  }

  decreases max(before.size - from, 0)
  claim cohort_gain(suites, after, from, p)
    == cohort_gain(suites, before, from, p) + only_if(from <= month, cohort.gain(suites, month, p))

  if from < before.size {
    one_more_cohort(suites, before, after, from + 1, month, cohort, p)
  }
}

proof fn this_months_cohorts_come_first(suites: [Rates], calendar: [List<Cohort>], month: Int) {
  require 0 <= month < calendar.size
  claim every p: Probe {
    cohort_gain(suites, calendar, month, p)
      == cohorts_due_gain(suites, calendar[month], month, p)
        + cohort_gain(suites, calendar, month + 1, p)
  }
}

// Lane leases

spec fn expiry_gain(suites: [Rates], lease: LaneLease, month: Int, p: Probe) -> Int {
  if not (lease.suite < suites.size and p.reads(lease.account)) { return 0 }
  site = suites[lease.suite].site(p.plan)
  at_expiry(site, month, rules.rent_in(site.market_rent, lease.mood), p)
}

spec fn leases_due_gain(suites: [Rates], due: [LaneLease], month: Int, p: Probe) -> Int {
  due.sum(lease => expiry_gain(suites, lease, month, p))
}

spec fn lease_gain(suites: [Rates], calendar: [List<LaneLease>], from: Int, p: Probe) -> Int {
  opaque

  decreases max(calendar.size - from, 0)

  if not (0 <= from < calendar.size) or from > p.month { return 0 }
  leases_due_gain(suites, calendar[from], from, p) + lease_gain(suites, calendar, from + 1, p)
}

proof fn one_more_lease(
  suites: [Rates],
  before: [List<LaneLease>],
  after: [List<LaneLease>],
  from: Int,
  month: Int,
  lease: LaneLease,
  p: Probe,
) {
  require from >= 0, after.size == before.size, p.month < before.size
  require every i, due in before {
    after[i] == if i == month { due + [lease] } else { due }
  }

  decreases max(before.size - from, 0)
  claim lease_gain(suites, after, from, p)
    == lease_gain(suites, before, from, p)
      + only_if(from <= month, expiry_gain(suites, lease, month, p))

  if from < before.size {
    one_more_lease(suites, before, after, from + 1, month, lease, p)
  }
}

proof fn this_months_leases_come_first(
  suites: [Rates],
  before: [List<LaneLease>],
  after: [List<LaneLease>],
  month: Int,
) {
  require 0 <= month < before.size,
    after.size == before.size,
    every i, due in before { i == month or after[i] == due }
  claim every p: Probe {
    lease_gain(suites, before, month, p)
      == leases_due_gain(suites, before[month], month, p) + lease_gain(suites, before, month + 1, p)
  }

  claim every p: Probe {
    lease_gain(suites, after, month + 1, p) == lease_gain(suites, before, month + 1, p)
  }
}

spec fn is_win(chance: Chance, suite_key: u32, keys: Keys, moods: Moods, lane: Int) -> Bool {
  0 <= lane < lanes and rules.roll(keys[lane], suite_key) < rules.odds_in(chance.odds, moods[lane])
}

spec fn renews(suites: [Rates], lease: LaneLease, keys: Keys, moods: Moods) -> Bool {
  lease.suite < suites.size
    and is_win(
      suites[lease.suite].renewal,
      suites[lease.suite].key,
      keys,
      moods,
      lease.account % lanes,
    )
}

// Where the tenants are who stay, or else those who don't.
spec fn positions(
  stays: Bool,
  suites: [Rates],
  due: [LaneLease],
  keys: Keys,
  moods: Moods,
) -> [Int] {
  last = due.last() else return []
  earlier = positions(stays, suites, due[..due.size - 1], keys, moods)
  if renews(suites, last, keys, moods) == stays { earlier + [due.size - 1] } else { earlier }
}

spec fn outcome_gain(
  stays: Bool,
  suites: [Rates],
  due: [LaneLease],
  i: Int,
  month: Int,
  p: Probe,
) -> Int {
  if not (0 <= i < due.size and due[i].suite < suites.size and p.reads(due[i].account)) { return 0 }
  site = suites[due[i].suite].site(p.plan)
  rent = rules.rent_in(site.market_rent, due[i].mood)
  if not stays {
    return prospects.leaving(site, month, rent, p) + while_empty(site, month + 1, p)
  }

  prospects.renewal(site, month, rent, p)
    + at_expiry(site, month + site.term, prospects.going_rent(site, month, p), p)
}

spec fn outcomes_gain(
  stays: Bool,
  suites: [Rates],
  due: [LaneLease],
  chosen: [Int],
  month: Int,
  p: Probe,
) -> Int {
  chosen.sum(i => outcome_gain(stays, suites, due, i, month, p))
}

proof fn each_renews_or_leaves(
  suites: [Rates],
  due: [LaneLease],
  renewing: [Int],
  leaving: [Int],
  keys: Keys,
  moods: Moods,
  month: Int,
) {
  require renewing == positions(true, suites, due, keys, moods),
    leaving == positions(false, suites, due, keys, moods)
  claim every p: Probe {
    if p.is_dealt(keys, moods, month) {
      leases_due_gain(suites, due, month, p)
        == outcomes_gain(true, suites, due, renewing, month, p)
          + outcomes_gain(false, suites, due, leaving, month, p)
    }
  } by {
    the_first_renew_or_leave(suites, due, due.size, keys, moods, month, p)
  }
}

proof fn the_first_renew_or_leave(
  suites: [Rates],
  due: [LaneLease],
  count: Int,
  keys: Keys,
  moods: Moods,
  month: Int,
  p: Probe,
) {
  require 0 <= count <= due.size, p.is_dealt(keys, moods, month)
  claim leases_due_gain(suites, due[..count], month, p)
    == outcomes_gain(
      true,
      suites,
      due,
      positions(true, suites, due[..count], keys, moods),
      month,
      p,
    )
      + outcomes_gain(
        false,
        suites,
        due,
        positions(false, suites, due[..count], keys, moods),
        month,
        p,
      )

  if count > 0 {
    the_first_renew_or_leave(suites, due, count - 1, keys, moods, month, p)
    prove expiry_gain(suites, due[count - 1], month, p)
      == outcome_gain(renews(suites, due[count - 1], keys, moods), suites, due, count - 1, month, p)
  }
}

spec fn LaneRents.rent(self, lane: Lane) -> Int { rules.rent_in(@normal, @moods[lane]) }

// The start and the end

proof fn empty_calendars_gain_nothing(
  suites: [Rates],
  cohorts: [List<Cohort>],
  lane_leases: [List<LaneLease>],
  from: Int,
  p: Probe,
) {
  require (every due in cohorts { due.is_empty() }), every due in lane_leases { due.is_empty() }
  decreases max(p.month + 1 - from, 0)
  claim cohort_gain(suites, cohorts, from, p) == 0 and lease_gain(suites, lane_leases, from, p) == 0

  if from <= p.month {
    empty_calendars_gain_nothing(suites, cohorts, lane_leases, from + 1, p)
  }
}

proof fn starts_in_balance(model: Model, all: Vacancies, sitting: [Mask], p: Probe) {
  spec suites = model.suites

  require every i, rates in suites {
    is_sitting(sitting, i, p) and is_vacant(all, i, p) == (rates.site(p.plan).first is none)
  }

  claim (if p.is_cash { model.first_cash } else { Int(model.first_vacant_area) })
      + vacant_gain(suites, all, 0, p)
      + sitting_gain(suites, sitting, 0, p)
      - short_lets.booked(model.short_lets, 0, p)
    == ruled_total(suites, p) - only_if(p.is_cash, model.costs)

  prove every i, rates in suites {
    rates.opening(p.is_cash)
        + vacancy_gain(suites, all, i, 0, p)
        + while_sitting(rates.site(p.plan), 0, p)
      == rates.ruled(p)
  } by {
    prospects.changes_add_up(rates.site(p.plan), p)
  }

  prove suites.sum(rates => rates.opening(p.is_cash))
      + vacant_gain(suites, all, 0, p)
      + sitting_gain(suites, sitting, 0, p)
    == ruled_total(suites, p)
  prove short_lets.booked(model.short_lets, 0, p)
    == only_if(not p.is_cash, model.short_lets.sum(suite => suite.rates.opening(false)))
}

proof fn past_months_are_ruled(run: Run, model: Model, p: Probe) {
  require run.follows(model, p), p.month < run.month
  claim run.books.shows(p) == model.figure(p)

  spec (suites, month) = (model.suites, run.month)
  prove every rates in suites { while_sitting(rates.site(p.plan), month, p) == 0 } by {
    prospects.sitting_leaves_the_past_alone(rates.site(p.plan), month, p)
  }

  prove sitting_gain(suites, run.sitting, month, p) == 0
  prove vacant_gain(suites, run.vacancies, month, p) == 0
  prove cohort_gain(suites, run.cohorts, month, p) == 0
    and lease_gain(suites, run.lane_leases, month, p) == 0
  prove short_lets.booked(model.short_lets, month, p)
    == model.short_lets.sum(suite => suite.rates.ruled(p))
}

spec fn Incomes.are_after(self, years: Int, model: Model, futures: Block, plan: Plan) -> Bool {
  0 <= 12 * years <= model.dates.size and every lane in 0..futures.count {
    cash = months_of(model, futures, plan, lane, true)
    @so_far[lane] == cash[..12 * years].sum() and @worst_year[lane] == lowest_income(cash, years)
  }
}

proof fn totals_are_ruled(run: Run, model: Model, futures: Block, plan: Plan, lane: Lane) {
  require run.is_running(model, futures), run.month % 12 == 0, lane < futures.count

  spec cash = months_of(model, futures, plan, lane, true)[..run.month]
  spec vacant = months_of(model, futures, plan, lane, false)[..run.month]
  claim run.books.totals[plan].income[lane] == cash.sum()
  claim run.books.totals[plan].reserve[lane] == reserve.needed(cash)
  claim run.books.totals[plan].peak_vacancy[lane] == books.peak_of(vacant)

  spec luck = model.luck(futures.first + lane)
  prove every month, amount in cash { amount == run.books.cash_in(month, plan, lane) } by {
    past_months_are_ruled(run, model, Probe { plan, lane, month, is_cash: true, luck })
  }

  prove every month, area in vacant { area == run.books.vacant_in(month, plan, lane) } by {
    past_months_are_ruled(run, model, Probe { plan, lane, month, is_cash: false, luck })
  }

  books.totals_sum_up(run.books, plan, lane, cash, vacant)
}
