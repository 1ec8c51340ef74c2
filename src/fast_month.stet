// One month of the fast run.
part of fast

fn Run.run_month(edit self, model: Model, watch: fn(Run)) {
  proved require @fits(model), @month < @books.months
  claim @fits(model) and @month == old @month + 1
  claim every p: Probe {
    if (old self).follows(model, p) { @follows(model, p) }
  }

  @roll_market(model.step)
  @enter_changes(model)
  @short_lets.enter_month(model, @keys, @moods[@month % @moods.size], edit @books)
  watch(self)
  @books.end_month()
  @month += 1
}

// Suites are let first, since one that's given up this month stays empty for the next.
fn Run.enter_changes(edit self, model: Model) {
  proved require @fits(model), @month < @books.months
  claim @fits(model)
  claim every p: Probe {
    if @deals(p) {
      @foreseen(model.suites, @month + 1, p) == (old self).foreseen(model.suites, @month, p)
    }
  }

  @find_tenants(model.suites)
  @reach_dates(model)
  @expire_cohorts(model)
  @expire_lane_leases(model.suites)
}

// Sets this month's keys, and next month's moods.
simd fn Run.roll_market(edit self, step: Step) {
  claim every p: Probe {
    if @books.has(p)
        and p.luck == Luck { key: @future_keys[p.lane], step }
        and remembers(old @moods, @month, p) {
      @deals(p)
    }
  } by {
    remembers_one_more(old @moods, @moods, @month, p)
  }

  month = u32(@month)
  (now, next) = (@month % @moods.size, (@month + 1) % @moods.size)
  for row in 0..lanes / 16 {
    invariant every lane in 0..16 * row {
      @keys[lane] == Luck { key: @future_keys[lane], step }.month_key(@month)
        and @moods[next][lane] == rules.next_mood(@moods[now][lane], step, @keys[lane])
    }

    at = 16 * row
    (keys, moods) = roll_row(@future_keys, @moods[now], at, month, step)
    put_row(edit @keys, at, keys)
    put_row(edit @moods[next], at, moods)
  }
}

inline fn roll_row(
  future_keys: Keys,
  now: Moods,
  at: Size,
  month: u32,
  step: Step,
) -> ([u32; 16], [Mood; 16]) {
  require at + 16 <= lanes
  claim every lane in at..at + 16 {
    result.0[lane - at] == Luck { key: future_keys[lane], step }.month_key(month)
      and result.1[lane - at] == rules.next_mood(now[lane], step, result.0[lane - at])
  }

  var keys = [u32(0); 16], moods = [Mood(0); 16]
  for k in 0..16 { keys[k] = dice.month_key(future_keys[at + k], month) }

  for k in 0..16 {
    moods[k] = market.next_mood(now[at + k], step, dice.roll(keys[k], dice.market_key))
  }

  (keys, moods)
}

inline fn put_row<T: Plain + Copy>(edit all: [T; lanes], at: Size, row: [T; 16]) {
  require at + 16 <= lanes
  claim every lane in 0..lanes {
    identical(all[lane], if at <= lane < at + 16 { row[lane - at] } else { (old all)[lane] })
  }

  for k in 0..16 { all[at + k] = row[k] }
}

fn Run.find_tenants(edit self, suites: [Rates]) {
  proved require model.are_listings(@vacancies.listings, suites)
  claim every p: Probe {
    if @deals(p) {
      @books.shows(p)
          + vacant_gain(suites, @vacancies, @month + 1, p)
          + lease_gain(suites, @lane_leases, @month, p)
        == (old @books).shows(p)
          + vacant_gain(suites, old @vacancies, @month, p)
          + lease_gain(suites, old @lane_leases, @month, p)
    }
  }

  moods = @moods[@month % @moods.size]
  @vacancies.set_market(moods)
  groups = @vacancies.group_count()
  prove every p: Probe {
    rolled_gain(suites, @vacancies, 0, @month, p) == vacant_gain(suites, old @vacancies, @month, p)
  }

  for group in 0..groups {
    invariant every p: Probe {
      if @books.has(p) and p.is_dealt(@keys, moods, @month) {
        @books.shows(p)
            + rolled_gain(suites, @vacancies, group, @month, p)
            + lease_gain(suites, @lane_leases, @month, p)
          == (old @books).shows(p)
            + vacant_gain(suites, old @vacancies, @month, p)
            + lease_gain(suites, old @lane_leases, @month, p)
      }
    }

    spec before = @vacancies
    count = @vacancies.fill(group, @keys, moods, edit @found)
    proof group_is_rolled(suites, before, @vacancies, group, @found[..count], @keys, moods, @month)
    sign(suites, @found[..count], @month, edit @books, edit @lane_leases)
  }

  prove every p: Probe {
    rolled_gain(suites, @vacancies, groups, @month, p)
      == vacant_gain(suites, @vacancies, @month + 1, p)
  }
}

// `calendar` has the lane leases that expire in each month.
simd fn sign(
  suites: [Rates],
  new: [LaneLease],
  month: Size,
  edit books: Books,
  edit calendar: [List<LaneLease>],
) {
  proved require books.month == month, books.months == calendar.size
  claim every p: Probe {
    if books.has(p) {
      books.shows(p) + lease_gain(suites, calendar, month, p)
        == (old books).shows(p)
          + lease_gain(suites, old calendar, month, p)
          + signing_gain(suites, new, month, p)
    }
  }

  for done, lease in new {
    invariant every p: Probe {
      if books.has(p) {
        books.shows(p) + lease_gain(suites, calendar, month, p)
          == (old books).shows(p)
            + lease_gain(suites, old calendar, month, p)
            + signing_gain(suites, new[..done], month, p)
      }
    }

    rates = suites[lease.suite]
    enter_letting(rates, lease.mood, lease.account, edit books)
    note_expiry(edit calendar, month + rates.term, lease, proof_only(suites))
  }
}

inline fn enter_letting(rates: Rates, mood: Mood, account: Account, edit books: Books) {
  claim every p: Probe {
    if books.has(p) {
      books.shows(p)
        == (old books).shows(p)
          + only_if(p.reads(account), prospects.letting(rates.site(p.plan), books.month, mood, p))
    }
  }

  books.pay_and_add_cash(account, rates.refit, rates.empty_cost)
  books.add_vacant(account, -rates.area)
  books.add_cash_after(account, rates.unpaid_months(mood), rates.going_rent(mood))
}

inline fn note_expiry(
  edit calendar: [List<LaneLease>],
  month: Int,
  lease: LaneLease,
  suites: ProofOnly<List<Rates>>,
) {
  claim every from in 0..month {
    every p: Probe {
      if p.month < calendar.size {
        lease_gain(suites, calendar, from, p)
          == lease_gain(suites, old calendar, from, p) + expiry_gain(suites, lease, month, p)
      }
    }
  } by {
    one_more_lease(suites, old calendar, calendar, from, month, lease, p)
  }

  if month < calendar.size { calendar[month].push(lease) }
}

fn Run.reach_dates(edit self, model: Model) {
  spec suites = model.suites
  proved require @fits(model), @month < @books.months
  claim every p: Probe {
    if @deals(p) {
      @decided(suites, @month, p) + sitting_gain(suites, @sitting, @month + 1, p)
        == (old self).decided(suites, @month, p) + sitting_gain(suites, old @sitting, @month, p)
    }
  } by {
    dates_are_reached(model, old @sitting, @sitting, @month, p)
  }

  dates = model.dates[@month]
  prove every p: Probe { dates_gain(suites, @sitting, dates[..0], @month, p) == 0 }
  for done, date in dates {
    invariant every p: Probe {
      if @deals(p) {
        have_stayed(suites, old @sitting, @sitting, dates[..done], @month, p)
          and @decided(suites, @month, p)
            == (old self).decided(suites, @month, p)
              + dates_gain(suites, old @sitting, dates[..done], @month, p)
      }
    }

    spec before = @sitting
    @reach_date(model, date)
    proof one_more_date(suites, old @sitting, before, @sitting, dates, done, @month)
  }
}

fn Run.reach_date(edit self, model: Model, date: Date) {
  proved require @fits(model), date.is_in_range(@month, model.suites.size, model.longest_term)
  claim every i, mask in @sitting { i == date.suite or mask == (old @sitting)[i] }
  claim every p: Probe {
    if @deals(p) {
      visit = Visit.of(date.suite, model.suites[date.suite], @month, p)
      was_sitting = p.is_in((old @sitting)[date.suite])
      p.is_in(@sitting[date.suite]) == (was_sitting and visit.stays_at(date))
        and @decided(model.suites, @month, p)
          == (old self).decided(model.suites, @month, p) + only_if(was_sitting, visit.gain_at(date))
    }
  }

  suite = date.suite
  members = @decide(date.decision, model.suites, suite, books.both, @sitting[suite])
  @sitting[suite] = members
  terms = date.renewal_terms else return
  (planned, suggested) = (terms[books.planned], terms[books.suggested])
  if planned == suggested {
    @schedule(model, Cohort { members, suite, book: books.both, signed_in: @month }, planned)
  } else {
    @schedule(model, Cohort { members, suite, book: books.planned, signed_in: @month }, planned)
    @schedule(model, Cohort { members, suite, book: books.suggested, signed_in: @month }, suggested)
  }
}

fn Run.expire_cohorts(edit self, model: Model) {
  spec suites = model.suites
  proved require @fits(model), @month < @books.months
  claim every p: Probe {
    if @deals(p) {
      @decided(suites, @month + 1, p) == (old self).decided(suites, @month, p)
    }
  }

  spec due = @cohorts[@month]
  proof this_months_cohorts_come_first(suites, @cohorts, @month)
  for i in 0..@cohorts[@month].size {
    invariant @cohorts[@month] == due
    invariant every p: Probe {
      if @deals(p) {
        @decided(suites, @month + 1, p)
          == (old self).decided(suites, @month + 1, p)
            + cohorts_due_gain(suites, due[..i], @month, p)
      }
    }

    @expire_cohort(model, @cohorts[@month][i])
  }
}

fn Run.expire_cohort(edit self, model: Model, cohort: Cohort) {
  proved require @fits(model), @knows(:signed_in(cohort.signed_in)), @month < @books.months
  claim @cohorts[@month] == (old @cohorts)[@month]
  claim every p: Probe {
    if @deals(p) {
      @decided(model.suites, @month + 1, p)
        == (old self).decided(model.suites, @month + 1, p) + cohort.gain(model.suites, @month, p)
    }
  }

  rates = model.suites[cohort.suite]
  decision = rates.renewal_in(@month, :signed_in(cohort.signed_in))
  members = @decide(decision, model.suites, cohort.suite, cohort.book, cohort.members)
  @schedule(model, Cohort { ..cohort, members, signed_in: @month }, rates.term)
}

fn Run.schedule(edit self, _model: Model, cohort: Cohort, term: Term) {
  proved require @fits(_model), cohort.signed_in == @month, term <= _model.longest_term
  claim @cohorts.get(@month) == (old @cohorts).get(@month)
  claim every from in 0..@month + 2 {
    every p: Probe {
      if @books.has(p) {
        cohort_gain(_model.suites, @cohorts, from, p)
          == cohort_gain(_model.suites, old @cohorts, from, p)
            + cohort.gain(_model.suites, @month + term, p)
      }
    }
  } by {
    one_more_cohort(_model.suites, old @cohorts, @cohorts, from, @month + term, cohort, p)
  }

  if cohort.members != no_lanes and edit @cohorts.get(@month + term) is some(due) {
    due.push(cohort)
  }
}

// Has the suite's tenant decide in each lane of `members`, and returns those in which they stay.
fn Run.decide(
  edit self,
  decision: Decision,
  suites: [Rates],
  suite: u16,
  book: Book,
  members: Mask,
) -> Mask {
  proved require @knows(decision.rent),
    @knows(decision.new_rent),
    @vacancies.listings.size == suites.size
  proved require suite < suites.size
  claim every p: Probe {
    if @deals(p) {
      site = suites[suite].site(p.plan)
      p.is_in(result) == (p.is_in(members) and p.luck.wins(site.key, decision.staying.odds, @month))
        and @entered(suites, p)
          == (old self).entered(suites, p)
            + only_if(p.reads_book(book) and p.is_in(members), decision.gain(site, @month, p))
    }
  }

  rates = suites[suite]
  wins = winners(decision.staying, rates.key, @keys, @moods[@month % @moods.size])
  (staying, leaving) = split(members, wins)
  vacate(edit @vacancies, suite, book, leaving)
  prove every p: Probe {
    vacant_gain(suites, @vacancies, @month + 1, p)
      == vacant_gain(suites, old @vacancies, @month + 1, p) + only_if(
        p.reads_book(book) and p.is_in(leaving),
        while_empty(rates.site(p.plan), @month + 1, p),
      )
  } by {
    one_more_vacancy(
      suites,
      old @vacancies,
      @vacancies,
      suite,
      p.reads_book(book) and p.is_in(leaving),
      @month + 1,
      p,
    )
  }

  @books.add_vacant_in(book, leaving, rates.area)
  before = LaneRents.of(decision.rent, rates, @moods)
  after = LaneRents.of(decision.new_rent, rates, @moods)

  change_rents(edit @books, book, members, staying, decision.refit, rates.empty_cost, before, after)
  staying
}

// Returns the members that are among the winners, and the others.
inline fn split(members: Mask, wins: Mask) -> (Mask, Mask) {
  claim every lane in 0..lanes {
    block.has(result.0, lane) == (block.has(members, lane) and block.has(wins, lane))
      and block.has(result.1, lane) == (block.has(members, lane) and not block.has(wins, lane))
  }

  var staying = no_lanes, leaving = no_lanes
  for word in 0..words {
    staying[word] = members[word] & wins[word]
    leaving[word] = members[word] & ~wins[word]
  }

  (staying, leaving)
}

inline fn change_rents(
  edit books: Books,
  book: Book,
  members: Mask,
  staying: Mask,
  refit: Cents,
  empty_cost: Cents,
  before: LaneRents,
  after: LaneRents,
) {
  proved require every lane in 0..lanes { block.has(members, lane) or not block.has(staying, lane) }
  claim every p: Probe {
    if books.has(p) {
      cash = if p.is_in(staying) { after.rent(p.lane) } else { -empty_cost }
      entry = only_if(p.is_in(staying), p.payment(books.month, refit))
        + p.cash_from(books.month + 1, cash - before.rent(p.lane))
      books.shows(p)
        == (old books).shows(p) + only_if(p.reads_book(book) and p.is_in(members), entry)
    }
  }

  books.add_cash_in(book, members, staying, refit, lane => {
    (after.at(lane) - before.at(lane), -empty_cost - before.at(lane))
  })
}

simd fn winners(chance: Chance, suite_key: u32, keys: Keys, moods: Moods) -> Mask {
  claim every lane in 0..lanes {
    block.has(result, lane) == is_win(chance, suite_key, keys, moods, lane)
  }

  var wins = no_lanes
  for word in 0..words {
    invariant every lane in 0..64 * word {
      block.has(wins, lane) == is_win(chance, suite_key, keys, moods, lane)
    }

    var bits: u64 = 0
    for row in 0..4 {
      invariant every k in 0..64 {
        has_bit(bits, k) == (k < 16 * row and is_win(chance, suite_key, keys, moods, 64 * word + k))
      }

      bits = with_quarter(
        bits,
        row,
        winners_in_row(chance, suite_key, keys, moods, 64 * word + 16 * row),
      )
    }

    wins[word] = bits
  }

  wins
}

inline fn winners_in_row(
  chance: Chance,
  suite_key: u32,
  keys: Keys,
  moods: Moods,
  at: Size,
) -> u16 {
  require at + 16 <= lanes
  claim every k in 0..16 {
    has_bit(result, k) == is_win(chance, suite_key, keys, moods, at + k)
  }

  var wins_by = [i32(0); 16]
  for k in 0..16 {
    wins_by[k] = chance.winning_sides(moods[at + k]) - dice.roll(keys[at + k], suite_key)
  }

  masks.bitmask_x16(k => wins_by[k] > 0)
}

// A rent in each lane.
type LaneRents { normal: Cents, moods: read Moods }

const normal_moods: Moods = [0; lanes]

fn LaneRents.of(rent: Rent, rates: Rates, history: [Moods]) -> LaneRents {
  claim if rent is :fixed(amount) {
    every lane: Lane { result.rent(lane) == amount }
  }

  claim if rent is :signed_in(month) {
    history.size > 0
      and result.normal == rates.market_rent
      and result.moods == history[month % history.size]
  }

  match rent {
    :fixed(normal) => LaneRents { normal, moods: normal_moods }
    :signed_in(month) => LaneRents {
      normal: rates.market_rent,
      moods: history[month % history.size],
    }
  }
}

inline fn LaneRents.at(self, lane: Lane) -> Int {
  claim result == @rent(lane) and 0 <= result <= 2 * building.max_cents

  model.rent_in_mood(@normal, @moods[lane])
}

fn Run.expire_lane_leases(edit self, suites: [Rates]) {
  proved require @vacancies.listings.size == suites.size
  claim every p: Probe {
    if @deals(p) {
      @entered(suites, p) + lease_gain(suites, @lane_leases, @month + 1, p)
        == (old self).entered(suites, p) + lease_gain(suites, old @lane_leases, @month, p)
    }
  }

  var due = replace(edit @lane_leases[@month], [])
  proof this_months_leases_come_first(suites, old @lane_leases, @lane_leases, @month)
  moods = @moods[@month % @moods.size]
  @renewing.grow_to(due.size, 0)
  @leaving.grow_to(due.size, 0)
  renewals =
    sort_out(suites, due, @keys, moods, edit @renewing[..due.size], edit @leaving[..due.size])
  (renewing, leaving) = (@renewing[..renewals], @leaving[..due.size - renewals])
  proof each_renews_or_leaves(suites, due, renewing, leaving, @keys, moods, @month)
  renew(suites, due, renewing, moods, @month, edit @books, edit @lane_leases)
  give_up(suites, due, leaving, edit @books, edit @vacancies)

  // A short list's memory is kept for the next block, which clears it as it starts. Keeping long
  // ones would take far too much.
  if due.size <= 1024 { @lane_leases[@month] = due }
}

// Lists who renews and who leaves, with no branch on a roll, and returns how many renew.
simd fn sort_out(
  suites: [Rates],
  due: [LaneLease],
  keys: Keys,
  moods: Moods,
  edit renewing: [u32],
  edit leaving: [u32],
) -> Size {
  require renewing.size == due.size, leaving.size == due.size, due.size <= u32.max_value()
  claim result <= due.size and renewing[..result] == positions(true, suites, due, keys, moods)
  claim leaving[..due.size - result] == positions(false, suites, due, keys, moods)

  var renewals: Size = 0
  for i, lease in due {
    invariant renewals <= i
      and renewing[..renewals] == positions(true, suites, due[..i], keys, moods)

    (rates, lane) = (suites[lease.suite], lease.account % lanes)
    renewing[renewals] = u32(i)
    leaving[i - renewals] = u32(i)
    stays = dice.roll(keys[lane], rates.key) < rates.renewal.winning_sides(moods[lane])
    prove stays == renews(suites, lease, keys, moods)
    renewals += Int(stays)
  }

  renewals
}

simd fn renew(
  suites: [Rates],
  due: [LaneLease],
  renewing: [u32],
  moods: Moods,
  month: Size,
  edit books: Books,
  edit calendar: [List<LaneLease>],
) {
  proved require books.month == month, books.months == calendar.size
  claim every p: Probe {
    if books.has(p) and moods[p.lane] == p.luck.mood(month) {
      books.shows(p) + lease_gain(suites, calendar, month + 1, p)
        == (old books).shows(p)
          + lease_gain(suites, old calendar, month + 1, p)
          + outcomes_gain(true, suites, due, renewing, month, p)
    }
  }

  for done, i in renewing {
    invariant every p: Probe {
      if books.has(p) and moods[p.lane] == p.luck.mood(month) {
        books.shows(p) + lease_gain(suites, calendar, month + 1, p)
          == (old books).shows(p)
            + lease_gain(suites, old calendar, month + 1, p)
            + outcomes_gain(true, suites, due, renewing[..done], month, p)
      }
    }

    lease = due[i]
    (rates, mood) = (suites[lease.suite], moods[lease.account % lanes])
    rise = rates.going_rent(mood) - rates.going_rent(lease.mood)
    books.pay_and_add_cash(lease.account, rates.renewal_refit, rise)
    note_expiry(edit calendar, month + rates.term, LaneLease { ..lease, mood }, proof_only(suites))
  }
}

simd fn give_up(
  suites: [Rates],
  due: [LaneLease],
  leaving: [u32],
  edit books: Books,
  edit vacancies: Vacancies,
) {
  spec month = Int(old books.month)
  proved require vacancies.listings.size == suites.size
  claim every p: Probe {
    if books.has(p) {
      books.shows(p) + vacant_gain(suites, vacancies, month + 1, p)
        == (old books).shows(p)
          + vacant_gain(suites, old vacancies, month + 1, p)
          + outcomes_gain(false, suites, due, leaving, month, p)
    }
  }

  for done, i in leaving {
    invariant every p: Probe {
      if books.has(p) {
        books.shows(p) + vacant_gain(suites, vacancies, month + 1, p)
          == (old books).shows(p)
            + vacant_gain(suites, old vacancies, month + 1, p)
            + outcomes_gain(false, suites, due, leaving[..done], month, p)
      }
    }

    LaneLease { mood, suite, account } = due[i]
    rates = suites[suite]
    books.add_cash(account, -rates.going_rent(mood) - rates.empty_cost)
    books.add_vacant(account, rates.area)
    spec before = vacancies
    vacate_account(edit vacancies, suite, account)
    prove every p: Probe {
      vacant_gain(suites, vacancies, month + 1, p)
        == vacant_gain(suites, before, month + 1, p)
          + only_if(p.reads(account), while_empty(rates.site(p.plan), month + 1, p))
    } by {
      one_more_vacancy(suites, before, vacancies, suite, p.reads(account), month + 1, p)
    }
  }
}

inline fn vacate_account(edit vacancies: Vacancies, suite: u16, account: Account) {
  proved require suite < vacancies.listings.size
  claim every spot: Spot {
    Int(vacancies.is_vacant(spot))
      == Int((old vacancies).is_vacant(spot)) + Int(spot.is_let_by(LaneLease { suite, account }))
  }

  lane = Int(account % lanes)
  vacancies.add(suite, account / lanes, lane / 64, u64(1) << (lane % 64))
}
