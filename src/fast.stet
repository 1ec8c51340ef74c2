// The fast run, which follows a block of futures month by month, one in each vector lane, on the
// planned and the suggested terms at once.
//
// A lease that's just running takes no work. Vectors move the market, roll for the empty suites,
// settle the dates that many lanes share and close the books. A new tenant's lease has dates of its
// own in each lane, so those are entered one at a time.
import masks
import parallel
import ./block { Block, Keys, Lane, LaneCount, Mask, Moods, Row, lanes, no_lanes, words }
import ./books { Account, Book, Books, Plan, Totals }
import ./building { Cents, Term }
import ./chance { Chance }
import ./dice
import ./figures { Figures, PlanFigures, YearFigures }
import ./market { Mood, Step }
import ./model { Decision, Model, Rates, Rent }
import ./plain
import ./scenario { Scenario }
import ./short_lets { ShortLets }
import ./terms
import ./vacancies { Tenancy, Vacancies }

// One month of one future.
pub data Tally { cash: Int, occupied: Int, vacant: Int }

// All that can be seen of a block. It has each lane's months on the planned terms, and then on the
// suggested ones.
pub data Trace { tallies: List<List<Tally>>, figures: Figures }

// The lanes in which a suite's lease was signed in the same month.
type Cohort { members: Mask, suite: u16, book: Book, signed_in: Size }

// This can be started again and again, to reuse its memory.
pub type Run {
  future_keys: Keys = [0; lanes],
  keys: Keys = [0; lanes],
  books: Books,
  month: Size = 0,
  moods: List<Moods>,  // reused in turn, once the longest lease has run out
  vacancies: Vacancies,
  short_lets: ShortLets,
  sitting: List<Mask>,  // for each suite, the lanes in which today's tenant hasn't left

  // The leases that expire in each month.
  cohorts: List<List<Cohort>>,
  tenancies: List<List<Tenancy>>,

  // Scratch space, for new tenancies and for positions in the list of those that expire.
  found: List<Tenancy> = [],
  renewing: List<u32> = [],
  leaving: List<u32> = [],
}

// Runs the blocks in turn as the report does, reusing one run.
pub fn run(scenario: Scenario, suggested: [Term], blocks: [Block]) -> List<Trace> {
  require terms.are_accepted(scenario.building, suggested)
  tested claim same as plain_run

  model = Model.new(scenario, suggested)
  var state = Run.new(model)
  blocks.map(block => {
    var tallies = List.filled(2 * block.count, List<Tally>())
    var occupied = List.filled(tallies.size, scenario.building.occupied_area())
    figures = state.run_block(model, block, now => {
      for i, edit months in tallies {
        (plan, lane) = (i / block.count, i % block.count)
        (cash, vacant) = now.books.this_month(plan, lane)
        months.push(Tally { cash, occupied: occupied[i], vacant })
        occupied[i] = now.occupied_next_month(model, plan, lane)
      }
    })

    Trace { tallies, figures }
  })
}

// Gives what `run` has to, from a plain run of each future.
pub fn plain_run(scenario: Scenario, suggested: [Term], blocks: [Block]) -> List<Trace> {
  require terms.are_accepted(scenario.building, suggested)

  plans = [scenario, Scenario { ..scenario, building: terms.applied(scenario.building, suggested) }]
  blocks.map(block => {
    runs = plans.map(
      plan => parallel.filled_by(block.count, lane => plain.run(plan, block.first + u32(lane)))
    )
    Trace {
      tallies: runs.flat_map(futures => futures.map(statements => statements.map(Tally.of))),
      figures: Figures.of_plain_runs(block, runs),
    }
  })
}

fn Tally.of(statement: plain.Statement) -> Tally {
  Tally { cash: statement.cash(), occupied: statement.occupied, vacant: statement.vacant }
}

// This counts the suites that have a tenant, and doesn't look at the books' vacant area.
fn Run.occupied_next_month(self, model: Model, plan: Plan, lane: Lane) -> Int {
  var area = @short_lets.occupied_after(model.short_lets, @month, plan, lane)
  for suite, rates in model.suites {
    if not @vacancies.has(suite, plan, lane) { area += rates.area }
  }

  area
}

pub fn Run.new(model: Model) -> Run {
  Run {
    books: Books.new(model.months(), model.most_free_months),
    moods: List.filled(min(model.longest_term, model.months()) + 2, [Mood(0); lanes]),
    vacancies: Vacancies.new(model.listings),
    short_lets: ShortLets.new(),
    sitting: List.filled(model.suites.size, no_lanes),
    cohorts: List.filled(model.months(), List<Cohort>()),
    tenancies: List.filled(model.months(), List<Tenancy>()),
  }
}

// Puts future `first + k` in lane k. Any earlier block has to have been run to its end.
fn Run.start(edit self, model: Model, first: u32, count: LaneCount) {
  require @month == 0 or @month == model.months()

  for lane in 0..count {
    @future_keys[lane] = dice.future_key(model.seed, first + u32(lane))
  }

  @month = 0
  @moods[0].fill(0)
  @books.open(count, model.first_cash, model.first_vacant_area)
  @short_lets.start(model.short_lets, count)

  used = block.first_lanes(count)
  @sitting.fill(used)
  @vacancies.clear()
  for suite in model.first_vacant_suites {
    for word, bits in used { @vacancies.add(suite, books.both, word, bits) }
  }
}

// Follows a block's futures to their end. `watch` sees each month, once its entries have been made.
pub fn Run.run_block(edit self, model: Model, block: Block, watch: fn(Run)) -> Figures {
  var figures = Figures { block, years: [], plans: [PlanFigures {}; 2] }
  var incomes = [Incomes {}; 2], vacancy = 0
  figures.years.reserve(model.months() / 12)
  @start(model, block.first, block.count)
  for _ in 0..model.months() / 12 {
    for _ in 0..12 {
      @enter_month(model)
      watch(self)
      @end_month()
    }

    for plan in 0..2 { incomes[plan].end_year(@books.totals[plan], block.count) }
    figures.years.push(YearFigures {
      income: incomes[books.planned].last_year,
      vacancy: @books.vacancy - vacancy,
    })

    vacancy = @books.vacancy
  }

  for plan, edit whole in figures.plans {
    totals = @books.totals[plan]
    for lane in 0..block.count {
      whole.total_income[lane] = totals.income[lane]
      whole.worst_year[lane] = incomes[plan].worst_year[lane]
      whole.peak_vacancy[lane] = totals.peak_vacancy[lane]
      whole.reserve[lane] = totals.reserve[lane]
    }
  }

  figures
}

// One plan's yearly income in each lane.
type Incomes {
  so_far: Row = [0; lanes],
  last_year: Row = [0; lanes],
  worst_year: Row = [Int.max_value(); lanes],
}

simd fn Incomes.end_year(edit self, totals: Totals, count: LaneCount) {
  for lane in 0..count {
    income = totals.income[lane] - @so_far[lane]
    @so_far[lane] = totals.income[lane]
    @last_year[lane] = income
    @worst_year[lane] = min(@worst_year[lane], income)
  }
}

// Suites are let first, since one that's given up this month stays empty for the next.
fn Run.enter_month(edit self, model: Model) {
  @roll_market(model.step)
  moods = @moods[@month % @moods.size]
  @vacancies.set_market(moods)
  for group in 0..@vacancies.group_count() {
    count = @vacancies.fill(group, @keys, moods, edit @found)
    sign(model.suites, @found[..count], edit @books, edit @tenancies[@month..])
  }

  @reach_dates(model)
  @expire_cohorts(model.suites)
  @expire_tenancies(model.suites)
  @short_lets.enter_month(model, @keys, @moods[@month % @moods.size], edit @books)
}

fn Run.end_month(edit self) {
  @books.end_month()
  @month += 1
}

// Sets this month's keys, and next month's moods.
simd fn Run.roll_market(edit self, step: Step) {
  month = u32(@month)
  (now, next) = (@month % @moods.size, (@month + 1) % @moods.size)
  for at in 0..lanes by 16 {
    var keys = [u32(0); 16], moods = [Mood(0); 16]
    for k in 0..16 { keys[k] = dice.month_key(@future_keys[at + k], month) }
    for k in 0..16 {
      moods[k] = market.next_mood(@moods[now][at + k], step, dice.roll(keys[k], dice.market_key))
    }

    for k in 0..16 { @keys[at + k] = keys[k] }
    for k in 0..16 { @moods[next][at + k] = moods[k] }
  }
}

// `calendar` has the tenancies that expire in each month, from this one on.
simd fn sign(suites: [Rates], new: [Tenancy], edit books: Books, edit calendar: [List<Tenancy>]) {
  for tenancy in new {
    (rates, mood, account) = (suites[tenancy.suite], tenancy.mood, tenancy.account)
    books.pay_and_add_cash(account, rates.refit, rates.empty_cost)
    books.add_vacant(account, -rates.area)
    books.add_cash_after(account, rates.unpaid_months(mood), rates.going_rent(mood))
    if rates.term < calendar.size { calendar[rates.term].push(tenancy) }
  }
}

fn Run.reach_dates(edit self, model: Model) {
  for date in model.dates[@month] {
    suite = date.suite
    members = @decide(date.decision, suite, model.suites[suite], books.both, @sitting[suite])
    @sitting[suite] = members
    terms = date.renewal_terms else continue
    if terms[books.planned] == terms[books.suggested] {
      @schedule(Cohort { members, suite, book: books.both, signed_in: @month }, terms[0])
    } else {
      for book, term in terms {
        @schedule(Cohort { members, suite, book, signed_in: @month }, term)
      }
    }
  }
}

fn Run.expire_cohorts(edit self, suites: [Rates]) {
  for i in 0..@cohorts[@month].size {
    cohort = @cohorts[@month][i]
    rates = suites[cohort.suite]
    decision = rates.renewal_in(@month, :signed_in(cohort.signed_in))
    members = @decide(decision, cohort.suite, rates, cohort.book, cohort.members)
    @schedule(Cohort { ..cohort, members, signed_in: @month }, rates.term)
  }

  @cohorts[@month].clear()
}

fn Run.schedule(edit self, cohort: Cohort, term: Term) {
  if cohort.members != no_lanes and edit @cohorts.get(@month + term) is some(due) {
    due.push(cohort)
  }
}

// Has the suite's tenant decide in each lane of `members`, and returns those in which they stay.
fn Run.decide(
  edit self,
  decision: Decision,
  suite: u16,
  rates: Rates,
  book: Book,
  members: Mask,
) -> Mask {
  wins = winners(decision.staying, rates.key, @keys, @moods[@month % @moods.size])
  var staying = no_lanes, leaving = no_lanes
  for word in 0..words {
    staying[word] = members[word] & wins[word]
    leaving[word] = members[word] & ~wins[word]
    @vacancies.add(suite, book, word, leaving[word])
  }

  @books.add_vacant_in(book, leaving, rates.area)
  before = LaneRents.of(decision.rent, rates, @moods)
  after = LaneRents.of(decision.new_rent, rates, @moods)
  empty_cost = rates.empty_cost
  @books.add_cash_in(book, members, staying, decision.refit, lane => {
    (after.at(lane) - before.at(lane), -empty_cost - before.at(lane))
  })

  staying
}

simd fn winners(chance: Chance, suite_key: u32, keys: Keys, moods: Moods) -> Mask {
  var wins = no_lanes
  for word in 0..words {
    var bits: u64 = 0
    for row in 0..4 {
      at = 64 * word + 16 * row
      var rolls = [i32(0); 16]
      for k in 0..16 { rolls[k] = dice.roll(keys[at + k], suite_key) }
      bits |= u64(masks.bitmask_x16(k => rolls[k] < chance.winning_sides(moods[at + k])))
        << (16 * row)
    }

    wins[word] = bits
  }

  wins
}

// A rent in each lane.
type LaneRents { normal: Cents, moods: read Moods }

const normal_moods: Moods = [0; lanes]

fn LaneRents.of(rent: Rent, rates: Rates, history: [Moods]) -> LaneRents {
  match rent {
    :fixed(normal) => LaneRents { normal, moods: normal_moods }
    :signed_in(month) => LaneRents {
      normal: rates.market_rent,
      moods: history[month % history.size],
    }
  }
}

inline fn LaneRents.at(self, lane: Int) -> Int { model.rent_in_mood(@normal, @moods[lane]) }

fn Run.expire_tenancies(edit self, suites: [Rates]) {
  var due = replace(edit @tenancies[@month], [])
  moods = @moods[@month % @moods.size]
  @renewing.grow_to(due.size, 0)
  @leaving.grow_to(due.size, 0)
  renewals =
    sort_out(suites, due, @keys, moods, edit @renewing[..due.size], edit @leaving[..due.size])
  renew(suites, due, @renewing[..renewals], moods, edit @books, edit @tenancies[@month..])
  give_up(suites, due, @leaving[..due.size - renewals], edit @books, edit @vacancies)

  // A short list's memory is kept for the next block. Keeping long ones would take far too much.
  if due.size <= 1024 {
    due.clear()
    @tenancies[@month] = due
  }
}

// Lists who renews and who leaves, with no branch on a roll, and returns how many renew.
simd fn sort_out(
  suites: [Rates],
  due: [Tenancy],
  keys: Keys,
  moods: Moods,
  edit renewing: [u32],
  edit leaving: [u32],
) -> Size {
  require renewing.size == due.size, leaving.size == due.size, due.size <= u32.max_value()

  var renewals: Size = 0
  for i, tenancy in due {
    (rates, lane) = (suites[tenancy.suite], tenancy.account % lanes)
    renewing[renewals] = u32(i)
    leaving[i - renewals] = u32(i)
    renewals += Int(dice.roll(keys[lane], rates.key) < rates.renewal.winning_sides(moods[lane]))
  }

  renewals
}

simd fn renew(
  suites: [Rates],
  due: [Tenancy],
  renewing: [u32],
  moods: Moods,
  edit books: Books,
  edit calendar: [List<Tenancy>],
) {
  for i in renewing {
    tenancy = due[i]
    (rates, mood) = (suites[tenancy.suite], moods[tenancy.account % lanes])
    rise = rates.going_rent(mood) - rates.going_rent(tenancy.mood)
    books.pay_and_add_cash(tenancy.account, rates.renewal_refit, rise)
    if rates.term < calendar.size { calendar[rates.term].push(Tenancy { ..tenancy, mood }) }
  }
}

simd fn give_up(
  suites: [Rates],
  due: [Tenancy],
  leaving: [u32],
  edit books: Books,
  edit vacancies: Vacancies,
) {
  for i in leaving {
    Tenancy { mood, suite, account } = due[i]
    (rates, lane) = (suites[suite], Int(account % lanes))
    books.add_cash(account, -rates.going_rent(mood) - rates.empty_cost)
    books.add_vacant(account, rates.area)
    vacancies.add(suite, account / lanes, lane / 64, u64(1) << (lane % 64))
  }
}
