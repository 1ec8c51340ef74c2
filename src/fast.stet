// The fast run, which follows a block of futures month by month, one in each vector lane, on the
// planned and the suggested terms at once.
//
// A lease that's just running takes no work. Vectors move the market, roll for the empty suites,
// settle the dates that many lanes share and close the books. A new tenant's lease has dates of its
// own in each lane, so those are entered one at a time.
part fast_month, proofs/fast

import masks
import ./bits { with_quarter }
import ./block { Block, Keys, Lane, LaneCount, Mask, Moods, Row, lanes, no_lanes, words }
import ./books { Account, Book, Books, Plan, Totals }
import ./building { Cents, Term }
import ./chance { Chance }
import ./dice
import ./figures { Figures, PlanFigures, Tally, YearFigures }
import ./market { Mood, Step }
import ./model { Date, Decision, Model, Rates, Rent, Visit }
import ./probe { Probe, only_if }
import ./prospects { at_expiry, while_empty, while_sitting }
import ./reserve
import ./rules { Luck }
import ./scenario { Scenario }
import ./short_lets { ShortLets }
import ./terms
import ./traces { Trace }
import ./vacancies { Spot, LaneLease, Vacancies, group_size, have_moods }

// The lanes in which a suite's lease was signed in the same month.
type Cohort { members: Mask, suite: u16, book: Book, signed_in: Size }

// This can be started again and again, to reuse its memory.
pub type Run {
  future_keys: Keys = [0; lanes],
  keys: Keys = [0; lanes],
  books: Books,
  month: Size = 0,
  moods: List<Moods>,  // reused in turn, once the longest lease has run out
  vacancies: Vacancies,
  short_lets: ShortLets,
  sitting: List<Mask>,  // for each suite, the lanes in which today's tenant hasn't left

  // The leases that expire in each month.
  cohorts: List<List<Cohort>>,
  lane_leases: List<List<LaneLease>>,

  // Scratch space, for new lane leases and for positions in the list of those that expire.
  found: List<LaneLease> = [],
  renewing: List<u32> = [],
  leaving: List<u32> = [],
}
  claim @month == @books.month
    and @cohorts.size == @books.months
    and @lane_leases.size == @books.months
  claim @moods.size >= 2 and remembers_signings(@cohorts, @moods.size)

// Runs the blocks in turn as the report does, reusing one run. `run_block` has the proved claims.
// The tested one adds that nothing panics, the occupied area and each year's sum of the vacant
// area.
pub fn run(scenario: Scenario, suggested: [Term], blocks: [Block]) -> List<Trace> {
  require terms.are_accepted(scenario.building, suggested)
  tested claim same as traces.of_plain_runs

  model = Model.new(scenario, suggested)
  var state = Run.new(model)
  blocks.map(block => {
    var tallies = List.filled(2 * block.count, List<Tally>())
    var occupied = List.filled(tallies.size, scenario.building.occupied_area())
    figures = state.run_block(model, block, now => {
      for i, edit months in tallies {
        (plan, lane) = (i / block.count, i % block.count)
        (cash, vacant) = now.books.this_month(plan, lane)
        months.push(Tally { cash, occupied: occupied[i], vacant })
        occupied[i] = now.occupied_next_month(model, plan, lane)
      }
    })

    Trace { tallies, figures }
  })
}

// This counts the suites that have a tenant, and doesn't look at the books' vacant area.
fn Run.occupied_next_month(self, model: Model, plan: Plan, lane: Lane) -> Int {
  var area = @short_lets.occupied_after(model.short_lets, @month, plan, lane)
  for suite, rates in model.suites {
    if not @vacancies.has(suite, plan, lane) { area += rates.area }
  }

  area
}

pub fn Run.new(model: Model) -> Run {
  Run {
    books: Books.new(model.months(), model.most_free_months),
    moods: List.filled(min(model.longest_term, model.months()) + 2, [Mood(0); lanes]),
    vacancies: Vacancies.new(model.listings),
    short_lets: ShortLets.new(),
    sitting: List.filled(model.suites.size, no_lanes),
    cohorts: List.filled(model.months(), List<Cohort>()),
    lane_leases: List.filled(model.months(), List<LaneLease>()),
  }
}

fn Run.was_made_for(self, model: Model) -> Bool {
  claim result == @fits(model)

  @books.months == model.months()
    and @sitting.size == model.suites.size
    and @vacancies.listings == model.listings
    and @moods.size == min(model.longest_term, model.months()) + 2
}

// The probe is about one of the block's futures.
spec fn is_in_block(p: Probe, model: Model, futures: Block) -> Bool {
  p.lane < futures.count
    and p.month < model.dates.size
    and p.luck == model.luck(futures.first + p.lane)
}

fn Run.start(edit self, model: Model, futures: Block) {
  require @was_made_for(model)
  claim @fits(model) and @month == 0 and @books.used == futures.count

  // This holds whatever an earlier block has left in the run.
  claim every p: Probe {
    if is_in_block(p, model, futures) { @follows(model, p) }
  } by {
    starts_in_balance(model, @vacancies, @sitting, p)
    empty_calendars_gain_nothing(model.suites, @cohorts, @lane_leases, 0, p)
  }

  for lane in 0..futures.count {
    invariant every k in 0..lane {
      @future_keys[k] == rules.future_key(model.seed, futures.first + k)
    }

    @future_keys[lane] = dice.future_key(model.seed, futures.first + u32(lane))
  }

  @month = 0
  @moods[0].fill(0)
  @books.open(futures.count, model.first_cash, model.first_vacant_area)
  @short_lets.start(model.short_lets, futures.count)
  clear_each(edit @cohorts)
  clear_each(edit @lane_leases)

  used = block.first_lanes(futures.count)
  @books.pay_in(books.both, used, model.extension_bill)
  @sitting.fill(used)
  start_vacancies(edit @vacancies, model.first_vacant_suites, used)
}

fn clear_each<T>(edit calendar: [List<T>]) {
  claim every due in calendar { due.is_empty() }

  for edit due in calendar { due.clear() }
}

fn start_vacancies(edit vacancies: Vacancies, suites: [u16], used: Mask) {
  claim every spot: Spot {
    vacancies.is_vacant(spot)
      == (model.lists(suites, spot.suite)
        and spot.suite < vacancies.listings.size
        and block.has(used, spot.lane))
  }

  vacancies.clear()
  for suite in suites { vacate(edit vacancies, suite, books.both, used) }
}

inline fn vacate(edit vacancies: Vacancies, suite: u16, book: Book, mask: Mask) {
  claim has_vacated(vacancies, old vacancies, suite, book, mask)

  for word, bits in mask {
    invariant has_vacated(vacancies, old vacancies, suite, book, mask[..word])

    vacancies.add(suite, book, word, bits)
  }
}

// Follows a block's futures to their end. `watch` sees each month, once its entries have been made.
pub fn Run.run_block(edit self, model: Model, block: Block, watch: fn(Run)) -> Figures {
  // Every month's cash and vacant area are the model's, which model.stet shows to be a plain run's.
  claim every p: Probe {
    if is_in_block(p, model, block) { @books.shows(p) == model.figure(p) }
  } by {
    past_months_are_ruled(self, model, p)
  }

  // Each future's reserve, incomes and peak vacancy are those of these months.
  claim result.block == block and 12 * result.years.size == model.dates.size
  claim every year, sums in result.years {
    has_incomes(sums.income, model, block, books.planned, year)
  }

  claim every plan in 0..2 { sums_up(result.plans[plan], model, block, plan) }

  var years = List<YearFigures>(), incomes = [Incomes {}; 2], vacancy = 0
  years.reserve(model.months() / 12)
  @start(model, block)
  for year in 0..model.months() / 12 {
    invariant @month == 12 * year and @is_running(model, block) and years.size == year

    @run_year(model, block, watch)
    @end_year(model, block, books.planned, edit incomes[books.planned])
    @end_year(model, block, books.suggested, edit incomes[books.suggested])
    years.push(YearFigures {
      income: incomes[books.planned].last_year,
      vacancy: @books.vacancy - vacancy,
    })

    vacancy = @books.vacancy
  }

  planned = @whole_futures(model, block, books.planned, incomes[books.planned])
  suggested = @whole_futures(model, block, books.suggested, incomes[books.suggested])
  Figures { block, years, plans: [planned, suggested] }
}

// One lane's cash in each month, or else its vacant area.
spec fn months_of(model: Model, block: Block, plan: Plan, lane: Lane, is_cash: Bool) -> [Int] {
  opaque

  claim result.size == model.dates.size

  luck = model.luck(block.first + lane)
  range_list(0, model.dates.size)
    .map(month => model.figure(Probe { plan, lane, month, is_cash, luck }))
}

spec fn income_in(cash: [Int], year: Int) -> Int {
  if 0 <= year < cash.size / 12 { cash[12 * year..12 * year + 12].sum() } else { 0 }
}

spec fn lowest_income(cash: [Int], years: Int) -> Int {
  if years <= 0 {
    Int.max_value()
  } else {
    min(lowest_income(cash, years - 1), income_in(cash, years - 1))
  }
}

spec fn has_incomes(incomes: Row, model: Model, block: Block, plan: Plan, year: Int) -> Bool {
  every lane in 0..block.count {
    incomes[lane] == income_in(months_of(model, block, plan, lane, true), year)
  }
}

spec fn sums_up(whole: PlanFigures, model: Model, block: Block, plan: Plan) -> Bool {
  every lane in 0..block.count {
    cash = months_of(model, block, plan, lane, true)
    whole.reserve[lane] == reserve.needed(cash)
      and whole.total_income[lane] == cash.sum()
      and whole.worst_year[lane] == lowest_income(cash, cash.size / 12)
      and whole.peak_vacancy[lane] == books.peak_of(months_of(model, block, plan, lane, false))
  }
}

// One plan's yearly income in each lane.
type Incomes {
  so_far: Row = [0; lanes],
  last_year: Row = [0; lanes],
  worst_year: Row = [Int.max_value(); lanes],
}

simd fn Run.end_year(self, _model: Model, block: Block, plan: Plan, edit incomes: Incomes) {
  spec year = @month / 12 - 1
  proved require @is_running(_model, block), @month % 12 == 0, year >= 0
  proved require incomes.are_after(year, _model, block, plan)
  claim incomes.are_after(year + 1, _model, block, plan)
  claim has_incomes(incomes.last_year, _model, block, plan, year)

  totals = @books.totals[plan]
  prove every lane in 0..block.count {
    cash = months_of(_model, block, plan, lane, true)
    totals.income[lane] == cash[..12 * year + 12].sum()
      and totals.income[lane] - incomes.so_far[lane] == income_in(cash, year)
  } by {
    totals_are_ruled(self, _model, block, plan, lane)
  }

  for lane in 0..block.count {
    income = totals.income[lane] - incomes.so_far[lane]
    incomes.so_far[lane] = totals.income[lane]
    incomes.last_year[lane] = income
    incomes.worst_year[lane] = min(incomes.worst_year[lane], income)
  }
}

simd fn Run.whole_futures(
  self,
  _model: Model,
  block: Block,
  plan: Plan,
  incomes: Incomes,
) -> PlanFigures {
  proved require @is_running(_model, block), @month == _model.dates.size
  proved require incomes.are_after(@month / 12, _model, block, plan)
  claim sums_up(result, _model, block, plan)

  totals = @books.totals[plan]
  prove every lane in 0..block.count {
    cash = months_of(_model, block, plan, lane, true)
    totals.reserve[lane] == reserve.needed(cash)
      and totals.income[lane] == cash.sum()
      and totals.peak_vacancy[lane] == books.peak_of(months_of(_model, block, plan, lane, false))
  } by {
    totals_are_ruled(self, _model, block, plan, lane)
  }

  var whole = PlanFigures {}
  for lane in 0..block.count {
    whole.total_income[lane] = totals.income[lane]
    whole.worst_year[lane] = incomes.worst_year[lane]
    whole.peak_vacancy[lane] = totals.peak_vacancy[lane]
    whole.reserve[lane] = totals.reserve[lane]
  }

  whole
}

fn Run.run_year(edit self, model: Model, _block: Block, watch: fn(Run)) {
  proved require @is_running(model, _block), @month + 12 <= @books.months
  claim @is_running(model, _block) and @month == old @month + 12

  for done in 0..12 {
    invariant @is_running(model, _block) and @month == old @month + done

    @run_month(model, watch)
  }
}
