// What's kept of the futures that have been run. Surveys of different futures can be merged in any
// order, and any answer that they then give is the same.
import ./block { LaneCount, lanes }
import ./books { Totals }
import ./fast { Run }
import ./model { Model }
import ./sieve { Sieve }
import ./spread { Share }

// The share of futures that the recommended reserve is enough for.
pub const confidence = 95

// The shares of futures that the report gives a reserve for.
pub const reserve_levels: List<Share> = [50, 90, 95, 99]

pub type Plan = Int where 0 <= it < 2

// An amount that each future has. A year's income is on the planned terms.
pub type Measure =
  | income(year: Size)
  | total_income(Plan)
  | worst_year(Plan)
  | peak_vacancy(Plan)
  | reserve(Plan)

pub data YearSums { losses: Int = 0, vacancy: Int = 0 }

pub type Survey {
  sieves: Map<Measure, List<Sieve>>,
  pub readonly years: List<YearSums>,

  // For each plan, the first future to need each reserve that may be the recommended one.
  first_needing: [Map<Int, Int>; 2] = [Map(), Map()],
}

// Some percentiles of a measure.
pub type Percentiles { amounts: Map<Share, Int> }

pub fn Percentiles.percentile(self, percent: Share) -> Int {
  @amounts.get(percent) else panic("the survey has to ask for every percentile that's used")
}

// It asks for the percentiles that the report uses, and for `more` of each whole future's measures.
pub fn Survey.new(years: Size, more: List<Share>) -> Survey {
  var sieves = Map<Measure, List<Sieve>>()
  for year in 0..years {
    sieves[:income(year)] = sieves_for([100 - confidence, 50, confidence], [])
  }

  for plan in 0..2 {
    sieves[:total_income(plan)] = sieves_for([50], more)
    sieves[:worst_year(plan)] = sieves_for([100 - confidence, 50], more)
    sieves[:peak_vacancy(plan)] = sieves_for([50, confidence], more)
    sieves[:reserve(plan)] = sieves_for(reserve_levels, more)
  }

  Survey { sieves, years: List.filled(years, YearSums {}) }
}

fn sieves_for(percents: [Share], more: [Share]) -> List<Sieve> {
  Set.of(percents).union(Set.of(more)).map(percent => Sieve.new(percent))
}

// Returns an empty survey, to be filled elsewhere and merged into this one.
pub fn Survey.fork(self) -> Survey {
  var sieves = Map<Measure, List<Sieve>>()
  for measure, own in @sieves { sieves[measure] = own.map(sieve => sieve.fork()) }
  Survey { sieves, years: List.filled(@years.size, YearSums {}) }
}

pub fn Survey.merge(edit self, fork: Survey) {
  for measure, others in fork.sieves {
    for i, edit sieve in @sieves_of(measure) { sieve.merge(others[i]) }
  }

  for i, edit year in @years {
    year.losses += fork.years[i].losses
    year.vacancy += fork.years[i].vacancy
  }

  for plan in 0..2 {
    for reserve, future in fork.first_needing[plan] {
      note_first(edit @first_needing[plan], reserve, future)
    }
  }
}

// Drops amounts that are unlikely to be a percentile of all `total` futures. Other cores may be
// waiting, so it stops after `most` sieves.
pub fn Survey.narrow(edit self, total: Int, margin: Size, most: Int) {
  var done = 0
  for measure, edit sieves in @sieves {
    for edit sieve in sieves {
      if done == most { return }
      if not sieve.is_worth_narrowing() { continue }

      sieve.narrow(total, margin)
      done += 1
      if measure is :reserve(plan) and sieve.percent == confidence {
        @first_needing[plan].retain((reserve, _) => sieve.may_be(reserve))
      }
    }
  }
}

pub fn Survey.sieve_count(self) -> Int { @sieves.map((_, sieves) => sieves.size).sum() }

// Returns none if one of them was dropped.
pub fn Survey.percentiles(edit self, measure: Measure) -> Percentiles? {
  var amounts = Map<Share, Int>()
  for edit sieve in @sieves_of(measure) { amounts[sieve.percent] = try sieve.percentile() }
  Percentiles { amounts }
}

pub fn Survey.first_future_needing(self, plan: Plan, recommended_reserve: Int) -> Int {
  @first_needing[plan].get(recommended_reserve) else panic("a percentile is one of the amounts")
}

// Runs `count` futures, from number `first` on, and adds them.
pub fn Survey.run_block(edit self, model: Model, edit run: Run, first: u32, count: LaneCount) {
  var incomes = [Incomes {}; 2], vacancy = 0
  run.start(model, first, count)
  for year in 0..@years.size {
    run.run_year(model)
    for plan in 0..2 { incomes[plan].end_year(run.books.totals[plan]) }
    @add(:income(year), incomes[books.planned].last_year, count)
    @years[year].losses += count_losses(incomes[books.planned].last_year[..count])
    @years[year].vacancy += run.books.vacancy - vacancy
    vacancy = run.books.vacancy
  }

  for plan, totals in run.books.totals {
    var peaks = [0; lanes]
    for lane in 0..lanes { peaks[lane] = totals.peak_vacancy[lane] }
    @add(:total_income(plan), totals.income, count)
    @add(:worst_year(plan), incomes[plan].worst_year, count)
    @add(:peak_vacancy(plan), peaks, count)
    @add_reserves(plan, totals.reserve, first, count)
  }
}

fn Survey.sieves_of(self, measure: Measure) -> edit List<Sieve> {
  @sieves.get(measure) else panic("a survey has every measure")
}

fn Survey.add(edit self, measure: Measure, amounts: [Int; lanes], count: LaneCount) {
  for edit sieve in @sieves_of(measure) { sieve.add(amounts, count) }
}

fn Survey.add_reserves(
  edit self,
  plan: Plan,
  reserves: [Int; lanes],
  first: Int,
  count: LaneCount,
) {
  @add(:reserve(plan), reserves, count)
  recommended = @sieves_of(:reserve(plan)).first_where(sieve => sieve.percent == confidence)
    else panic("it's one of the levels")
  window = recommended.fork()
  for lane, reserve in reserves[..count] {
    if window.may_be(reserve) { note_first(edit @first_needing[plan], reserve, first + lane) }
  }
}

fn note_first(edit first_needing: Map<Int, Int>, reserve: Int, future: Int) {
  edit first = first_needing.get_or_insert(reserve, future)
  first = min(first, future)
}

// One plan's yearly income in each lane.
type Incomes {
  so_far: [Int; lanes] = [0; lanes],
  last_year: [Int; lanes] = [0; lanes],
  worst_year: [Int; lanes] = [Int.max_value(); lanes],
}

simd fn Incomes.end_year(edit self, totals: Totals) {
  for lane in 0..lanes {
    income = totals.income[lane] - @so_far[lane]
    @so_far[lane] = totals.income[lane]
    @last_year[lane] = income
    @worst_year[lane] = min(@worst_year[lane], income)
  }
}

simd fn count_losses(incomes: [Int]) -> Int { incomes.count(income => income < 0) }
