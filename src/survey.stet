// What's kept of the futures that have been run. Surveys of different futures can be merged in any
// order, and any answer that they then give is the same.
import ./block { Block, Row }
import ./books { Plan }
import ./figures { Figures }
import ./percentile { Share, is_percentile }
import ./sieve { Sieve }

// The share of futures that the recommended reserve is enough for.
pub const confidence = 95

// The shares of futures that the report gives a reserve for.
pub const reserve_levels: List<Share> = [50, 90, 95, 99]

// An amount that each future has. A year's income is on the planned terms.
pub type Measure =
  | income(year: Size)
  | total_income(Plan)
  | worst_year(Plan)
  | peak_vacancy(Plan)
  | reserve(Plan)

pub data YearSums { losses: Int = 0, vacancy: Int = 0 }

pub type Survey {
  sieves: Map<Measure, List<Sieve>>,
  pub readonly years: List<YearSums>,

  // For each plan, the first future to need each reserve that may be the recommended one.
  first_needing: [Map<Int, Int>; 2] = [Map(), Map()],
  pub readonly blocks: ProofOnly<List<Figures>> = proof_only([]),  // all that it has been given
}
  // No sieve has missed a future, or been given one twice.
  claim every measure, sieves in @sieves { all_have(sieves, measure.amounts(@blocks)) }

spec fn all_have(sieves: [Sieve], amounts: [Int]) -> Bool {
  every sieve in sieves { sieve.amounts == amounts }
}

// The amount of each future in these blocks.
spec fn Measure.amounts(self, blocks: [Figures]) -> [Int] {
  blocks.flat_map(figures => @amounts_in(figures))
}

spec fn Measure.amounts_in(self, figures: Figures) -> [Int] {
  count = figures.block.count
  match self {
    :income(year) => if year < figures.years.size {
      figures.years[year].income[..count]
    } else {
      []
    }
    :total_income(plan) => figures.plans[plan].total_income[..count]
    :worst_year(plan) => figures.plans[plan].worst_year[..count]
    :peak_vacancy(plan) => figures.plans[plan].peak_vacancy[..count]
    :reserve(plan) => figures.plans[plan].reserve[..count]
  }
}

// Some percentiles of a measure.
pub type Percentiles { pub readonly amounts: Map<Share, Int> }

pub fn Percentiles.percentile(self, percent: Share) -> Int {
  @amounts.get(percent) else panic("the survey has to ask for every percentile that's used")
}

// It asks for the percentiles that the report uses, and for `more` of each whole future's measures.
pub fn Survey.new(years: Size, more: List<Share>) -> Survey {
  claim result.blocks.is_empty()

  var sieves = Map<Measure, List<Sieve>>()
  for year in 0..years {
    sieves[:income(year)] = sieves_for([100 - confidence, 50, confidence], [])
  }

  for plan in 0..2 {
    sieves[:total_income(plan)] = sieves_for([50], more)
    sieves[:worst_year(plan)] = sieves_for([100 - confidence, 50], more)
    sieves[:peak_vacancy(plan)] = sieves_for([50, confidence], more)
    sieves[:reserve(plan)] = sieves_for(reserve_levels, more)
  }

  Survey { sieves, years: List.filled(years, YearSums {}) }
}

fn sieves_for(percents: [Share], more: [Share]) -> List<Sieve> {
  claim all_have(result, [])

  Set.of(percents).union(Set.of(more)).map(percent => Sieve.new(percent))
}

// Returns an empty survey, to be filled elsewhere and merged into this one.
pub fn Survey.fork(self) -> Survey {
  claim result.blocks.is_empty()

  var sieves = Map<Measure, List<Sieve>>()
  for measure, own in @sieves { sieves[measure] = own.map(sieve => sieve.fork()) }
  Survey { sieves, years: List.filled(@years.size, YearSums {}) }
}

pub fn Survey.merge(edit self, fork: Survey) {
  claim @blocks == old @blocks + fork.blocks

  for measure, edit sieves in @sieves {
    invariant every other, own in @sieves {
      all_have(own, other.amounts(if _rest.has(other) { @blocks } else { @blocks + fork.blocks }))
    }

    others = fork.sieves_of(measure)
    prove all_have(others, measure.amounts(fork.blocks))
    prove measure.amounts(@blocks + fork.blocks)
      == measure.amounts(@blocks) + measure.amounts(fork.blocks)
    merge_each(edit sieves, others)
  }

  @blocks = proof_only(@blocks + fork.blocks)

  for i, edit year in @years {
    year.losses += fork.years[i].losses
    year.vacancy += fork.years[i].vacancy
  }

  for plan in 0..2 {
    for reserve, future in fork.first_needing[plan] {
      note_first(edit @first_needing[plan], reserve, future)
    }
  }
}

fn merge_each(edit sieves: [Sieve], others: [Sieve]) {
  require others.size == sieves.size
  claim every i, sieve in sieves { sieve.amounts == (old sieves)[i].amounts + others[i].amounts }

  for i, edit sieve in sieves { sieve.merge(others[i]) }
}

// Drops amounts that are unlikely to be a percentile of all `total` futures. Other cores may be
// waiting, so it stops after `most` sieves.
pub fn Survey.narrow(edit self, total: Int, margin: Size, most: Int) {
  var done = 0
  for measure, edit sieves in @sieves {
    for edit sieve in sieves {
      if done == most { return }
      if not sieve.is_worth_narrowing() { continue }

      sieve.narrow(total, margin)
      done += 1
      if measure is :reserve(plan) and sieve.percent == confidence {
        @first_needing[plan].retain((reserve, _) => sieve.may_be(reserve))
      }
    }
  }
}

pub fn Survey.sieve_count(self) -> Int { @sieves.map((_, sieves) => sieves.size).sum() }

// Returns none if one of them was dropped.
pub fn Survey.percentiles(edit self, measure: Measure) -> Percentiles? {
  // Each is the exact percentile of all the futures that the survey has been given.
  claim if result is some(found) { found.are_of(measure.amounts(@blocks)) }

  edit sieves = @sieves.get(measure) else panic("a survey has every measure")
  percentiles_of(edit sieves, proof_only(measure.amounts(@blocks)))
}

spec fn Percentiles.are_of(self, all: [Int]) -> Bool {
  every percent, amount in @amounts { is_percentile(all, percent, amount) }
}

fn percentiles_of(edit sieves: [Sieve], all: ProofOnly<List<Int>>) -> Percentiles? {
  proved require all_have(sieves, all)
  claim all_have(sieves, all)
  claim if result is some(found) { found.are_of(all) }

  var amounts = Map<Share, Int>()
  for edit sieve in sieves { amounts[sieve.percent] = try sieve.percentile() }
  Percentiles { amounts }
}

pub fn Survey.first_future_needing(self, plan: Plan, recommended_reserve: Int) -> Int {
  @first_needing[plan].get(recommended_reserve) else panic("a percentile is one of the amounts")
}

pub fn Survey.add(edit self, figures: Figures) {
  claim @blocks == old @blocks + [figures]

  Block { first, count } = figures.block
  for measure, edit sieves in @sieves { add_to_each(edit sieves, measure, figures) }

  @blocks = proof_only(@blocks + [figures])

  for i, edit year in @years {
    year.losses += count_losses(figures.years[i].income[..count])
    year.vacancy += figures.years[i].vacancy
  }

  for plan in 0..2 {
    @note_reserves(plan, figures.plans[plan].reserve[..count], first)
  }
}

fn add_to_each(edit sieves: [Sieve], measure: Measure, figures: Figures) {
  claim every i, sieve in sieves {
    sieve.amounts == (old sieves)[i].amounts + measure.amounts_in(figures)
  }

  row = measure.row_in(figures)
  for edit sieve in sieves { sieve.add(row, figures.block.count) }
}

fn Measure.row_in(self, figures: Figures) -> read Row {
  match self {
    :income(year) => figures.years[year].income
    :total_income(plan) => figures.plans[plan].total_income
    :worst_year(plan) => figures.plans[plan].worst_year
    :peak_vacancy(plan) => figures.plans[plan].peak_vacancy
    :reserve(plan) => figures.plans[plan].reserve
  }
}

fn Survey.sieves_of(self, measure: Measure) -> read List<Sieve> {
  @sieves.get(measure) else panic("a survey has every measure")
}

// Remembers which future needs each of these reserves, if it may yet be the recommended one.
fn Survey.note_reserves(edit self, plan: Plan, reserves: [Int], first: Int) {
  // `sieves_of` borrows the whole survey, so with that, the edit below would copy the sieve.
  sieves = @sieves.get(:reserve(plan)) else panic("a survey has every measure")
  recommended =
    sieves.first_where(sieve => sieve.percent == confidence) else panic("it's one of the levels")
  for lane, reserve in reserves {
    if recommended.may_be(reserve) { note_first(edit @first_needing[plan], reserve, first + lane) }
  }
}

fn note_first(edit first_needing: Map<Int, Int>, reserve: Int, future: Int) {
  edit first = first_needing.get_or_insert(reserve, future)
  first = min(first, future)
}

simd fn count_losses(incomes: [Int]) -> Int { incomes.count(income => income < 0) }
