// Runs many futures on all cores, and sums up what happens in them.
import parallel
import ./block { lanes }
import ./books { Plan }
import ./building { Term }
import ./fast { Run }
import ./model { Model }
import ./percentile { Share }
import ./scenario { Scenario }
import ./survey { Percentiles, Survey, confidence }

pub type Futures = Int where 1 <= it <= 1_000_000

// Net income in a bad year, a typical one and a good one. 1 future in 20 is beyond each end.
pub data Range { low: Int, typical: Int, high: Int }

pub data Year {
  income: Range,
  losses: Int,   // how many futures lose money in this year
  vacancy: Int,  // the vacant area, summed over its months and the futures
}

pub data Outlook {
  futures: Futures,
  years: List<Year> = [],  // on the planned terms only
  total_income: Percentiles,
  worst_year: Percentiles,    // each future's lowest yearly income
  peak_vacancy: Percentiles,  // each future's largest vacant area
  reserve: Percentiles,
  hard_future: Int,  // the first one that needs exactly the recommended reserve
}

// These change the time and the memory that a simulation takes, and never its result.
pub data Effort {
  cores: Size where it > 0,

  // The sieves' margin, in standard deviations. With 5, fewer than 1 run in 1,000 has to be redone.
  margin: Size = 5,
}

// Some futures for one core to run.
type Batch { first: Size, end: Size, survey: Survey, run: Box<Run>? }

type Agenda { survey: Survey, handed_out: Size = 0, idle_runs: List<Box<Run>> = [] }

// Returns the outlooks on the planned terms and on the suggested ones. They have the percentiles
// that the report uses, and `more_percents`.
pub fn simulate(
  scenario: Scenario,
  suggested: [Term],
  futures: Futures,
  effort: Effort,
  more_percents: List<Share> = [],
) -> (Outlook, Outlook) {
  model = Model.new(scenario, suggested)

  // This ends, since a margin as large as the number of futures drops nothing.
  var margin = effort.margin
  loop {
    var survey = run_all(
      model,
      futures,
      Effort { ..effort, margin },
      Survey.new(scenario.years, more_percents),
    )
    if outlooks(edit survey, futures) is some(both) { return both }
    margin = 4 * margin + 1
  }
}

fn run_all(model: Model, futures: Futures, effort: Effort, take survey: Survey) -> Survey {
  sieves = survey.sieve_count()
  finished = parallel.work_through(
    Agenda { survey },
    at_once: min(effort.cores, futures.ceil_div(lanes)),
    next: (edit agenda) => agenda.next_batch(futures),
    run: (take batch) => run_batch(model, batch),
    finish: (edit agenda, take batch) => {
      agenda.survey.merge(batch.survey)

      // At this rate, every sieve gets a turn while the futures grow by an eighth.
      turns = (8 * sieves * (batch.end - batch.first)).ceil_div(batch.end)
      agenda.survey.narrow(futures, effort.margin, turns)
      if take batch.run is some(run) { agenda.idle_runs.push(run) }
    },
  )

  finished.survey
}

// Batches are small at first, while the sieves keep most amounts, and again at the end, so that the
// cores finish together.
fn Agenda.next_batch(edit self, futures: Futures) -> Batch? {
  // Each batch begins where the last one ended, until every future has been handed out.
  claim if result is some(batch) {
    batch.first == old @handed_out
      and batch.end == @handed_out
      and @handed_out <= futures
      and batch.survey.blocks.is_empty()
  } else {
    old @handed_out == futures and @handed_out == futures
  }

  first = @handed_out
  if first == futures { return none }

  blocks = (min(first, futures - first) / (32 * lanes)).clamp(1, 16)
  @handed_out = min(first + blocks * lanes, futures)
  Batch { first, end: @handed_out, survey: @survey.fork(), run: @idle_runs.pop() }
}

fn run_batch(model: Model, take batch: Batch) -> Batch {
  var run = batch.run.take() else Box.of(Run.new(model))
  for futures in block.split(batch.first, batch.end) {
    batch.survey.add(run.run_block(model, futures, _ => {}))
  }

  batch.run = run
  batch
}

// Returns none if the survey has dropped one of the percentiles.
fn outlooks(edit survey: Survey, futures: Futures) -> (Outlook, Outlook)? {
  var planned = try whole_futures(edit survey, books.planned, futures)
  for year in 0..survey.years.size {
    income = try survey.percentiles(:income(year))
    planned.years.push(Year {
      income: Range {
        low: income.percentile(100 - confidence),
        typical: income.percentile(50),
        high: income.percentile(confidence),
      },
      losses: survey.years[year].losses,
      vacancy: survey.years[year].vacancy,
    })
  }

  (planned, try whole_futures(edit survey, books.suggested, futures))
}

fn whole_futures(edit survey: Survey, plan: Plan, futures: Futures) -> Outlook? {
  reserve = try survey.percentiles(:reserve(plan))
  Outlook {
    futures,
    total_income: try survey.percentiles(:total_income(plan)),
    worst_year: try survey.percentiles(:worst_year(plan)),
    peak_vacancy: try survey.percentiles(:peak_vacancy(plan)),
    hard_future: survey.first_future_needing(plan, reserve.percentile(confidence)),
    reserve,
  }
}
