// Runs many futures on all cores, and sums up what happens in them.
import parallel
import ./block { LaneCount, lanes }
import ./books { Totals }
import ./building { Term }
import ./fast { Run }
import ./model { Model }
import ./scenario { Scenario }
import ./spread { Share, Spread }

// Every future's yearly income is held in memory, so this many futures of 50 years take 700 MB.
pub type Futures = Int where 1 <= it <= 1_000_000

// The share of futures that the recommended reserve is enough for.
pub const confidence = 95

// Net income in a bad year, a typical one and a good one. 1 future in 20 is beyond each end.
pub data Range { low: Int, typical: Int, high: Int }

pub data Year {
  income: Range,
  losses: Int,  // how many futures lose money in this year
  vacant: Int,  // the average area
}

pub data Outlook {
  futures: Futures,
  years: List<Year>,
  total_income: Spread,
  worst_year: Spread,    // each future's lowest yearly income
  peak_vacancy: Spread,  // each future's largest vacant area
  reserve: Spread,
  hard_future: Int,  // the first one that needs exactly the recommended reserve
}

// What's kept of the futures that ran side by side.
type Block {
  income: List<[Int; lanes]> = [],  // for each year
  vacant: List<Int> = [],           // for each year, summed over its months and futures
  total_income: [Int; lanes] = [0; lanes],
  worst_year: [Int; lanes] = [Int.max_value(); lanes],
  peak_vacancy: [Int; lanes] = [0; lanes],
  reserve: [Int; lanes] = [0; lanes],
}

// Returns the outlooks on the planned terms and on the suggested ones. Only the first has `years`.
pub fn simulate(scenario: Scenario, suggested: [Term], futures: Futures) -> (Outlook, Outlook) {
  model = Model.new(scenario, suggested)
  pairs = parallel.filled_by(futures.ceil_div(lanes), block => {
    first = block * lanes
    run_block(model, u32(first), min(futures - first, lanes))
  })

  var before = List<Block>(), after = List<Block>()
  for (on_planned, on_suggested) in take pairs {
    before.push(on_planned)
    after.push(on_suggested)
  }

  (summarize(before, futures, scenario.years), summarize(after, futures, 0))
}

fn summarize(blocks: [Block], futures: Futures, years: Size) -> Outlook {
  reserves = gather(blocks, futures, block => block.reserve)
  reserve = Spread.of(reserves)
  Outlook {
    futures,
    years: parallel.filled_by(years, year => summarize_year(blocks, futures, year)),
    total_income: Spread.of(gather(blocks, futures, block => block.total_income)),
    worst_year: Spread.of(gather(blocks, futures, block => block.worst_year)),
    peak_vacancy: Spread.of(gather(blocks, futures, block => block.peak_vacancy)),
    hard_future: reserves.find(reserve.percentile(confidence))
      else panic("a percentile is one of the amounts"),
    reserve,
  }
}

// Whether the plain run gives the same cash and areas as the fast one, in every month of each
// future.
pub fn matches_plain_run(scenario: Scenario, suggested: [Term], futures: Futures) -> Bool {
  // A few futures go in smaller blocks, so that the cores can share their plain runs.
  size = min(futures.ceil_div(16), lanes)
  matches = parallel.filled_by(futures.ceil_div(size), block => {
    (first, count) = (u32(block * size), min(futures - block * size, size))
    fast.run(scenario, suggested, first, count) == fast.plain_run(scenario, suggested, first, count)
  })

  not matches.has(false)
}

fn run_block(model: Model, first: u32, count: LaneCount) -> (Block, Block) {
  var run = Run.new(model), before = Block {}, after = Block {}
  run.start(model, first, count)
  for _ in 0..model.months() / 12 {
    run.run_year(model)
    before.income.push(before.add_year(run.books.totals[books.planned]))
    before.vacant.push(run.books.vacancy - before.vacant.sum())
    _ = after.add_year(run.books.totals[books.suggested])
  }

  (before, after)
}

// Returns the year's income.
simd fn Block.add_year(edit self, totals: Totals) -> [Int; lanes] {
  var income = [0; lanes]
  for k in 0..lanes {
    income[k] = totals.income[k] - @total_income[k]
    @worst_year[k] = min(@worst_year[k], income[k])
    @peak_vacancy[k] = totals.peak_vacancy[k]
  }

  (@total_income, @reserve) = (totals.income, totals.reserve)
  income
}

fn summarize_year(blocks: [Block], futures: Futures, year: Int) -> Year {
  income = Spread.of(gather(blocks, futures, block => block.income[year]))
  Year {
    income: Range {
      low: income.percentile(100 - confidence),
      typical: income.percentile(50),
      high: income.percentile(confidence),
    },
    losses: income.count_below(0),
    vacant: blocks.sum(block => block.vacant[year]) / (12 * futures),
  }
}

// Returns an amount for each future, in order.
fn gather(blocks: [Block], futures: Futures, row: fn(Block) -> [Int; lanes]) -> List<Int> {
  var amounts = List<Int>()
  amounts.reserve(blocks.size * lanes)
  for block in blocks { amounts.extend(row(block)) }
  amounts.truncate(futures)
  amounts
}
