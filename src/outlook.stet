// Runs many futures on all cores, and sums up what happens in them.
import parallel
import ./fast { Tally, lanes }
import ./scenario { Scenario }
import ./spread { Share, Spread }

// Every future's yearly income is held in memory, so this many futures of 50 years take 700 MB.
pub type Futures = Int where 1 <= it <= 1_000_000

// The share of futures that the recommended reserve is enough for.
pub const confidence = 95

// Net income in a bad year, a typical one and a good one. 1 future in 20 is beyond each end.
pub data Range { low: Int, typical: Int, high: Int }

pub data Year {
  income: Range,
  losses: Int,  // how many futures lose money in this year
  vacant: Int,  // the average area
}

pub data Outlook {
  futures: Futures,
  years: List<Year>,
  total_income: Spread,
  worst_year: Spread,    // each future's lowest yearly income
  peak_vacancy: Spread,  // each future's largest vacant area
  reserve: Spread,
  hard_future: Int,  // the first one that needs exactly the recommended reserve
}

// What's kept of the futures that ran side by side.
type Block {
  income: List<[Int; lanes]>,  // for each year
  vacant: List<Int>,           // for each year, summed over its months and futures
  total_income: [Int; lanes],
  worst_year: [Int; lanes],
  peak_vacancy: [Int; lanes],
  reserve: [Int; lanes],
}

pub fn simulate(scenario: Scenario, futures: Futures) -> Outlook {
  blocks = parallel.filled_by(futures.ceil_div(lanes), block => {
    first = block * lanes
    summarize(fast.run(scenario, u32(first)), min(futures - first, lanes))
  })

  reserves = gather(blocks, futures, block => block.reserve)
  reserve = Spread.of(reserves)
  Outlook {
    futures,
    years: parallel.filled_by(scenario.years, year => summarize_year(blocks, futures, year)),
    total_income: Spread.of(gather(blocks, futures, block => block.total_income)),
    worst_year: Spread.of(gather(blocks, futures, block => block.worst_year)),
    peak_vacancy: Spread.of(gather(blocks, futures, block => block.peak_vacancy)),
    hard_future: reserves.find(reserve.percentile(confidence))
      else panic("a percentile is one of the amounts"),
    reserve,
  }
}

// Whether the plain run gives the same cash and areas as the fast one, in every month of each
// future.
pub fn matches_plain_run(scenario: Scenario, futures: Futures) -> Bool {
  matches = parallel.filled_by(futures.ceil_div(lanes), block => {
    first = u32(block * lanes)
    fast.run(scenario, first) == fast.plain_run(scenario, first)
  })

  not matches.has(false)
}

// The last block may have more lanes than there are futures left, so only `used` of them count.
simd fn summarize(tallies: [Tally], used: Int) -> Block {
  require 1 <= used <= lanes

  var income = List<[Int; lanes]>(), vacant = List<Int>()
  var total_income = [0; lanes], worst_year = [Int.max_value(); lanes], peak_vacancy = [0; lanes]

  // `drawn` is how much has been taken from the reserve and not yet put back.
  var drawn = [0; lanes], reserve = [0; lanes]
  for year in tallies.chunks(12) {
    var cash = [0; lanes], vacancy = [0; lanes]
    for tally in year {
      for k in 0..lanes {
        cash[k] += tally.cash[k]
        vacancy[k] += tally.vacant[k]
        peak_vacancy[k] = max(peak_vacancy[k], tally.vacant[k])
        drawn[k] = max(drawn[k] - tally.cash[k], 0)
        reserve[k] = max(reserve[k], drawn[k])
      }
    }

    for k in 0..lanes {
      total_income[k] += cash[k]
      worst_year[k] = min(worst_year[k], cash[k])
    }

    income.push(cash)
    vacant.push(vacancy[..used].sum())
  }

  Block { income, vacant, total_income, worst_year, peak_vacancy, reserve }
}

fn summarize_year(blocks: [Block], futures: Futures, year: Int) -> Year {
  income = Spread.of(gather(blocks, futures, block => block.income[year]))
  Year {
    income: Range {
      low: income.percentile(100 - confidence),
      typical: income.percentile(50),
      high: income.percentile(confidence),
    },
    losses: income.count_below(0),
    vacant: blocks.sum(block => block.vacant[year]) / (12 * futures),
  }
}

// Returns an amount for each future, in order.
fn gather(blocks: [Block], futures: Futures, row: fn(Block) -> [Int; lanes]) -> List<Int> {
  var amounts = List<Int>()
  amounts.reserve(blocks.size * lanes)
  for block in blocks { amounts.extend(row(block)) }
  amounts.truncate(futures)
  amounts
}
