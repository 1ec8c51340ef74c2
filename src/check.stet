// What --check does: runs every future the plain way, and compares both the fast run and the
// report.
import parallel
import ./block
import ./books
import ./building { Term }
import ./fast
import ./figures { Figures }
import ./outlook { Futures, Outlook }
import ./percentile { Share }
import ./scenario { Scenario }
import ./survey { confidence }
import ./traces

// Each fast run is reused for this many blocks. All of their months are held at once.
const blocks_per_run = 4

// Where an amount that the report gives as a percentile stands among the plain runs' amounts.
data Standing { percent: Share, under: Int, up_to: Int }

// What one block's plain runs say about the report. Counting saves keeping every future's amounts.
data Evidence {
  standings: List<Standing> = [],
  losses: List<Int> = [],         // for each year
  vacancy: List<Int> = [],        // likewise
  hard_futures: List<Int?> = [],  // for each plan
}

// `outlooks` has the report's figures on the planned terms, and on the suggested ones.
pub fn matches_plain_runs(
  scenario: Scenario,
  suggested: [Term],
  futures: Futures,
  outlooks: [Outlook; 2],
) -> Bool {
  if outlooks[books.planned].years.size != scenario.years { return false }
  if outlooks.any(it => it.futures != futures) { return false }

  blocks = block.split(0, futures)
  batches = parallel.filled_by(blocks.size.ceil_div(blocks_per_run), i => {
    batch = blocks[blocks_per_run * i..].first_items(blocks_per_run)
    expected = traces.of_plain_runs(scenario, suggested, batch)
    (
      fast.run(scenario, suggested, batch) == expected,
      expected.map(it => Evidence.new(it.figures, outlooks)),
    )
  })

  batches.all(batch => batch.0)
    and bears_out(batches.flat_map(batch => copy batch.1), outlooks, futures)
}

fn Standing.new(amounts: [Int], percent: Share, reported: Int) -> Standing {
  Standing {
    percent,
    under: amounts.count(amount => amount < reported),
    up_to: amounts.count(amount => amount <= reported),
  }
}

fn Evidence.new(figures: Figures, outlooks: [Outlook; 2]) -> Evidence {
  var evidence = Evidence {}
  count = figures.block.count
  for i, year in outlooks[books.planned].years {
    incomes = figures.years[i].income[..count]
    evidence.standings.push(Standing.new(incomes, 100 - confidence, year.income.low))
    evidence.standings.push(Standing.new(incomes, 50, year.income.typical))
    evidence.standings.push(Standing.new(incomes, confidence, year.income.high))
    evidence.losses.push(incomes.count(income => income < 0))
    evidence.vacancy.push(figures.years[i].vacancy)
  }

  for plan, reported in outlooks {
    whole = figures.plans[plan]
    evidence.add(whole.total_income[..count], reported.total_income)
    evidence.add(whole.worst_year[..count], reported.worst_year)
    evidence.add(whole.peak_vacancy[..count], reported.peak_vacancy)
    evidence.add(whole.reserve[..count], reported.reserve)
    hard_lane = whole.reserve[..count].find(reported.reserve.percentile(confidence))
    evidence.hard_futures.push(hard_lane.map(lane => lane + figures.block.first))
  }

  evidence
}

fn Evidence.add(edit self, amounts: [Int], reported: survey.Percentiles) {
  for percent, amount in reported.amounts {
    @standings.push(Standing.new(amounts, percent, amount))
  }
}

fn bears_out(blocks: [Evidence], outlooks: [Outlook; 2], futures: Futures) -> Bool {
  for i, standing in blocks[0].standings {
    under = blocks.sum(it => it.standings[i].under)
    up_to = blocks.sum(it => it.standings[i].up_to)
    if not (100 * under < standing.percent * futures <= 100 * up_to) { return false }
  }

  for i, year in outlooks[books.planned].years {
    if year.losses != blocks.sum(it => it.losses[i]) { return false }
    if year.vacancy != blocks.sum(it => it.vacancy[i]) { return false }
  }

  every plan, reported in outlooks {
    blocks.filter_map(it => it.hard_futures[plan]).first() == reported.hard_future
  }
}
