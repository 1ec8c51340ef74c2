// What the report needs from a block of futures. The lanes that the block doesn't use hold 0.
import ./block { Block, Row, lanes }
import ./books
import ./reserve

// One month of one future.
pub data Tally { cash: Int, occupied: Int, vacant: Int }

pub data Figures { block: Block, years: List<YearFigures>, plans: [PlanFigures; 2] }

// One year on the planned terms.
pub data YearFigures {
  income: Row = [0; lanes],
  vacancy: Int = 0,  // the vacant area, summed over the months and the lanes
}

pub data PlanFigures {
  total_income: Row = [0; lanes],
  worst_year: Row = [0; lanes],    // the lowest yearly income
  peak_vacancy: Row = [0; lanes],  // the largest vacant area
  reserve: Row = [0; lanes],
}

// Works the figures out the plain way, from each plan's plain run of each future.
pub fn Figures.of_plain_runs(block: Block, runs: [List<List<Tally>>]) -> Figures {
  var plans = [PlanFigures {}; 2], years = List<YearFigures>()
  for plan, edit figures in plans {
    for lane, months in runs[plan] {
      cash = months.map(month => month.cash)
      figures.total_income[lane] = cash.sum()
      figures.worst_year[lane] =
        cash.chunks(12).map(year => year.sum()).min() else panic("a run has a year")
      figures.peak_vacancy[lane] =
        months.map(month => month.vacant).max() else panic("a run has a month")
      figures.reserve[lane] = reserve.deepest_fall(cash)
    }
  }

  for lane, months in runs[books.planned] {
    years.grow_to(months.size / 12, YearFigures {})
    for i, edit year in years {
      year.income[lane] = months.chunk(i, 12).sum(month => month.cash)
      year.vacancy += months.chunk(i, 12).sum(month => month.vacant)
    }
  }

  Figures { block, years, plans }
}
