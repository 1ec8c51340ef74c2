// What --check and the tests compare the fast run with. No figure in a report comes from here.
import parallel
import ./block { Block }
import ./building { Term }
import ./dice
import ./figures { Figures, Tally }
import ./plain
import ./scenario { Scenario }
import ./terms

// All that can be seen of a block. It has each lane's months on the planned terms, and then on the
// suggested ones.
pub data Trace { tallies: List<List<Tally>>, figures: Figures }

// Gives what `fast.run` has to, from a plain run of each future.
pub fn of_plain_runs(scenario: Scenario, suggested: [Term], blocks: [Block]) -> List<Trace> {
  require terms.are_accepted(scenario.building, suggested)

  plans = [scenario, Scenario { ..scenario, building: terms.applied(scenario.building, suggested) }]
  blocks.map(block => {
    runs = plans.map(plan => plain_tallies(plan, block))
    Trace { tallies: runs[0] + runs[1], figures: Figures.of_plain_runs(block, runs) }
  })
}

// Each future's statements are dropped at once, since they list every suite's events. A block's
// worth of those can take gigabytes.
fn plain_tallies(scenario: Scenario, block: Block) -> List<List<Tally>> {
  keys = dice.suite_keys(scenario.building.suites)
  parallel.filled_by(block.count, lane => {
    plain.run_with_keys(scenario, keys, block.first + u32(lane))
      .map(month => Tally { cash: month.cash(), occupied: month.occupied, vacant: month.vacant })
  })
}
