// How an amount varies from one future to another.
import sorted/numbers

pub type Share = Int where 1 <= it <= 100

pub type Spread { amounts: List<Int> } where amounts.size > 0
  claim @amounts.is_sorted()

pub fn Spread.of(take amounts: List<Int>) -> Spread {
  require amounts.size > 0
  claim is_permutation(result.amounts, old amounts)

  numbers.sort_ints(edit amounts)
  Spread { amounts }
}

// Returns the least amount that at least `percent` of the futures don't exceed.
pub fn Spread.percentile(self, percent: Share) -> Int {
  claim 100 * @amounts.count(amount => amount <= result) >= percent * @amounts.size
  claim 100 * @amounts.count(amount => amount < result) < percent * @amounts.size

  @amounts[(@amounts.size * percent).ceil_div(100) - 1]
}

pub fn Spread.count_below(self, limit: Int) -> Int {
  @amounts.partition_point(amount => amount < limit)
}
