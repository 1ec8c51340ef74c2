// How an amount varies from one future to another.
import sorted/numbers

pub type Share = Int where 1 <= it <= 100

pub type Spread { amounts: List<Int> } where amounts.size > 0
  claim @amounts.is_sorted()

pub fn Spread.of(take amounts: List<Int>) -> Spread {
  require amounts.size > 0
  claim is_permutation(result.amounts, old amounts)

  numbers.sort_ints(edit amounts)
  Spread { amounts }
}

// `limit` is the least amount that at least `percent` of them don't exceed.
pub spec fn is_percentile(amounts: [Int], percent: Int, limit: Int) -> Bool {
  100 * amounts.count(amount => amount <= limit) >= percent * amounts.size
    and 100 * amounts.count(amount => amount < limit) < percent * amounts.size
}

pub fn Spread.percentile(self, percent: Share) -> Int {
  claim is_percentile(@amounts, percent, result)

  @amounts[(@amounts.size * percent).ceil_div(100) - 1]
}

pub fn Spread.count_below(self, limit: Int) -> Int {
  @amounts.partition_point(amount => amount < limit)
}
