// The sieve's slow model, which keeps every amount and sorts them. Only tests use it.
import sorted/numbers
import ./percentile { Share, is_percentile }

pub type SortedAmounts { amounts: List<Int> } where amounts.size > 0
  claim @amounts.is_sorted()

pub fn SortedAmounts.of(take amounts: List<Int>) -> SortedAmounts {
  require amounts.size > 0
  claim is_permutation(result.amounts, old amounts)

  numbers.sort_ints(edit amounts)
  SortedAmounts { amounts }
}

pub fn SortedAmounts.percentile(self, percent: Share) -> Int {
  claim is_percentile(@amounts, percent, result)

  @amounts[(@amounts.size * percent).ceil_div(100) - 1]
}
