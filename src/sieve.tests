import random
import ./slow_percentiles { SortedAmounts }

// Adds the amounts in parts, each to a fork that's one narrowing out of date, as on several cores.
fn sift(amounts: [Int], part_size: LaneCount, percent: Share, margin: Size) -> Sieve {
  var sieve = Sieve.new(percent)
  for part in amounts.chunks(part_size) {
    var fork = sieve.fork(), row = [0; lanes]
    if sieve.is_worth_narrowing() { sieve.narrow(amounts.size, margin) }
    row[..part.size].copy_from(part)
    fork.add(row, part.size)
    sieve.merge(fork)
  }

  sieve
}

test "a sieve gives what sorting does, unless that's outside its band" (
  first: i8,
  rest: List<i8>,
  part_size: u8,
  percent: Share,
) {
  amounts = [Int(first)] + rest.map(amount => Int(amount))
  expected = SortedAmounts.of(amounts).percentile(percent)
  for margin in [0, 1, amounts.size] {
    var sieve = sift(amounts, 1 + part_size % 4, percent, margin)
    expect sieve.percentile() == if sieve.may_be(expected) { expected } else { none }
    if margin == amounts.size { expect sieve.may_be(expected) }
  }
}

test "few of many amounts are kept, whether they differ or are tied" {
  (kinds, percent) = (each(1, 2, 100, 1 << 60), each(1, 5, 50, 100))
  var rng = random.new(1)
  amounts = List.filled_by(20_001, _ => rng.below(kinds))
  var sieve = sift(amounts, lanes, percent, 5)
  expect sieve.percentile() == SortedAmounts.of(amounts).percentile(percent)
  expect sieve.band.inside.size < 600
}

test "amounts that come in order get no answer, and not a wrong one" {
  var sieve = sift(List.filled_by(2000, i => i), 100, 50, 5)
  expect sieve.percentile() is none
}

test "the ends of an Int's range are amounts like any other" {
  for (percent, expected) in [(33, Int.min_value()), (34, 0), (67, Int.max_value())] {
    var sieve = sift([Int.max_value(), Int.min_value(), 0], 1, percent, 5)
    expect sieve.percentile() == expected
  }
}
