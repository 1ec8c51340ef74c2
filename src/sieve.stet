// Finds an exact percentile of many futures' amounts, while keeping only a few of them.
//
// The futures so far are a fair sample of all of them, so they show roughly where the percentile
// will be. Amounts in a band around that are kept, and the rest are only counted. If the
// percentile ends up outside the band, the counts show it, and there's no answer.
import ./band { Band, up_to }
import ./block { LaneCount, lanes }
import ./percentile { Share, is_percentile }

pub type Sieve {
  pub readonly percent: Share,
  pub readonly amounts: ProofOnly<List<Int>> = proof_only([]),  // all that it has been given
  seen: Size = 0,
  narrowed_at: Size = 0,
  band: Band,
}
  // However it was filled and narrowed, its counts are those of the amounts that it was given.
  claim @seen == @amounts.size
  claim every limit in @band.low - 1..@band.high + 1 {
    @band.up_to(limit) == up_to(@amounts, limit)
  }
  claim every method { @percent == old @percent }

pub fn Sieve.new(percent: Share) -> Sieve {
  claim result.percent == percent and result.amounts == []

  Sieve { percent, band: Band.new() }
}

// Returns an empty sieve with the same band, to be filled elsewhere and merged into this one.
pub fn Sieve.fork(self) -> Sieve {
  claim result.percent == @percent and result.amounts == []

  Sieve { percent: @percent, band: @band.emptied() }
}

pub inline fn Sieve.may_be(self, amount: Int) -> Bool {
  (@band.low <= amount) & (amount <= @band.high)
}

// Adds the first `count` amounts.
pub fn Sieve.add(edit self, amounts: [Int; lanes], count: LaneCount) {
  claim @amounts == old @amounts + amounts[..count]

  @band.add(amounts, count)
  @seen += count
  @amounts = proof_only(@amounts + amounts[..count])
}

// `other` has to have been forked from this sieve, whose band can only have narrowed since.
pub fn Sieve.merge(edit self, other: Sieve) {
  claim @amounts == old @amounts + other.amounts

  @band.merge(other.band)
  @seen += other.seen
  @amounts = proof_only(@amounts + other.amounts)
}

pub fn Sieve.is_worth_narrowing(self) -> Bool { 4 * @seen > 5 * @narrowed_at }

// Shrinks the band to `margin` standard deviations on each side of where the percentile of all
// `total` amounts is expected.
pub fn Sieve.narrow(edit self, total: Int, margin: Size) {
  require 0 < @seen <= total
  claim @amounts == old @amounts

  variance = @seen * @percent * (100 - @percent) * (total - @seen) / (10_000 * total)
  reach = margin * (variance.isqrt() + 1)
  @band.sort()
  low = @band.at_rank(@rank() - reach) else @band.low
  high = @band.at_rank(@rank() + reach) else @band.high
  @band.narrow(low, high)
  @narrowed_at = @seen
}

pub fn Sieve.percentile(edit self) -> Int? {
  claim @amounts == old @amounts

  // An answer is the exact percentile of all the amounts, including those that were dropped.
  claim if result is some(limit) { is_percentile(@amounts, @percent, limit) }

  // There is one unless the percentile is outside the band.
  claim if result is none {
    every limit in @band.low..@band.high + 1 { not is_percentile(@amounts, @percent, limit) }
  }

  @band.sort()
  @band.at_rank(@rank())
}

// The lowest amount has rank 1.
fn Sieve.rank(self) -> Int { (@seen * @percent).ceil_div(100) }
