// Finds an exact percentile of many futures' amounts, while keeping only a few of them.
//
// The futures so far are a fair sample of all of them, so they show roughly where the percentile
// will be. Amounts in a window around that are kept, and the rest are only counted. If the
// percentile ends up outside the window, the counts show it, and there's no answer.
import sorted/numbers
import ./block { LaneCount, lanes, words }
import ./spread { Share }

pub type Sieve {
  pub readonly percent: Share,
  seen: Size = 0,
  narrowed_at: Size = 0,

  // The window. Amounts at its ends are counted too, so that many equal ones take no room.
  low: Int = Int.min_value(),
  high: Int = Int.max_value(),
  below: Size = 0,
  at_low: Size = 0,
  inside: List<Int> = [],
  at_high: Size = 0,
}
  claim @low <= @high and (@low < @high or @at_high == 0)
  claim every amount in @inside { @low < amount < @high }

pub fn Sieve.new(percent: Share) -> Sieve { Sieve { percent } }

// Returns an empty sieve with the same window, to be filled elsewhere and merged into this one.
pub fn Sieve.fork(self) -> Sieve { Sieve { percent: @percent, low: @low, high: @high } }

pub inline fn Sieve.may_be(self, amount: Int) -> Bool { (@low <= amount) & (amount <= @high) }

// Adds the first `count` amounts.
pub simd fn Sieve.add(edit self, amounts: [Int; lanes], count: LaneCount) {
  (low, high) = (@low, @high)
  @seen += count
  for word in 0..min(count.ceil_div(64), words) {
    var under: u64 = 0, over: u64 = 0
    for row in 0..8 {
      var under_bits: u8 = 0, over_bits: u8 = 0, eight = [0; 8]
      for k in 0..8 { eight[k] = amounts[64 * word + 8 * row + k] }
      for k in 0..8 {
        under_bits |= if eight[k] < low { u8(1) << k } else { 0 }
      }

      for k in 0..8 {
        over_bits |= if eight[k] > high { u8(1) << k } else { 0 }
      }

      under |= u64(under_bits) << (8 * row)
      over |= u64(over_bits) << (8 * row)
    }

    used = u64.max_value() >> max(64 * (word + 1) - count, 0)
    @below += (under & used).count_ones()
    var kept = used & ~(under | over)
    for _ in 0..kept.count_ones() {
      @put(amounts[64 * word + kept.trailing_zeros()], 1)
      kept &= kept - 1
    }
  }
}

// `other` has to have been forked from this sieve, whose window can only have narrowed since.
pub fn Sieve.merge(edit self, other: Sieve) {
  require other.low <= @low, @high <= other.high

  @seen += other.seen
  @below += other.below
  @put(other.low, other.at_low)
  for amount in other.inside { @put(amount, 1) }
  @put(other.high, other.at_high)
}

inline fn Sieve.is_inside(self, amount: Int) -> Bool { @low < amount < @high }

inline fn Sieve.put(edit self, amount: Int, times: Size) {
  if @is_inside(amount) {
    for _ in 0..times { @inside.push(amount) }
  } else if amount < @low {
    @below += times
  } else if amount == @low {
    @at_low += times
  } else if amount == @high {
    @at_high += times
  }
}

pub fn Sieve.is_worth_narrowing(self) -> Bool { 4 * @seen > 5 * @narrowed_at }

// Shrinks the window to `margin` standard deviations on each side of where the percentile of all
// `total` amounts is expected.
pub fn Sieve.narrow(edit self, total: Int, margin: Size) {
  require 0 < @seen <= total

  variance = @seen * @percent * (100 - @percent) * (total - @seen) / (10_000 * total)
  reach = margin * (variance.isqrt() + 1)
  numbers.sort_ints(edit @inside)
  var narrower = Sieve {
    percent: @percent,
    narrowed_at: @seen,
    low: @at_rank(@rank() - reach) else @low,
    high: @at_rank(@rank() + reach) else @high,
  }

  // The amounts that are still inside stay in their list, so that nothing is allocated.
  var inside = replace(edit @inside, [])
  narrower.merge(self)
  for amount in inside {
    if not narrower.is_inside(amount) { narrower.put(amount, 1) }
  }

  inside.retain(amount => narrower.is_inside(amount))
  narrower.inside = inside
  self = narrower
}

// Returns the least amount that at least `percent` of them don't exceed, or none if that's outside
// the window.
pub fn Sieve.percentile(edit self) -> Int? {
  tested claim if result is some(limit) {
    100 * @count(amount => amount <= limit) >= @percent * @seen
      and 100 * @count(amount => amount < limit) < @percent * @seen
  }

  numbers.sort_ints(edit @inside)
  @at_rank(@rank())
}

// Counts the amounts that are below the window, and those in it that pass.
spec fn Sieve.count(self, passes: fn(Int) -> Bool) -> Int {
  @below + @at_low * Int(passes(@low)) + @inside.count(passes) + @at_high * Int(passes(@high))
}

// The lowest amount has rank 1.
fn Sieve.rank(self) -> Int { (@seen * @percent).ceil_div(100) }

// `inside` has to be sorted.
fn Sieve.at_rank(self, rank: Int) -> Int? {
  if rank <= @below { return none }

  index = rank - 1 - @below - @at_low
  if index < 0 { return @low }
  if index < @inside.size { return @inside[index] }
  if index < @inside.size + @at_high { @high } else { none }
}
