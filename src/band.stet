// Counts amounts, and keeps those that are in a range. That's enough to tell how many of them are
// at most any limit in the range.
import masks
import sorted/numbers
import ./bits { bitmask_x8, ones_below, with_byte }
import ./block { LaneCount, lanes, words }

// Amounts at the two ends are only counted too, so that many equal ones take no room.
pub type Band {
  pub readonly low: Int = Int.min_value(),
  pub readonly high: Int = Int.max_value(),
  below: Size = 0,
  at_low: Size = 0,
  pub readonly inside: List<Int> = [],
  at_high: Size = 0,
}
  claim @low <= @high and (@low < @high or @at_high == 0)
  claim every amount in @inside { @low < amount < @high }

// How many amounts are at most `limit`, if that's from `low - 1` to `high`.
pub spec fn Band.up_to(self, limit: Int) -> Int {
  @below
    + (if @low <= limit { @at_low } else { 0 })
    + up_to(@inside, limit)
    + (if @high <= limit { @at_high } else { 0 })
}

pub spec fn up_to(amounts: [Int], limit: Int) -> Int { amounts.count(amount => amount <= limit) }

// It has the same range as before, and has counted these amounts as well.
pub spec fn Band.has_added(self, before: Band, amounts: [Int]) -> Bool {
  @low == before.low and @high == before.high and every limit in @low - 1..@high + 1 {
    @up_to(limit) == before.up_to(limit) + up_to(amounts, limit)
  }
}

pub fn Band.new() -> Band { Band {} }

pub fn Band.emptied(self) -> Band { Band { low: @low, high: @high } }

// Adds the first `count` amounts.
pub simd fn Band.add(edit self, amounts: [Int; lanes], count: LaneCount) {
  claim @has_added(old self, amounts[..count])

  (low, high) = (@low, @high)
  for word in 0..min(count.ceil_div(64), words) {
    invariant @has_added(old self, amounts[..min(64 * word, count)])

    (under, over) = outside(amounts, word, low, high)
    @add_word(amounts[64 * word..min(64 * word + 64, count)], under, over)
  }
}

// Returns a bit for each of one word's amounts that's under the range, and for each that's over it.
inline fn outside(amounts: [Int; lanes], word: Int, low: Int, high: Int) -> (u64, u64) {
  require 0 <= word < words
  claim every k in 0..64 { has_bit(result.0, k) == (amounts[64 * word + k] < low) }
  claim every k in 0..64 { has_bit(result.1, k) == (amounts[64 * word + k] > high) }

  var under: u64 = 0, over: u64 = 0
  for row in 0..8 {
    var eight = [0; 8]
    for k in 0..8 { eight[k] = amounts[64 * word + 8 * row + k] }
    under = with_byte(under, row, bitmask_x8(k => eight[k] < low))
    over = with_byte(over, row, bitmask_x8(k => eight[k] > high))
  }

  (under, over)
}

inline fn Band.add_word(edit self, amounts: [Int], under: u64, over: u64) {
  require 1 <= amounts.size <= 64
  proved require every k, amount in amounts {
    has_bit(under, k) == (amount < @low) and has_bit(over, k) == (amount > @high)
  }

  claim @has_added(old self, amounts)

  used = u64.max_value() >> (64 - amounts.size)
  lower = under & used
  @below += lower.count_ones()
  proof bits.counts_every_bit(lower)
  var kept = used & ~(under | over)
  spec inner = kept
  spec var from = 0
  while kept != 0 {
    invariant every k in 0..64 { has_bit(kept, k) == (k >= from and has_bit(inner, k)) }
    invariant every limit in @low - 1..@high + 1 {
      @up_to(limit)
        == (old self).up_to(limit)
          + up_to(amounts[..from], limit)
          + ones_below(lower, 64)
          - ones_below(lower, from)
    }

    next = masks.first_set_bit(kept)
    proof passes_over(amounts, @low, @high, lower, inner, from, next)
    prove amounts[..next + 1] == amounts[..next] + [amounts[next]]
    @put(amounts[next], 1)
    kept = masks.clear_first_set_bit(kept)
    spec from = next + 1
  }

  proof passes_over(amounts, @low, @high, lower, inner, from, amounts.size)
  prove every k in amounts.size..65 { ones_below(lower, k) == ones_below(lower, amounts.size) }
}

// `lower` has a bit for each amount that's under the range, and `inner` for each that's in it.
spec fn is_split(amounts: [Int], low: Int, high: Int, lower: u64, inner: u64) -> Bool {
  every k in 0..64 {
    has_bit(lower, k) == (k < amounts.size and amounts[k] < low)
      and has_bit(inner, k) == (k < amounts.size and low <= amounts[k] <= high)
  }
}

// Where no amount is in the range, only those under it count.
proof fn passes_over(
  amounts: [Int],
  low: Int,
  high: Int,
  lower: u64,
  inner: u64,
  from: Int,
  to: Int,
) {
  require 0 <= from <= to <= amounts.size <= 64, is_split(amounts, low, high, lower, inner)
  require every k in from..to { not has_bit(inner, k) }
  claim every limit in low - 1..high + 1 {
    up_to(amounts[..to], limit) - up_to(amounts[..from], limit)
      == ones_below(lower, to) - ones_below(lower, from)
  }

  if from < to { passes_over(amounts, low, high, lower, inner, from, to - 1) }
}

pub fn Band.merge(edit self, wider: Band) {
  require wider.low <= @low, @high <= wider.high
  claim @low == old @low and @high == old @high
  claim every limit in @low - 1..@high + 1 {
    @up_to(limit) == (old self).up_to(limit) + wider.up_to(limit)
  }

  claim if wider.inside.is_empty() { @inside == old @inside }

  @below += wider.below
  @put(wider.low, wider.at_low)
  for amount in wider.inside { @put(amount, 1) }

  @put(wider.high, wider.at_high)
}

inline fn Band.is_inside(self, amount: Int) -> Bool { @low < amount < @high }

inline fn Band.put(edit self, amount: Int, times: Size) {
  claim @low == old @low and @high == old @high
  claim every limit in @low - 1..@high + 1 {
    @up_to(limit) == (old self).up_to(limit) + if amount <= limit { times } else { 0 }
  }

  claim @is_inside(amount) or @inside == old @inside

  if @is_inside(amount) {
    for done in 0..times {
      invariant every limit in @low - 1..@high + 1 {
        up_to(@inside, limit) == up_to(old @inside, limit) + if amount <= limit { done } else { 0 }
      }

      @inside.push(amount)
    }
  } else if amount < @low {
    @below += times
  } else if amount == @low {
    @at_low += times
  } else if amount == @high {
    @at_high += times
  }
}

pub fn Band.narrow(edit self, low: Int, high: Int) {
  require @low <= low <= high <= @high
  claim @low == low and @high == high
  claim every limit in low - 1..high + 1 { @up_to(limit) == (old self).up_to(limit) }

  // The amounts that are still inside stay in their list, so that nothing is allocated.
  var narrower = Band { low, high }, inside = replace(edit @inside, [])
  narrower.merge(self)
  for i, amount in inside {
    invariant narrower.low == low and narrower.high == high and narrower.inside.is_empty()
    invariant every limit in low - 1..high + 1 {
      narrower.up_to(limit) + up_to(between(inside[..i], low, high), limit)
        == @up_to(limit) + up_to(inside[..i], limit)
    }

    if not narrower.is_inside(amount) { narrower.put(amount, 1) }
  }

  inside.retain(amount => low < amount < high)
  narrower.inside = inside
  self = narrower
}

spec fn between(amounts: [Int], low: Int, high: Int) -> [Int] {
  amounts.filter(amount => low < amount < high)
}

pub fn Band.sort(edit self) {
  claim @inside.is_sorted() and @has_added(old self, [])

  numbers.sort_ints(edit @inside)
}

// Returns the amount that has this rank, or none if it's outside the range. The lowest has rank 1.
pub fn Band.at_rank(self, rank: Int) -> Int? {
  proved require @inside.is_sorted()
  claim if result is some(amount) {
    @low <= amount <= @high and @up_to(amount - 1) < rank <= @up_to(amount)
  } else {
    rank <= @up_to(@low - 1) or rank > @up_to(@high)
  }

  if rank <= @below { return none }

  index = rank - 1 - @below - @at_low
  if index < 0 { return @low }
  if index < @inside.size { return @inside[index] }
  if index < @inside.size + @at_high { @high } else { none }
}
