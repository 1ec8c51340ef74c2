// Builds a word from its bits, and has the facts about them that proofs need.

pub type Lane8 = Int where 0 <= it < 8

pub inline fn bitmask_x8(is_set: fn(Lane8) -> Bool) -> u8 {
  claim every k in 0..8 { has_bit(result, k) == is_set(k) }

  var mask: u8 = 0
  for k in 0..8 {
    mask |= if is_set(k) { u8(1) << k } else { 0 }
  }

  mask
}

pub inline fn with_byte(word: u64, row: Lane8, byte: u8) -> u64 {
  claim every k in 0..64 {
    has_bit(result, k)
      == (has_bit(word, k) or 8 * row <= k < 8 * row + 8 and has_bit(byte, k - 8 * row))
  }

  word | (u64(byte) << (8 * row))
}

pub inline fn with_quarter(word: u64, row: Int, quarter: u16) -> u64 {
  require 0 <= row < 4
  claim every k in 0..64 {
    has_bit(result, k)
      == (has_bit(word, k) or 16 * row <= k < 16 * row + 16 and has_bit(quarter, k - 16 * row))
  }

  word | (u64(quarter) << (16 * row))
}

// How many of the lowest `count` bits are set.
pub spec fn ones_below(word: u64, count: Int) -> Int {
  if count <= 0 { 0 } else { ones_below(word, count - 1) + Int(has_bit(word, count - 1)) }
}

pub proof fn counts_every_bit(word: u64) { claim word.count_ones() == ones_below(word, 64) }

pub proof fn clearing_lowest_counts_down(word: u64) {
  claim if word == 0 {
    word.count_ones() == 0
  } else {
    (word & (word - 1)).count_ones() == word.count_ones() - 1
  }
}
