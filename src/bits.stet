// Facts about the bits of a word, for proofs.

// How many of the lowest `count` bits are set.
pub spec fn ones_below(word: u64, count: Int) -> Int {
  if count <= 0 { 0 } else { ones_below(word, count - 1) + Int(has_bit(word, count - 1)) }
}

pub proof fn counts_every_bit(word: u64) {
  claim word.count_ones() == ones_below(word, 64)

  prove every k in 0..64 {
    word.count_ones() == ones_below(word, k) + (word >> k).count_ones()
  } by {
    counts_from(word, k)
  }

  prove (word >> 63).count_ones() == Int(has_bit(word, 63))
}

proof fn counts_from(word: u64, k: Int) {
  require 0 <= k < 64
  claim word.count_ones() == ones_below(word, k) + (word >> k).count_ones()

  if k > 0 {
    counts_from(word, k - 1)
    counts_lowest(word >> (k - 1))
    prove (word >> (k - 1)) >> 1 == word >> k
  }
}

proof fn counts_lowest(word: u64) {
  claim word.count_ones() == (word >> 1).count_ones() + Int(word & 1 == 1)
}

pub proof fn clearing_lowest_counts_down(word: u64) {
  claim if word == 0 {
    word.count_ones() == 0
  } else {
    (word & (word - 1)).count_ones() == word.count_ones() - 1
  }
}
