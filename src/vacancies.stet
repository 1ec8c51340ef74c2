// Which suites are empty in which of a block's futures, and the monthly search for new tenants.
//
// A suite has the same luck under both plans, so one roll serves both.
import masks
import ./block { Keys, Lane, Moods, lanes, words }
import ./books { Account, Book, Plan }
import ./chance { Chance, Cutoff }
import ./dice
import ./market { Mood }

// Suites are kept in groups, in which a byte can number each word of each suite's masks.
const group_size = 64
const group_words = group_size * words

// How a suite rolls for a new tenant.
pub data Listing { key: u32, letting: Chance }

// A lease in one lane, and the mood in which it was signed.
pub data Tenancy { mood: Mood = 0, suite: u16 = 0, account: Account = 0 }

type Group {
  vacant: [[u64; group_size]; words] = [[0; group_size]; words],  // under either plan

  // For each plan, by `suite * words + word`. A bit only counts if it's set in `vacant` too.
  vacant_under: [[u64; group_words]; 2] = [[0; group_words]; 2],

  // A queue of the words that have lanes with a new tenant, and of their numbers.
  let_lanes: [u64; group_words] = [0; group_words],
  let_words: [u8; group_words] = [0; group_words],
  keys: [u32; group_size] = [0; group_size],
  cutoffs: [u16; group_size] = [0; group_size],  // positions in the list of them
}

pub type Vacancies {
  suites: Size,
  groups: List<Group>,
  found: List<Tenancy> = [],  // scratch space
  cutoffs: List<Cutoff>,      // Suites that take as long to let share one.
  limits: List<[u32; 64]>,    // the cutoffs in this month's markets, for each word in turn
}

pub fn Vacancies.new(listings: [Listing]) -> Vacancies {
  var groups = List.filled(listings.size.ceil_div(group_size), Group {}), cutoffs = List<Cutoff>()
  for i, listing in listings {
    cutoff = listing.letting.cutoff()
    position = cutoffs.find(cutoff) else cutoffs.size
    if position == cutoffs.size { cutoffs.push(cutoff) }
    groups[i / group_size].keys[i % group_size] = listing.key
    groups[i / group_size].cutoffs[i % group_size] = u16(position)
  }

  limits = List.filled(cutoffs.size * words, [u32(0); 64])
  Vacancies { suites: listings.size, groups, cutoffs, limits }
}

pub fn Vacancies.clear(edit self) {
  for edit group in @groups { group.vacant = [[0; group_size]; words] }
}

pub fn Vacancies.has(self, suite: Size, plan: Plan, lane: Lane) -> Bool {
  group = @groups[suite / group_size]
  (slot, word) = (suite % group_size, lane / 64)
  bits = group.vacant[word][slot] & group.vacant_under[plan][slot * words + word]
  (bits >> (lane % 64)) & 1 == 1
}

// Empties a suite in the lanes whose bits are set in one word of a mask.
pub inline fn Vacancies.add(edit self, suite: u16, book: Book, word: Int, bits: u64) {
  edit group = @groups[suite / group_size]
  vacant = group.vacant[word][suite % group_size]
  at = Int(suite % group_size) * words + word
  for_planned = if book != books.suggested { bits } else { 0 }
  for_suggested = if book != books.planned { bits } else { 0 }
  group.vacant_under[0][at] = (group.vacant_under[0][at] & vacant) | for_planned
  group.vacant_under[1][at] = (group.vacant_under[1][at] & vacant) | for_suggested
  group.vacant[word][suite % group_size] = vacant | bits
}

// Rolls for each empty suite, and passes the new tenancies to `sign`, a group at a time. A suite
// that was empty under both plans gets just one, in the book of both.
pub inline fn Vacancies.fill(edit self, keys: Keys, moods: Moods, sign: fn([Tenancy])) {
  set_limits(@cutoffs, moods, edit @limits)
  for i, edit group in @groups {
    queued = group.roll(min(@suites - i * group_size, group_size), keys, @limits)
    count = count_lanes(group.let_lanes[..queued])
    @found.grow_to(count, Tenancy {})
    group.list_queued(u16(queued), u8(i), moods, edit @found[..count])
    sign(@found[..count])
  }
}

simd fn count_lanes(all_bits: [u64]) -> Int { all_bits.sum(bits => bits.count_ones()) }

simd fn set_limits(cutoffs: [Cutoff], moods: Moods, edit limits: [[u32; 64]]) {
  for word in 0..words {
    for i, cutoff in cutoffs {
      edit limit = limits[word * cutoffs.size + i]
      for row in 0..4 {
        var highest = [u32(0); 16]
        for k in 0..16 { highest[k] = cutoff.at(moods[64 * word + 16 * row + k]) }
        for k in 0..16 { limit[16 * row + k] = highest[k] }
      }
    }
  }
}

// Moves the lanes that find a tenant to the queue, and returns how many words that has.
simd fn Group.roll(edit self, suites: Int, keys: Keys, all_limits: [[u32; 64]]) -> Size {
  require 1 <= suites <= group_size

  var queued: Size = 0
  for word in 0..words {
    limits = all_limits.chunk(word, all_limits.size / words)
    var rows = [[u32(0); 16]; 4], waiting = nonzero(@vacant[word], suites)
    for row in 0..4 {
      for k in 0..16 { rows[row][k] = keys[64 * word + 16 * row + k] }
    }

    for done in 0..waiting.count_ones() {
      invariant queued <= word * group_size + done

      suite = masks.first_set_bit(waiting)
      waiting = masks.clear_first_set_bit(waiting)
      key = @keys[suite]
      limit = limits[@cutoffs[suite]]
      var misses: u64 = 0
      for row in 0..4 {
        bits = masks.bitmask_x16(k => dice.fine_roll(rows[row][k], key) > limit[16 * row + k])
        misses |= u64(bits) << (16 * row)
      }

      wins = @vacant[word][suite] & ~misses
      @vacant[word][suite] &= misses
      @let_lanes[queued] = wins
      @let_words[queued] = u8(suite * words + word)
      queued += Int(wins != 0)
    }
  }

  queued
}

// Returns a bit for each word that isn't 0. All but the first `count` have to be 0.
inline fn nonzero(row_of_words: [u64; group_size], count: Int) -> u64 {
  var found: u64 = 0
  for row in 0..(count + 7) / 8 {
    var bits: u8 = 0
    for k in 0..8 {
      bits |= if row_of_words[8 * row + k] != 0 { u8(1) << k } else { 0 }
    }

    found |= u64(bits) << (8 * row)
  }

  found
}

// Takes one lane from the word at the front, and sends any others to the back. That saves a loop
// over each word's bits, whose end the processor couldn't predict.
simd fn Group.list_queued(edit self, queued: u16, group: u8, moods: Moods, edit found: [Tenancy]) {
  var back = Int(queued)
  for front, edit tenancy in found {
    bits = @let_lanes[front % group_words]
    at = @let_words[front % group_words]
    others = masks.clear_first_set_bit(bits)
    @let_lanes[back % group_words] = others
    @let_words[back % group_words] = at
    back += Int(others != 0)

    bit = masks.first_set_bit(bits)
    book = Int((@vacant_under[1][at] >> bit) & 1) << Int((@vacant_under[0][at] >> bit) & 1)
    lane = 64 * Int(at % words) + bit
    tenancy = Tenancy {
      mood: moods[lane],
      suite: u16(Int(group) * group_size + Int(at) / words),
      account: Account(book * lanes + lane),
    }
  }
}
