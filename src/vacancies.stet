// Which suites are empty in which of a block's futures, and the monthly search for new tenants.
//
// A suite has the same luck under both plans, so one roll serves both.
part proofs/vacancies

import masks
import ./bits { bitmask_x8, clearing_lowest_counts_down, with_byte, with_quarter }
import ./block { Keys, Lane, Moods, lanes, words }
import ./books { Account, Book, Plan }
import ./chance { Chance, Cutoff }
import ./dice
import ./market { Mood }
import ./probe { only_if }
import ./rules { odds_in }

// Suites are kept in groups, in which a byte can number each word of each suite's masks.
pub const group_size = 64
const group_words = group_size * words

// How a suite rolls for a new tenant.
pub data Listing { key: u32, letting: Chance }

// A lease in one lane, and the mood in which it was signed.
pub data LaneLease { mood: Mood = 0, suite: u16 = 0, account: Account = 0 }

type Group {
  vacant: [[u64; group_size]; words] = [[0; group_size]; words],  // under either plan

  // For each plan, by `suite * words + word`. A bit only counts if it's set in `vacant` too.
  vacant_under: [[u64; group_words]; 2] = [[0; group_words]; 2],

  // A queue of the words that have lanes with a new tenant, and of their numbers.
  let_lanes: [u64; group_words] = [0; group_words],
  let_words: [u8; group_words] = [0; group_words],
  keys: [u32; group_size] = [0; group_size],
  cutoffs: [u16; group_size] = [0; group_size],  // positions in the list of them
}
  claim has_a_plan_for_each(@vacant, @vacant_under)

pub type Vacancies {
  pub readonly listings: List<Listing>,
  groups: List<Group>,
  cutoffs: List<Cutoff>,    // Suites that take as long to let share one.
  limits: List<[u32; 64]>,  // the cutoffs in this month's markets, for each word in turn
}
  claim @groups.size == @listings.size.ceil_div(group_size)
  claim @limits.size == @cutoffs.size * words and are_listed(@listings, @groups, @cutoffs)

// One suite in one lane, under one plan.
pub spec data Spot { suite: Size, plan: Plan, lane: Lane }

pub spec fn Spot.is_let_by(self, lease: LaneLease) -> Bool {
  lease.suite == @suite
    and (lease.account == @plan * lanes + @lane or lease.account == books.both * lanes + @lane)
}

pub spec fn Vacancies.is_vacant(self, spot: Spot) -> Bool {
  spot.suite < @listings.size and @groups[spot.suite / group_size].is_vacant(spot)
}

pub spec fn Vacancies.finds_tenant(self, spot: Spot, keys: Keys, moods: Moods) -> Bool {
  @is_vacant(spot)
    and rules.roll(keys[spot.lane], @listings[spot.suite].key)
      < odds_in(@listings[spot.suite].letting.odds, moods[spot.lane])
}

pub spec fn Vacancies.is_in_market(self, moods: Moods) -> Bool {
  every word in 0..words {
    are_limits(@limits[word * @cutoffs.size..(word + 1) * @cutoffs.size], @cutoffs, moods, word)
  }
}

pub fn Vacancies.new(listings: [Listing]) -> Vacancies {
  claim result.listings == listings

  var groups = List.filled(listings.size.ceil_div(group_size), Group {}), cutoffs = List<Cutoff>()
  for i, listing in listings {
    invariant are_listed(listings[..i], groups, cutoffs)

    cutoff = listing.letting.cutoff()
    position = cutoffs.find(cutoff) else cutoffs.size
    if position == cutoffs.size { cutoffs.push(cutoff) }
    groups[i / group_size].keys[i % group_size] = listing.key
    groups[i / group_size].cutoffs[i % group_size] = u16(position)
  }

  limits = List.filled(cutoffs.size * words, [u32(0); 64])
  Vacancies { listings, groups, cutoffs, limits }
}

pub fn Vacancies.clear(edit self) {
  claim every spot: Spot { not @is_vacant(spot) }

  for edit group in @groups { group.vacant = [[0; group_size]; words] }
}

pub fn Vacancies.has(self, suite: Size, plan: Plan, lane: Lane) -> Bool {
  group = @groups[suite / group_size]
  (slot, word) = (suite % group_size, lane / 64)
  bits = group.vacant[word][slot] & group.vacant_under[plan][slot * words + word]
  (bits >> (lane % 64)) & 1 == 1
}

// Empties a suite in the lanes whose bits are set in one word of a mask.
pub inline fn Vacancies.add(edit self, suite: u16, book: Book, word: Int, bits: u64) {
  claim every spot: Spot {
    is_added = spot.suite == suite and suite < @listings.size and spot.is_among(book, word, bits)
    Int(@is_vacant(spot)) == Int((old self).is_vacant(spot)) + Int(is_added)
  }

  @groups[suite / group_size].add(suite % group_size, book, word, bits)
}

pub spec fn Spot.is_among(self, book: Book, word: Int, bits: u64) -> Bool {
  (book == @plan or book == books.both) and @lane / 64 == word and has_bit(bits, @lane % 64)
}

inline fn Group.add(edit self, slot: Int, book: Book, word: Int, bits: u64) {
  claim every spot: Spot {
    is_added = spot.slot() == slot and spot.is_among(book, word, bits)
    Int(@is_vacant(spot)) == Int((old self).is_vacant(spot)) + Int(is_added)
  }

  (vacant, at) = (@vacant[word][slot], slot * words + word)
  for_planned = if book != books.suggested { bits } else { 0 }
  for_suggested = if book != books.planned { bits } else { 0 }
  @vacant_under[books.planned][at] = joined(@vacant_under[books.planned][at], vacant, for_planned)
  @vacant_under[books.suggested][at] =
    joined(@vacant_under[books.suggested][at], vacant, for_suggested)
  @vacant[word][slot] = vacant | bits
}

inline fn joined(under: u64, vacant: u64, added: u64) -> u64 {
  claim every k in 0..64 {
    Int(has_bit(result, k))
      == Int(has_bit(under, k) and has_bit(vacant, k)) + Int(has_bit(added, k))
  }

  if under & vacant & added != 0 { panic("nobody can leave a suite that's empty") }
  (under & vacant) | added
}

pub fn Vacancies.group_count(self) -> Size {
  claim result == @listings.size.ceil_div(group_size)

  @groups.size
}

// Call this each month, before `fill`.
pub fn Vacancies.set_market(edit self, moods: Moods) {
  claim @is_in_market(moods)

  count = @cutoffs.size
  for word in 0..words {
    set_limits(@cutoffs, moods, word, edit @limits[word * count..(word + 1) * count])
  }
}

// Rolls for each empty suite of a group, puts the new lane leases at the front of `found`, and
// returns how many there are. A suite that was empty under both plans gets just one, in the book of
// both.
pub inline fn Vacancies.fill(
  edit self,
  number: Size,
  keys: Keys,
  moods: Moods,
  edit found: List<LaneLease>,
) -> Size {
  proved require @is_in_market(moods)
  claim @is_in_market(moods)
  claim result <= found.size and have_moods(found[..result], moods)
  claim every spot: Spot {
    is_let = spot.suite / group_size == number and (old self).finds_tenant(spot, keys, moods)
    spot.count_in(found[..result]) == Int(is_let)
      and @is_vacant(spot) == ((old self).is_vacant(spot) and not is_let)
  }

  suites = min(@listings.size - number * group_size, group_size)

  @groups[number].fill(u8(number), suites, keys, moods, @limits, edit found)
}

pub spec fn Spot.count_in(self, lane_leases: [LaneLease]) -> Int {
  lane_leases.count(it => @is_let_by(it))
}

pub spec fn have_moods(lane_leases: [LaneLease], moods: Moods) -> Bool {
  every lease in lane_leases { lease.mood == moods[lease.account % lanes] }
}

inline fn Group.fill(
  edit self,
  number: u8,
  suites: Int,
  keys: Keys,
  moods: Moods,
  limits: [[u32; 64]],
  edit found: List<LaneLease>,
) -> Size {
  claim result <= found.size and have_moods(found[..result], moods)
  claim every spot: Spot {
    is_let =
      spot.slot() < suites and (old self).is_vacant(spot) and (old self).wins(spot, keys, limits)
    spot.count_in(found[..result]) == Int(is_let and spot.suite / group_size == number)
      and @is_vacant(spot) == ((old self).is_vacant(spot) and not is_let)
  }

  queued = @roll(suites, keys, limits)
  count = count_lanes(@let_lanes[..queued])
  found.grow_to(count, LaneLease {})
  @list_queued(u16(queued), number, moods, edit found[..count])
  count
}

simd fn count_lanes(all_bits: [u64]) -> Int {
  claim result == ones_in(all_bits)

  all_bits.sum(bits => bits.count_ones())
}

simd fn set_limits(cutoffs: [Cutoff], moods: Moods, word: Int, edit limits: [[u32; 64]]) {
  require 0 <= word < words, limits.size == cutoffs.size
  claim are_limits(limits, cutoffs, moods, word)

  for i, cutoff in cutoffs { set_limit(cutoff, moods, word, edit limits[i]) }
}

inline fn set_limit(cutoff: Cutoff, moods: Moods, word: Int, edit limit: [u32; 64]) {
  require 0 <= word < words
  claim is_limit(limit, cutoff, moods, word, 64)

  for row in 0..4 {
    var highest = [u32(0); 16]
    for k in 0..16 { highest[k] = cutoff.at(moods[64 * word + 16 * row + k]) }

    for k in 0..16 { limit[16 * row + k] = highest[k] }
  }
}

// Moves the lanes that find a tenant to the queue, and returns how many words that has.
simd fn Group.roll(edit self, suites: Int, keys: Keys, all_limits: [[u32; 64]]) -> Size {
  require 1 <= suites <= group_size
  claim result <= group_words and every entry in @queue(result) { entry.bits != 0 }
  claim every spot: Spot {
    @has_rolled(
      old self,
      @queue(result),
      spot,
      spot.slot() < suites and @wins(spot, keys, all_limits),
    )
  }

  var queued: Size = 0
  spec var queue: List<Entry> = []
  for word in 0..words {
    invariant has_a_plan_for_each(@vacant, @vacant_under)
    invariant queued <= word * group_size and queue.size == queued and @holds(queue, 0)
    invariant every spot: Spot {
      @has_rolled(
        old self,
        queue,
        spot,
        spot.word() < word and spot.slot() < suites and @wins(spot, keys, all_limits),
      )
    }

    limits = all_limits.chunk(word, all_limits.size / words)
    var rows = [[u32(0); 16]; 4], waiting = nonzero(@vacant[word], suites)
    for row in 0..4 {
      invariant every k in 0..16 * row { rows[k / 16][k % 16] == keys[64 * word + k] }

      for k in 0..16 { rows[row][k] = keys[64 * word + 16 * row + k] }
    }

    count = waiting.count_ones()
    for done in 0..count {
      invariant queued <= word * group_size + done
      invariant has_a_plan_for_each(@vacant, @vacant_under)
      invariant waiting.count_ones() == count - done
      invariant every k in 0..64 { k < suites or not has_bit(waiting, k) }
      invariant queue.size == queued and @holds(queue, 0)
      invariant every spot: Spot {
        is_done = spot.word() < word or spot.word() == word and not has_bit(waiting, spot.slot())
        @has_rolled(
          old self,
          queue,
          spot,
          is_done and spot.slot() < suites and @wins(spot, keys, all_limits),
        )
      }

      proof clearing_lowest_counts_down(waiting)
      suite = masks.first_set_bit(waiting)
      waiting = masks.clear_first_set_bit(waiting)
      misses = missed(rows, @keys[suite], limits[@cutoffs[suite]])
      prove every spot: Spot {
        if spot.word() == word and spot.slot() == suite {
          has_bit(misses, spot.bit()) != @wins(spot, keys, all_limits)
        }
      }

      wins = @vacant[word][suite] & ~misses
      @vacant[word][suite] &= misses
      @let_lanes[queued] = wins
      @let_words[queued] = u8(suite * words + word)
      queued += Int(wins != 0)
      spec queue = pushed(queue, Entry { bits: wins, at: suite * words + word })
    }

    proof clearing_lowest_counts_down(waiting)
    prove waiting == 0
  }

  prove @queue(queued) == queue
  queued
}

// Returns a bit for each of one word's lanes whose roll is over its limit.
inline fn missed(rows: [[u32; 16]; 4], key: u32, limit: [u32; 64]) -> u64 {
  claim every k in 0..64 {
    has_bit(result, k) == (fine_roll(rows[k / 16][k % 16], key) > limit[k])
  }

  var misses: u64 = 0
  for row in 0..4 {
    invariant every k in 0..64 {
      has_bit(misses, k) == (k < 16 * row and fine_roll(rows[k / 16][k % 16], key) > limit[k])
    }

    misses = with_quarter(misses, row, missed_in_row(rows[row], row, key, limit))
  }

  misses
}

inline fn missed_in_row(keys: [u32; 16], row: Int, key: u32, limit: [u32; 64]) -> u16 {
  require 0 <= row < 4
  claim every k in 0..16 {
    has_bit(result, k) == (fine_roll(keys[k], key) > limit[16 * row + k])
  }

  masks.bitmask_x16(k => dice.fine_roll(keys[k], key) > limit[16 * row + k])
}

// Returns a bit for each of the first `count` words that isn't 0.
inline fn nonzero(row_of_words: [u64; group_size], count: Int) -> u64 {
  require 1 <= count <= group_size
  claim every k in 0..64 { has_bit(result, k) == (k < count and row_of_words[k] != 0) }

  var found: u64 = 0
  for row in 0..(count + 7) / 8 {
    invariant every k in 0..64 { has_bit(found, k) == (k < 8 * row and row_of_words[k] != 0) }

    found = with_byte(found, row, bitmask_x8(k => row_of_words[8 * row + k] != 0))
  }

  found & (u64.max_value() >> (64 - count))
}

// Takes one lane from the word at the front, and sends any others to the back. That saves a loop
// over each word's bits, whose end the processor couldn't predict.
simd fn Group.list_queued(
  edit self,
  queued: u16,
  group: u8,
  moods: Moods,
  edit found: [LaneLease],
) {
  spec whole = (old self).queue(queued)
  proved require queued <= group_words,
    found.size == lanes_in(whole),
    every entry in whole { entry.bits != 0 }
  claim have_moods(found, moods)
  claim every spot: Spot {
    spot.count_in(found) == only_if(@lists(spot, group), spot.times_in(whole))
  }

  var back = Int(queued)
  spec var queue = whole
  for front in 0..found.size {
    invariant queue.size == back - front and queue.size <= group_words and @holds(queue, front)
    invariant lanes_in(queue) == found.size - front and have_moods(found[..front], moods)
    invariant every spot: Spot {
      spot.count_in(found[..front])
        == only_if(@lists(spot, group), spot.times_in(whole) - spot.times_in(queue))
    }

    bits = @let_lanes[front % group_words]
    at = @let_words[front % group_words]
    prove queue.size > 0 and queue[0] == Entry { bits, at }
    others = masks.clear_first_set_bit(bits)
    bit = masks.first_set_bit(bits)
    proof takes_one_lane(queue, bit, others)
    @let_lanes[back % group_words] = others
    @let_words[back % group_words] = at
    back += Int(others != 0)
    spec queue = pushed(queue[1..], Entry { bits: others, at })

    spec listed = found[..front]
    found[front] = @lane_lease(group, at, bit, moods)
    prove found[..front + 1] == listed + [found[front]]
  }

  proof has_a_lane_for_each_word(queue)
}

inline fn Group.lane_lease(self, group: u8, at: u8, bit: Int, moods: Moods) -> LaneLease {
  require 0 <= bit < 64
  claim result.mood == moods[result.account % lanes]
  claim every spot: Spot {
    spot.is_let_by(result) == (@lists(spot, group) and spot.at() == at and spot.bit() == bit)
  }

  book = books.book_for(
    planned_bit: Int((@vacant_under[books.planned][at] >> bit) & 1),
    suggested_bit: Int((@vacant_under[books.suggested][at] >> bit) & 1),
  )
  lane = 64 * Int(at % words) + bit
  LaneLease {
    mood: moods[lane],
    suite: u16(Int(group) * group_size + Int(at) / words),
    account: Account(book * lanes + lane),
  }
}
