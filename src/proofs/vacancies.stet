// Why each empty suite whose roll wins is let exactly once.
part of vacancies

// Where a spot's bit is in its group.
spec fn Spot.slot(self) -> Int { @suite % group_size }
spec fn Spot.word(self) -> Int { @lane / 64 }
spec fn Spot.bit(self) -> Int { @lane % 64 }
spec fn Spot.at(self) -> Int { @slot() * words + @word() }

spec fn has_a_plan_for_each(
  vacant: [[u64; group_size]; words],
  vacant_under: [[u64; group_words]; 2],
) -> Bool {
  every word in 0..words {
    every slot in 0..group_size {
      every k in 0..64 {
        if has_bit(vacant[word][slot], k) {
          has_bit(vacant_under[books.planned][slot * words + word], k)
            or has_bit(vacant_under[books.suggested][slot * words + word], k)
        }
      }
    }
  }
}

spec fn Group.is_offered(self, spot: Spot) -> Bool {
  has_bit(@vacant[spot.word()][spot.slot()], spot.bit())
}

spec fn Group.is_under(self, plan: Plan, spot: Spot) -> Bool {
  has_bit(@vacant_under[plan][spot.at()], spot.bit())
}

spec fn Group.is_vacant(self, spot: Spot) -> Bool {
  @is_offered(spot) and @is_under(spot.plan, spot)
}

// Whether the spot would get a lane lease, if its lane were in the queue of group `number`.
spec fn Group.lists(self, spot: Spot, number: Int) -> Bool {
  spot.suite / group_size == number
    and (@is_under(spot.plan, spot)
      or spot.plan == books.planned and not @is_under(books.suggested, spot))
}

spec fn are_listed(listings: [Listing], groups: [Group], cutoffs: [Cutoff]) -> Bool {
  listings.size <= group_size * groups.size and every i, listing in listings {
    group = groups[i / group_size]
    position = group.cutoffs[i % group_size]
    group.keys[i % group_size] == listing.key
      and position < cutoffs.size
      and cutoffs[position].stands_for(listing.letting.odds)
  }
}

spec fn is_limit(limit: [u32; 64], cutoff: Cutoff, moods: Moods, word: Int, count: Int) -> Bool {
  0 <= word < words and every k in 0..min(count, 64) {
    Int(limit[k]) + 1 == cutoff.winning_sides(moods[64 * word + k]) * dice.sides
  }
}

spec fn are_limits(limits: [[u32; 64]], cutoffs: [Cutoff], moods: Moods, word: Int) -> Bool {
  limits.size == cutoffs.size
    and every i, cutoff in cutoffs { is_limit(limits[i], cutoff, moods, word, 64) }
}

spec fn fine_roll(month_key: u32, roller: u32) -> u32 {
  opaque

  claim result / dice.sides == rules.roll(month_key, roller)

  dice.fine_roll(month_key, roller)
}

spec fn Group.wins(self, spot: Spot, keys: Keys, limits: [[u32; 64]]) -> Bool {
  at = spot.word() * (limits.size / words) + @cutoffs[spot.slot()]
  0 <= at < limits.size and fine_roll(keys[spot.lane], @keys[spot.slot()]) <= limits[at][spot.bit()]
}

// One word in the queue.
spec data Entry { bits: u64, at: Int }

spec fn Group.queue(self, size: Int) -> [Entry] {
  range_list(0, min(size, group_words)).map(i => Entry { bits: @let_lanes[i], at: @let_words[i] })
}

// The queue starts at `front`, and goes round.
spec fn Group.holds(self, queue: [Entry], front: Size) -> Bool {
  every i, entry in queue {
    entry.bits != 0
      and entry.bits == @let_lanes[(front + i) % group_words]
      and entry.at == @let_words[(front + i) % group_words]
  }
}

spec fn Spot.is_in(self, entry: Entry) -> Bool { entry.at == @at() and has_bit(entry.bits, @bit()) }

spec fn Spot.times_in(self, queue: [Entry]) -> Int { queue.count(entry => @is_in(entry)) }

spec fn lanes_in(queue: [Entry]) -> Int { queue.sum(entry => entry.bits.count_ones()) }

spec fn ones_in(all_bits: [u64]) -> Int { all_bits.sum(bits => bits.count_ones()) }

spec fn pushed(queue: [Entry], entry: Entry) -> [Entry] {
  claim every spot: Spot {
    spot.times_in(result) == spot.times_in(queue) + Int(spot.is_in(entry))
  }

  claim lanes_in(result) == lanes_in(queue) + entry.bits.count_ones()

  if entry.bits == 0 { queue } else { queue + [entry] }
}

// If the spot was on offer and has won, it has moved to the queue. Otherwise it's as it was.
spec fn Group.has_rolled(self, before: Group, queue: [Entry], spot: Spot, has_won: Bool) -> Bool {
  spot.times_in(queue) == Int(before.is_offered(spot) and has_won)
    and @is_offered(spot) == (before.is_offered(spot) and not has_won)
}

proof fn takes_one_lane(queue: [Entry], bit: Int, others: u64) {
  require queue.size > 0, queue[0].bits != 0
  require bit == masks.first_set_bit(queue[0].bits),
    others == masks.clear_first_set_bit(queue[0].bits)

  spec rest = pushed(queue[1..], Entry { bits: others, at: queue[0].at })
  claim lanes_in(rest) == lanes_in(queue) - 1
  claim every spot: Spot {
    spot.times_in(rest)
      == spot.times_in(queue) - Int(spot.at() == queue[0].at and spot.bit() == bit)
  }

  clearing_lowest_counts_down(queue[0].bits)
  prove queue == [queue[0]] + queue[1..]
}

proof fn has_a_lane_for_each_word(queue: [Entry]) {
  require every entry in queue { entry.bits != 0 }
  claim lanes_in(queue) >= queue.size

  prove every entry in queue { entry.bits.count_ones() >= 1 }
}
