import ./market { Mood }

fn fill_all(edit vacancies: Vacancies, keys: Keys, moods: Moods) -> List<LaneLease> {
  var lane_leases = List<LaneLease>(), found = List<LaneLease>()
  vacancies.set_market(moods)
  for group in 0..vacancies.group_count() {
    count = vacancies.fill(group, keys, moods, edit found)
    lane_leases.extend(found[..count])
  }

  lane_leases
}

test "each empty suite is let once, when its roll first wins, in the books that it's empty in" {
  listings = List.filled_by(70, i => {
    Listing { key: dice.suite_key(i), letting: Chance.new(dice.sides / (1 + i % 3)) }
  })

  // Lanes 192 to 199 are empty on the planned terms, and 196 to 203 on the suggested ones.
  var vacancies = Vacancies.new(listings), waiting = List<(u16, Account)>()
  for suite in [u16(0), 1, 62, 63, 64, 68] {
    vacancies.add(suite, books.planned, 3, 0xff)
    vacancies.add(suite, books.suggested, 3, 0xff0)
    for i, book in [books.planned, books.both, books.suggested] {
      for k in 0..4 {
        waiting.push((suite, Account(book * lanes + 192 + 4 * i + k)))
      }
    }
  }

  for month in 0..40 {
    var keys = [u32(0); lanes], moods = [Mood(0); lanes], signed = List<(u16, Account)>()
    for lane in 0..lanes {
      keys[lane] = dice.month_key(u32(lane), u32(month))
      moods[lane] = Mood((lane % 3 - 1) * market.boom)
    }

    for lease in fill_all(edit vacancies, keys, moods) {
      expect lease.mood == moods[lease.account % lanes]
      signed.push((lease.suite, lease.account))
    }

    winners = waiting.filter(((suite, account)) => {
      (listing, lane) = (listings[suite], account % lanes)
      dice.roll(keys[lane], listing.key) < listing.letting.winning_sides(moods[lane])
    })

    expect signed.sorted() == winners.sorted()
    waiting.retain(vacancy => not winners.has(vacancy))
  }

  expect waiting.is_empty()
}

test "a whole group can be let at once" {
  var vacancies = Vacancies.new([Listing { key: 1, letting: Chance.of_percent(100) }; group_size])
  for at in 0..group_words {
    vacancies.add(u16(at / words), books.both, at % words, u64.max_value())
  }

  var signings = [0; group_size]
  for lease in fill_all(edit vacancies, [0; lanes], [0; lanes]) { signings[lease.suite] += 1 }

  expect signings == [lanes; group_size]
}
