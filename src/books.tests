import sim

// What a test enters, with the level that it should lead to in every month under each plan.
data Levels { cash: [[Int; 24]; 2] = [[-5; 24]; 2], vacant: [[Int; 24]; 2] = [[9000; 24]; 2] }

fn add_from(edit levels: [[Int; 24]; 2], book: Book, first: Int, change: Int) {
  for plan in 0..2 {
    if book == plan or book == both {
      for month in first..24 { levels[plan][month] += change }
    }
  }
}

fn Books.enter_any(edit self, lane: u8, edit levels: Levels) {
  (book, month, wait) = (Sim.below(3), Int(@month), Sim.below(5))
  (refit, change, area) = (Sim.below(3) * 700, Sim.below(999) - 500, Sim.below(99) - 50)
  if Sim.below(2) == 0 {
    account = Account(book * lanes + lane)
    @pay_and_add_cash(account, refit, change - 1)
    @add_cash(account, 1)
    @add_vacant(account, i32(area))
    @add_cash_after(account, wait, 17)
    add_from(edit levels.cash, book, month + 1 + wait, 17)
  } else {
    var mask = block.no_lanes
    mask[lane / 64] = u64(1) << (lane % 64)
    @add_cash_in(book, mask, mask, refit, _ => (change, 1))
    @add_vacant_in(book, mask, i32(area))
  }

  add_from(edit levels.cash, book, month, -refit)
  add_from(edit levels.cash, book, month + 1, refit + change)
  add_from(edit levels.vacant, book, month + 1, area)
}

test "the books add up what's entered, each time that they're used" (lane: u8) {
  var books = Books.new(24, 4)
  for _ in 0..2 {
    var levels = Levels {}
    books.open(Int(lane) + 1, -5, 9000)
    for _ in 0..24 {
      books.enter_any(lane, edit levels)
      books.end_month()
    }

    expect books.vacancy == levels.vacant[planned].sum() + 24 * 9000 * Int(lane)
    for plan, totals in books.totals {
      cash = levels.cash[plan]
      var deepest_fall = 0
      for end in 0..=24 {
        for start in 0..end { deepest_fall = max(deepest_fall, -cash[start..end].sum()) }
      }

      expect totals.reserve[lane] == deepest_fall
      expect totals.income[lane] == cash.sum()
      expect totals.peak_vacancy[lane] == levels.vacant[plan].max()
      expect totals.income[lane ^ 1] == 24 * -5
    }
  }
}
