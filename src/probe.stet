// The fast run's proofs are each about one figure: one lane's cash or vacant area in one month,
// under one plan. They hold for every such probe.
import ./block { Keys, Lane, Mask, Moods, lanes }
import ./books { Plan }
import ./rules { Luck }

// `luck` is that of the future in the lane.
pub spec data Probe { plan: Plan, lane: Lane, month: Size, is_cash: Bool, luck: Luck }

pub spec fn Probe.reads_book(self, book: Int) -> Bool { book == @plan or book == books.both }

pub spec fn Probe.reads(self, account: Int) -> Bool {
  account == @plan * lanes + @lane or account == books.both * lanes + @lane
}

pub spec fn Probe.is_in(self, mask: Mask) -> Bool { block.has(mask, @lane) }

// Its lane has the key and the mood that its future has in `month`.
pub spec fn Probe.is_dealt(self, keys: Keys, moods: Moods, month: Int) -> Bool {
  keys[@lane] == @luck.month_key(month) and moods[@lane] == @luck.mood(month)
}

// What the figure gains if the monthly cash changes from `month` on.
pub spec fn Probe.cash_from(self, month: Int, change: Int) -> Int {
  if @is_cash and @month >= month { change } else { 0 }
}

// The same, if the vacant area changes.
pub spec fn Probe.area_from(self, month: Int, change: Int) -> Int {
  if not @is_cash and @month >= month { change } else { 0 }
}

// The same, if `amount` is paid in just that month.
pub spec fn Probe.payment(self, month: Int, amount: Int) -> Int {
  if @is_cash and @month == month { -amount } else { 0 }
}

pub spec fn only_if(condition: Bool, amount: Int) -> Int {
  if condition { amount } else { 0 }
}
