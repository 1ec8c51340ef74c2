// The cash and the vacant area of a block's futures, on the planned and the suggested terms.
//
// Most months are like the one before, so only changes are entered. Most changes are the same under
// both plans, so there's a book for those, as well as one for each plan. The entries are added up
// when the books are closed, after each period.
import ./block { Lane, LaneCount, Mask, Row, lanes, words }
import ./building { Cents }

// The months from one closing to the next. A longer period pushes the pages out of the cache.
pub const period = 6

pub type Book = Int where 0 <= it <= 2
pub type Plan = Int where 0 <= it < 2
pub const planned = 0
pub const suggested = 1
pub const both = 2

// One lane of one book, numbered `book * lanes + lane`.
pub type Account = u16 where it < accounts
const accounts = 3 * lanes

// A month's cash, or a change in it. This holds all that building.stet's limits allow.
const most_flow = 1 << 52
pub type Flow = Int where -most_flow <= it < most_flow

type CashPage = [Int; accounts]
type AreaPage = [i32; accounts]

// One plan's figures in each lane, up to the last closing.
pub data Totals {
  cash: Row,             // in the last month
  vacant: [i32; lanes],  // in the next month
  income: Row = [0; lanes],
  drawn: Row = [0; lanes],  // from the reserve, and not yet put back
  reserve: Row = [0; lanes],
  peak_vacancy: [i32; lanes] = [0; lanes],
}

pub type Books {
  area_pages: [AreaPage; period] = [[0; accounts]; period],  // changes at each open month's end
  pub readonly totals: [Totals; 2],
  pub readonly vacancy: Int = 0,  // on the planned terms, summed over the closed months and lanes
  cash_pages: List<CashPage>,     // Each holds changes from the month before.
  page_of_month: List<u16>,
  used: LaneCount = lanes,
  vacant_in_all: Int = 0,  // this month's part of `vacancy`
  month: u16 = 0,
  this_page: u16 = 0,
  next_page: u16 = 1,
  area_page: u8 = 0,
} where this_page < cash_pages.size, next_page < cash_pages.size, area_page < period

// `longest_wait` is the most that `add_cash_after` will be asked to wait.
pub fn Books.new(months: Int, longest_wait: Size) -> Books {
  require months > 0, months % period == 0

  // The pages are reused in turn. One more takes whatever is entered for after the last month.
  in_turn = min((period + 1 + longest_wait).round_up(period), months)
  Books {
    totals: [Totals { cash: [0; lanes], vacant: [0; lanes] }; 2],
    cash_pages: List.filled(in_turn + 1, [0; accounts]),
    page_of_month: List.filled_by(months + 2 + longest_wait, month => {
      u16(if month < months { month % in_turn } else { in_turn })
    }),
  }
}

// Begins the first month, with entries to come in the first `used` lanes only. The books have to be
// new, or closed after their last month.
pub fn Books.open(edit self, used: LaneCount, cash: Flow, vacant: i32) {
  for edit totals in @totals {
    totals = Totals { cash: [cash; lanes], vacant: [vacant; lanes] }
  }

  (@used, @vacant_in_all, @vacancy) = (used, used * vacant, 0)
  @cash_pages[@cash_pages.size - 1].fill(0)
  @turn_to(0)
}

pub fn Books.end_month(edit self) {
  @vacancy += @vacant_in_all
  @vacant_in_all += planned_change(@area_pages[@area_page])
  if @area_page == period - 1 {
    close_cash(edit @cash_pages[@this_page + 1 - period..][..period], edit @totals)
    close_areas(edit @area_pages, edit @totals, @used)
  }

  @turn_to(@month + 1)
}

// Returns a lane's cash and vacant area under one plan, once this month's entries have been made.
pub fn Books.this_month(self, plan: Book, lane: Int) -> (Int, Int) {
  (own, shared) = (plan * lanes + lane, both * lanes + lane)
  cash = @cash_pages[@this_page - @area_page..=@this_page].sum(page => page[own] + page[shared])
  vacant = @area_pages[..@area_page].sum(page => Int(page[own]) + page[shared])
  (@totals[plan].cash[lane] + cash, @totals[plan].vacant[lane] + vacant)
}

fn Books.turn_to(edit self, month: u16) {
  @month = month
  @this_page = @page_of_month[month]
  @next_page = @page_of_month[month + 1]
  @area_page = u8(month % period)
}

// Pays `refit` this month, and changes the monthly cash from the next one on.
pub inline fn Books.pay_and_add_cash(edit self, account: Account, refit: Cents, change: Flow) {
  @cash_pages[@this_page][account] -= refit
  @cash_pages[@next_page][account] += refit + change
}

// Changes the monthly cash from this month on.
pub inline fn Books.add_cash_now(edit self, account: Account, change: Flow) {
  @cash_pages[@this_page][account] += change
}

// Changes the monthly cash from next month on.
pub inline fn Books.add_cash(edit self, account: Account, change: Flow) {
  @cash_pages[@next_page][account] += change
}

// Changes the monthly cash from `wait` months later than that.
pub inline fn Books.add_cash_after(edit self, account: Account, wait: Size, change: Flow) {
  @cash_pages[@page_of_month[Int(@month) + 1 + wait]][account] += change
}

// Changes the vacant area from next month on.
pub inline fn Books.add_vacant(edit self, account: Account, change: i32) {
  @area_pages[@area_page][account] += change
}

// Does what `pay_and_add_cash` does, in each lane of `changing`. Only those of `paying` pay the
// refit, and `change` gives a lane's change if it pays and if it doesn't.
pub inline fn Books.add_cash_in(
  edit self,
  book: Book,
  changing: Mask,
  paying: Mask,
  refit: Cents,
  change: fn(Lane) -> (Flow, Flow),
) {
  if refit > 0 {
    charge(edit @cash_pages[@this_page].chunk(book, lanes), paying, refit)
  }

  add_changes(edit @cash_pages[@next_page].chunk(book, lanes), changing, paying, refit, change)
}

// These three take a mask as a slice, so that its loop isn't unrolled and spilled to the stack.
simd fn add_changes(
  edit entries: [Int],
  changing: [u64],
  paying: Mask,
  refit: Cents,
  change: fn(Lane) -> (Flow, Flow),
) {
  require entries.size == lanes, changing.size <= words

  for word, changers in changing {
    payers = paying[word]
    for row in 0..8 {
      at = 64 * word + 8 * row
      var sums = [0; 8]
      for k in 0..8 {
        (if_paying, if_not) = change(at + k)
        amount = if has_lane(payers, 8 * row + k) { if_paying + refit } else { if_not }
        sums[k] = entries[at + k] + if has_lane(changers, 8 * row + k) { amount } else { 0 }
      }

      for k in 0..8 { entries[at + k] = sums[k] }
    }
  }
}

simd fn charge(edit entries: [Int], paying: [u64], amount: Cents) {
  require entries.size == lanes, paying.size <= words

  for word, payers in paying {
    for row in 0..8 {
      at = 64 * word + 8 * row
      var sums = [0; 8]
      for k in 0..8 {
        sums[k] = entries[at + k] - if has_lane(payers, 8 * row + k) { amount } else { 0 }
      }

      for k in 0..8 { entries[at + k] = sums[k] }
    }
  }
}

pub fn Books.add_vacant_in(edit self, book: Book, changing: Mask, change: i32) {
  add_area(edit @area_pages[@area_page].chunk(book, lanes), changing, change)
}

simd fn add_area(edit entries: [i32], changing: [u64], change: i32) {
  require entries.size == lanes, changing.size <= words

  for word, changers in changing {
    for row in 0..4 {
      at = 64 * word + 16 * row
      bits = u32((changers >> (16 * row)) & 0xffff)
      var sums = [i32(0); 16]
      for k in 0..16 {
        sums[k] = entries[at + k] + if bits & (u32(1) << k) != 0 { change } else { 0 }
      }

      for k in 0..16 { entries[at + k] = sums[k] }
    }
  }
}

inline fn has_lane(bits: u64, lane: Int) -> Bool { bits & (u64(1) << lane) != 0 }

// One lane's cash under one plan.
type Till { cash: Int, income: Int, drawn: Int, reserve: Int }

inline fn Totals.till(self, lane: Int) -> Till {
  Till { cash: @cash[lane], income: @income[lane], drawn: @drawn[lane], reserve: @reserve[lane] }
}

inline fn Totals.set_till(edit self, lane: Int, till: Till) {
  @cash[lane] = till.cash
  @income[lane] = till.income
  @drawn[lane] = till.drawn
  @reserve[lane] = till.reserve
}

inline fn Till.after(self, page: CashPage, plan: Book, lane: Int) -> Till {
  cash = @cash + (page[plan * lanes + lane] + page[both * lanes + lane])
  drawn = max(@drawn - cash, 0)
  Till { cash, income: @income + cash, drawn, reserve: max(@reserve, drawn) }
}

// The lowest and the highest of some flows.
type Extremes { low: Int = 0, high: Int = 0 }

inline fn Extremes.with_three(self, a: Int, b: Int, c: Int) -> Extremes {
  Extremes { low: min(min(@low, a), min(b, c)), high: max(max(@high, a), max(b, c)) }
}

inline fn Extremes.with_page(self, page: CashPage, lane: Int) -> Extremes {
  @with_three(page[lane], page[lanes + lane], page[2 * lanes + lane])
}

// A total is the sum of fewer than 1,024 months' flows.
inline fn Extremes.with_till(self, till: Till) -> Extremes {
  @with_three(till.cash, till.income >> 10, till.drawn >> 10)
}

// A vector's test for overflow costs five times as much as its sum. So this tests the range of all
// that it adds up, once, and has each month written out so that the compiler can prove the rest.
simd fn close_cash(edit pages: [CashPage], edit totals: [Totals; 2]) {
  require pages.size == 6

  for lane in 0..lanes {
    tills = (totals[planned].till(lane), totals[suggested].till(lane))
    var range = Extremes {}.with_till(tills.0).with_till(tills.1)
    range = range.with_page(pages[0], lane).with_page(pages[1], lane).with_page(pages[2], lane)
    range = range.with_page(pages[3], lane).with_page(pages[4], lane).with_page(pages[5], lane)
    if (range.low < -most_flow) | (range.high >= most_flow) {
      panic("a building's limits bound its cash")
    }

    totals[planned].set_till(lane, tills.0.after_period(pages, planned, lane))
    totals[suggested].set_till(lane, tills.1.after_period(pages, suggested, lane))
  }

  for edit page in pages { page.fill(0) }
}

inline fn Till.after_period(self, pages: [CashPage], plan: Book, lane: Int) -> Till {
  half = @after(pages[0], plan, lane).after(pages[1], plan, lane).after(pages[2], plan, lane)
  half.after(pages[3], plan, lane).after(pages[4], plan, lane).after(pages[5], plan, lane)
}

simd fn close_areas(edit pages: [AreaPage], edit totals: [Totals; 2], used: LaneCount) {
  for row in 0..used.ceil_div(16) {
    at = 16 * row
    var vacant = [[i32(0); 16]; 2], peak = [[i32(0); 16]; 2]
    for plan in 0..2 {
      for k in 0..16 { vacant[plan][k] = totals[plan].vacant[at + k] }
      for k in 0..16 { peak[plan][k] = totals[plan].peak_vacancy[at + k] }
    }

    for edit page in pages {
      for plan in 0..2 {
        for k in 0..16 {
          peak[plan][k] = max(peak[plan][k], vacant[plan][k])
          vacant[plan][k] += page[plan * lanes + at + k] + page[both * lanes + at + k]
        }
      }

      for book in 0..3 {
        for k in 0..16 { page[book * lanes + at + k] = 0 }
      }
    }

    for plan in 0..2 {
      for k in 0..16 { totals[plan].vacant[at + k] = vacant[plan][k] }
      for k in 0..16 { totals[plan].peak_vacancy[at + k] = peak[plan][k] }
    }
  }
}

simd fn planned_change(page: AreaPage) -> Int {
  var sum = 0
  for lane in 0..lanes {
    sum += Int(page[planned * lanes + lane]) + page[both * lanes + lane]
  }

  sum
}
