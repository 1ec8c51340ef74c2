// The cash and the vacant area of a block's futures, on the planned and the suggested terms.
//
// Most months are like the one before, so only changes are entered. Most changes are the same under
// both plans, so there's a book for those, as well as one for each plan. The entries are added up
// when the books are closed, after each period.
part proofs/books

import ./block { Lane, LaneCount, Mask, Row, lanes, words }
import ./building { Cents }
import ./probe { Probe, only_if }
import ./reserve

// The months from one closing to the next. A longer period pushes the pages out of the cache.
pub const period = 6

// Plans and books are numbers, and not cases, because they index arrays and make up an Account.
pub type Plan = Int where 0 <= it < 2
pub const planned: Plan = 0
pub const suggested: Plan = 1

// A plan's own book has that plan's number.
pub type Book = Int where 0 <= it <= 2
pub const both: Book = 2

pub type Bit = Int where 0 <= it <= 1

// The book for a change that happens under the plans whose bits are 1. At least one has to be.
pub inline fn book_for(planned_bit: Bit, suggested_bit: Bit) -> Book {
  claim result
    == if suggested_bit == 0 { planned } else if planned_bit == 0 { suggested } else { both }

  // This runs for every letting, where an `if` or Bools would take more instructions.
  suggested_bit << planned_bit
}

// One lane of one book, numbered `book * lanes + lane`.
pub type Account = u16 where it < accounts
const accounts = 3 * lanes

// A month's cash, or a change in it. This holds all that building.stet's limits allow.
const most_flow = 1 << 52
pub type Flow = Int where -most_flow <= it < most_flow

type CashPage = [Int; accounts]
type AreaPage = [i32; accounts]

// One plan's figures in each lane, up to the last closing.
pub data Totals {
  cash: Row,             // in the last month
  vacant: [i32; lanes],  // in the next month
  income: Row = [0; lanes],
  drawn: Row = [0; lanes],  // from the reserve, and not yet put back
  reserve: Row = [0; lanes],
  peak_vacancy: [i32; lanes] = [0; lanes],
}

pub type Books {
  area_pages: [AreaPage; period] = [[0; accounts]; period],  // changes at each open month's end
  pub readonly totals: [Totals; 2],
  pub readonly vacancy: Int = 0,  // on the planned terms, summed over the closed months and lanes
  cash_pages: List<CashPage>,     // Each holds changes from the month before.
  page_of_month: List<u16>,
  pub readonly months: Size,
  longest_wait: Size,
  pub readonly used: LaneCount = lanes,
  vacant_in_all: Int = 0,  // this month's part of `vacancy`
  pub readonly month: u16 = 0,
  this_page: u16 = 0,
  next_page: u16 = 1,
  area_page: u8 = 0,
  archive: ProofOnly<Archive> = proof_only(Archive {}),
} where this_page < cash_pages.size, next_page < cash_pages.size, area_page < period
  claim takes_turns(@page_of_month, @cash_pages.size - 1, @months, @longest_wait)
  claim @month <= @months and @area_page == @month % period
  claim @page_of_month.get(@month) == @this_page and @page_of_month.get(@month + 1) == @next_page
  claim @archive.cash_pages.size == @month - @area_page
    and @archive.area_pages.size == @month - @area_page
  claim @archive.adds_up_to(@totals, @used)

// There are enough pages that no entry lands on one that an earlier month still needs.
spec fn takes_turns(page_of_month: [u16], in_turn: Int, months: Int, longest_wait: Int) -> Bool {
  in_turn > 0
    and in_turn % period == 0
    and (in_turn == months or in_turn > period + longest_wait)
    and page_of_month.size == months + 2 + longest_wait
    and every month, page in page_of_month {
      page <= in_turn and page == if month < months { month % in_turn } else { in_turn }
    }
}

pub spec fn Books.has(self, p: Probe) -> Bool { p.month < @months and p.lane < @used }

// A figure of any month, closed or to come, if nothing more is entered.
pub spec fn Books.shows(self, p: Probe) -> Int {
  opaque
  if p.is_cash { @cash_in(p.month, p.plan, p.lane) } else { @vacant_in(p.month, p.plan, p.lane) }
}

pub spec fn Books.cash_in(self, month: Int, plan: Plan, lane: Lane) -> Int {
  @archive.first_cash + total_change(@cash_journal(), month + 1, plan, lane)
}

pub spec fn Books.vacant_in(self, month: Int, plan: Plan, lane: Lane) -> Int {
  @archive.first_vacant + total_change(@area_journal(), month, plan, lane)
}

pub spec fn peak_of(areas: [Int]) -> Int {
  last = areas.last() else return 0
  max(peak_of(areas[..areas.size - 1]), last)
}

// `longest_wait` is the most that `add_cash_after` will be asked to wait.
pub fn Books.new(months: Int, longest_wait: Size) -> Books {
  require months > 0, months % period == 0
  claim result.months == months and result.month == 0

  // The pages are reused in turn. One more takes whatever is entered for after the last month.
  in_turn = min((period + 1 + longest_wait).round_up(period), months)
  Books {
    totals: [Totals { cash: [0; lanes], vacant: [0; lanes] }; 2],
    months,
    longest_wait,
    cash_pages: List.filled(in_turn + 1, [0; accounts]),
    page_of_month: List.filled_by(months + 2 + longest_wait, month => {
      u16(if month < months { month % in_turn } else { in_turn })
    }),
  }
}

// Begins the first month, with entries to come in the first `used` lanes only.
pub fn Books.open(edit self, used: LaneCount, cash: Flow, vacant: i32) {
  claim @month == 0 and @used == used

  // Nothing is left over from before.
  claim every p: Probe {
    @shows(p) == if p.is_cash { cash } else { vacant }
  }

  for edit totals in @totals {
    totals = Totals { cash: [cash; lanes], vacant: [vacant; lanes] }
  }

  (@used, @vacant_in_all, @vacancy) = (used, used * vacant, 0)
  clear(edit @cash_pages)
  @area_pages = [[0; accounts]; period]
  @archive = proof_only(Archive { first_cash: cash, first_vacant: vacant })
  (@month, @area_page, @this_page, @next_page) = (0, 0, @page_of_month[0], @page_of_month[1])
}

simd fn clear(edit pages: [CashPage]) {
  claim every page in pages {
    every entry in page { entry == 0 }
  }

  for edit page in pages { page.fill(0) }
}

pub fn Books.end_month(edit self) {
  require @month < @months
  claim @month == old @month + 1
  claim every p: Probe {
    if @has(p) { @shows(p) == (old self).shows(p) }
  } by {
    blank_pages_add_nothing((old self).cash_journal(), @cash_journal(), p.month + 1, p.plan, p.lane)
    blank_pages_add_nothing((old self).area_journal(), @area_journal(), p.month, p.plan, p.lane)
  }

  @vacancy += @vacant_in_all
  @vacant_in_all += planned_change(@area_pages[@area_page])
  if @area_page == period - 1 {
    @end_period()
  } else {
    (@month, @area_page) = (@month + 1, @area_page + 1)
    (@this_page, @next_page) = (@next_page, @page_of_month[@month + 1])
  }
}

fn Books.end_period(edit self) {
  proved require @month < @months, @area_page == period - 1
  claim @month == old @month + 1
  claim (old self).cash_journal().is_prefix_of(@cash_journal())
  claim every month in (old self).cash_journal().size..@cash_journal().size {
    every entry in @cash_journal()[month] { entry == 0 }
  }

  claim @archive.area_pages == (old self).area_journal()
  claim every page in @area_pages {
    every entry in page { entry == 0 }
  }

  first = Int(@this_page) + 1 - period
  spec closed = @month + 1 - period
  spec in_turn = @cash_pages.size - 1
  proof period_is_together(closed, in_turn)
  prove every month in closed..closed + period { @page_of_month[month] == first + month - closed }

  spec before = @archive
  spec cash = @cash_pages[first..first + period]
  spec areas = @area_pages
  close_cash(edit @cash_pages[first..first + period], edit @totals)
  close_areas(edit @area_pages, edit @totals, @used)
  @archive = proof_only(
    Archive {
      ..before,
      cash_pages: before.cash_pages + cash,
      area_pages: before.area_pages + areas,
    }
  )
  prove every plan in 0..2 {
    every lane in 0..@used {
      @totals[plan].sums(lane) == @archive.sums(closed + period, plan, lane)
        and @totals[plan].areas(lane) == @archive.areas(closed + period, plan, lane)
    }
  } by {
    sums_carry_on(before.sums(0, plan, lane), before.cash_pages, cash, closed + period, plan, lane)
    areas_carry_on(
      before.areas(0, plan, lane),
      before.area_pages,
      areas,
      closed + period,
      plan,
      lane,
    )
  }

  (@month, @area_page) = (@month + 1, 0)
  (@this_page, @next_page) = (@next_page, @page_of_month[@month + 1])
}

// Returns a lane's cash and vacant area under one plan, once this month's entries have been made.
pub fn Books.this_month(self, plan: Book, lane: Int) -> (Int, Int) {
  (own, shared) = (plan * lanes + lane, both * lanes + lane)
  cash = @cash_pages[@this_page - @area_page..=@this_page].sum(page => page[own] + page[shared])
  vacant = @area_pages[..@area_page].sum(page => Int(page[own]) + page[shared])
  (@totals[plan].cash[lane] + cash, @totals[plan].vacant[lane] + vacant)
}

// Pays `refit` this month, and changes the monthly cash from the next one on.
pub inline fn Books.pay_and_add_cash(edit self, account: Account, refit: Cents, change: Flow) {
  claim every p: Probe {
    if @has(p) {
      @shows(p)
        == (old self).shows(p)
          + only_if(p.reads(account), p.payment(@month, refit) + p.cash_from(@month + 1, change))
    }
  }

  @add_cash_now(account, -refit)
  @add_cash(account, refit + change)
}

// Changes the monthly cash from this month on.
pub inline fn Books.add_cash_now(edit self, account: Account, change: Flow) {
  claim every p: Probe {
    if @has(p) {
      @shows(p) == (old self).shows(p) + only_if(p.reads(account), p.cash_from(@month, change))
    }
  }

  @cash_pages[@this_page][account] += change
  proof wrote_cash(old self, self, @month)
}

// Changes the monthly cash from next month on.
pub inline fn Books.add_cash(edit self, account: Account, change: Flow) {
  claim every p: Probe {
    if @has(p) {
      @shows(p) == (old self).shows(p) + only_if(p.reads(account), p.cash_from(@month + 1, change))
    }
  }

  @cash_pages[@next_page][account] += change
  proof wrote_cash(old self, self, @month + 1)
}

// Changes the monthly cash from `wait` months later than that.
pub inline fn Books.add_cash_after(edit self, account: Account, wait: Size, change: Flow) {
  require wait <= @longest_wait
  claim every p: Probe {
    if @has(p) {
      @shows(p)
        == (old self).shows(p) + only_if(p.reads(account), p.cash_from(@month + 1 + wait, change))
    }
  }

  @cash_pages[@page_of_month[Int(@month) + 1 + wait]][account] += change
  proof wrote_cash(old self, self, @month + 1 + wait)
}

// Changes the vacant area from next month on.
pub inline fn Books.add_vacant(edit self, account: Account, change: i32) {
  claim every p: Probe {
    if @has(p) {
      @shows(p) == (old self).shows(p) + only_if(p.reads(account), p.area_from(@month + 1, change))
    }
  }

  @area_pages[@area_page][account] += change
  proof wrote_area(old self, self)
}

// Does what `pay_and_add_cash` does, in each lane of `changing`. Only those of `paying` pay the
// refit, and `change` gives a lane's change if it pays and if it doesn't.
pub inline fn Books.add_cash_in(
  edit self,
  book: Book,
  changing: Mask,
  paying: Mask,
  refit: Cents,
  change: fn(Lane) -> (Flow, Flow),
) {
  claim every p: Probe {
    if @has(p) {
      @shows(p)
        == (old self).shows(p) + only_if(
          p.reads_book(book),
          p.cash_from(@month, only_if(p.is_in(paying), -refit))
            + p.cash_from(@month + 1, lane_change(changing, paying, refit, change(p.lane), p.lane)),
        )
    }
  }

  if refit > 0 { @charge_in(book, paying, refit) }

  spec charged = self
  add_changes(edit @cash_pages[@next_page].chunk(book, lanes), changing, paying, refit, change)
  proof wrote_cash(charged, self, @month + 1)
}

// Pays `amount` in each lane of `paying`, in this month only.
pub inline fn Books.pay_in(edit self, book: Book, paying: Mask, amount: Cents) {
  claim every p: Probe {
    if @has(p) {
      @shows(p)
        == (old self).shows(p)
          + only_if(p.reads_book(book) and p.is_in(paying), p.payment(@month, amount))
    }
  }

  // It's entered as a refit is, but with no change in any lane's monthly cash.
  @add_cash_in(book, paying, paying, amount, _ => (0, 0))
}

spec fn lane_change(
  changing: [u64],
  paying: Mask,
  refit: Int,
  change: (Flow, Flow),
  lane: Int,
) -> Int {
  only_if(
    block.has(changing, lane),
    if block.has(paying, lane) { change.0 + refit } else { change.1 },
  )
}

inline fn Books.charge_in(edit self, book: Book, paying: Mask, amount: Cents) {
  claim every p: Probe {
    if @has(p) {
      @shows(p)
        == (old self).shows(p)
          + only_if(p.reads_book(book) and p.is_in(paying), p.cash_from(@month, -amount))
    }
  }

  charge(edit @cash_pages[@this_page].chunk(book, lanes), paying, amount)
  proof wrote_cash(old self, self, @month)
}

// These three take a mask as a slice, so that its loop isn't unrolled and spilled to the stack.
simd fn add_changes(
  edit entries: [Int],
  changing: [u64],
  paying: Mask,
  refit: Cents,
  change: fn(Lane) -> (Flow, Flow),
) {
  require entries.size == lanes, changing.size <= words
  claim every lane in 0..lanes {
    entries[lane] == (old entries)[lane] + lane_change(changing, paying, refit, change(lane), lane)
  }

  for word, changers in changing {
    payers = paying[word]
    for row in 0..8 {
      invariant every lane in 0..lanes {
        entries[lane]
          == (old entries)[lane] + only_if(
            lane < 64 * word + 8 * row,
            lane_change(changing, paying, refit, change(lane), lane),
          )
      }

      at = 64 * word + 8 * row
      var sums = [0; 8]
      for k in 0..8 {
        (if_paying, if_not) = change(at + k)
        amount = if has_lane(payers, 8 * row + k) { if_paying + refit } else { if_not }
        sums[k] = entries[at + k] + if has_lane(changers, 8 * row + k) { amount } else { 0 }
      }

      for k in 0..8 { entries[at + k] = sums[k] }
    }
  }
}

simd fn charge(edit entries: [Int], paying: [u64], amount: Cents) {
  require entries.size == lanes, paying.size <= words
  claim every lane in 0..lanes {
    entries[lane] == (old entries)[lane] + only_if(block.has(paying, lane), -amount)
  }

  for word, payers in paying {
    for row in 0..8 {
      invariant every lane in 0..lanes {
        entries[lane]
          == (old entries)[lane]
            + only_if(lane < 64 * word + 8 * row, only_if(block.has(paying, lane), -amount))
      }

      at = 64 * word + 8 * row
      var sums = [0; 8]
      for k in 0..8 {
        sums[k] = entries[at + k] - if has_lane(payers, 8 * row + k) { amount } else { 0 }
      }

      for k in 0..8 { entries[at + k] = sums[k] }
    }
  }
}

pub fn Books.add_vacant_in(edit self, book: Book, changing: Mask, change: i32) {
  claim every p: Probe {
    if @has(p) {
      @shows(p)
        == (old self).shows(p)
          + only_if(p.reads_book(book) and p.is_in(changing), p.area_from(@month + 1, change))
    }
  }

  add_area(edit @area_pages[@area_page].chunk(book, lanes), changing, change)
  proof wrote_area(old self, self)
}

simd fn add_area(edit entries: [i32], changing: [u64], change: i32) {
  require entries.size == lanes, changing.size <= words
  claim every lane in 0..lanes {
    entries[lane] == (old entries)[lane] + only_if(block.has(changing, lane), change)
  }

  for word, changers in changing {
    for row in 0..4 {
      invariant every lane in 0..lanes {
        entries[lane]
          == (old entries)[lane]
            + only_if(lane < 64 * word + 16 * row, only_if(block.has(changing, lane), change))
      }

      at = 64 * word + 16 * row
      bits = u32((changers >> (16 * row)) & 0xffff)
      var sums = [i32(0); 16]
      for k in 0..16 {
        sums[k] = entries[at + k] + if bits & (u32(1) << k) != 0 { change } else { 0 }
      }

      for k in 0..16 { entries[at + k] = sums[k] }
    }
  }
}

inline fn has_lane(bits: u64, lane: Int) -> Bool { bits & (u64(1) << lane) != 0 }

// One lane's cash under one plan.
type Till { cash: Int, income: Int, drawn: Int, reserve: Int }

inline fn Totals.till(self, lane: Int) -> Till {
  Till { cash: @cash[lane], income: @income[lane], drawn: @drawn[lane], reserve: @reserve[lane] }
}

inline fn Totals.set_till(edit self, lane: Int, till: Till) {
  @cash[lane] = till.cash
  @income[lane] = till.income
  @drawn[lane] = till.drawn
  @reserve[lane] = till.reserve
}

inline fn Till.after(self, page: CashPage, plan: Plan, lane: Lane) -> Till {
  claim result.sums() == @sums().after(change_on(page, plan, lane))

  cash = @cash + (page[plan * lanes + lane] + page[both * lanes + lane])
  drawn = max(@drawn - cash, 0)
  Till { cash, income: @income + cash, drawn, reserve: max(@reserve, drawn) }
}

// The lowest and the highest of some flows.
type Extremes { low: Int = 0, high: Int = 0 }

inline fn Extremes.with_three(self, a: Int, b: Int, c: Int) -> Extremes {
  Extremes { low: min(min(@low, a), min(b, c)), high: max(max(@high, a), max(b, c)) }
}

inline fn Extremes.with_page(self, page: CashPage, lane: Int) -> Extremes {
  @with_three(page[lane], page[lanes + lane], page[2 * lanes + lane])
}

// A total is the sum of fewer than 1,024 months' flows.
inline fn Extremes.with_till(self, till: Till) -> Extremes {
  @with_three(till.cash, till.income >> 10, till.drawn >> 10)
}

// A vector's test for overflow costs five times as much as its sum. So this tests the range of all
// that it adds up, once, and has each month written out so that the compiler can prove the rest.
simd fn close_cash(edit pages: [CashPage], edit totals: [Totals; 2]) {
  require pages.size == 6
  claim every plan in 0..2 {
    every lane in 0..lanes {
      totals[plan].sums(lane)
        == (old totals)[plan].sums(lane).after_pages(old pages, period, plan, lane)
    }
  }

  claim every plan in 0..2 {
    totals[plan].vacant == (old totals)[plan].vacant
      and totals[plan].peak_vacancy == (old totals)[plan].peak_vacancy
  }

  claim every page in pages {
    every entry in page { entry == 0 }
  }

  for lane in 0..lanes {
    invariant every plan in 0..2 {
      every k in 0..lanes {
        totals[plan].sums(k)
          == if k < lane {
            (old totals)[plan].sums(k).after_pages(pages, period, plan, k)
          } else {
            (old totals)[plan].sums(k)
          }
      }
    }

    tills = (totals[planned].till(lane), totals[suggested].till(lane))
    var range = Extremes {}.with_till(tills.0).with_till(tills.1)
    range = range.with_page(pages[0], lane).with_page(pages[1], lane).with_page(pages[2], lane)
    range = range.with_page(pages[3], lane).with_page(pages[4], lane).with_page(pages[5], lane)
    if (range.low < -most_flow) | (range.high >= most_flow) {
      panic("a building's limits bound its cash")
    }

    totals[planned].set_till(lane, tills.0.after_period(pages, planned, lane))
    totals[suggested].set_till(lane, tills.1.after_period(pages, suggested, lane))
  }

  clear(edit pages)
}

inline fn Till.after_period(self, pages: [CashPage], plan: Plan, lane: Lane) -> Till {
  claim result.sums() == @sums().after_pages(pages, period, plan, lane) by {
    unfold @sums().after_pages(pages, period, plan, lane) 7
  }

  half = @after(pages[0], plan, lane).after(pages[1], plan, lane).after(pages[2], plan, lane)
  half.after(pages[3], plan, lane).after(pages[4], plan, lane).after(pages[5], plan, lane)
}

simd fn close_areas(edit pages: [AreaPage; period], edit totals: [Totals; 2], used: LaneCount) {
  claim every plan in 0..2 {
    every lane in 0..used {
      totals[plan].areas(lane)
          == (old totals)[plan].areas(lane).after_pages(old pages, period, plan, lane)
        and totals[plan].sums(lane) == (old totals)[plan].sums(lane)
    }
  }

  claim every page in pages {
    every entry in page { entry == 0 }
  }

  close_plan_areas(pages, planned, edit totals[planned], used)
  close_plan_areas(pages, suggested, edit totals[suggested], used)
  pages = [[0; accounts]; period]
}

inline fn close_plan_areas(
  pages: [AreaPage; period],
  plan: Plan,
  edit totals: Totals,
  used: LaneCount,
) {
  claim every lane in 0..used {
    totals.areas(lane) == (old totals).areas(lane).after_pages(pages, period, plan, lane)
  }

  for row in 0..used.ceil_div(16) {
    invariant every lane in 0..lanes {
      totals.areas(lane)
        == if lane < 16 * row {
          (old totals).areas(lane).after_pages(pages, period, plan, lane)
        } else {
          (old totals).areas(lane)
        }
    }

    at = 16 * row
    var vacant = [i32(0); 16], peak = [i32(0); 16]
    for k in 0..16 { vacant[k] = totals.vacant[at + k] }
    for k in 0..16 { peak[k] = totals.peak_vacancy[at + k] }
    for done, page in pages {
      invariant every lane in at..at + 16 {
        Areas { vacant: vacant[lane - at], peak: peak[lane - at] }
          == totals.areas(lane).after_pages(pages, done, plan, lane)
      }

      for k in 0..16 {
        peak[k] = max(peak[k], vacant[k])
        vacant[k] += page[plan * lanes + at + k] + page[both * lanes + at + k]
      }
    }

    for k in 0..16 { totals.vacant[at + k] = vacant[k] }
    for k in 0..16 { totals.peak_vacancy[at + k] = peak[k] }
  }
}

simd fn planned_change(page: AreaPage) -> Int {
  var sum = 0
  for lane in 0..lanes {
    sum += Int(page[planned * lanes + lane]) + page[both * lanes + lane]
  }

  sum
}
