// Why the books' figures are the sums of their entries, though pages are reused.
part of books

type Page = List<Int>

// What the closed months' pages held, and the figures that those changed.
spec data Archive {
  first_cash: Int = 0,
  first_vacant: Int = 0,
  cash_pages: List<Page> = [],
  area_pages: List<Page> = [],
}

// The change that the first `count` pages make under one plan.
spec fn total_change(pages: [Page], count: Int, plan: Plan, lane: Lane) -> Int {
  if count <= 0 { return 0 }
  total_change(pages, count - 1, plan, lane)
    + if count <= pages.size { change_on(pages[count - 1], plan, lane) } else { 0 }
}

spec fn change_on(page: [Int], plan: Plan, lane: Lane) -> Int {
  if page.size == accounts { page[plan * lanes + lane] + page[both * lanes + lane] } else { 0 }
}

// A page for each month from the first, as far as the open pages reach.
spec fn Books.cash_journal(self) -> [Page] {
  range_list(0, min(@months, @archive.cash_pages.size + @cash_pages.size - 1)).map(month => {
    if month < @archive.cash_pages.size {
      @archive.cash_pages[month]
    } else {
      @cash_pages[@page_of_month[month]]
    }
  })
}

spec fn Books.area_journal(self) -> [Page] { @archive.area_pages + @area_pages }

// A Till without its limits.
spec data Sums { cash: Int, income: Int, drawn: Int, reserve: Int }

spec fn Sums.after(self, change: Int) -> Sums {
  cash = @cash + change
  drawn = max(@drawn - cash, 0)
  Sums { cash, income: @income + cash, drawn, reserve: max(@reserve, drawn) }
}

spec fn Sums.after_pages(self, pages: [Page], count: Int, plan: Plan, lane: Lane) -> Sums {
  if not (0 < count <= pages.size) { return self }
  @after_pages(pages, count - 1, plan, lane).after(change_on(pages[count - 1], plan, lane))
}

spec fn Totals.sums(self, lane: Lane) -> Sums {
  Sums { cash: @cash[lane], income: @income[lane], drawn: @drawn[lane], reserve: @reserve[lane] }
}

spec fn Till.sums(self) -> Sums {
  Sums { cash: @cash, income: @income, drawn: @drawn, reserve: @reserve }
}

spec data Areas { vacant: Int, peak: Int }

spec fn Areas.after_pages(self, pages: [Page], count: Int, plan: Plan, lane: Lane) -> Areas {
  if not (0 < count <= pages.size) { return self }
  Areas { vacant, peak } = @after_pages(pages, count - 1, plan, lane)
  Areas { vacant: vacant + change_on(pages[count - 1], plan, lane), peak: max(peak, vacant) }
}

spec fn Totals.areas(self, lane: Lane) -> Areas {
  Areas { vacant: @vacant[lane], peak: @peak_vacancy[lane] }
}

spec fn Archive.sums(self, count: Int, plan: Plan, lane: Lane) -> Sums {
  Sums { cash: @first_cash, income: 0, drawn: 0, reserve: 0 }.after_pages(
    @cash_pages, count, plan, lane,
  )
}

spec fn Archive.areas(self, count: Int, plan: Plan, lane: Lane) -> Areas {
  Areas { vacant: @first_vacant, peak: 0 }.after_pages(@area_pages, count, plan, lane)
}

spec fn Archive.adds_up_to(self, totals: [Totals; 2], used: LaneCount) -> Bool {
  every plan in 0..2 {
    every lane in 0..used {
      totals[plan].sums(lane) == @sums(@cash_pages.size, plan, lane)
        and totals[plan].areas(lane) == @areas(@area_pages.size, plan, lane)
    }
  }
}

pub proof fn turns_differ(a: Int, b: Int, count: Int) {
  require 0 <= a, 0 <= b, count > 0
  claim if a != b and -count < a - b < count { a % count != b % count }
}

proof fn period_is_together(month: Size, in_turn: Int) {
  require in_turn > 0, in_turn % period == 0, month % period == 0
  claim month % in_turn + period <= in_turn
  claim every k in 0..period { (month + k) % in_turn == month % in_turn + k }
}

// Writing on one month's page changes the cash from that month on, and nothing else.
proof fn wrote_cash(before: Books, after: Books, month: Int) {
  require before.month <= month <= before.month + 1 + before.longest_wait
  require after.month == before.month,
    after.months == before.months,
    after.archive == before.archive
  require after.page_of_month == before.page_of_month, after.area_pages == before.area_pages
  require after.cash_pages.size == before.cash_pages.size

  spec at = before.page_of_month[month]

  require every i, page in before.cash_pages { i == at or after.cash_pages[i] == page }

  claim every p: Probe {
    if p.month < before.months {
      change = change_on(after.cash_pages[at], p.plan, p.lane)
        - change_on(before.cash_pages[at], p.plan, p.lane)
      after.shows(p) == before.shows(p) + p.cash_from(month, change)
    }
  } by {
    one_page_differs(
      before.cash_journal(),
      after.cash_journal(),
      month,
      p.month + 1,
      p.plan,
      p.lane,
    )
  }

  prove every other in 0..before.cash_journal().size {
    other == month or after.cash_journal()[other] == before.cash_journal()[other]
  } by {
    turns_differ(month, other, before.cash_pages.size - 1)
  }
}

proof fn one_page_differs(
  before: [Page],
  after: [Page],
  at: Size,
  count: Int,
  plan: Plan,
  lane: Lane,
) {
  require after.size == before.size, every i in 0..before.size { i == at or after[i] == before[i] }
  claim total_change(after, count, plan, lane)
    == total_change(before, count, plan, lane)
      + if at < min(count, before.size) {
        change_on(after[at], plan, lane) - change_on(before[at], plan, lane)
      } else {
        0
      }

  if count > 0 { one_page_differs(before, after, at, count - 1, plan, lane) }
}

// Writing on this month's page of areas changes them from next month on, and nothing else.
proof fn wrote_area(before: Books, after: Books) {
  require after.months == before.months, after.archive == before.archive
  require after.page_of_month == before.page_of_month, after.cash_pages == before.cash_pages

  spec at = before.area_page

  require every i, page in before.area_pages { i == at or after.area_pages[i] == page }

  claim every p: Probe {
    change = change_on(after.area_pages[at], p.plan, p.lane)
      - change_on(before.area_pages[at], p.plan, p.lane)
    after.shows(p) == before.shows(p) + p.area_from(before.month + 1, change)
  } by {
    one_page_differs(
      before.area_journal(),
      after.area_journal(),
      before.month,
      p.month,
      p.plan,
      p.lane,
    )
  }
}

proof fn blank_pages_add_nothing(pages: [Page], more: [Page], count: Int, plan: Plan, lane: Lane) {
  require pages.is_prefix_of(more),
    every i in pages.size..min(count, more.size) { change_on(more[i], plan, lane) == 0 }
  claim total_change(more, count, plan, lane) == total_change(pages, count, plan, lane)

  if count > 0 { blank_pages_add_nothing(pages, more, count - 1, plan, lane) }
}

proof fn sums_carry_on(
  first: Sums,
  closed: [Page],
  more: [Page],
  count: Int,
  plan: Plan,
  lane: Lane,
) {
  require 0 <= count <= closed.size + more.size
  claim first.after_pages(closed + more, count, plan, lane)
    == first
      .after_pages(closed, min(count, closed.size), plan, lane)
      .after_pages(more, count - closed.size, plan, lane)

  if count > 0 { sums_carry_on(first, closed, more, count - 1, plan, lane) }
}

proof fn areas_carry_on(
  first: Areas,
  closed: [Page],
  more: [Page],
  count: Int,
  plan: Plan,
  lane: Lane,
) {
  require 0 <= count <= closed.size + more.size
  claim first.after_pages(closed + more, count, plan, lane)
    == first
      .after_pages(closed, min(count, closed.size), plan, lane)
      .after_pages(more, count - closed.size, plan, lane)

  if count > 0 { areas_carry_on(first, closed, more, count - 1, plan, lane) }
}

// Just after a closing, the totals sum up the months that the books show.
pub proof fn totals_sum_up(books: Books, plan: Plan, lane: Lane, cash: [Int], vacant: [Int]) {
  require books.month % period == 0,
    lane < books.used,
    cash.size == books.month,
    vacant.size == books.month
  require every month, amount in cash { amount == books.cash_in(month, plan, lane) }
  require every month, area in vacant { area == books.vacant_in(month, plan, lane) }
  claim books.totals[plan].income[lane] == cash.sum()
  claim books.totals[plan].reserve[lane] == reserve.needed(cash)
  claim books.totals[plan].peak_vacancy[lane] == peak_of(vacant)

  spec archive = books.archive

  archive_sums_up(archive, plan, lane, cash, vacant)
}

proof fn archive_sums_up(archive: Archive, plan: Plan, lane: Lane, cash: [Int], vacant: [Int]) {
  require vacant.size == cash.size,
    cash.size <= min(archive.cash_pages.size, archive.area_pages.size)
  require every month, amount in cash {
    amount == archive.first_cash + total_change(archive.cash_pages, month + 1, plan, lane)
  }

  require every month, area in vacant {
    area == archive.first_vacant + total_change(archive.area_pages, month, plan, lane)
  }

  claim archive.sums(cash.size, plan, lane) == Sums {
    cash: archive.first_cash + total_change(archive.cash_pages, cash.size, plan, lane),
    income: cash.sum(),
    drawn: reserve.drawn(cash),
    reserve: reserve.needed(cash),
  }

  claim archive.areas(cash.size, plan, lane) == Areas {
    vacant: archive.first_vacant + total_change(archive.area_pages, cash.size, plan, lane),
    peak: peak_of(vacant),
  }

  if cash.size > 0 {
    archive_sums_up(archive, plan, lane, cash[..cash.size - 1], vacant[..cash.size - 1])
  }
}
