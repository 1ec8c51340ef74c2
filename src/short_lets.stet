// Suites whose leases end so often that it's quicker to work out every month, in every lane, than
// to enter each change.
part proofs/short_lets

import ./block { Keys, Lane, LaneCount, Moods, lanes }
import ./books { Account, Books, Plan, planned, suggested }
import ./building { Lease, Term }
import ./chance { Chance }
import ./dice
import ./market { Mood }
import ./model { Model, Rates, ShortLet, has_date, lists }
import ./probe { Probe, only_if }
import ./rules { Site, Tenure }

type Month = i32 where 0 <= it < 12 * building.max_years
type Rent = Int where 0 <= it <= 2 * building.max_cents

// A suite's state in 16 lanes, under one plan. It's vacant after `last_month`, and until then it's
// rent-free before `first_paid_month`.
type State { last_month: [i32; 16], first_paid_month: [i32; 16], rent: [Rent; 16] }

// The `last_month` of a sitting tenant's lease. It hides the lease's end from `run_row`, which so
// needs no code for breaks or planned terms.
const sitting = i32.max_value()

// The shared market in one month, in 16 lanes.
type Climate { keys: [u32; 16] = [0; 16], moods: [Mood; 16] = [0; 16], month: Month }

// A month's cash in 16 lanes, and the area that's vacant at its end.
type Sums { cash: [Int; 16], vacant: [i32; 16] }

// 16 lanes, with each suite's state and the last month's sums, under each plan.
type Row { states: List<[State; 2]>, last_sums: [Sums; 2] }

pub type ShortLets { used: LaneCount = lanes, rows: List<Row> = [] }

pub fn ShortLets.new() -> ShortLets { ShortLets {} }

// The probe's lane is as the rules have it when `month` begins.
pub spec fn ShortLets.follows(self, suites: [ShortLet], month: Int, p: Probe) -> Bool {
  if suites.is_empty() { return @rows.is_empty() }
  p.lane < @used and p.lane / 16 < @rows.size and @rows[p.lane / 16].follows(suites, month, p)
}

// The short lets' part of what the books show when `month` begins.
pub spec fn booked(suites: [ShortLet], month: Int, p: Probe) -> Int {
  latest(suites, min(month, p.month + Int(p.is_cash)), p)
}

pub fn ShortLets.start(edit self, suites: [ShortLet], count: LaneCount) {
  claim every p: Probe {
    if p.lane < count { @follows(suites, 0, p) }
  }

  @used = count
  @rows.clear()
  if not suites.is_empty() { @rows.grow_to(count.ceil_div(16), Row.new(suites)) }
}

pub fn ShortLets.enter_month(edit self, model: Model, keys: Keys, moods: Moods, edit books: Books) {
  spec month = Int(old books.month)
  claim every p: Probe {
    if books.has(p)
        and p.is_dealt(keys, moods, month)
        and (old self).follows(model.short_lets, month, p) {
      @follows(model.short_lets, month + 1, p)
        and books.shows(p) - booked(model.short_lets, month + 1, p)
          == (old books).shows(p) - booked(model.short_lets, month, p)
    }
  }

  spec suites = model.short_lets
  for number in 0..@rows.size {
    invariant every p: Probe {
      if books.has(p) and p.is_dealt(keys, moods, month) and (old self).follows(suites, month, p) {
        is_done = p.lane / 16 < number
        books.shows(p)
            == (old books).shows(p)
              + only_if(is_done, booked(suites, month + 1, p) - booked(suites, month, p))
          and (not is_done or @rows[p.lane / 16].follows(suites, month + 1, p))
      }
    }

    climate = Climate.new(keys, moods, number, Month(books.month))
    @rows[number].enter_month(model, climate, number, min(@used - 16 * number, 16), edit books)
  }
}

// The area that's let at the end of `month`, which has to be the last one that was entered.
pub fn ShortLets.occupied_after(
  self,
  suites: [ShortLet],
  month: Int,
  plan: Plan,
  lane: Lane,
) -> Int {
  var area = 0
  for i, suite in suites {
    if @rows[lane / 16].states[i][plan].last_month[lane % 16] > month { area += suite.rates.area }
  }

  area
}

inline fn Climate.new(keys: Keys, moods: Moods, row: Int, month: Month) -> Climate {
  claim result.month == month
  claim every p: Probe {
    if p.lane / 16 == row and p.is_dealt(keys, moods, month) { result.suits(p) }
  }

  var climate = Climate { month }
  climate.keys.copy_from(keys.chunk(row, 16))
  climate.moods.copy_from(moods.chunk(row, 16))
  climate
}

fn Row.new(suites: [ShortLet]) -> Row {
  claim every p: Probe { result.follows(suites, 0, p) }

  vacant = suites.sum(suite => if suite.lease is none { Int(suite.rates.area) } else { 0 })
  Row {
    states: suites.map(suite => [State.new(suite.lease); 2]),
    last_sums: [Sums { cash: [0; 16], vacant: [i32(vacant); 16] }; 2],
  }
}

fn State.new(lease: Lease?) -> State {
  State {
    last_month: [if lease is none { -1 } else { sitting }; 16],
    first_paid_month: [i32(lease?.first_paid_month else 0); 16],
    rent: [Rent(lease?.rent else 0); 16],
  }
}

// This is row `number`, and its first `count` lanes are in use.
fn Row.enter_month(
  edit self,
  model: Model,
  climate: Climate,
  number: Size,
  count: Int,
  edit books: Books,
) {
  spec lets = model.short_lets
  spec month = Int(climate.month)
  proved require books.month == month, 16 * number + count <= lanes
  claim every p: Probe {
    if books.has(p) and p.lane / 16 != number { books.shows(p) == (old books).shows(p) }
  }

  claim every p: Probe {
    if books.has(p)
        and p.lane / 16 == number
        and p.lane % 16 < count
        and climate.suits(p)
        and (old self).follows(lets, month, p) {
      @follows(lets, month + 1, p)
        and books.shows(p)
          == (old books).shows(p) + booked(lets, month + 1, p) - booked(lets, month, p)
    }
  }

  var sums = run_row(model.short_lets, edit @states, climate)
  reach_dates(
    model.short_lets,
    model.short_let_dates[climate.month],
    edit @states,
    climate,
    edit sums,
  )
  enter_changes(@last_sums[planned], sums[planned], planned, number, count, edit books)
  enter_changes(@last_sums[suggested], sums[suggested], suggested, number, count, edit books)
  @last_sums = sums
}

inline fn enter_changes(
  before: Sums,
  now: Sums,
  plan: Plan,
  row: Size,
  count: Int,
  edit books: Books,
) {
  proved require 16 * row + count <= lanes
  claim every p: Probe {
    if books.has(p) {
      is_here = p.plan == plan and p.lane / 16 == row and p.lane % 16 < count
      books.shows(p) == (old books).shows(p) + only_if(is_here, change(before, now, books.month, p))
    }
  }

  for k in 0..count {
    invariant k <= 16

    account = Account(plan * lanes + 16 * row + k)
    books.add_cash_now(account, now.cash[k] - before.cash[k])
    books.add_vacant(account, now.vacant[k] - before.vacant[k])
  }
}

// Works out the month for every suite, apart from the sitting tenants' dates.
simd fn run_row(suites: [ShortLet], edit states: [[State; 2]], climate: Climate) -> [Sums; 2] {
  require states.size == suites.size
  spec month = Int(climate.month)
  claim every p: Probe {
    if climate.suits(p) and all_follow(suites, old states, month, p) {
      result[p.plan].figure(p) == total(suites, states, suites.size, month, p)
        and every i, suite in suites { cell_in(states[i], p).is_run(suite, month, p) }
    }
  }

  var sums = [Sums { cash: [0; 16], vacant: [0; 16] }; 2]
  for i, suite in suites {
    invariant every later in i..suites.size { states[later] == (old states)[later] }
    invariant every p: Probe {
      if climate.suits(p) and all_follow(suites, old states, month, p) {
        sums[p.plan].figure(p) == total(suites, states, i, month, p)
          and every done in 0..i { cell_in(states[done], p).is_run(suites[done], month, p) }
      }
    }

    spec before = states
    run_suite(suite, edit states[i], climate, edit sums)
    prove every p: Probe {
      total(suites, states, i, month, p) == total(suites, before, i, month, p)
    }

    prove every p: Probe {
      total(suites, states, i + 1, month, p)
        == total(suites, states, i, month, p) + cell_in(states[i], p).part(suite, month, p)
    }
  }

  sums
}

inline fn run_suite(
  suite: ShortLet,
  edit states: [State; 2],
  climate: Climate,
  edit sums: [Sums; 2],
) {
  spec month = Int(climate.month)
  claim every p: Probe {
    if climate.suits(p) and cell_in(old states, p).follows(suite, month, p) {
      cell_in(states, p).is_run(suite, month, p)
        and sums[p.plan].figure(p)
          == (old sums)[p.plan].figure(p) + cell_in(states, p).part(suite, month, p)
    }
  } by {
    a_month_follows_the_rules(cell_in(old states, p), suite, month, p)
  }

  offers = Offers.new(suite, climate)
  states[planned].run_month(suite.rates, offers, climate.month, edit sums[planned])
  states[suggested].run_month(suite.rates, offers, climate.month, edit sums[suggested])
}

// A suite has at most one decision in a month, so one roll serves for a renewal or a letting,
// whichever is due in that lane.
type Offers {
  renews_by: [i32; 16] = [0; 16],
  lets_by: [i32; 16] = [0; 16],
  paid_from: [i32; 16] = [0; 16],
  rent: [Rent; 16] = [0; 16],
}

inline fn Offers.new(suite: ShortLet, climate: Climate) -> Offers {
  claim every p: Probe {
    if climate.suits(p) { result.at(p.lane % 16) == Offer.of(suite, climate.month, p) }
  }

  Climate { keys, moods, month } = climate
  rates = suite.rates
  var offers = Offers {}
  for k in 0..16 {
    invariant every p: Probe {
      if climate.suits(p) and p.lane % 16 < k {
        offers.at(p.lane % 16) == Offer.of(suite, month, p)
      }
    }

    roll = dice.roll(keys[k], rates.key)
    prove roll == rules.roll(keys[k], rates.key)
    offers.renews_by[k] = rates.renewal.winning_sides(moods[k]) - roll
    offers.lets_by[k] = suite.letting.winning_sides(moods[k]) - roll
    offers.paid_from[k] = month + 1 + rates.free_months_in(moods[k])
    offers.rent[k] = rates.going_rent(moods[k])
  }

  offers
}

inline fn State.run_month(edit self, rates: Rates, offers: Offers, month: Month, edit sums: Sums) {
  claim every k in 0..16 {
    before = (old self).cell(k)
    @cell(k) == before.after(offers.at(k), rates, month)
      and sums.cash[k] == (old sums).cash[k] + before.flow(offers.at(k), rates, month)
      and sums.vacant[k] == (old sums).vacant[k] + only_if(@last_month[k] <= month, rates.area)
  }

  var last_month = @last_month, first_paid_month = @first_paid_month
  var rent = @rent, flow = [0; 16]
  for k in 0..16 {
    invariant every j in 0..16 {
      cell = Cell {
        last_month: last_month[j],
        first_paid_month: first_paid_month[j],
        rent: rent[j],
      }

      if j >= k {
        cell == @cell(j)
      } else {
        cell == @cell(j).after(offers.at(j), rates, month)
          and flow[j] == @cell(j).flow(offers.at(j), rates, month)
      }
    }

    is_let = month <= last_month[k]
    signs =
      (month >= last_month[k]) & (0 < if is_let { offers.renews_by[k] } else { offers.lets_by[k] })

    paid = if month >= first_paid_month[k] { rent[k] } else { 0 }
    income = if is_let { paid } else { -rates.empty_cost }
    refit = if is_let { rates.renewal_refit } else { rates.refit }
    flow[k] = income - if signs { refit } else { 0 }

    first_paid = if is_let { month + 1 } else { offers.paid_from[k] }
    first_paid_month[k] = if signs { first_paid } else { first_paid_month[k] }
    last_month[k] = if signs { month + i32(rates.term) } else { last_month[k] }
    rent[k] = if signs { offers.rent[k] } else { rent[k] }
  }

  self = State { last_month, first_paid_month, rent }
  for k in 0..16 { sums.cash[k] += flow[k] }
  for k in 0..16 {
    sums.vacant[k] += if last_month[k] <= month { rates.area } else { 0 }
  }
}

// `due` has the suites whose sitting tenant may leave this month.
fn reach_dates(
  suites: [ShortLet],
  due: [u16],
  edit states: [[State; 2]],
  climate: Climate,
  edit sums: [Sums; 2],
) {
  spec month = Int(climate.month)
  proved require states.size == suites.size
  proved require every i, suite in suites {
    lists(due, i) == has_date(suite.rates.site(planned), month)
  }

  claim every p: Probe {
    if climate.suits(p) and all_are_run(suites, old states, old sums, month, p) {
      all_follow(suites, states, month + 1, p)
        and sums[p.plan].figure(p) == latest(suites, month + 1, p)
    }
  } by {
    settled_parts_add_up(suites, states, month, p)
  }

  for done, i in due {
    invariant every p: Probe {
      if climate.suits(p) and all_are_run(suites, old states, old sums, month, p) {
        all_are_run(suites, states, sums, month, p) and every j, suite in suites {
          if lists(due[..done], j) { cell_in(states[j], p).follows(suite, month + 1, p) }
        }
      }
    }

    spec before = states
    reach_date(suites[i], edit states[i], climate, edit sums)
    proof one_part_differs(suites, before, states, i, month)
  }
}

fn reach_date(suite: ShortLet, edit states: [State; 2], climate: Climate, edit sums: [Sums; 2]) {
  proved require has_date(suite.rates.site(planned), climate.month)
  claim every p: Probe {
    if climate.suits(p) {
      cell_in(states, p).has_settled(
        cell_in(old states, p),
        sums[p.plan].figure(p) - (old sums)[p.plan].figure(p),
        suite,
        climate.month,
        p,
      )
    }
  }

  states[planned].decide(suite, planned, climate, edit sums[planned])
  states[suggested].decide(suite, suggested, climate, edit sums[suggested])
}

// Lets the sitting tenant decide, in the lanes where they haven't left at an earlier break.
fn State.decide(edit self, suite: ShortLet, plan: Plan, climate: Climate, edit sums: Sums) {
  proved require has_date(suite.rates.site(planned), climate.month)
  claim every p: Probe {
    if p.plan == plan and climate.suits(p) {
      @cell(p.lane % 16).has_settled(
        (old self).cell(p.lane % 16),
        sums.figure(p) - (old sums).figure(p),
        suite,
        climate.month,
        p,
      )
    }
  } by {
    a_date_follows_the_rules((old self).cell(p.lane % 16), suite, climate.month, p)
  }

  (rates, month) = (suite.rates, climate.month)
  lease = suite.lease else panic("only a lease has dates")
  is_expiry = month == lease.last_month()
  staying = if is_expiry { rates.renewal } else { Chance.of_percent(100 - lease.break_odds) }
  for k, mood in climate.moods {
    invariant every p: Probe {
      if p.plan == plan and climate.suits(p) {
        before = (old self).cell(p.lane % 16)
        (@cell(p.lane % 16), sums.figure(p) - (old sums).figure(p))
          == if p.lane % 16 < k { before.at_date(suite, month, p) } else { (before, 0) }
      }
    }

    if @last_month[k] != sitting { continue }

    roll = dice.roll(climate.keys[k], rates.key)
    prove roll == rules.roll(climate.keys[k], rates.key)
    if roll >= staying.winning_sides(mood) {
      @last_month[k] = month
      sums.vacant[k] += rates.area
    } else if is_expiry {
      @last_month[k] = month + i32(suite.terms[plan])
      @rent[k] = rates.going_rent(mood)
      sums.cash[k] -= rates.renewal_refit
    }
  }
}
