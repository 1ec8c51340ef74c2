// Suites whose leases end so often that it's quicker to work out every month, in every lane, than
// to enter each change.
import ./block { Keys, Lane, LaneCount, Moods, lanes }
import ./books { Account, Books, Plan }
import ./building { Lease, Term }
import ./chance { Chance }
import ./dice
import ./market { Mood }
import ./model { Model, Rates, ShortLet }

type Month = i32 where 0 <= it < 12 * building.max_years
type Rent = Int where 0 <= it <= 2 * building.max_cents

// A suite's state in 16 lanes, under one plan. It's vacant after `last_month`, and until then it's
// rent-free before `first_paid_month`.
type State { last_month: [i32; 16], first_paid_month: [i32; 16], rent: [Rent; 16] }

// The `last_month` of a sitting tenant's lease. It hides the lease's end from `run_row`, which so
// needs no code for breaks or planned terms.
const sitting = i32.max_value()

// The shared market in one month, in 16 lanes.
type Climate { keys: [u32; 16] = [0; 16], moods: [Mood; 16] = [0; 16], month: Month }

// A month's cash in 16 lanes, and the area that's vacant at its end.
type Sums { cash: [Int; 16], vacant: [i32; 16] }

pub type ShortLets {
  used: LaneCount = lanes,
  states: List<[State; 2]> = [],    // for each row of lanes in turn, each suite's
  last_sums: List<[Sums; 2]> = [],  // for each row
}

pub fn ShortLets.new() -> ShortLets { ShortLets {} }

pub fn ShortLets.start(edit self, suites: [ShortLet], count: LaneCount) {
  if suites.is_empty() { return }

  vacant = suites.sum(suite => if suite.lease is none { suite.rates.area } else { 0 })
  @last_sums =
    List.filled(count.ceil_div(16), [Sums { cash: [0; 16], vacant: [i32(vacant); 16] }; 2])
  @used = count
  @states.clear()
  for _ in @last_sums {
    for suite in suites { @states.push([State.new(suite.lease); 2]) }
  }
}

pub fn ShortLets.enter_month(
  edit self,
  model: Model,
  month: Int,
  keys: Keys,
  moods: Moods,
  edit books: Books,
) {
  suites = model.short_lets
  for row, edit before in @last_sums {
    var climate = Climate { month: Month(month) }
    climate.keys.copy_from(keys.chunk(row, 16))
    climate.moods.copy_from(moods.chunk(row, 16))

    edit states = @states.chunk(row, suites.size)
    var sums = run_row(suites, edit states, climate)
    for i in model.short_let_dates[month] {
      for plan in 0..2 {
        states[i][plan].reach_date(suites[i], plan, climate, edit sums[plan])
      }
    }

    for plan in 0..2 {
      for k in 0..min(@used - 16 * row, 16) {
        account = Account(plan * lanes + 16 * row + k)
        books.add_cash_now(account, sums[plan].cash[k] - before[plan].cash[k])
        books.add_vacant(account, sums[plan].vacant[k] - before[plan].vacant[k])
      }
    }

    before = sums
  }
}

// The area that's let at the end of `month`, which has to be the last one that was entered.
pub fn ShortLets.occupied_after(
  self,
  suites: [ShortLet],
  month: Int,
  plan: Plan,
  lane: Lane,
) -> Int {
  var area = 0
  for i, states in @states.chunk(lane / 16, suites.size) {
    if states[plan].last_month[lane % 16] > month { area += suites[i].rates.area }
  }

  area
}

fn State.new(lease: Lease?) -> State {
  State {
    last_month: [if lease is none { -1 } else { sitting }; 16],
    first_paid_month: [i32(lease?.first_paid_month else 0); 16],
    rent: [Rent(lease?.rent else 0); 16],
  }
}

// A suite has at most one decision in a month, so one roll serves for a renewal or a letting,
// whichever is due in that lane.
simd fn run_row(suites: [ShortLet], edit states: [[State; 2]], climate: Climate) -> [Sums; 2] {
  require states.size == suites.size

  Climate { keys, moods, month } = climate
  var cash = [[0; 16]; 2], vacant = [[i32(0); 16]; 2]
  for i, suite in suites {
    rates = suite.rates
    var renews_by = [i32(0); 16]
    var lets_by = [i32(0); 16]
    var paid_from = [i32(0); 16]
    var new_rent = [Rent(0); 16]
    for k in 0..16 {
      roll = dice.roll(keys[k], rates.key)
      renews_by[k] = rates.renewal.winning_sides(moods[k]) - roll
      lets_by[k] = suite.letting.winning_sides(moods[k]) - roll
      paid_from[k] = month + 1 + rates.free_months_in(moods[k])
      new_rent[k] = rates.going_rent(moods[k])
    }

    for plan in 0..2 {
      edit state = states[i][plan]
      var last_month = state.last_month, first_paid_month = state.first_paid_month
      var rent = state.rent, flow = [0; 16]
      for k in 0..16 {
        is_let = month <= last_month[k]
        signs = (month >= last_month[k]) & (0 < if is_let { renews_by[k] } else { lets_by[k] })

        paid = if month >= first_paid_month[k] { rent[k] } else { 0 }
        income = if is_let { paid } else { -rates.empty_cost }
        refit = if is_let { rates.renewal_refit } else { rates.refit }
        flow[k] = income - if signs { refit } else { 0 }

        first_paid = if is_let { month + 1 } else { paid_from[k] }
        first_paid_month[k] = if signs { first_paid } else { first_paid_month[k] }
        last_month[k] = if signs { month + i32(rates.term) } else { last_month[k] }
        rent[k] = if signs { new_rent[k] } else { rent[k] }
      }

      state = State { last_month, first_paid_month, rent }
      for k in 0..16 { cash[plan][k] += flow[k] }
      for k in 0..16 {
        vacant[plan][k] += if last_month[k] <= month { rates.area } else { 0 }
      }
    }
  }

  [Sums { cash: cash[0], vacant: vacant[0] }, Sums { cash: cash[1], vacant: vacant[1] }]
}

// Lets the sitting tenant decide, in the lanes where they haven't left at an earlier break.
fn State.reach_date(edit self, suite: ShortLet, plan: Int, climate: Climate, edit sums: Sums) {
  (rates, month) = (suite.rates, climate.month)
  lease = suite.lease else panic("only a lease has dates")
  is_expiry = month == lease.last_month
  staying = if is_expiry { rates.renewal } else { Chance.of_percent(100 - lease.break_odds) }
  for k, mood in climate.moods {
    if @last_month[k] != sitting { continue }

    if dice.roll(climate.keys[k], rates.key) >= staying.winning_sides(mood) {
      @last_month[k] = month
      sums.vacant[k] += rates.area
    } else if is_expiry {
      @last_month[k] = month + i32(suite.terms[plan])
      @rent[k] = rates.going_rent(mood)
      sums.cash[k] -= rates.renewal_refit
    }
  }
}
