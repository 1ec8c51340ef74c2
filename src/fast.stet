// The fast run, which follows 16 futures side by side, one in each vector lane.
//
// The wrapping operators here never wrap, since the limits in building.stet keep every sum in
// range. They only save the overflow tests, and plain.stet has the same sums with those tests.
import ./building { Lease, Percent, Suite }
import ./dice
import ./market { Mood, boom, mood_bits }
import ./plain
import ./scenario { Scenario }

pub const lanes = 16

// The highest future that can go in lane 0, and leave a number for each of the other lanes.
const last_first = u32.max_value() - (lanes - 1)

type Row = [i32; lanes]
type MoneyRow = [Int; lanes]

// One month's totals for the building, in each lane.
pub data Tally { cash: MoneyRow, occupied: Row, vacant: Row }

// The shared market in one month.
type Climate { month: i32, key: [u32; lanes], mood: [Mood; lanes] }

// Odds in a normal market, and how far a boom would raise them.
type Chance { odds: i32, leeway: i32 }

// What's the same about a suite in every future, in the widths that the lanes use.
type Rates {
  key: u32,
  area: i32,
  renewal: Chance,
  letting: Chance,
  term: i32,
  free_months: i32,
  market_rent: Int,
  refit: Int,
  renewal_refit: Int,
  empty_cost: Int,
}

// A suite's state in each lane. It's vacant after `last_month`, and until then it's rent-free
// before `first_paid_month`.
type Tenancies { last_month: Row, first_paid_month: Row, rent: MoneyRow }

// The `last_month` of a sitting tenant's lease. It hides the lease's end from `run_month`, which
// so needs no code for breaks or planned terms, and leaves those to `reach_date`.
const sitting = i32.max_value()

// A break in a sitting tenant's lease, or its expiry.
type Date { month: Int, suite: Size, lease: read Lease }

// Returns a tally for each month. Lane k follows future `first + k`.
pub simd fn run(scenario: Scenario, first: u32) -> List<Tally> {
  require first <= last_first
  tested claim same as plain_run

  suites = scenario.building.suites
  rates = List.filled_by(suites.size, i => Rates.new(suites[i], i))
  dates = key_dates(suites, scenario.months())
  var tenancies = suites.map(suite => Tenancies.new(suite)), tallies = List<Tally>(), next_date = 0
  tallies.reserve(scenario.months())

  step = scenario.market.step
  var futures = [u32(0); lanes], key = [u32(0); lanes], mood = [Mood(0); lanes]
  for k in 0..lanes { futures[k] = dice.future_key(scenario.seed, first +% u32(k)) }

  for month in 0..scenario.months() {
    for k in 0..lanes { key[k] = dice.month_key(futures[k], u32(month)) }
    climate = Climate { month: i32(month), key, mood }
    var tally = run_month(rates, edit tenancies, climate, scenario.building.costs)
    while dates.get(next_date) is some(date) and date.month == month {
      reach_date(
        date.lease,
        rates[date.suite],
        edit tenancies[date.suite],
        climate,
        edit tally.cash,
      )
      next_date += 1
    }

    tallies.push(tally)
    for k in 0..lanes {
      mood[k] = market.next_mood(mood[k], step, dice.roll(key[k], dice.market_key))
    }
  }

  tallies
}

// Gives what `run` has to, from a plain run of each future.
pub fn plain_run(scenario: Scenario, first: u32) -> List<Tally> {
  require first <= last_first

  blank = Tally { cash: [0; lanes], occupied: [0; lanes], vacant: [0; lanes] }
  var tallies = List.filled(scenario.months(), blank)
  for k in 0..lanes {
    for month, statement in plain.run(scenario, first + u32(k)) {
      tallies[month].cash[k] = statement.cash()
      tallies[month].occupied[k] = i32(statement.occupied)
      tallies[month].vacant[k] = i32(statement.vacant)
    }
  }

  tallies
}

// The hot loop. A suite has at most one decision in a month, so one roll serves for a renewal or a
// letting, whichever is due in that lane.
inline fn run_month(
  rates: [Rates],
  edit tenancies: [Tenancies],
  climate: Climate,
  costs: Int,
) -> Tally {
  require tenancies.size == rates.size

  month = climate.month
  var cash = [-costs; lanes], occupied = [i32(0); lanes], vacant = [i32(0); lanes]
  for i, suite in rates {
    edit state = tenancies[i]
    var last_month = state.last_month, first_paid_month = state.first_paid_month, rent = state.rent
    for k in 0..lanes {
      mood = climate.mood[k]
      is_let = month <= last_month[k]
      occupied[k] = occupied[k] +% if is_let { suite.area } else { 0 }
      vacant[k] = vacant[k] +% if is_let { 0 } else { suite.area }

      odds = if is_let { suite.renewal.odds } else { suite.letting.odds }
      leeway = if is_let { suite.renewal.leeway } else { suite.letting.leeway }
      signs =
        (month >= last_month[k]) & wins(Chance { odds, leeway }, mood, climate.key[k], suite.key)

      paid = if month >= first_paid_month[k] { rent[k] } else { 0 }
      income = if is_let { paid } else { 0 -% suite.empty_cost }
      refit = if is_let { suite.renewal_refit } else { suite.refit }
      cash[k] = cash[k] +% income -% if signs { refit } else { 0 }

      free = if is_let {
        0
      } else {
        (suite.free_months *% (boom - mood) +% boom / 2) >> mood_bits
      }

      first_paid_month[k] = if signs { month +% 1 +% free } else { first_paid_month[k] }
      last_month[k] = if signs { month +% suite.term } else { last_month[k] }
      rent[k] = if signs { going_rent(suite, mood) } else { rent[k] }
    }

    state = Tenancies { last_month, first_paid_month, rent }
  }

  Tally { cash, occupied, vacant }
}

// Lets the sitting tenant decide, in the lanes where they haven't left at an earlier break.
inline fn reach_date(
  lease: Lease,
  suite: Rates,
  edit state: Tenancies,
  climate: Climate,
  edit cash: MoneyRow,
) {
  month = climate.month
  if month < lease.last_month {
    staying = Chance.of_percent(100 - lease.break_odds)
    for k in 0..lanes {
      stays = wins(staying, climate.mood[k], climate.key[k], suite.key)
      leaves = (state.last_month[k] == sitting) & (not stays)
      state.last_month[k] = if leaves { month } else { state.last_month[k] }
    }

    return
  }

  renewed_until = month + i32(lease.planned_term)
  for k in 0..lanes {
    expires = state.last_month[k] == sitting
    renews = expires & wins(suite.renewal, climate.mood[k], climate.key[k], suite.key)
    cash[k] = cash[k] -% if renews { suite.renewal_refit } else { 0 }
    state.rent[k] = if renews { going_rent(suite, climate.mood[k]) } else { state.rent[k] }
    last_month = if expires { month } else { state.last_month[k] }
    state.last_month[k] = if renews { renewed_until } else { last_month }
  }
}

inline fn wins(chance: Chance, mood: Mood, month_key: u32, suite_key: u32) -> Bool {
  dice.roll(month_key, suite_key) < chance.odds +% ((chance.leeway *% mood) >> mood_bits)
}

inline fn going_rent(suite: Rates, mood: Mood) -> Int {
  (suite.market_rent *% Int(mood + 4 * boom)) >> (mood_bits + 2)
}

// Returns the sitting tenants' dates in the first `months` months, in order.
fn key_dates(suites: [Suite], months: Int) -> List<Date> {
  var dates = List<Date>()
  for i, suite in suites {
    lease = suite.lease else continue
    for month in lease.breaks { dates.push(Date { month, suite: i, lease }) }
    dates.push(Date { month: lease.last_month, suite: i, lease })
  }

  dates.retain(date => date.month < months)
  dates.sort_by_int(date => date.month)
  dates
}

fn Chance.new(odds: Int) -> Chance {
  Chance { odds: i32(odds), leeway: i32(odds * (dice.sides - odds) / dice.sides) }
}

fn Chance.of_percent(percent: Percent) -> Chance { Chance.new(percent * dice.sides / 100) }

fn Rates.new(suite: Suite, index: Int) -> Rates {
  Rates {
    key: dice.suite_key(index),
    area: i32(suite.area),
    renewal: Chance.of_percent(suite.renewal_odds),
    letting: Chance.new(dice.sides / suite.empty_months),
    term: i32(suite.term),
    free_months: i32(suite.free_months),
    market_rent: suite.market_rent,
    refit: suite.refit,
    renewal_refit: suite.renewal_refit,
    empty_cost: suite.empty_cost,
  }
}

fn Tenancies.new(suite: Suite) -> Tenancies {
  lease = suite.lease else return Tenancies {
    last_month: [-1; lanes],
    first_paid_month: [0; lanes],
    rent: [0; lanes],
  }

  Tenancies {
    last_month: [sitting; lanes],
    first_paid_month: [i32(lease.first_paid_month); lanes],
    rent: [lease.rent; lanes],
  }
}
