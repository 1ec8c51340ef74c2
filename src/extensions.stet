// Searches for extensions that keep today's leases from ending together, within a budget.
part proofs/extensions

import random
import ./building { Building, Cents, Extension, Lease, Suite }
import ./risk { Exposure, window }
import ./rules

// With this many combinations or fewer, every one is tried.
const few_combinations = 10_000

// With more, the search halves the range of its target this many times. Then it restarts at random,
// until it has done that often enough or has looked at enough windows.
const halvings = 10
const most_restarts = 3000
const most_work = 50_000_000

// Each half of a squeeze goes round the tenants at most this many times.
const most_rounds = 50

// A bargain's rate has this many bits after the point.
const rate_bits = 20

// One suite's choice. A vacant suite has nothing to offer.
data Offer {
  most: Extension = 0,
  planned: Extension = 0,
  price: Cents = 0,  // of each month
  expires: Int = 0,
  rent: Int = 0,                // what's at risk when today's lease expires
  moving: List<Exposure> = [],  // those that an extension puts off, as they'd be with none
} where planned <= most

// What a plan has to keep to.
data Bounds {
  offers: List<Offer>,
  budget: Cents,
  ceiling: Int,  // what the planned extensions have at risk in their worst twelve months
}

// The search's state: an extension for each suite, and the rent that's then at risk in the twelve
// months that end in each month.
data Draft {
  months: List<Extension>,
  bill: Int,
  todays: List<Int>,  // of today's leases
  all: List<Int>,     // of the next ones too, on the planned terms
  work: Int = 0,      // about how many windows the search has looked at
}

// Returns the building as it would be if the suggested extensions were the planned ones.
pub fn suggest(building: Building, budget: Cents) -> Building {
  require building.extension_bill() <= budget
  claim rules.bill_of(result.suites) <= budget

  // No extension is longer than its tenant would accept, and nothing else changes.
  claim result.start == building.start and result.costs == building.costs
  claim result.suites.size == building.suites.size
  claim every i, suite in building.suites {
    months = result.suites[i].lease?.planned_extension else 0
    months <= (suite.lease?.max_extension else 0) and is_extended(result.suites[i], suite, months)
  }

  ceiling = risk.worst_twelve_months(building, :next_leases_too)
  bounds = Bounds { offers: building.suites.map(suite => Offer.new(suite)), budget, ceiling }
  planned = Draft.new(building, bounds.offers)
  proof bills_agree(building.suites, bounds.offers, planned.months)
  best = if has_few_combinations(bounds.offers) {
    best_of_all(planned, bounds)
  } else {
    best_found(planned, bounds)
  }

  suggested = applied(building, best.months)
  proof bills_agree(suggested.suites, bounds.offers, best.months)
  if risk.worst_twelve_months(suggested, :next_leases_too) > ceiling {
    panic("extensions never worsen the worst twelve months")
  }

  suggested
}

spec fn is_extended(after: Suite, before: Suite, months: Int) -> Bool {
  lease = before.lease else return after == before
  0 <= months <= lease.max_extension
    and after == Suite { ..before, lease: Lease { ..lease, planned_extension: months } }
}

fn applied(building: Building, months: [Extension]) -> Building {
  require months.size == building.suites.size

  suites = List.filled_by(months.size, i => {
    suite = building.suites[i]
    Suite {
      ..suite,
      lease: suite.lease.map(lease => Lease { ..lease, planned_extension: months[i] }),
    }
  })

  Building { ..building, suites }
}

fn Offer.new(suite: Suite) -> Offer {
  claim result.most == (suite.lease?.max_extension else 0)
  claim result.planned == (suite.lease?.planned_extension else 0)
  claim result.price == (suite.lease?.extension_cost else 0)

  lease = suite.lease else return Offer {}
  moving = risk.exposures(Suite { ..suite, lease: Lease { ..lease, planned_extension: 0 } })
    .filter(exposure => exposure.ending.moves_with_expiry)
  Offer {
    most: lease.max_extension,
    planned: lease.planned_extension,
    price: lease.extension_cost,
    expires: lease.expires,
    rent: moving.sum(exposure => if exposure.ending.is_todays { exposure.rent } else { 0 }),
    moving,
  }
}

fn Draft.new(building: Building, offers: [Offer]) -> Draft {
  claim result.is_priced(offers) and result.months == offers.map(offer => offer.planned)

  todays = risk.by_month(building, :todays_leases)
  all = risk.by_month(building, :next_leases_too)

  // The windows have to reach as far as any extension can take an exposure.
  var todays_months = todays.size, all_months = all.size
  for offer in offers {
    todays_months = max(todays_months, offer.expires + offer.most + 1)
    for exposure in offer.moving {
      all_months = max(all_months, exposure.month + offer.most + 1)
    }
  }

  Draft {
    months: offers.map(offer => offer.planned),
    bill: offers.sum(offer => offer.planned * offer.price),
    todays: windows_of(todays, todays_months),
    all: windows_of(all, all_months),
  }
}

fn windows_of(rents: [Int], months: Size) -> List<Int> {
  var windows = List.filled(months + window - 1, 0)
  for month, rent in rents { expose(edit windows, month, rent) }
  windows
}

fn expose(edit windows: [Int], month: Int, rent: Int) {
  for edit total in windows[month..month + window] { total += rent }
}

fn worst(windows: [Int]) -> Int { windows.max() else panic("there's at least one window") }

// Lower is better.
fn Draft.score(self) -> (Int, Int, Int, [Extension]) {
  (worst(@todays), @bill, @months.sum(months => Int(months)), @months[..])
}

fn has_few_combinations(offers: [Offer]) -> Bool {
  var combinations = 1
  for offer in offers {
    combinations *= offer.most + 1
    if combinations > few_combinations { return false }
  }

  true
}

fn best_of_all(planned: Draft, bounds: Bounds) -> Draft {
  proved require planned.is_affordable(bounds)
  claim result.is_affordable(bounds)

  offers = bounds.offers
  flexible = List.filled_by(offers.size, i => i).filter(i => offers[i].most > 0)
  var best = copy planned, trial = copy planned
  for i in flexible { trial.extend(offers, i, 0) }

  loop {
    if trial.bill <= bounds.budget
        and trial.score() < best.score()
        and worst(trial.all) <= bounds.ceiling {
      best = trial
    }

    // The combinations are counted off as on an odometer.
    turning = flexible.find_where(i => trial.months[i] < offers[i].most) else return best
    for i in flexible[..turning] { trial.extend(offers, i, 0) }
    trial.extend(offers, flexible[turning], trial.months[flexible[turning]] + 1)
  }
}

// Changing one tenant at a time soon gets stuck, as it does if two different years are equally bad.
// So this keeps loosening the best plan, and squeezing it under a lower target.
fn best_found(planned: Draft, bounds: Bounds) -> Draft {
  proved require planned.is_affordable(bounds)
  claim result.is_affordable(bounds)

  var best = copy planned

  // A fixed seed makes the extensions depend on the building and the budget alone.
  var rng = random.new(1), out_of_reach = 0
  for _ in 0..halvings {
    target = (out_of_reach + worst(best.todays)) / 2
    var trial = copy best
    trial.drop_extensions(bounds, 1, edit rng)
    trial.squeeze(bounds, target)
    if worst(trial.todays) > target { out_of_reach = target }
    best.keep_better(trial)
  }

  for _ in 0..most_restarts {
    if best.work > most_work { break }

    peak = worst(best.todays)
    var trial = copy best
    trial.drop_extensions(bounds, 1 << rng.below(4), edit rng)
    for _ in 0..rng.between(0, 3) {
      i = rng.below(bounds.offers.size)
      trial.extend_if_allowed(bounds, i, rng.between(0, bounds.offers[i].most))
    }

    trial.squeeze(bounds, peak - (peak >> rng.between(1, 10)))
    best.keep_better(trial)
  }

  // This ends, because each change makes the plan better.
  while best.improve(bounds) {}
  best
}

// The trial's work is counted even if it's thrown away.
fn Draft.keep_better(edit self, take trial: Draft) {
  if trial.score() < @score() { self = trial } else { @work = trial.work }
}

// Each has a chance of 1 in `odds` of being dropped.
fn Draft.drop_extensions(edit self, bounds: Bounds, odds: Int, edit rng: random.Rng) {
  proved require @is_affordable(bounds)
  claim @is_affordable(bounds)

  for i in 0..bounds.offers.size {
    if rng.below(odds) == 0 { @extend_if_allowed(bounds, i, 0) }
  }
}

fn Draft.extend_if_allowed(edit self, bounds: Bounds, i: Size, months: Extension) {
  proved require @is_affordable(bounds)
  claim @is_affordable(bounds)

  (offer, current) = (bounds.offers[i], @months[i])
  if months == current or months > @longest_affordable(bounds, i) { return }

  @shift(offer, current, -1)
  is_allowed = @has_room(offer, months, bounds.ceiling)
  @shift(offer, current, 1)
  if is_allowed { @extend(bounds.offers, i, months) }
}

// Another extension for a tenant, and its extra cost for each cent that it takes off the excess.
data Bargain { months: Extension, rate: Int }

// Lowers the windows' excess over the target, starting with the best bargains. Then it drops
// the months that turn out not to help, and spends what's left.
fn Draft.squeeze(edit self, bounds: Bounds, target: Int) {
  proved require @is_affordable(bounds)
  claim @is_affordable(bounds)

  var going_rate = 0
  for _ in 0..most_rounds {
    var lowest: Int? = none
    for i in 0..bounds.offers.size {
      bargain = @best_bargain(bounds, i, target) else continue
      if bargain.rate <= going_rate { @extend(bounds.offers, i, bargain.months) }
      lowest = min(lowest else bargain.rate, bargain.rate)
    }

    rate = lowest else break

    // No bargain costs more than the budget, or gains less than a cent.
    going_rate = min(max(rate + rate / 2, going_rate + going_rate / 4), bounds.budget << rate_bits)
  }

  for _ in 0..most_rounds {
    if not @improve(bounds) { break }
  }
}

fn Draft.best_bargain(edit self, bounds: Bounds, i: Size, target: Int) -> Bargain? {
  proved require @is_affordable(bounds), i < bounds.offers.size
  claim if result is some(bargain) { @can_afford(bounds, i, bargain.months) }

  (offer, current) = (bounds.offers[i], @months[i])
  if offer.most == 0 or worst(@todays[offer.expires + current..][..window]) <= target {
    return none
  }

  @shift(offer, current, -1)
  windows = @todays[offer.expires..]
  excess = windows[current..][..window].sum(rent => offer.added_excess(rent, target))
  var best: Bargain? = none, best_gain = 0, looked_at = window

  // This is the excess that an extension would leave, summed over windows that slide along with it.
  var left = windows[..window - 1].sum(rent => offer.added_excess(rent, target))
  for months in 0..=@longest_affordable(bounds, i) {
    looked_at += 1
    left += offer.added_excess(windows[months + window - 1], target)
    gain = excess - left
    left -= offer.added_excess(windows[months], target)
    if gain <= best_gain { continue }

    rate = ((max(months - current, 0) * offer.price) << rate_bits) / gain
    if rate <= (best?.rate else rate) and @has_room(offer, months, bounds.ceiling) {
      (best, best_gain) = (Bargain { months, rate }, gain)
      if gain == excess { break }
    }
  }

  @shift(offer, current, 1)
  @work += looked_at
  best
}

// How much further over the target the offer's expiry takes a window that has `rent` without it.
fn Offer.added_excess(self, rent: Int, target: Int) -> Int {
  max(rent + @rent - target, 0) - max(rent - target, 0)
}

// Gives each tenant in turn their best extension, and returns whether that changed any.
fn Draft.improve(edit self, bounds: Bounds) -> Bool {
  proved require @is_affordable(bounds)
  claim @is_affordable(bounds)

  var has_changed = false
  for i, offer in bounds.offers {
    if offer.most == 0 { continue }

    months = @best_extension(bounds, i)
    if months != @months[i] { has_changed = true }
    @extend(bounds.offers, i, months)
  }

  has_changed
}

// Between two of one tenant's extensions that leave the same at risk, the shorter is always better.
fn Draft.best_extension(edit self, bounds: Bounds, i: Size) -> Extension {
  proved require @is_affordable(bounds), i < bounds.offers.size
  claim @can_afford(bounds, i, result)

  (offer, current) = (bounds.offers[i], @months[i])
  @shift(offer, current, -1)
  others = worst(@todays)
  @work += @todays.size / 4
  var best = current, lowest = max(others, @worst_at_expiry(offer, current)), months = 0
  longest = @longest_affordable(bounds, i)
  while months <= longest and (months < best or lowest > others) {
    @work += 4

    // A window that's too full rules out every extension that would expire in it.
    room = lowest - offer.rent - Int(months >= best)
    windows = @todays[offer.expires + months..][..window]
    if windows.find_last_where(rent => rent > room) is some(full) {
      months += full + 1
      continue
    }

    if @has_room(offer, months, bounds.ceiling) {
      (best, lowest) = (months, max(others, @worst_at_expiry(offer, months)))
    }

    months += 1
  }

  @shift(offer, current, 1)
  best
}

fn Draft.longest_affordable(self, bounds: Bounds, i: Size) -> Extension {
  proved require @is_affordable(bounds), i < bounds.offers.size
  claim every months in 0..=result { @can_afford(bounds, i, months) }

  offer = bounds.offers[i]
  if offer.price == 0 { return offer.most }
  min(offer.most, @months[i] + (bounds.budget - @bill) / offer.price)
}

// This and `has_room` need the offer's exposures to have been taken out of the windows.
fn Draft.worst_at_expiry(self, offer: Offer, months: Extension) -> Int {
  worst(@todays[offer.expires + months..][..window]) + offer.rent
}

fn Draft.has_room(self, offer: Offer, months: Extension, ceiling: Int) -> Bool {
  for exposure in offer.moving {
    for end in exposure.month..exposure.month + window {
      own = offer.moving.sum(it => if end - window < it.month <= end { it.rent } else { 0 })
      if @all[end + months] + own > ceiling { return false }
    }
  }

  true
}

fn Draft.extend(edit self, offers: [Offer], i: Size, months: Extension) {
  proved require @is_priced(offers), i < offers.size, months <= offers[i].most
  claim @is_priced(offers) and @bill == old @bill + (months - (old @months)[i]) * offers[i].price

  (offer, before) = (offers[i], @months[i])
  if months == before { return }

  @shift(offer, before, -1)
  @shift(offer, months, 1)
  @bill += (months - before) * offer.price
  @months[i] = months
  proof sum_differs_at(
    range_list(0, offers.size),
    i,
    k => @months[k] * offers[k].price,
    k => (old @months)[k] * offers[k].price,
  )
}

// Puts the offer's exposures into the windows if `sign` is 1, and takes them out if it's -1.
fn Draft.shift(edit self, offer: Offer, months: Extension, sign: Int) {
  @work += window
  expose(edit @todays, offer.expires + months, sign * offer.rent)
  for exposure in offer.moving {
    expose(edit @all, exposure.month + months, sign * exposure.rent)
  }
}
