// Searches for extensions that keep today's leases from ending together, within a budget.
import ./building { Building, Cents, Extension, Lease, Suite }
import ./risk { Exposure, window }

// With this many combinations or fewer, every one is tried.
const few_combinations = 10_000

// One suite's choice. A vacant suite has nothing to offer.
data Offer {
  most: Extension = 0,
  planned: Extension = 0,
  price: Cents = 0,  // of each month
  expires: Int = 0,
  rent: Int = 0,                // what's at risk when today's lease expires
  moving: List<Exposure> = [],  // those that an extension puts off, as they'd be with none
} where planned <= most

// What a plan has to keep to.
data Bounds {
  offers: List<Offer>,
  budget: Cents,
  ceiling: Int,  // what the planned extensions have at risk in their worst twelve months
}

// An extension for each suite, and the rent that's then at risk in the twelve months that end in
// each month.
data Plan {
  months: List<Extension>,
  bill: Int,
  todays: List<Int>,  // of today's leases
  all: List<Int>,     // of the next ones too, on the planned terms
}

// Returns the building as it would be if the suggested extensions were the planned ones.
pub fn suggest(building: Building, budget: Cents) -> Building {
  require building.extension_bill() <= budget

  ceiling = risk.worst_twelve_months(building, :next_leases_too)
  bounds = Bounds { offers: building.suites.map(suite => Offer.new(suite)), budget, ceiling }
  planned = Plan.new(building, bounds.offers)
  best = if has_few_combinations(bounds.offers) {
    best_of_all(planned, bounds)
  } else {
    best_found(planned, bounds)
  }

  suggested = applied(building, best.months)
  if risk.worst_twelve_months(suggested, :next_leases_too) > ceiling {
    panic("extensions never worsen the worst twelve months")
  }

  suggested
}

fn applied(building: Building, months: [Extension]) -> Building {
  require months.size == building.suites.size

  suites = List.filled_by(months.size, i => {
    suite = building.suites[i]
    Suite {
      ..suite,
      lease: suite.lease.map(lease => Lease { ..lease, planned_extension: months[i] }),
    }
  })

  Building { ..building, suites }
}

fn Offer.new(suite: Suite) -> Offer {
  lease = suite.lease else return Offer {}
  moving = risk.exposures(Suite { ..suite, lease: Lease { ..lease, planned_extension: 0 } })
    .filter(exposure => exposure.ending.moves_with_expiry)
  Offer {
    most: lease.max_extension,
    planned: lease.planned_extension,
    price: lease.extension_cost,
    expires: lease.expires,
    rent: moving.sum(exposure => if exposure.ending.is_todays { exposure.rent } else { 0 }),
    moving,
  }
}

fn Plan.new(building: Building, offers: [Offer]) -> Plan {
  todays = risk.by_month(building, :todays_leases)
  all = risk.by_month(building, :next_leases_too)

  // The windows have to reach as far as any extension can take an exposure.
  var todays_months = todays.size, all_months = all.size
  for offer in offers {
    todays_months = max(todays_months, offer.expires + offer.most + 1)
    for exposure in offer.moving {
      all_months = max(all_months, exposure.month + offer.most + 1)
    }
  }

  Plan {
    months: offers.map(offer => offer.planned),
    bill: offers.sum(offer => offer.planned * offer.price),
    todays: windows_of(todays, todays_months),
    all: windows_of(all, all_months),
  }
}

fn windows_of(rents: [Int], months: Size) -> List<Int> {
  var windows = List.filled(months + window - 1, 0)
  for month, rent in rents { expose(edit windows, month, rent) }
  windows
}

fn expose(edit windows: [Int], month: Int, rent: Int) {
  for edit total in windows[month..month + window] { total += rent }
}

fn worst(windows: [Int]) -> Int { windows.max() else panic("there's at least one window") }

// Lower is better.
fn Plan.score(self) -> (Int, Int, Int, [Extension]) {
  (worst(@todays), @bill, @months.sum(months => Int(months)), @months[..])
}

fn has_few_combinations(offers: [Offer]) -> Bool {
  var combinations = 1
  for offer in offers {
    combinations *= offer.most + 1
    if combinations > few_combinations { return false }
  }

  true
}

fn best_of_all(planned: Plan, bounds: Bounds) -> Plan {
  offers = bounds.offers
  flexible = List.filled_by(offers.size, i => i).filter(i => offers[i].most > 0)
  var best = copy planned, trial = copy planned
  for i in flexible { trial.extend(offers, i, 0) }

  loop {
    if trial.bill <= bounds.budget
        and trial.score() < best.score()
        and worst(trial.all) <= bounds.ceiling {
      best = trial
    }

    // The combinations are counted off as on an odometer.
    turning = flexible.find_where(i => trial.months[i] < offers[i].most) else return best
    for i in flexible[..turning] { trial.extend(offers, i, 0) }
    trial.extend(offers, flexible[turning], trial.months[flexible[turning]] + 1)
  }
}

fn best_found(planned: Plan, bounds: Bounds) -> Plan {
  var best = copy planned
  best.settle(bounds)
  best
}

// Gives each tenant in turn their best extension, until none can do better. That ends, because each
// change makes the plan better.
fn Plan.settle(edit self, bounds: Bounds) {
  var turn = 0, settled = 0
  while settled < bounds.offers.size {
    i = turn % bounds.offers.size
    before = @months[i]
    if bounds.offers[i].most > 0 { @extend(bounds.offers, i, @best_extension(bounds, i)) }
    settled = if @months[i] == before { settled + 1 } else { 1 }
    turn += 1
  }
}

// Between two of one tenant's extensions that leave the same at risk, the shorter is always better.
fn Plan.best_extension(edit self, bounds: Bounds, i: Size) -> Extension {
  (offer, current) = (bounds.offers[i], @months[i])
  @shift(offer, current, -1)
  others = worst(@todays)
  var best = current, lowest = max(others, @worst_at_expiry(offer, current))
  for months in 0..=@longest_affordable(bounds, i) {
    if lowest == others and months >= best { break }
    peak = max(others, @worst_at_expiry(offer, months))
    if (peak, months) < (lowest, best) and @has_room(offer, months, bounds.ceiling) {
      (best, lowest) = (months, peak)
    }
  }

  @shift(offer, current, 1)
  best
}

fn Plan.longest_affordable(self, bounds: Bounds, i: Size) -> Extension {
  offer = bounds.offers[i]
  if offer.price == 0 { return offer.most }
  min(offer.most, @months[i] + (bounds.budget - @bill) / offer.price)
}

// This and `has_room` need the offer's exposures to have been taken out of the windows.
fn Plan.worst_at_expiry(self, offer: Offer, months: Extension) -> Int {
  worst(@todays[offer.expires + months..][..window]) + offer.rent
}

fn Plan.has_room(self, offer: Offer, months: Extension, ceiling: Int) -> Bool {
  for exposure in offer.moving {
    for end in exposure.month..exposure.month + window {
      own = offer.moving.sum(it => if end - window < it.month <= end { it.rent } else { 0 })
      if @all[end + months] + own > ceiling { return false }
    }
  }

  true
}

fn Plan.extend(edit self, offers: [Offer], i: Size, months: Extension) {
  (offer, before) = (offers[i], @months[i])
  if months == before { return }

  @shift(offer, before, -1)
  @shift(offer, months, 1)
  @bill += (months - before) * offer.price
  @months[i] = months
}

// Puts the offer's exposures into the windows if `sign` is 1, and takes them out if it's -1.
fn Plan.shift(edit self, offer: Offer, months: Extension, sign: Int) {
  expose(edit @todays, offer.expires + months, sign * offer.rent)
  for exposure in offer.moving {
    expose(edit @all, exposure.month + months, sign * exposure.rent)
  }
}
