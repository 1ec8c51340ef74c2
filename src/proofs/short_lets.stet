// Why each lane of a short let follows the rules.
part of short_lets

// One lane of a State, and of some Offers.
spec data Cell { last_month: Int, first_paid_month: Int, rent: Int }
spec data Offer { renews: Bool, lets: Bool, paid_from: Int, rent: Int }

type Slot = Int where 0 <= it < 16

spec fn State.cell(self, k: Slot) -> Cell {
  Cell { last_month: @last_month[k], first_paid_month: @first_paid_month[k], rent: @rent[k] }
}

spec fn cell_in(states: [State; 2], p: Probe) -> Cell { states[p.plan].cell(p.lane % 16) }

spec fn Offers.at(self, k: Slot) -> Offer {
  Offer {
    renews: @renews_by[k] > 0,
    lets: @lets_by[k] > 0,
    paid_from: @paid_from[k],
    rent: @rent[k],
  }
}

spec fn Offer.of(suite: ShortLet, month: Int, p: Probe) -> Offer {
  (site, mood) = (suite.rates.site(p.plan), p.luck.mood(month))
  Offer {
    renews: p.luck.wins(site.key, site.renewal_odds, month),
    lets: p.luck.wins(site.key, site.letting_odds, month),
    paid_from: month + 1 + rules.free_months_in(site.free_months, mood),
    rent: rules.rent_in(site.market_rent, mood),
  }
}

spec fn Sums.figure(self, p: Probe) -> Int {
  if p.is_cash { @cash[p.lane % 16] } else { Int(@vacant[p.lane % 16]) }
}

spec fn change(before: Sums, now: Sums, month: Int, p: Probe) -> Int {
  p.cash_from(month, now.figure(p) - before.figure(p))
    + p.area_from(month + 1, now.figure(p) - before.figure(p))
}

spec fn Climate.suits(self, p: Probe) -> Bool {
  @keys[p.lane % 16] == p.luck.month_key(@month) and @moods[p.lane % 16] == p.luck.mood(@month)
}

// What `run_month` does in one lane.
spec fn Cell.signs(self, offer: Offer, month: Int) -> Bool {
  month == @last_month and offer.renews or month > @last_month and offer.lets
}

spec fn Cell.after(self, offer: Offer, rates: Rates, month: Int) -> Cell {
  if not @signs(offer, month) { return self }
  first_paid_month = if month == @last_month { month + 1 } else { offer.paid_from }
  Cell { last_month: month + rates.term, first_paid_month, rent: offer.rent }
}

spec fn Cell.flow(self, offer: Offer, rates: Rates, month: Int) -> Int {
  if month > @last_month { return -rates.empty_cost - only_if(offer.lets, rates.refit) }
  only_if(month >= @first_paid_month, @rent) - only_if(@signs(offer, month), rates.renewal_refit)
}

// What `decide` does in one lane, and what it adds to the sums.
spec fn Cell.at_date(self, suite: ShortLet, month: Int, p: Probe) -> (Cell, Int) {
  site = suite.rates.site(p.plan)
  if @last_month != sitting { return (self, 0) }
  if not site.keeps_tenant(p.luck, month) {
    return (Cell { ..self, last_month: month }, only_if(not p.is_cash, site.area))
  }

  if site.first?.last_month != month { return (self, 0) }

  rent = rules.rent_in(site.market_rent, p.luck.mood(month))
  (
    Cell { ..self, last_month: month + site.renewal_term, rent },
    only_if(p.is_cash, -site.renewal_refit),
  )
}

spec fn Cell.holds(self, tenure: Tenure?, month: Int) -> Bool {
  lease = tenure else return @last_month < month
  (@last_month == sitting) == lease.is_first
    and (lease.is_first or @last_month == lease.last_month)
    and max(@first_paid_month, month) == max(lease.first_paid_month, month)
    and @rent == lease.rent
}

spec fn Cell.follows(self, suite: ShortLet, month: Int, p: Probe) -> Bool {
  opaque
  @holds(suite.rates.site(p.plan).tenure(p.luck, month), month)
}

// The month has been worked out, unless the sitting tenant has yet to decide.
spec fn Cell.is_run(self, suite: ShortLet, month: Int, p: Probe) -> Bool {
  @follows(suite, month + 1, p)
    or @follows(suite, month, p)
      and @last_month == sitting
      and has_date(suite.rates.site(planned), month)
}

// What a cell that has been run has put in the sums.
spec fn Cell.part(self, suite: ShortLet, month: Int, p: Probe) -> Int {
  opaque
  site = suite.rates.site(p.plan)
  if not p.is_cash { return only_if(@last_month <= month, site.area) }

  owes_refit =
    @last_month == sitting and site.first?.last_month == month and site.keeps_tenant(p.luck, month)
  site.cash(p.luck, month) + only_if(owes_refit, site.renewal_refit)
}

spec fn Cell.has_settled(
  self,
  before: Cell,
  added: Int,
  suite: ShortLet,
  month: Int,
  p: Probe,
) -> Bool {
  if before.is_run(suite, month, p) {
    @follows(suite, month + 1, p) and added == @part(suite, month, p) - before.part(suite, month, p)
  }
}

spec fn total(suites: [ShortLet], states: [[State; 2]], count: Int, month: Int, p: Probe) -> Int {
  range_list(0, min(count, min(suites.size, states.size)))
    .sum(i => cell_in(states[i], p).part(suites[i], month, p))
}

spec fn all_follow(suites: [ShortLet], states: [[State; 2]], month: Int, p: Probe) -> Bool {
  states.size == suites.size
    and every i, suite in suites { cell_in(states[i], p).follows(suite, month, p) }
}

spec fn all_are_run(
  suites: [ShortLet],
  states: [[State; 2]],
  sums: [Sums; 2],
  month: Int,
  p: Probe,
) -> Bool {
  states.size == suites.size
    and sums[p.plan].figure(p) == total(suites, states, suites.size, month, p)
    and every i, suite in suites { cell_in(states[i], p).is_run(suite, month, p) }
}

// By the rules, the cash of the month before this one, or the area that's vacant during this one.
spec fn latest(suites: [ShortLet], month: Int, p: Probe) -> Int {
  suites.sum(suite => latest_of(suite.rates.site(p.plan), month, p))
}

spec fn latest_of(site: Site, month: Int, p: Probe) -> Int {
  if p.is_cash {
    only_if(month > 0, site.cash(p.luck, month - 1))
  } else {
    site.vacant(p.luck, month)
  }
}

spec fn Row.follows(self, suites: [ShortLet], month: Int, p: Probe) -> Bool {
  all_follow(suites, @states, month, p) and @last_sums[p.plan].figure(p) == latest(suites, month, p)
}

proof fn a_month_follows_the_rules(cell: Cell, suite: ShortLet, month: Int, p: Probe) {
  require 0 <= month < 12 * building.max_years

  spec offer = Offer.of(suite, month, p)
  spec next = cell.after(offer, suite.rates, month)
  claim if cell.follows(suite, month, p) {
    next.is_run(suite, month, p)
      and next.part(suite, month, p)
        == if p.is_cash {
          cell.flow(offer, suite.rates, month)
        } else {
          only_if(next.last_month <= month, suite.rates.area)
        }
  }

  spec site = suite.rates.site(p.plan)
  rules.keeps_first_lease(site, p.luck, month)
  rules.nobody_overstays(site, p.luck, month)
  prove site.tenure(p.luck, month + 1) == site.next(site.tenure(p.luck, month), p.luck, month)
}

proof fn a_date_follows_the_rules(cell: Cell, suite: ShortLet, month: Int, p: Probe) {
  require 0 <= month < 12 * building.max_years, has_date(suite.rates.site(planned), month)

  spec next = cell.at_date(suite, month, p)
  claim next.0.has_settled(cell, next.1, suite, month, p)

  spec site = suite.rates.site(p.plan)
  rules.keeps_first_lease(site, p.luck, month)
  prove site.tenure(p.luck, month + 1) == site.next(site.tenure(p.luck, month), p.luck, month)
}

proof fn one_part_differs(
  suites: [ShortLet],
  before: [[State; 2]],
  after: [[State; 2]],
  at: Int,
  month: Int,
) {
  require 0 <= at < suites.size, before.size == suites.size, after.size == suites.size
  require every i, states in before { i == at or after[i] == states }
  claim every p: Probe {
    total(suites, after, suites.size, month, p) - cell_in(after[at], p).part(suites[at], month, p)
      == total(suites, before, suites.size, month, p)
        - cell_in(before[at], p).part(suites[at], month, p)
  } by {
    sum_differs_at(
      range_list(0, suites.size),
      at,
      i => cell_in(after[i], p).part(suites[i], month, p),
      i => cell_in(before[i], p).part(suites[i], month, p),
    )
  }
}

proof fn settled_parts_add_up(suites: [ShortLet], states: [[State; 2]], month: Int, p: Probe) {
  require 0 <= month < 12 * building.max_years
  claim if all_follow(suites, states, month + 1, p) {
    total(suites, states, suites.size, month, p) == latest(suites, month + 1, p)
  }

  if all_follow(suites, states, month + 1, p) {
    prove every i, suite in suites {
      cell_in(states[i], p).part(suite, month, p)
        == latest_of(suite.rates.site(p.plan), month + 1, p)
    } by {
      a_settled_part_is_ruled(cell_in(states[i], p), suite, month, p)
    }
  }
}

proof fn a_settled_part_is_ruled(cell: Cell, suite: ShortLet, month: Int, p: Probe) {
  require 0 <= month < 12 * building.max_years, cell.follows(suite, month + 1, p)
  claim cell.part(suite, month, p) == latest_of(suite.rates.site(p.plan), month + 1, p)

  rules.keeps_first_lease(suite.rates.site(p.plan), p.luck, month + 1)
  rules.nobody_overstays(suite.rates.site(p.plan), p.luck, month + 1)
}
