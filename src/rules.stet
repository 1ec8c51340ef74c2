// What happens to each suite in a future, stated for proofs. None of this is compiled.
//
// The plain run is proved to follow these rules, and so is the fast one. To change the model,
// change all three.
import ./building { Area, Cents, Month, Suite, Term }
import ./dice { Roll, sides }
import ./market { Mood, Step, boom }
import ./scenario { Scenario }

// One future of a building, under one plan.
pub spec data Future { sites: List<Site>, costs: Cents, extension_bill: Int, luck: Luck }

pub spec data Luck { key: u32, step: Step }

// A lease that a suite is under.
pub spec data Tenure { is_first: Bool, rent: Int, first_paid_month: Int, last_month: Int }

// A suite under one plan. Odds are the number of the dice's sides that win in a normal market.
pub spec data Site {
  key: u32,
  area: Area,
  market_rent: Cents,
  refit: Cents,
  renewal_refit: Cents,
  empty_cost: Cents,
  free_months: Size,
  term: Term,
  letting_odds: Int,
  renewal_odds: Int,

  // These are about the sitting tenant.
  first: Tenure?,
  breaks: List<Month>,
  odds_at_break: Int,  // of staying
  renewal_term: Term,
}
  where if first is some(lease) {
    lease.is_first and lease.last_month >= 0 and 0 <= lease.first_paid_month <= lease.last_month + 1
  }

// `terms` has each sitting tenant's renewal term.
pub spec fn Future.of(scenario: Scenario, terms: [Term], number: Int) -> Future {
  Future {
    sites: sites_of(scenario.building.suites, terms),
    costs: scenario.building.costs,
    extension_bill: bill_of(scenario.building.suites),
    luck: Luck { key: future_key(scenario.seed, number), step: scenario.market.step },
  }
}

// Every month that's planned to be added to a lease is paid for.
pub spec fn bill_of(suites: [Suite]) -> Int {
  suites.sum(suite => if suite.lease is some(lease) {
    lease.planned_extension * lease.extension_cost
  } else {
    0
  })
}

pub spec fn sites_of(suites: [Suite], terms: [Term]) -> [Site] {
  range_list(0, min(suites.size, terms.size))
    .map(row => Site.of(suites[row], suite_keys(suites)[row], terms[row]))
}

pub spec fn suite_keys(suites: [Suite]) -> [u32] {
  range_list(0, suites.size).map(row => suite_key(luck_row(suites, row)))
}

// A suite has the luck of the first row with the same tenant and expiry, or its own if it's vacant.
spec fn luck_row(suites: [Suite], row: Int) -> Int {
  lease = suites.get(row)?.lease else return row
  first_row(suites, lease.tenant, lease.expires) else row
}

pub spec fn first_row(suites: [Suite], tenant: Str, expires: Month) -> Int? {
  suites.find_where(
    suite => suite.lease is some(lease) and lease.tenant == tenant and lease.expires == expires
  )
}

pub spec fn Site.of(suite: Suite, key: u32, renewal_term: Term) -> Site {
  Site {
    key,
    area: suite.area,
    market_rent: suite.market_rent,
    refit: suite.refit,
    renewal_refit: suite.renewal_refit,
    empty_cost: suite.empty_cost,
    free_months: suite.free_months,
    term: suite.term,
    letting_odds: sides / suite.empty_months,
    renewal_odds: suite.renewal_odds * sides / 100,
    first: if suite.lease is some(lease) {
      Tenure {
        is_first: true,
        rent: lease.rent,
        first_paid_month: lease.first_paid_month,
        last_month: lease.expires + lease.planned_extension,
      }
    } else {
      none
    },
    breaks: if suite.lease is some(lease) { lease.breaks } else { [] },
    odds_at_break: (100 - (suite.lease?.break_odds else 0)) * sides / 100,
    renewal_term: if suite.lease is none { suite.term } else { renewal_term },
  }
}

pub spec fn Future.cash(self, month: Int) -> Int {
  @sites.sum(site => site.cash(@luck, month)) - @own_costs(month)
}

// What the building pays whatever happens in its suites.
pub spec fn Future.own_costs(self, month: Int) -> Int {
  @costs + if month == 0 { @extension_bill } else { 0 }
}

pub spec fn Future.vacant(self, month: Int) -> Int { @sites.sum(site => site.vacant(@luck, month)) }

pub spec fn Site.cash(self, luck: Luck, month: Int) -> Int {
  @cash_under(@tenure(luck, month), luck, month)
}

pub spec fn Site.vacant(self, luck: Luck, month: Int) -> Int {
  if @tenure(luck, month) is none { @area } else { 0 }
}

// The lease that the suite is under during a month, or none if it's vacant.
pub spec fn Site.tenure(self, luck: Luck, month: Int) -> Tenure? {
  if month <= 0 { @first } else { @next(@tenure(luck, month - 1), luck, month - 1) }
}

// What follows `tenure` at the end of `month`.
pub spec fn Site.next(self, tenure: Tenure?, luck: Luck, month: Int) -> Tenure? {
  mood = luck.mood(month)
  lease = tenure else {
    if not luck.wins(@key, @letting_odds, month) { return none }
    return @new_lease(month, @term, free_months_in(@free_months, mood), mood)
  }

  if month == lease.last_month {
    if not luck.wins(@key, @renewal_odds, month) { return none }
    return @new_lease(month, if lease.is_first { @renewal_term } else { @term }, 0, mood)
  }

  may_leave = lease.is_first and @has_break(month)
  if may_leave and not luck.wins(@key, @odds_at_break, month) { none } else { tenure }
}

pub spec fn Site.has_break(self, month: Int) -> Bool {
  any at in @breaks { at == month }
}

// Whether the sitting tenant stays at the end of `month`, if they're still there.
pub spec fn Site.keeps_tenant(self, luck: Luck, month: Int) -> Bool {
  if @first?.last_month == month { return luck.wins(@key, @renewal_odds, month) }
  not @has_break(month) or luck.wins(@key, @odds_at_break, month)
}

pub spec fn Site.new_lease(self, month: Int, term: Int, free: Int, mood: Mood) -> Tenure {
  Tenure {
    is_first: false,
    rent: rent_in(@market_rent, mood),
    first_paid_month: month + 1 + free,
    last_month: month + term,
  }
}

pub spec fn Site.cash_under(self, tenure: Tenure?, luck: Luck, month: Int) -> Int {
  lease = tenure else {
    return -@empty_cost - if luck.wins(@key, @letting_odds, month) { @refit } else { 0 }
  }

  renews = month == lease.last_month and luck.wins(@key, @renewal_odds, month)
  rent = if month < lease.first_paid_month { 0 } else { lease.rent }
  rent - if renews { @renewal_refit } else { 0 }
}

pub spec fn rent_in(normal: Int, mood: Mood) -> Int {
  opaque
  normal * (4 * boom + mood) / (4 * boom)
}

pub spec fn free_months_in(normal: Size, mood: Mood) -> Int {
  opaque

  claim 0 <= result <= 2 * normal

  (normal * (boom - mood) + boom / 2) / boom
}

pub spec fn odds_in(normal: Int, mood: Mood) -> Int {
  opaque
  normal + (normal * (sides - normal) / sides * mood).floor_div(boom)
}

pub spec fn Luck.wins(self, roller: u32, odds: Int, month: Int) -> Bool {
  roll(@month_key(month), roller) < odds_in(odds, @mood(month))
}

pub spec fn Luck.mood(self, month: Int) -> Mood {
  if month <= 0 { 0 } else { next_mood(@mood(month - 1), @step, @month_key(month - 1)) }
}

// Both runs share the dice and the market's steps, so a proof needn't look inside those.
pub spec fn next_mood(mood: Mood, step: Step, key: u32) -> Mood {
  opaque
  market.next_mood(mood, step, dice.roll(key, dice.market_key))
}

pub spec fn roll(month_key: u32, roller: u32) -> Roll {
  opaque
  dice.roll(month_key, roller)
}

pub spec fn Luck.month_key(self, month: Int) -> u32 {
  opaque
  if 0 <= month <= u32.max_value() { dice.month_key(@key, u32(month)) } else { 0 }
}

pub spec fn future_key(seed: u32, number: Int) -> u32 {
  opaque
  if 0 <= number <= u32.max_value() { dice.future_key(seed, u32(number)) } else { 0 }
}

pub spec fn suite_key(row: Int) -> u32 {
  opaque
  if 0 <= row <= u32.max_value() { dice.suite_key(row) } else { 0 }
}

// A lease stands until it expires, unless it's the sitting tenant's and they leave at a break.
pub proof fn leases_end_only_when_they_may(site: Site, luck: Luck, month: Size) {
  claim if site.tenure(luck, month) is some(lease) and site.tenure(luck, month + 1) != lease {
    month == lease.last_month
      or (site.first == lease and site.has_break(month) and site.tenure(luck, month + 1) is none)
  }

  keeps_first_lease(site, luck, month)
}

// Nobody stays on past the end of their lease.
pub proof fn nobody_overstays(site: Site, luck: Luck, month: Int) {
  claim if site.tenure(luck, month) is some(lease) { month <= lease.last_month }

  if month > 0 { nobody_overstays(site, luck, month - 1) }
}

pub proof fn keeps_first_lease(site: Site, luck: Luck, month: Int) {
  claim if site.tenure(luck, month) is some(lease) and lease.is_first { site.first == lease }

  if month > 0 { keeps_first_lease(site, luck, month - 1) }
}

// A new lease runs for its whole term from next month. A renewal has no free months, and a new
// tenant has at most twice the usual.
pub proof fn new_leases_have_their_term(site: Site, luck: Luck, month: Size) {
  spec before = site.tenure(luck, month)
  claim if site.tenure(luck, month + 1) is some(lease) and before != lease {
    term = if before is some(ended) and ended.is_first { site.renewal_term } else { site.term }
    most_free = if before is none { 2 * site.free_months } else { 0 }
    lease.last_month == month + term and 0 <= lease.first_paid_month - (month + 1) <= most_free
  }
}

// A tenant's suites with the same expiry, extension, breaks and odds are all kept or all given up,
// at each of today's breaks and at that expiry.
pub proof fn tenants_decide_once(
  scenario: Scenario,
  terms: [Term],
  number: Int,
  a: Size,
  b: Size,
  month: Size,
) {
  spec suites = scenario.building.suites
  spec future = Future.of(scenario, terms, number)

  require terms.size == suites.size, a < suites.size, b < suites.size
  require are_let_alike(suites[a], suites[b])

  claim future.sites[a].fate(future.luck, month) == future.sites[b].fate(future.luck, month)

  fates_agree(future.sites[a], future.sites[b], future.luck, month)
}

spec fn are_let_alike(a: Suite, b: Suite) -> Bool {
  a.lease is some(x)
    and b.lease is some(y)
    and (x.tenant, x.expires, x.planned_extension) == (y.tenant, y.expires, y.planned_extension)
    and x.breaks == y.breaks
    and (x.break_odds, a.renewal_odds) == (y.break_odds, b.renewal_odds)
}

type Fate = kept | given_up | already_over

// What becomes of a suite that's under today's lease, at the end of `month`.
spec fn Site.fate(self, luck: Luck, month: Int) -> Fate {
  if not (@tenure(luck, month)?.is_first else false) { return :already_over }
  if @tenure(luck, month + 1) is none { :given_up } else { :kept }
}

proof fn fates_agree(a: Site, b: Site, luck: Luck, month: Size) {
  require a.key == b.key, a.first?.last_month == b.first?.last_month, a.breaks == b.breaks
  require a.odds_at_break == b.odds_at_break, a.renewal_odds == b.renewal_odds
  claim a.fate(luck, month) == b.fate(luck, month)

  if month > 0 {
    fates_agree(a, b, luck, month - 1)
    keeps_first_lease(a, luck, month - 1)
  }
}
