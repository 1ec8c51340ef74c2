// Searches for renewal terms that keep leases from ending together.
//
// Two exposures in different suites overlap by the product of their rents, times the number of
// twelve-month windows that hold both. The search lowers the total overlap, and never lets a window
// have more at risk than the worst one does on the planned terms.
//
// In whole years, a planned term such as 66 months is kept only as a last resort: if its tenant
// would accept no whole year, or there's no room for one under that ceiling.
part proofs/terms

import random
import ./building { Building, Cents, Lease, Suite, Term, TermRange, planned_terms }
import ./risk { Exposure, Risks, window }
import ./rules

// To escape a local best, the search restarts this many times for each term that it can choose. In
// a large building it stops sooner, when the restarts times the choices reach the budget.
const restarts_per_choice = 5
const restart_budget = 2_000_000

// How many windows two months share, for each distance from `-max_term` to `max_term`.
type Shared = Int where 0 <= it <= window

const shared_windows: List<Shared> = List.filled_by(
  2 * building.max_term + 1,
  i => Shared(max(window - (i - building.max_term).abs(), 0)),
)

// What the suggested terms are counted in.
pub table Unit | length: Int {
  months       | 1
  whole_years  | 12
}

// One suite's choice. A vacant suite has only one term to choose from, and nothing at risk on it.
data Renewal {
  after: Int,  // the last month of the current lease
  accepted: TermRange,
  planned: Term,
  unit: Unit,
  rent: Cents,             // what's at risk when it ends
  own_overlap: List<Int>,  // for each accepted term, the part of its overlap that's with this suite
} where accepted.has(planned)

// The search's state: a term for each suite, and the risk that follows.
data Draft {
  terms: List<Term>,
  windows: List<Int>,       // the rent that's at risk in the twelve months that end in each month
  overlaps: List<Int>,      // how much one cent at risk in each month would overlap with the rest
  extra_overlap: i128 = 0,  // compared with the planned terms, so it's negative in a better plan
}

// Returns a term for each suite. That of a vacant one is its usual term.
pub fn suggest(building: Building, unit: Unit = :months) -> List<Term> {
  claim result.size == building.suites.size
  claim every i, suite in building.suites {
    if suite.lease is some(lease) {
      lease.accepted_terms.shortest <= result[i] <= lease.accepted_terms.longest
    }
  }

  // In whole years, so is every term that's changed.
  claim every i, suite in building.suites {
    if unit == :whole_years and suite.lease is some(lease) and result[i] != lease.planned_term {
      result[i] % 12 == 0
    }
  }

  // Any limit that the planned terms keep to in every twelve months, these keep to as well.
  claim every limit: Int {
    if stays_under(
      limit,
      building.suites,
      risk.of_each(building.suites),
      planned_terms(building.suites),
    ) {
      stays_under(limit, building.suites, risk.of_each(building.suites), result)
    }
  }

  risks = risk.of_each(building.suites)
  renewals = List.filled_by(risks.size, i => Renewal.new(building.suites[i], risks[i], unit))
  var best = Draft.new(renewals, risks)
  ceiling = best.windows.max() else panic("there's at least one suite")
  spec planned = best
  best.improve(renewals, ceiling, 0)

  // Whole years leave so little choice that two renewals can each be in the other's way. So there a
  // restart may go over the ceiling, and only counts if it ends up back under.
  shake_limit = if unit == :whole_years { Int.max_value() } else { ceiling }

  // A fixed seed makes the terms depend on the building alone.
  var rng = random.new(1)
  choices = renewals.sum(renewal => renewal.own_overlap.size)
  for _ in 0..min(restart_budget / choices, restarts_per_choice * choices) {
    invariant all_allowed(renewals, best.terms) and best.is_under(ceiling)

    var trial = copy best
    moved = trial.shake(renewals, shake_limit, edit rng)
    trial.improve(renewals, ceiling, moved + 1)
    if trial.beats(best, renewals, unit) and trial.windows.all(rent => rent <= ceiling) {
      best = trial
    }
  }

  prove planned.terms == planned_terms(building.suites)
  proof shows_risk(planned, building.suites, risks, renewals)
  proof shows_risk(best, building.suites, risks, renewals)
  spec worst = planned.windows.find(ceiling) else 0
  prove at_risk(building.suites, risks, planned.terms, worst) == ceiling
  best.terms
}

spec fn stays_under(limit: Int, suites: [Suite], risks: [Risks], terms: [Term]) -> Bool {
  risks.size == suites.size
    and terms.size == suites.size
    and every end: Int { at_risk(suites, risks, terms, end) <= limit }
}

// The rent that's at risk in the twelve months that end with `end`.
spec fn at_risk(suites: [Suite], risks: [Risks], terms: [Term], end: Int) -> Int {
  require risks.size == suites.size, terms.size == suites.size

  fixed_at_risk(risks, end) + range_list(0, suites.size).sum(i => {
    risk.in_window((suites[i].lease?.last_month() else 0) + terms[i], risks[i].renewal, end)
  })
}

spec fn fixed_at_risk(risks: [Risks], end: Int) -> Int {
  risks.sum(suite => risk.total_in_window(suite.fixed, end))
}

// Whether there's a term for each suite, and each sitting tenant would accept theirs.
pub fn are_accepted(building: Building, terms: [Term]) -> Bool {
  if terms.size != building.suites.size { return false }
  for i, suite in building.suites {
    if suite.lease is some(lease) and not lease.accepted_terms.has(terms[i]) { return false }
  }

  true
}

// Returns the building as it would be if these terms were the planned ones.
pub fn applied(take building: Building, terms: [Term]) -> Building {
  require terms.size == building.suites.size

  // The simulation sees no other change.
  claim result.costs == building.costs
  claim rules.bill_of(result.suites) == rules.bill_of(building.suites)
  claim rules.sites_of(result.suites, planned_terms(result.suites))
    == rules.sites_of(building.suites, terms)

  suites = List.filled_by(terms.size, i => {
    suite = building.suites[i]
    Suite { ..suite, lease: suite.lease.map(lease => Lease { ..lease, planned_term: terms[i] }) }
  })

  Building { ..building, suites }
}

spec fn all_allowed(renewals: [Renewal], terms: [Term]) -> Bool {
  terms.size == renewals.size and every i, renewal in renewals { renewal.allows(terms[i]) }
}

spec fn Renewal.allows(self, term: Int) -> Bool {
  @accepted.has(term) and (@unit == :months or term % 12 == 0 or term == @planned)
}

fn Renewal.new(suite: Suite, risks: Risks, unit: Unit) -> Renewal {
  claim if suite.lease is some(lease) { result.accepted == lease.accepted_terms }
  claim result.after == (suite.lease?.last_month() else 0) and result.rent == risks.renewal
  claim result.planned == (suite.lease?.planned_term else suite.term) and result.unit == unit

  after = suite.lease?.last_month() else 0
  planned = suite.lease?.planned_term else suite.term
  accepted = suite.lease?.accepted_terms else TermRange { shortest: planned, longest: planned }

  var own_overlap = List.filled(accepted.longest - accepted.shortest + 1, 0)
  for exposure in risks.fixed {
    add_overlap(edit own_overlap, exposure.month - (after + accepted.shortest), exposure.rent)
  }

  Renewal { after, accepted, planned, unit, rent: risks.renewal, own_overlap }
}

// Returns an accepted term in whole units, or the planned one if there's none.
fn Renewal.random_term(self, edit rng: random.Rng) -> Term {
  claim @allows(result)

  (fewest, most) = (@accepted.shortest.ceil_div(@unit.length), @accepted.longest / @unit.length)
  if fewest <= most { @unit.length * rng.between(fewest, most) } else { @planned }
}

fn Draft.new(renewals: [Renewal], risks: [Risks]) -> Draft {
  claim all_allowed(renewals, result.terms)
  claim result.terms == renewals.map(renewal => renewal.planned)
  claim every end: Int {
    result.fixed_risk(renewals, end) == fixed_at_risk(risks, end)
  }

  var last_month = 0
  for renewal in renewals {
    last_month = max(last_month, renewal.after + renewal.accepted.longest)
  }

  fixed = risks.flat_map(suite => copy suite.fixed)
  for exposure in fixed { last_month = max(last_month, exposure.month) }

  var draft = Draft {
    terms: renewals.map(renewal => renewal.planned),
    windows: List.filled(last_month + window, 0),
    overlaps: List.filled(last_month + 1, 0),
  }

  for i, suite in risks {
    for k, exposure in suite.fixed {
      invariant every end: Int {
        draft.at_risk(end)
          == fixed_at_risk(risks[..i], end) + risk.total_in_window(suite.fixed[..k], end)
      }

      draft.expose(exposure.month, exposure.rent)
    }
  }

  for i, renewal in renewals {
    invariant every end: Int {
      draft.at_risk(end)
        == fixed_at_risk(risks, end)
          + range_list(0, i).sum(k => renewals[k].at_risk(renewals[k].planned, end))
    }

    draft.expose(renewal.after + renewal.planned, renewal.rent)
  }

  draft
}

// In whole years, having more terms in those comes before the score, and shorter ones come after
// it.
fn Draft.beats(self, other: Draft, renewals: [Renewal], unit: Unit) -> Bool {
  if unit == :months { return @score(renewals) < other.score(renewals) }
  (@terms.count(has_odd_months), @score(renewals), @terms[..])
    < (other.terms.count(has_odd_months), other.score(renewals), other.terms[..])
}

pub fn has_odd_months(term: Term) -> Bool { term % 12 != 0 }

// Lower is better. Among plans that overlap equally, the best is nearest to what was planned.
fn Draft.score(self, renewals: [Renewal]) -> (i128, Int) {
  var distance = 0
  for i, renewal in renewals { distance += (@terms[i] - renewal.planned).abs() }
  (@extra_overlap, distance)
}

// Gives each suite in turn its best term, starting with `first`, until none can do better. That
// ends, because each change takes a renewal out of a window that's over the ceiling, or else makes
// a plan that beats the last.
fn Draft.improve(edit self, renewals: [Renewal], ceiling: Int, first: Size) {
  proved require all_allowed(renewals, @terms)
  claim @is_rearranged(old self, renewals, ceiling)

  var turn = first, settled = 0
  while settled < renewals.size {
    invariant @is_rearranged(old self, renewals, ceiling)

    i = turn % renewals.size
    before = @terms[i]
    if @may_improve(renewals[i], before) {
      spec earlier = @terms
      @lift(renewals[i], before)
      @terms[i] = @best_term(renewals[i], before, ceiling)
      @place(renewals[i], @terms[i])
      proof moves_one_renewal(renewals, earlier, @terms, i)
    }

    settled = if @terms[i] == before { settled + 1 } else { 1 }
    turn += 1
  }
}

// Gives up to three suites a random term, and returns the index of the last.
fn Draft.shake(edit self, renewals: [Renewal], ceiling: Int, edit rng: random.Rng) -> Size {
  proved require all_allowed(renewals, @terms)
  claim @is_rearranged(old self, renewals, ceiling)

  var i: Size = 0
  for _ in 0..rng.between(1, 3) {
    invariant @is_rearranged(old self, renewals, ceiling)

    spec earlier = @terms
    i = @random_suite(renewals, edit rng)
    renewal = renewals[i]
    term = renewal.random_term(edit rng)
    @lift(renewal, @terms[i])
    if @has_room(renewal, term, ceiling) { @terms[i] = term }
    @place(renewal, @terms[i])
    proof moves_one_renewal(renewals, earlier, @terms, i)
  }

  i
}

// In whole years, half of the picks go to the suites that are still waiting for room, if any are.
fn Draft.random_suite(self, renewals: [Renewal], edit rng: random.Rng) -> Size {
  pick = rng.below(renewals.size)
  if renewals[pick].unit == :months or rng.below(2) == 0 { return pick }

  var waiting = List<Size>()
  for i, renewal in renewals {
    if renewal.accepted.has_whole_year() and has_odd_months(@terms[i]) { waiting.push(i) }
  }

  rng.choice(waiting) else pick
}

// A quick test, with the renewal still in the plan. If it's false, `best_term` would keep the term.
fn Draft.may_improve(self, renewal: Renewal, current: Term) -> Bool {
  if renewal.unit == :whole_years { return true }  // There are few enough to try them all.
  if renewal.rent == 0 { return current != renewal.planned }

  (shortest, count) = (renewal.accepted.shortest, renewal.own_overlap.size)
  overlaps = @overlaps[renewal.after + shortest..][..count]
  shared = shared_windows[building.max_term + shortest - current..][..count]
  now = @overlap(renewal, current) - renewal.rent * window
  count_as_low(overlaps, renewal.own_overlap, shared, Cents(renewal.rent), now) > 1
}

// Counts the terms whose overlap would be at most `limit`, if the renewal were lifted out.
simd fn count_as_low(
  overlaps: [Int],
  own: [Int],
  shared: [Shared],
  rent: Cents,
  limit: Int,
) -> Int {
  require own.size == overlaps.size, shared.size == overlaps.size

  var count = 0
  whole = overlaps.size / 8
  for row in 0..whole {
    var lifted = [0; 8], bits: u8 = 0
    for k in 0..8 {
      lifted[k] = overlaps[8 * row + k] - own[8 * row + k] - rent * shared[8 * row + k]
    }

    for k in 0..8 {
      bits |= if lifted[k] <= limit { u8(1) << k } else { 0 }
    }

    count += bits.count_ones()
  }

  for i in 8 * whole..overlaps.size {
    count += Int(overlaps[i] - own[i] - rent * shared[i] <= limit)
  }

  count
}

// The renewal has to have been lifted out of the plan.
fn Draft.best_term(self, renewal: Renewal, current: Term, ceiling: Int) -> Term {
  claim result == current or renewal.allows(result)
  claim result == current or renewal.rent == 0 or @fits(renewal, result, ceiling)

  if renewal.unit == :whole_years { return @best_years(renewal, current, ceiling) }
  if renewal.rent == 0 { return renewal.planned }

  var best = current, lowest = (@overlap(renewal, current), (current - renewal.planned).abs())
  for term in renewal.accepted.shortest..=renewal.accepted.longest {
    cost = (@overlap(renewal, term), (term - renewal.planned).abs())
    if cost < lowest and @has_room(renewal, term, ceiling) { (best, lowest) = (term, cost) }
  }

  best
}

// If a restart has left no room for the current term, any that has room is better.
fn Draft.best_years(self, renewal: Renewal, current: Term, ceiling: Int) -> Term {
  claim result == current or (renewal.allows(result) and @fits(renewal, result, ceiling))

  var best = current, has_room = @has_room(renewal, current, ceiling)
  if not has_room and @has_room(renewal, renewal.planned, ceiling) {
    (best, has_room) = (renewal.planned, true)
  }

  for years in renewal.accepted.shortest.ceil_div(12)..=renewal.accepted.longest / 12 {
    term = 12 * years
    is_better = not has_room or @cost_in_years(renewal, term) < @cost_in_years(renewal, best)
    if is_better and @has_room(renewal, term, ceiling) { (best, has_room) = (term, true) }
  }

  best
}

// Orders one suite's terms as `beats` orders plans.
fn Draft.cost_in_years(self, renewal: Renewal, term: Term) -> (Bool, Int, Int, Term) {
  overlap = if renewal.rent == 0 { 0 } else { @overlap(renewal, term) }
  (has_odd_months(term), overlap, (term - renewal.planned).abs(), term)
}

// Returns how much each cent of the renewal would overlap with the other suites.
fn Draft.overlap(self, renewal: Renewal, term: Term) -> Int {
  @overlaps[renewal.after + term] - renewal.own_overlap[term - renewal.accepted.shortest]
}

spec fn Draft.fits(self, renewal: Renewal, term: Int, ceiling: Int) -> Bool {
  month = renewal.after + term
  every end in month..month + 12 { @at_risk(end) + renewal.rent <= ceiling }
}

fn Draft.has_room(self, renewal: Renewal, term: Term, ceiling: Int) -> Bool {
  claim if result { @fits(renewal, term, ceiling) }

  month = renewal.after + term
  @windows[month..month + window].all(rent => rent + renewal.rent <= ceiling)
}

fn Draft.lift(edit self, renewal: Renewal, term: Term) {
  @expose(renewal.after + term, -renewal.rent)
  @extra_overlap -= i128(renewal.rent) * @overlap(renewal, term)
}

fn Draft.place(edit self, renewal: Renewal, term: Term) {
  @extra_overlap += i128(renewal.rent) * @overlap(renewal, term)
  @expose(renewal.after + term, renewal.rent)
}

fn Draft.expose(edit self, month: Int, rent: Int) {
  claim every end: Int {
    @at_risk(end) == (old self).at_risk(end) + risk.in_window(month, rent, end)
  }

  for edit total in @windows[month..month + window] { total += rent }
  add_overlap(edit @overlaps, month, rent)
}

// Two months that are d apart share 12 - d windows. `at` may be outside the list.
fn add_overlap(edit overlaps: [Int], at: Int, rent: Int) {
  for i in max(at - window + 1, 0)..min(at + window, overlaps.size) {
    overlaps[i] += rent * (window - (i - at).abs())
  }
}
