// Searches for renewal terms that keep leases from ending together.
//
// Two exposures in different suites overlap by the product of their rents, times the number of
// twelve-month windows that hold both. A search lowers the total overlap, and leaves no window with
// more at risk than the worst one has on the planned terms. That amount is the ceiling.
//
// There's one search in months and another in whole years, each in its own part. This file has
// what they share.
part terms_in_months, terms_in_years, proofs/terms

import random
import ./building { Building, Cents, Lease, Suite, Term, TermRange, planned_terms }
import ./risk { Exposure, Risks, window }
import ./rules

// To escape a local best, a search restarts this many times for each term that it can choose. In
// a large building it stops sooner, when the restarts times the choices reach the budget.
const restarts_per_choice = 5
const restart_budget = 2_000_000

// A fixed seed makes the terms depend on the building alone.
const restart_seed = 1

// What the suggested terms are counted in.
pub type Unit = months | whole_years

// One suite's choice. A vacant suite has only one term to choose from, and nothing at risk on it.
data Renewal {
  after: Int,  // the last month of the current lease
  accepted: TermRange,
  planned: Term,
  rent: Cents,             // what's at risk when it ends
  own_overlap: List<Int>,  // for each accepted term, the part of its overlap that's with this suite
} where accepted.has(planned)

// The search's state: a term for each suite, and the risk that follows.
data Draft {
  terms: List<Term>,
  windows: List<Int>,       // the rent that's at risk in the twelve months that end in each month
  overlaps: List<Int>,      // how much one cent at risk in each month would overlap with the rest
  extra_overlap: i128 = 0,  // compared with the planned terms, so it's negative in a better plan
}

// Returns a term for each suite. That of a vacant one is its usual term.
pub fn suggest(building: Building, unit: Unit) -> List<Term> {
  claim result.size == building.suites.size
  claim every i, suite in building.suites {
    if suite.lease is some(lease) {
      lease.accepted_terms.shortest <= result[i] <= lease.accepted_terms.longest
    }
  }

  // In whole years, so is every term that's changed.
  claim every i, suite in building.suites {
    if unit == :whole_years and suite.lease is some(lease) and result[i] != lease.planned_term {
      result[i] % 12 == 0
    }
  }

  // Any limit that the planned terms keep to in every twelve months, these keep to as well.
  claim every limit: Int {
    if stays_under(
      limit,
      building.suites,
      risk.of_each(building.suites),
      planned_terms(building.suites),
    ) {
      stays_under(limit, building.suites, risk.of_each(building.suites), result)
    }
  }

  risks = risk.of_each(building.suites)
  renewals = List.filled_by(risks.size, i => Renewal.new(building.suites[i], risks[i]))
  planned = Draft.new(renewals, risks)
  ceiling = planned.windows.max() else panic("there's at least one suite")
  best = match unit {
    :months => search_in_months(planned, renewals, ceiling)
    :whole_years => search_in_years(planned, renewals, ceiling)
  }

  prove planned.terms == planned_terms(building.suites)
  proof shows_risk(planned, building.suites, risks, renewals)
  proof shows_risk(best, building.suites, risks, renewals)
  spec worst = planned.windows.find(ceiling) else 0
  prove at_risk(building.suites, risks, planned.terms, worst) == ceiling
  best.terms
}

spec fn stays_under(limit: Int, suites: [Suite], risks: [Risks], terms: [Term]) -> Bool {
  risks.size == suites.size
    and terms.size == suites.size
    and every end: Int { at_risk(suites, risks, terms, end) <= limit }
}

// The rent that's at risk in the twelve months that end with `end`.
spec fn at_risk(suites: [Suite], risks: [Risks], terms: [Term], end: Int) -> Int {
  require risks.size == suites.size, terms.size == suites.size

  fixed_at_risk(risks, end) + range_list(0, suites.size).sum(i => {
    risk.in_window((suites[i].lease?.last_month() else 0) + terms[i], risks[i].renewal, end)
  })
}

spec fn fixed_at_risk(risks: [Risks], end: Int) -> Int {
  risks.sum(suite => risk.total_in_window(suite.fixed, end))
}

// Whether there's a term for each suite, and each sitting tenant would accept theirs.
pub fn are_accepted(building: Building, terms: [Term]) -> Bool {
  if terms.size != building.suites.size { return false }
  for i, suite in building.suites {
    if suite.lease is some(lease) and not lease.accepted_terms.has(terms[i]) { return false }
  }

  true
}

// Returns the building as it would be if these terms were the planned ones.
pub fn applied(take building: Building, terms: [Term]) -> Building {
  require terms.size == building.suites.size

  // The simulation sees no other change.
  claim result.costs == building.costs
  claim rules.bill_of(result.suites) == rules.bill_of(building.suites)
  claim rules.sites_of(result.suites, planned_terms(result.suites))
    == rules.sites_of(building.suites, terms)

  suites = List.filled_by(terms.size, i => {
    suite = building.suites[i]
    Suite { ..suite, lease: suite.lease.map(lease => Lease { ..lease, planned_term: terms[i] }) }
  })

  Building { ..building, suites }
}

fn Renewal.new(suite: Suite, risks: Risks) -> Renewal {
  claim if suite.lease is some(lease) { result.accepted == lease.accepted_terms }
  claim result.after == (suite.lease?.last_month() else 0) and result.rent == risks.renewal
  claim result.planned == (suite.lease?.planned_term else suite.term)

  after = suite.lease?.last_month() else 0
  planned = suite.lease?.planned_term else suite.term
  accepted = suite.lease?.accepted_terms else TermRange { shortest: planned, longest: planned }

  var own_overlap = List.filled(accepted.longest - accepted.shortest + 1, 0)
  for exposure in risks.fixed {
    add_overlap(edit own_overlap, exposure.month - (after + accepted.shortest), exposure.rent)
  }

  Renewal { after, accepted, planned, rent: risks.renewal, own_overlap }
}

fn restart_count(renewals: [Renewal]) -> Int {
  choices = renewals.sum(renewal => renewal.own_overlap.size)
  min(restart_budget / choices, restarts_per_choice * choices)
}

fn Draft.new(renewals: [Renewal], risks: [Risks]) -> Draft {
  claim all_accepted(renewals, result.terms)
  claim result.terms == renewals.map(renewal => renewal.planned)
  claim every end: Int {
    result.fixed_risk(renewals, end) == fixed_at_risk(risks, end)
  }

  var last_month = 0
  for renewal in renewals {
    last_month = max(last_month, renewal.after + renewal.accepted.longest)
  }

  fixed = risks.flat_map(suite => copy suite.fixed)
  for exposure in fixed { last_month = max(last_month, exposure.month) }

  var draft = Draft {
    terms: renewals.map(renewal => renewal.planned),
    windows: List.filled(last_month + window, 0),
    overlaps: List.filled(last_month + 1, 0),
  }

  for i, suite in risks {
    for k, exposure in suite.fixed {
      invariant every end: Int {
        draft.at_risk(end)
          == fixed_at_risk(risks[..i], end) + risk.total_in_window(suite.fixed[..k], end)
      }

      draft.expose(exposure.month, exposure.rent)
    }
  }

  for i, renewal in renewals {
    invariant every end: Int {
      draft.at_risk(end)
        == fixed_at_risk(risks, end)
          + range_list(0, i).sum(k => renewals[k].at_risk(renewals[k].planned, end))
    }

    draft.expose(renewal.after + renewal.planned, renewal.rent)
  }

  draft
}

// Lower is better. Among plans that overlap equally, the best is nearest to what was planned.
fn Draft.score(self, renewals: [Renewal]) -> (i128, Int) {
  var distance = 0
  for i, renewal in renewals { distance += (@terms[i] - renewal.planned).abs() }
  (@extra_overlap, distance)
}

// Goes round the suites, starting with `first`, until none can do better. `improve` returns whether
// it changed a suite's term.
inline fn until_settled(suites: Size, first: Size, improve: fn(Size) -> Bool) {
  var turn = first, settled = 0
  while settled < suites {
    settled = if improve(turn % suites) { 1 } else { settled + 1 }
    turn += 1
  }
}

// Returns how much each cent of the renewal would overlap with the other suites.
fn Draft.overlap(self, renewal: Renewal, term: Term) -> Int {
  @overlaps[renewal.after + term] - renewal.own_overlap[term - renewal.accepted.shortest]
}

spec fn Draft.fits(self, renewal: Renewal, term: Int, ceiling: Int) -> Bool {
  month = renewal.after + term
  every end in month..month + 12 { @at_risk(end) + renewal.rent <= ceiling }
}

fn Draft.has_room(self, renewal: Renewal, term: Term, ceiling: Int) -> Bool {
  claim if result { @fits(renewal, term, ceiling) }

  month = renewal.after + term
  @windows[month..month + window].all(rent => rent + renewal.rent <= ceiling)
}

fn Draft.lift(edit self, renewal: Renewal, term: Term) {
  @expose(renewal.after + term, -renewal.rent)
  @extra_overlap -= i128(renewal.rent) * @overlap(renewal, term)
}

fn Draft.place(edit self, renewal: Renewal, term: Term) {
  @extra_overlap += i128(renewal.rent) * @overlap(renewal, term)
  @expose(renewal.after + term, renewal.rent)
}

fn Draft.expose(edit self, month: Int, rent: Int) {
  claim every end: Int {
    @at_risk(end) == (old self).at_risk(end) + risk.in_window(month, rent, end)
  }

  for edit total in @windows[month..month + window] { total += rent }
  add_overlap(edit @overlaps, month, rent)
}

// Two months that are d apart share 12 - d windows. `at` may be outside the list.
fn add_overlap(edit overlaps: [Int], at: Int, rent: Int) {
  for i in max(at - window + 1, 0)..min(at + window, overlaps.size) {
    overlaps[i] += rent * (window - (i - at).abs())
  }
}
