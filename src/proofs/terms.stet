// Why neither search worsens the worst twelve months, or offers a term that it shouldn't.
part of terms

spec fn all_accepted(renewals: [Renewal], terms: [Term]) -> Bool {
  terms.size == renewals.size and every i, renewal in renewals { renewal.accepted.has(terms[i]) }
}

spec fn Renewal.is_years_or_planned(self, term: Int) -> Bool {
  @accepted.has(term) and (term % 12 == 0 or term == @planned)
}

spec fn all_years_or_planned(renewals: [Renewal], terms: [Term]) -> Bool {
  terms.size == renewals.size
    and every i, renewal in renewals { renewal.is_years_or_planned(terms[i]) }
}

spec fn Renewal.at_risk(self, term: Int, end: Int) -> Int {
  risk.in_window(@after + term, @rent, end)
}

spec fn renewals_at_risk(renewals: [Renewal], terms: [Term], end: Int) -> Int {
  range_list(0, min(renewals.size, terms.size)).sum(i => renewals[i].at_risk(terms[i], end))
}

spec fn Draft.at_risk(self, end: Int) -> Int {
  if 0 <= end < @windows.size { @windows[end] } else { 0 }
}

// What a window holds apart from the renewals. The search never changes this.
spec fn Draft.fixed_risk(self, renewals: [Renewal], end: Int) -> Int {
  @at_risk(end) - renewals_at_risk(renewals, @terms, end)
}

spec fn Draft.has_same_fixed_risk(self, before: Draft, renewals: [Renewal]) -> Bool {
  every end: Int {
    @fixed_risk(renewals, end) == before.fixed_risk(renewals, end)
  }
}

spec fn Draft.is_under(self, ceiling: Int) -> Bool {
  every end: Int { @at_risk(end) <= max(ceiling, 0) }
}

// Only renewals have moved, within their ranges, and they've put no window over the ceiling.
spec fn Draft.is_rearranged(self, before: Draft, renewals: [Renewal], ceiling: Int) -> Bool {
  all_accepted(renewals, @terms)
    and @has_same_fixed_risk(before, renewals)
    and (@is_under(ceiling) or not before.is_under(ceiling))
}

proof fn shows_risk(draft: Draft, suites: [Suite], risks: [Risks], renewals: [Renewal]) {
  require risks.size == suites.size, renewals.size == suites.size, draft.terms.size == suites.size
  require every i, renewal in renewals {
    renewal.after == (suites[i].lease?.last_month() else 0) and renewal.rent == risks[i].renewal
  }

  require every end: Int { draft.fixed_risk(renewals, end) == fixed_at_risk(risks, end) }
  claim every end: Int {
    at_risk(suites, risks, draft.terms, end) == draft.at_risk(end)
  }
}

proof fn moves_one_renewal(renewals: [Renewal], before: [Term], after: [Term], at: Int) {
  require 0 <= at < renewals.size, before.size == renewals.size, after.size == renewals.size
  require every i, term in before { i == at or after[i] == term }
  claim every end: Int {
    renewals_at_risk(renewals, after, end) - renewals[at].at_risk(after[at], end)
      == renewals_at_risk(renewals, before, end) - renewals[at].at_risk(before[at], end)
  } by {
    sum_differs_at(
      range_list(0, renewals.size),
      at,
      i => renewals[i].at_risk(after[i], end),
      i => renewals[i].at_risk(before[i], end),
    )
  }
}
