// The search for terms of whole years. A planned term such as 66 months is kept only as a last
// resort: if its tenant would accept no whole year, or there's no room for one under the ceiling.
part of terms

const year = 12

pub fn has_odd_months(term: Term) -> Bool { term % year != 0 }

// Whole years leave so little choice that two renewals can each be in the other's way. So a restart
// may go over the ceiling, and only counts if it ends up back under.
fn search_in_years(planned: Draft, renewals: [Renewal], ceiling: Int) -> Draft {
  proved require all_years_or_planned(renewals, planned.terms)
  claim result.is_rearranged(planned, renewals, ceiling)
  claim all_years_or_planned(renewals, result.terms)

  var best = copy planned, rng = random.new(restart_seed)
  best.improve_years(renewals, ceiling, 0)
  for _ in 0..restart_count(renewals) {
    var trial = copy best
    moved = trial.shake_years(renewals, edit rng)
    trial.improve_years(renewals, ceiling, moved + 1)
    if trial.score_in_years(renewals) < best.score_in_years(renewals)
        and trial.windows.all(rent => rent <= ceiling) {
      best = trial
    }
  }

  best
}

// Lower is better. Fewer terms in odd months come before the usual score, and shorter ones after.
fn Draft.score_in_years(self, renewals: [Renewal]) -> (Int, (i128, Int), [Term]) {
  (@terms.count(has_odd_months), @score(renewals), @terms[..])
}

// Gives up to three suites a random term, with or without room, and returns the index of the last.
fn Draft.shake_years(edit self, renewals: [Renewal], edit rng: random.Rng) -> Size {
  proved require all_years_or_planned(renewals, @terms)
  claim @has_same_fixed_risk(old self, renewals) and all_years_or_planned(renewals, @terms)

  var i: Size = 0
  for _ in 0..rng.between(1, 3) {
    invariant @has_same_fixed_risk(old self, renewals) and all_years_or_planned(renewals, @terms)

    spec earlier = @terms
    i = @suite_to_shake(renewals, edit rng)
    @lift(renewals[i], @terms[i])
    @terms[i] = renewals[i].random_years(edit rng)
    @place(renewals[i], @terms[i])
    proof moves_one_renewal(renewals, earlier, @terms, i)
  }

  i
}

// Half of the picks go to the suites that are still waiting for room, if any are.
fn Draft.suite_to_shake(self, renewals: [Renewal], edit rng: random.Rng) -> Size {
  pick = rng.below(renewals.size)
  if rng.below(2) == 0 { return pick }

  var waiting = List<Size>()
  for i, renewal in renewals {
    if renewal.accepted.has_whole_year() and has_odd_months(@terms[i]) { waiting.push(i) }
  }

  rng.choice(waiting) else pick
}

// Returns an accepted term of whole years, or the planned one if there's none.
fn Renewal.random_years(self, edit rng: random.Rng) -> Term {
  claim @is_years_or_planned(result)

  (fewest, most) = @accepted_years()
  if fewest <= most { year * rng.between(fewest, most) } else { @planned }
}

// The fewest whole years that the tenant would accept, and the most. If there's none, the first is
// the greater.
fn Renewal.accepted_years(self) -> (Int, Int) {
  (@accepted.shortest.ceil_div(year), @accepted.longest / year)
}

// Gives each suite its best term until none can do better. That ends, because each change takes a
// renewal out of a window that's over the ceiling, or else lowers `score_in_years`.
fn Draft.improve_years(edit self, renewals: [Renewal], ceiling: Int, first: Size) {
  proved require all_years_or_planned(renewals, @terms)
  claim @is_rearranged(old self, renewals, ceiling) and all_years_or_planned(renewals, @terms)

  until_settled(renewals.size, first, i => {
    invariant @is_rearranged(old self, renewals, ceiling)

    (renewal, current) = (renewals[i], @terms[i])
    spec earlier = @terms
    @lift(renewal, current)
    @terms[i] = @best_years(renewal, current, ceiling)
    @place(renewal, @terms[i])
    proof moves_one_renewal(renewals, earlier, @terms, i)
    @terms[i] != current
  })
}

// The renewal has to have been lifted out of the plan. If a restart has left no room for the
// current term, any that has room is better.
fn Draft.best_years(self, renewal: Renewal, current: Term, ceiling: Int) -> Term {
  claim result == current
    or (renewal.is_years_or_planned(result) and @fits(renewal, result, ceiling))

  var best = current, has_room = @has_room(renewal, current, ceiling)
  if not has_room and @has_room(renewal, renewal.planned, ceiling) {
    (best, has_room) = (renewal.planned, true)
  }

  (fewest, most) = renewal.accepted_years()
  for years in fewest..=most {
    term = year * years
    is_better = not has_room or @cost_in_years(renewal, term) < @cost_in_years(renewal, best)
    if is_better and @has_room(renewal, term, ceiling) { (best, has_room) = (term, true) }
  }

  best
}

// Orders one suite's terms as `score_in_years` orders drafts.
fn Draft.cost_in_years(self, renewal: Renewal, term: Term) -> (Bool, Int, Int, Term) {
  overlap = if renewal.rent == 0 { 0 } else { @overlap(renewal, term) }
  (has_odd_months(term), overlap, (term - renewal.planned).abs(), term)
}
