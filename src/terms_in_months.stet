// The search for terms of any number of months. None of its steps goes over the ceiling.
part of terms

// How many windows two months share, for each distance from `-max_term` to `max_term`.
type Shared = Int where 0 <= it <= window

const shared_windows: List<Shared> = List.filled_by(
  2 * building.max_term + 1,
  i => Shared(max(window - (i - building.max_term).abs(), 0)),
)

fn search_in_months(planned: Draft, renewals: [Renewal], ceiling: Int) -> Draft {
  proved require all_accepted(renewals, planned.terms)
  claim result.is_rearranged(planned, renewals, ceiling)

  var best = copy planned, rng = random.new(restart_seed)
  best.improve_months(renewals, ceiling, 0)
  for _ in 0..restart_count(renewals) {
    var trial = copy best
    moved = trial.shake_months(renewals, ceiling, edit rng)
    trial.improve_months(renewals, ceiling, moved + 1)
    if trial.score(renewals) < best.score(renewals) { best = trial }
  }

  best
}

// Gives up to three suites a random term, if it has room, and returns the index of the last.
fn Draft.shake_months(edit self, renewals: [Renewal], ceiling: Int, edit rng: random.Rng) -> Size {
  proved require all_accepted(renewals, @terms)
  claim @is_rearranged(old self, renewals, ceiling)

  var i: Size = 0
  for _ in 0..rng.between(1, 3) {
    invariant @is_rearranged(old self, renewals, ceiling)

    spec earlier = @terms
    i = rng.below(renewals.size)
    renewal = renewals[i]
    term = rng.between(renewal.accepted.shortest, renewal.accepted.longest)
    @lift(renewal, @terms[i])
    if @has_room(renewal, term, ceiling) { @terms[i] = term }
    @place(renewal, @terms[i])
    proof moves_one_renewal(renewals, earlier, @terms, i)
  }

  i
}

// Gives each suite its best term until none can do better. That ends, because each change lowers
// the score.
fn Draft.improve_months(edit self, renewals: [Renewal], ceiling: Int, first: Size) {
  proved require all_accepted(renewals, @terms)
  claim @is_rearranged(old self, renewals, ceiling)

  until_settled(renewals.size, first, i => {
    invariant @is_rearranged(old self, renewals, ceiling)

    (renewal, current) = (renewals[i], @terms[i])
    if not @may_improve(renewal, current) { return false }

    spec earlier = @terms
    @lift(renewal, current)
    @terms[i] = @best_months(renewal, current, ceiling)
    @place(renewal, @terms[i])
    proof moves_one_renewal(renewals, earlier, @terms, i)
    @terms[i] != current
  })
}

// The renewal has to have been lifted out of the plan.
fn Draft.best_months(self, renewal: Renewal, current: Term, ceiling: Int) -> Term {
  claim result == current or renewal.accepted.has(result)
  claim result == current or renewal.rent == 0 or @fits(renewal, result, ceiling)

  if renewal.rent == 0 { return renewal.planned }

  var best = current, lowest = (@overlap(renewal, current), (current - renewal.planned).abs())
  for term in renewal.accepted.shortest..=renewal.accepted.longest {
    cost = (@overlap(renewal, term), (term - renewal.planned).abs())
    if cost < lowest and @has_room(renewal, term, ceiling) { (best, lowest) = (term, cost) }
  }

  best
}

// A quick test, with the renewal still in the plan. If it's false, `best_months` would keep the
// term.
fn Draft.may_improve(self, renewal: Renewal, current: Term) -> Bool {
  if renewal.rent == 0 { return current != renewal.planned }

  (shortest, count) = (renewal.accepted.shortest, renewal.own_overlap.size)
  overlaps = @overlaps[renewal.after + shortest..][..count]
  shared = shared_windows[building.max_term + shortest - current..][..count]
  now = @overlap(renewal, current) - renewal.rent * window
  count_as_low(overlaps, renewal.own_overlap, shared, Cents(renewal.rent), now) > 1
}

// Counts the terms whose overlap would be at most `limit`, if the renewal were lifted out.
simd fn count_as_low(
  overlaps: [Int],
  own: [Int],
  shared: [Shared],
  rent: Cents,
  limit: Int,
) -> Int {
  require own.size == overlaps.size, shared.size == overlaps.size

  var count = 0
  whole = overlaps.size / 8
  for row in 0..whole {
    var lifted = [0; 8], bits: u8 = 0
    for k in 0..8 {
      lifted[k] = overlaps[8 * row + k] - own[8 * row + k] - rent * shared[8 * row + k]
    }

    for k in 0..8 {
      bits |= if lifted[k] <= limit { u8(1) << k } else { 0 }
    }

    count += bits.count_ones()
  }

  for i in 8 * whole..overlaps.size {
    count += Int(overlaps[i] - own[i] - rent * shared[i] <= limit)
  }

  count
}
