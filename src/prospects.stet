// The idea behind the fast run, stated for proofs. None of this is compiled.
//
// The books show each month as it would be if every suite stayed as it is. A suite's *prospect* is
// what its later entries will add to a figure. The two always add up to what the rules give.
import ./market { Mood }
import ./probe { Probe, only_if }
import ./rules { Site, free_months_in, rent_in }

// The prospect of a suite that's empty during `month`.
pub spec fn while_empty(site: Site, month: Int, p: Probe) -> Int {
  decreases max(p.month + 1 - month, 0)

  if month > p.month { return 0 }
  if not p.luck.wins(site.key, site.letting_odds, month) { return while_empty(site, month + 1, p) }

  mood = p.luck.mood(month)
  letting(site, month, mood, p)
    + at_expiry(site, month + site.term, rent_in(site.market_rent, mood), p)
}

// The prospect of a lease that was signed in the simulation, and ends with `month`.
pub spec fn at_expiry(site: Site, month: Int, rent: Int, p: Probe) -> Int {
  decreases max(p.month + 1 - month, 0)

  if month > p.month { return 0 }
  if not p.luck.wins(site.key, site.renewal_odds, month) {
    return leaving(site, month, rent, p) + while_empty(site, month + 1, p)
  }

  renewal(site, month, rent, p) + at_expiry(site, month + site.term, going_rent(site, month, p), p)
}

// The prospect of a sitting tenant who is still there during `month`.
pub spec fn while_sitting(site: Site, month: Int, p: Probe) -> Int {
  decreases max((site.first?.last_month else 0) + 1 - month, 0)

  lease = site.first else return 0
  if month > lease.last_month { return 0 }

  rent_begins = only_if(month + 1 == lease.first_paid_month, p.cash_from(month + 1, lease.rent))
  rent = only_if(month + 1 >= lease.first_paid_month, lease.rent)
  rent_begins
    + if not site.keeps_tenant(p.luck, month) {
      leaving(site, month, rent, p) + while_empty(site, month + 1, p)
    } else if month == lease.last_month {
      renewal(site, month, rent, p)
        + at_expiry(site, month + site.renewal_term, going_rent(site, month, p), p)
    } else {
      while_sitting(site, month + 1, p)
    }
}

pub spec fn going_rent(site: Site, month: Int, p: Probe) -> Int {
  rent_in(site.market_rent, p.luck.mood(month))
}

// What's entered for each of the three things that can happen at the end of `month`.
pub spec fn letting(site: Site, month: Int, mood: Mood, p: Probe) -> Int {
  unpaid = min(free_months_in(site.free_months, mood), site.term)
  p.payment(month, site.refit)
    + p.cash_from(month + 1, site.empty_cost)
    + p.area_from(month + 1, -site.area)
    + p.cash_from(month + 1 + unpaid, rent_in(site.market_rent, mood))
}

pub spec fn renewal(site: Site, month: Int, rent: Int, p: Probe) -> Int {
  p.payment(month, site.renewal_refit) + p.cash_from(month + 1, going_rent(site, month, p) - rent)
}

pub spec fn leaving(site: Site, month: Int, rent: Int, p: Probe) -> Int {
  p.cash_from(month + 1, -rent - site.empty_cost) + p.area_from(month + 1, site.area)
}

// The suite's part of the figure, by the rules.
pub spec fn ruled(site: Site, p: Probe) -> Int {
  if p.is_cash { site.cash(p.luck, p.month) } else { site.vacant(p.luck, p.month) }
}

// The suite's part of what the books open with.
pub spec fn opening(site: Site, is_cash: Bool) -> Int {
  lease = site.first else return if is_cash { -site.empty_cost } else { site.area }
  only_if(is_cash and lease.first_paid_month == 0, lease.rent)
}

pub spec fn at_start(site: Site, p: Probe) -> Int {
  while_sitting(site, 0, p) + only_if(site.first is none, while_empty(site, 0, p))
}

// Entering only the changes gives the same figures as working out every month.
pub proof fn changes_add_up(site: Site, p: Probe) {
  claim opening(site, p.is_cash) + at_start(site, p) == ruled(site, p)

  add_up_from(site, 0, p)
}

// What the books show for the suite as `month` begins, plus its prospect.
spec fn foreseen(site: Site, month: Int, p: Probe) -> Int {
  lease = site.tenure(p.luck, month)
    else return (if p.is_cash { -site.empty_cost } else { site.area }) + while_empty(site, month, p)

  if lease.is_first {
    only_if(p.is_cash and month >= lease.first_paid_month, lease.rent)
      + while_sitting(site, month, p)
  } else {
    p.cash_from(min(lease.first_paid_month, lease.last_month + 1), lease.rent)
      + at_expiry(site, lease.last_month, lease.rent, p)
  }
}

proof fn add_up_from(site: Site, month: Int, p: Probe) {
  require 0 <= month <= p.month
  decreases p.month - month
  claim foreseen(site, month, p) == ruled(site, p)

  // What's foreseen stays the same from one month to the next, and in the figure's own month it's
  // exact.
  if month < p.month { add_up_from(site, month + 1, p) } else { comes_true(site, p) }
}

proof fn comes_true(site: Site, p: Probe) {
  claim foreseen(site, p.month, p) == ruled(site, p)

  rules.keeps_first_lease(site, p.luck, p.month)
  rules.nobody_overstays(site, p.luck, p.month)
  sitting_leaves_the_past_alone(site, p.month + 1, p)
}

pub proof fn sitting_leaves_the_past_alone(site: Site, month: Int, p: Probe) {
  require month > p.month
  decreases max((site.first?.last_month else 0) + 1 - month, 0)
  claim while_sitting(site, month, p) == 0

  if site.first is some(lease) and month <= lease.last_month {
    sitting_leaves_the_past_alone(site, month + 1, p)
  }
}
