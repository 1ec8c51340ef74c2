// What a percentile is. sieve.stet finds those in the report.

pub type Share = Int where 1 <= it <= 100

// `limit` is the least amount that at least `percent` of them don't exceed.
pub spec fn is_percentile(amounts: [Int], percent: Int, limit: Int) -> Bool {
  100 * amounts.count(amount => amount <= limit) >= percent * amounts.size
    and 100 * amounts.count(amount => amount < limit) < percent * amounts.size
}
