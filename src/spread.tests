test "a percentile covers its share of the futures, and nothing less does" (
  first: i8,
  rest: List<i8>,
  percent: Share,
) {
  amounts = [Int(first)] + rest.map(amount => Int(amount))
  spread = Spread.of(amounts)
  limit = spread.percentile(percent)
  expect 100 * amounts.count(amount => amount <= limit) >= percent * amounts.size
  expect 100 * amounts.count(amount => amount < limit) < percent * amounts.size
  expect spread.count_below(0) == amounts.count(amount => amount < 0)
}
