test "a percentile covers its share of the futures, and nothing less does" (
  first: i8,
  rest: List<i8>,
  percent: Share,
) {
  amounts = [Int(first)] + rest.map(amount => Int(amount))
  limit = SortedAmounts.of(amounts).percentile(percent)
  expect 100 * amounts.count(amount => amount <= limit) >= percent * amounts.size
  expect 100 * amounts.count(amount => amount < limit) < percent * amounts.size
}
