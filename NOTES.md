# Notes

## Open questions about the spec
None.

## Rules that must always hold
1. Occupied and vacant floor area add up to the building's total, in every month of every future.
2. Every month's cash in the fast run matches a plain run's, to the cent.
3. A tenant leaves only when the lease expires, or at a break that it permits.
4. A suggested term is within the tenant's stated range.
5. The suggested extensions and terms never put more rent at risk in the worst twelve months than my
   own plan does.
6. The reserve that I'm told to keep is enough in as many futures as the report says.
7. The same rent roll and options give the same report, on any machine and any number of cores.
8. No amount that I wrote with a thousands separator is read as a smaller one, unless its row is
   also short and so is valid by accident, as README.md describes.
9. I'm warned exactly when the last table shows a worse reserve, worst year or peak vacancy.
10. Suggested extensions never cost more than my budget, or go beyond what a tenant would accept.
11. If I copy the suggested extensions and terms into my plan, I get exactly the figures that were
    shown as Suggested.
12. Extensions and `--budget` don't change or slow any report or ledger that doesn't use them.
13. With `--whole-years`, every term that I'm told to change becomes a whole number of years.
14. `--whole-years` doesn't change or slow any report or ledger that doesn't use it.
15. A tenant's suites with the same expiry, extension, breaks and odds are all kept or all given up
    at each of today's breaks and at that expiry, in every future.
16. A report tells me of every break that it ignored and, with `--whole-years`, every tenant left on
    odd months.

## Other rules
- The cash reserve needed is the deepest fall in the building's running cash, from any earlier high.
  So a surplus refills the reserve, and beyond that is paid out rather than saved for a bad year.
- To spread out the risk is to have as little rent as possible at risk in the same twelve months.
  Terms that do so are suggested even if they need a warning.
- Only each sitting tenant's next renewal gets a suggested term.
- The rental market drifts around a normal level with no long-run trend, so all amounts are in
  today's money. Its sizes are plausible, but aren't fitted to any city's data.
- Leases are signed and given up at a month's end, and a refit is paid in the month of signing. So a
  suite that's given up, or is vacant at the start, is empty for at least a month.
- A renewal is at the market's rent, with no free months. Rent is fixed for the length of a lease.
- Only a sitting tenant's current lease has breaks, and using one costs nothing. Every lease but
  their next renewal is for the suite's `term`, and has the suite's `renewal_odds`.
- The roll's odds, market rents, and empty and free months are those of a normal market, which is
  where every future starts. A ledger shows the market from -100 to 100.
- At those two extremes, new rents are a quarter lower or higher, and free months are doubled or
  gone. Odds of p move by up to p × (1 − p), so 0% and 100% are certain in any market.
- Rent at risk counts each suite's current lease and the next one, even past the outlook's end. The
  suggestions depend on the roll, the start, `--budget` and `--whole-years`, and on no other option.
  Its chances are rounded down to a millionth, and each part of it to a cent.
- Among equally good terms, the search prefers those that are nearest to the planned ones.
- With `--whole-years`, a planned term that isn't whole years is changed even if leases then end
  closer together, and the search leaves as few tenants on odd months as it can. Of two plans that
  are equally good and equally near, it prefers the one with the shorter term in the first row that
  differs.
- The income table, the reserve and a ledger use the planned extensions and terms. To see them for
  the suggested ones, copy those into `planned_extension` and `planned_term`.
- An extension happens in every future, at the same rent, and the renewal follows the new expiry.
  Its whole cost is paid in the first month, even if the tenant later breaks. A ledger has that
  under `refits`, and lists the extensions in row order before that month's other events.
- Breaks and free months don't move with an extension, and have to fit the lease without it.
  `expires` can't be before the start, even if an extension would take it past.
- `--budget` covers all extensions, so a suggestion may shorten or drop a planned one. Planned ones
  that cost more exit with 2, even with `--ledger`.
- Extensions are ruled out if, on the planned terms, they have more rent at risk in the worst twelve
  months than the plan has, counting next leases too. Of the rest, the best has the least at risk in
  the worst twelve months of today's leases, then the lowest cost, then the fewest months, and then
  the shorter extension in the first row that differs.
- The very best extensions are found if there are at most 10,000 combinations, affordable or not.
  Otherwise they're at least as good as the plan, and no change to one tenant's is better.
- With more combinations than that, a plan that has taken the suggestions may be offered better
  ones.
- Renewal terms are suggested as if the suggested extensions were the plan.
- Years are counted from the start, which is the current month in UTC unless `--start` is given.
- Breaks and free months before the start are ignored. The report's opening lines end with one for
  each such break, in row order and then date order, and give a repeated one once.
- A lease that expired before the start is refused, and so are an unknown column, a break in or
  after a lease's last month, and `free_months` that aren't fewer than the suite's `term`.
- If a quoted cell spreads a row over several lines, a bad value is reported on the first of them.
  A cell under a nameless column is reported on its own line, with its position counted from 1.
- Futures are numbered from 0. A suite's luck follows the position of its row, or of the first row
  that it shares its luck with. So reordering the rows changes the figures as another seed would.
- The report rounds a reserve up to a whole unit, and other amounts to the nearest.
- A warning goes by the figures as they're printed, so two that print the same are equal. <1% lies
  between 0% and 1%, and >99% between 99% and 100%.
- The limits on suites, areas, amounts and terms keep the lanes' sums from overflowing, and those on
  futures and years bound the time. SPEC.md gives none.
