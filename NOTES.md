# Notes

## Rules that must always hold
1. Occupied and vacant floor area add up to the building's total, in every month of every future.
2. Every month's cash in the fast run matches a plain run's, to the cent.
3. A tenant leaves only when the lease expires, or at a break that it permits.
4. A suggested term is within the tenant's stated range.
5. The suggested extensions and terms never put more rent at risk in the worst twelve months than my
   own plan does.
6. The reserve that I'm told to keep is enough in as many futures as the report says.
7. The same rent roll and options give the same report, on any machine and any number of cores.
8. No amount that I wrote with a thousands separator is read as a smaller one, unless its row is
   also short and so is valid by accident, as README.md describes.
9. I'm warned exactly when the last table shows a worse reserve, worst year or peak vacancy. That
   goes by the figures as they're printed, so two that print the same are equal. <1% lies between 0%
   and 1%, and >99% between 99% and 100%.
10. Suggested extensions never cost more than my budget, or go beyond what a tenant would accept.
11. If I copy the suggested extensions and terms into my plan, I get exactly the figures that were
    shown as Suggested.
12. With `--whole-years`, every term that I'm told to change becomes a whole number of years.
13. A tenant's suites with the same expiry, extension, breaks and odds are all kept or all given up
    at each of today's breaks and at that expiry, in every future.
14. A report tells me of every break that it ignored and, with `--whole-years`, every tenant left on
    odd months.

## Other rules

### Leases and the market
- Leases are signed and given up at a month's end, and a refit is paid in the month of signing. So a
  suite that's given up, or is vacant at the start, is empty for at least a month.
- A renewal is at the market's rent, with no free months. Rent is fixed for the length of a lease.
- Only a sitting tenant's current lease has breaks, and using one costs nothing. Every lease but
  their next renewal is for the suite's `term`, and has the suite's `renewal_odds`.
- The rental market drifts around a normal level with no long-run trend, so all amounts are in
  today's money. Its sizes are plausible, but aren't fitted to any city's data.
- The roll's odds, market rents, and empty and free months are those of a normal market, which is
  where every future starts.
- At the market's two extremes, new rents are a quarter lower or higher, and free months are doubled
  or gone. Odds of p move by up to p × (1 − p), so 0% and 100% are certain in any market.
- Futures are numbered from 0. A suite's luck follows the position of its row, or of the first row
  that it shares its luck with. So reordering the rows changes the figures as another seed would.

### Suggested terms
- To spread out the risk is to have as little rent as possible at risk in the same twelve months.
  Terms that do so are suggested even if they need a warning.
- Rent at risk counts each suite's current lease and the next one, even past the outlook's end. Its
  chances are rounded down to a millionth, and each part of it to a cent.
- The suggestions depend on the roll, the start, `--budget` and `--whole-years`, and on no other
  option.
- Only each sitting tenant's next renewal gets a suggested term.
- With `--whole-years`, a planned term that isn't whole years is changed even if leases then end
  closer together, and the search leaves as few tenants on odd months as it can.
- Among equally good terms, the search prefers those that are nearest to the planned ones. With
  `--whole-years`, it then prefers the shorter term in the first row that differs.

### Suggested extensions
- A suggestion may shorten or drop a planned extension.
- With `--whole-years`, extensions are still chosen by the month, and a renewal's years count from
  the extended expiry.
- Extensions are ruled out if, on the planned terms, they have more rent at risk in the worst twelve
  months than the plan has, counting next leases too. Of the rest, the best has the least at risk in
  the worst twelve months of today's leases, then the lowest cost, then the fewest months, and then
  the shorter extension in the first row that differs.
- The 10,000 combinations up to which every one is tried include those that are over the budget.
  With more than that, a plan that has taken the suggestions may be offered better ones.

### The roll and the options
- Years are counted from the start, which is the current month in UTC unless `--start` is given.
- A `free_until` before the start is ignored, with no notice.
- A lease that expired before the start is refused, even if an extension would take it past. So are
  an unknown column, a break in or after a lease's last month, and `free_months` that aren't fewer
  than the suite's `term`. Breaks and free months have to fit the lease without its extension.
- Planned extensions that cost more than `--budget` are refused even with `--ledger`.
- If a quoted cell spreads a row over several lines, a bad value is reported on the first of them.
  A cell under a nameless column is reported on its own line, with its position counted from 1.

### The report and the ledger
- The report's opening lines end with one for each ignored break, in row order and then date order,
  and give a repeated one once.
- The tenants that `--whole-years` leaves on odd months are named after the renewal terms, in row
  order. "Whole years would raise the risk" means that each of that tenant's would, with the others
  on their suggested terms. The search may have missed a way to make room by moving several.
- The worst year and the peak vacancy get a warning if either the typical or the bad one is worse.
- The report rounds a reserve up to a whole unit, and other amounts to the nearest.
- A ledger has the extensions' cost under `refits`, and lists them in row order before the first
  month's other events.
