# Notes

## Open questions about the spec
SPEC.md is a brief, so these were decided here. Each is the owner's to overrule.
- **What is "the cash reserve needed"?** It's taken to be the deepest fall in the building's running
  cash, from any earlier high. So a surplus refills the reserve, and beyond that is paid out rather
  than saved for a bad year.
- **What does "best spread out the risk" mean?** It's taken to mean that as little rent as possible
  is at risk in the same twelve months. It doesn't mean the smallest reserve, which would mostly
  just ask every tenant for their longest term.
- **Which leases get a suggested term?** Only each sitting tenant's next renewal. Later ones can be
  chosen when they come closer.
- **How does the rental market behave?** It drifts around a normal level with no long-run trend, so
  all amounts are in today's money. Its sizes are plausible, but aren't fitted to any city's data.

## Rules that must always hold
1. Occupied and vacant floor area add up to the building's total, in every month of every future.
2. Every month's cash in the fast run matches a plain run's, to the cent.
3. A tenant leaves only when the lease expires, or at a break that it permits.
4. A suggested term is within the tenant's stated range.
5. The suggested terms never put more rent at risk in the worst twelve months than my own plan does.
6. The reserve that I'm told to keep is enough in as many futures as the report says.
7. The same rent roll and options give the same report, on any machine and any number of cores.
