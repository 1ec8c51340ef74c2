# Office Vacancy Outlook

An office building can look healthy until three big tenants leave in the same year. This command
reads a rent roll and simulates thousands of futures, month by month. It reports each year's range
of income, the cash reserve that's needed, and renewal terms that keep leases from ending together.
Given a budget, it also says which of today's tenants to pay to stay longer.

    stet build -o tmp/outlook
    tmp/outlook examples/harbor-house.csv --start 2027-01 --costs 260000

Here are some lines of that report:

    Year from         Bad    Typical       Good  Loss  Vacant
    2029-01      -682,067    924,901  1,372,908   22%      7%           ────┼───●──
    2030-01    -2,675,958    -81,018  1,825,087   52%     14%  ────────────●┼────────

    Keep 5,910,019 to get through 95% of futures. To see one that needs it all, add --ledger 5317.

    Suite  Tenant               Expires   Range  Planned  Suggested  Then ends
    200    Marlow & Finch LLP   2029-06  48-120       60        120  2039-06
    300    Northwind Insurance  2029-09   36-96       60         85  2036-10
    400    Tern Software        2029-12   36-84       60         53  2034-05

                                     Planned   Suggested
    Reserve for 95% of futures     5,910,019   5,067,078

To see that future's months as CSV, with who left and when:

    tmp/outlook examples/harbor-house.csv --start 2027-01 --costs 260000 --ledger 5317

`--costs` is what the building pays each month whoever is in it, such as staff and loans. If it's 0
or left out, the report's third line says so. `--help` lists the other options. The exit code is 1
for a bad rent roll, 2 for a bad option or a file that can't be read, 3 if output was lost, and 4 if
`--check` finds a difference.

## Renewing for whole years
Rounding the suggested terms by hand can bring leases back together. `--whole-years` searches among
12 months, 24, 36 and so on instead, even where you had planned something in between:

    tmp/outlook examples/harbor-house.csv --start 2027-01 --costs 260000 --whole-years

    Suite  Tenant               Expires   Range  Planned  Suggested  Then ends
    200    Marlow & Finch LLP   2029-06  48-120       60        120  2039-06
    300    Northwind Insurance  2029-09   36-96       60         84  2036-09
    400    Tern Software        2029-12   36-84       60         48  2033-12

Of equally good terms, it takes the nearest to your planned one, and then the shorter. So where
nothing else decides it, 66 becomes 60, and 67 becomes 72. With `--budget`, extensions are still
chosen by the month, and the years count from the extended expiry. The income table, the cash
reserve section and a ledger still follow your plan.

A term that isn't whole years stays as you planned it, shown as `same`, in two cases:
- The tenant's range has no whole year. Without `min_term` and `max_term`, that range is just the
  planned term.
- The search found no way to give them one without putting more rent at risk in the worst twelve
  months than the planned terms do, with the same extensions. So a budget may leave a tenant on odd
  months who would get whole years without it.

The report names each such tenant after the renewal terms, in row order:

    Suite 2 keeps its 42-month term, since whole years would raise the risk in the worst twelve months.
    Suite 4 keeps its 55-month term, since its range has no whole year.

The first means that each of that tenant's whole years would do so, with the others on their
suggested terms. The search may have missed a way to make room by moving several.

## Extending today's leases
No renewal term can move the three big expiries of 2029, but an extension can. In this roll, each
tenant would add up to 36 months, each for a twelfth of their monthly rent:

    tmp/outlook examples/harbor-house-extensions.csv --start 2027-01 --costs 260000 --budget 200000

    They cost 191,148 in all. Today's leases then have 43,425 at risk in their worst twelve months, against 108,845.

    Suite  Tenant               Expires  Most  Planned  Suggested  Then ends     Cost
    200    Marlow & Finch LLP   2029-06    36        0       same  2029-06          0
    300    Northwind Insurance  2029-09    36        0         21  2031-06    132,993
    400    Tern Software        2029-12    36        0          6  2030-06     30,750

An extended lease ends that many months later in every future, at the same rent. Its breaks and free
months don't move. You pay the whole cost in the first month, even if the tenant later breaks.

`--budget` is the most that all extensions may cost, and it's a bad option if your planned ones cost
more. Without it, those stand. To adopt a suggestion, copy it into `planned_extension`, and the
terms into `planned_term`. The least rent at risk comes before the lowest cost, so the last of a
budget may buy very little. Try a smaller one too.

## The rent roll
It's a CSV file with a row for each suite, and its columns in any order. Write amounts like 1250.50,
months like 2029-06, and odds as whole percentages. Any one currency and unit of area will do.
Columns with no name are ignored if all their cells are blank, and refused otherwise. Each row needs
as many cells as the header.

| Column | Meaning | If it's blank or left out |
|-|-|-|
| suite | its name | needed |
| area | its floor area, as a whole number | needed |
| renewal_odds | the chance that a tenant renews at expiry | needed |
| refit | the cost of fitting it out for a new tenant | needed |
| renewal_refit | the cost of a renewal | 0 |
| market_rent | the monthly rent of a new lease or a renewal | rent, so it's needed if vacant |
| empty_months | how long it takes to let, on average | 9 |
| empty_cost | what it costs each month while it's empty | 0 |
| free_months | a new tenant's rent-free months | 0 |
| term | the usual length of a lease, in months | 60 |
| notes | anything you like | |
| tenant | who is there now | it's vacant, and the rest are blank too |
| rent | their monthly rent | needed |
| expires | their lease's last month | needed |
| free_until | their last rent-free month | none |
| breaks | months at whose end they may leave, with spaces between | none |
| break_odds | the chance that they use each break | needed if a break is still to come |
| min_term, max_term | the renewal terms that they'd accept | only the planned one |
| planned_term | the renewal term that you plan to offer | the accepted one nearest to term |
| max_extension | the most months that they'd add to their lease | 0 |
| extension_cost | what each added month costs you | needed if max_extension is above 0 |
| planned_extension | the months that you plan to add | 0 |

A break before the start is ignored. The report names each one at its top, in case it's mistyped.

A roll can have 10,000 suites, amounts of up to a billion, and terms and extensions of up to 1,200
months. A lease has to end within 1,000 years, even with its longest extension. Together, the
planned extensions can cost a billion.

Write every amount, here and in `--costs` and `--budget`, without a thousands separator and with at
most two decimals. One that ends in a point and exactly three digits is refused, even 1250.500,
since 45.000 could mean 45 or 45,000.

There's one separator that can't be caught. An unquoted 45,000 is two cells, which normally makes
its row too long. But if that row is also a cell short, and the 000 lands in a column that takes it,
such as `notes` or `planned_extension`, the row is valid and the amount is read as 45. That takes
editing by hand, since a spreadsheet quotes such a cell.

## A tenant with several suites
Rows with the same `tenant`, letter for letter, and the same `expires` share their luck, wherever
they stand in the roll and whatever their extensions. Each has the luck of the first of them. So if
they also have the same extension, breaks and odds, the tenant keeps them all or gives them all up,
at each break and at the expiry.

To keep leases apart, write the names differently, as in `Acme` and `Acme (annex)`. Capitals count,
but spaces before and after a name don't. A stand-in such as `Confidential` is a name like any
other, so give each real tenant its own.

The rule has these limits:
- Rows with different `expires` have their own luck, even for one tenant, and so do vacant suites.
- Every row keeps its own odds, breaks, extension and terms. With different odds, a tenant may keep
  one suite and give up another. Decisions that fall in different months are made separately.
- The luck is shared for the whole outlook, even after the tenant leaves. So such suites also tend
  to be let together, and their next tenants to leave together.
- Rent at risk and the suggestions take each row by itself, so such rows may be offered different
  extensions or terms. The Suggested figures then count on the tenant deciding for each separately.

## How it works
Each future has one rental market, which all the suites share. When it's weak, tenants are likelier
to leave, suites stay empty longer, and new leases have lower rents and more free months. NOTES.md
has the details, and src/plain.stet is the whole model of the leases, written to be read.

`--seed` chooses the random numbers. A rare pair of seeds gives the same futures, or mostly the
same, in another order, so a second run would only seem to confirm the first. That's about 1 pair in
400,000 at the default number of futures, and 1 in 4,000 at a million.

src/fast.stet follows 256 futures month by month, one in each vector lane, on every core. It runs
the planned and the suggested terms together, and only works on a suite when it's empty or its lease
changes. Suites with leases of a few months are instead worked out every month, in
src/short_lets.stet.

The percentiles are exact, though src/sieve.stet keeps only the amounts near where it expects each
one. If one ends up elsewhere, as it should in fewer than 1 run in 1,000, the futures are run again.

These are whole reports, on four cores with AVX-512. With AVX2, the second takes 0.5 s and the
third 1 s.

| Building | Futures | Years | Time | Memory |
|-|-|-|-|-|
| examples/harbor-house.csv, 12 suites | 10,000 | 15 | 0.01 s | 5 MB |
| the same | 1,000,000 | 30 | 0.32 s | 9 MB |
| examples/tower.csv, 300 suites | 500,000 | 15 | 0.69 s | 10 MB |
| the same, with terms of one month | 50,000 | 15 | 0.9 s | 17 MB |
| 10,000 suites | 20,000 | 50 | 7 s | 210 MB |

The terms come from a search in src/terms.stet, which lowers the rent that's at risk in the same
twelve months. It may miss the very best plan. The planned and suggested terms are then simulated
with the same luck. The report ends with a warning for each way in which its last table shows the
suggested ones to be riskier: a larger reserve, a lower income in the worst year, or a higher peak
vacancy, whether typical or bad. Total income gets no warning.

With a budget, src/extensions.stet first chooses the extensions, in the order of preference that
NOTES.md gives, and the terms are then suggested for those. It tries every combination if there are
at most 10,000. Otherwise it may miss the very best, but does as well as your plan, and as any
change to one tenant. That takes a second or so for 300 suites, and has taken up to 25 s for 10,000
that would each add 1,200 months. Extensions that differ from yours take a second run of the
futures.

## What's proved
The report comes from the fast run, which follows many futures at once. A ledger comes from the
plain run, which follows one.

These rules hold for every building, seed and future, in any run that finishes. They're proved of
the code that works out the figures and suggestions. Handing it your roll and options, and printing
its answers in the right places, is only tested. It isn't proved that a run can't crash, as it would
if a sum overflowed.

- **The fast run matches the plain run.** Every month's cash is the same to the cent, and so is its
  vacant area, on the planned terms and the suggested ones. The two runs share the random numbers
  and the market's moves, so a mistake in those would be in both.
- **Both runs count extensions.** The lease ends that many months later, and the whole cost comes
  out of the first month's cash.
- **The areas add up.** The plain run counts the occupied and the vacant area separately, and they
  add up to the building's total in every month. The report uses only the vacant area.
- **Tenants leave only when they may.** In both runs, a lease stands until it expires, unless a
  sitting tenant leaves at one of their breaks. Nobody stays on without a new lease, which starts in
  the month after it's signed and runs for its whole term. A renewal has no free months, and a new
  tenant has at most twice the usual.
- **A tenant decides once.** In both runs, a suite has the luck of the first row with the same
  tenant and expiry, or its own if it's vacant. Those that also have the same extension, breaks and
  odds are all kept or all given up, at each of today's breaks and at that expiry.
- **Each future's reserve is just enough.** An account that starts with it, and pays out anything
  above that, isn't overdrawn at the end of any month in the outlook. With a cent less, it is. The
  future's yearly and total income, worst year and peak vacancy also agree with its months.
- **The percentiles are exact for the simulated futures.** So the reserve for 95% of futures is the
  least that gets 95% of those through. Other futures, or a longer outlook, may need more. That each
  future is run and counted just once is only tested.
- **The suggested extensions** cost no more than the budget, go no further than each tenant would
  accept, and change nothing else in the building. That they're any good is only tested.
- **The suggested terms** are within each tenant's range, and never put more rent at risk in the
  worst twelve months than the planned ones do, with the same extensions. That means any twelve
  months in a row, often those in which today's leases expire. Any year in the report's table, even
  its worst, may rise to that level. How much each suite has at risk, and when, is only tested.
- **With `--whole-years`, every term that changes becomes a whole number of years.** A planned term
  such as 66 may stay as it is. That it's changed where it can be is only tested.
- **The report names every break that it ignored and, with `--whole-years`, every tenant left on odd
  months.** Reading a `breaks` cell loses no date: each is still to come, or is set aside as past.
  Passing those on to the report is only tested, as are the lines' order and the reason that's given
  for odd months.
- **A ledger shows each month's market and events.** The market is from -100 to 100, rounded
  toward 0. Each event names its suite and says what happened, and an extension gives the lease's
  new last month. That the plain run records the right events is only tested.

The fast run's claims are on `run_block` in src/fast.stet. To read their proof, start with
src/prospects.stet. Its lemmas are in src/proofs/. Both runs are proved to follow src/rules.stet, so
a change to the model has to be made there, in src/plain.stet and in the fast run.

## What's checked on every run
These are tests in the code, which panic if they fail. The proofs rely on all but the last two.
- Nobody leaves a suite that's already empty.
- Nothing is entered further ahead than the books have pages for.
- A reused run has the same suites, letting odds and length as the building that it's given.
- A sieve's band only narrows, and only takes in one that's at least as wide.
- The terms in the report are within the tenants' ranges.
- On the planned terms, the suggested extensions have no more rent at risk in their worst twelve
  months than your plan has, counting next leases too.

## What's only tested
- How src/outlook.stet puts the cores' batches together, and which percentile goes where.
- Each year's chance of a loss and average vacancy, and the future that's named for `--ledger`.
- Which events the plain run records, a ledger's rent-free area, and how its cash divides into rent,
  refits and costs.
- That an amount with a thousands separator is refused, in each column and option.
- That the report says when `--costs` is 0, and has no line about a break or odd months that it
  shouldn't.
- That the warnings are just those that the printed table calls for.
- Reading the roll, the fairness of the random numbers, the wording and rounding of the report and
  the ledger, and that one core gives the same report as several.
- That the search finds better terms at all. Without `--whole-years`, they overlap no more than the
  planned ones, and are the best that there are for a dozen small buildings. With it, moving a
  planned term to whole years can bring leases closer together.
- That `--whole-years` reaches the search, and changes nothing above the report's renewal terms. No
  change to one tenant's whole years is better in drawn buildings, and they're the best that there
  are for a hundred small ones.
- That the extensions are the very best among few combinations, and otherwise as good as the plan
  and as any change to one tenant. Drawn buildings are compared with a slow search for that.
- That a lease has the same outlook on several rows as on one.
- That copying the suggested extensions and terms into the plan gives the Suggested figures.
- That adding extensions, `--budget` and `--whole-years` changed no report or ledger that doesn't
  use them.

`--check` tests the first two of those for your own building and processor. It runs every future the
plain way, and compares each simulated figure behind the report with those runs. It also runs the
blocks again as the report does, and compares every month's cash, vacant area and occupied area, and
every future's reserve, incomes and peak vacancy. The tests make that comparison on drawn buildings
of up to 150 suites and 50 years, in all 256 lanes, and at the roll's limits.
