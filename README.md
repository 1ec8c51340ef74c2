# Office Vacancy Outlook

An office building can look healthy until three big tenants leave in the same year. This command is
for the building's manager. It reads a rent roll, which lists the suites and their leases, and
simulates thousands of futures, month by month. It reports each year's range of income, the cash
reserve that's needed, and renewal terms that keep leases from ending together.

Each future has one rental market, which all the suites share. When it's weak, tenants are likelier
to leave, suites stay empty longer, and new leases have lower rents and more free months.

## Running it
Build the program, and run it on an example building of twelve suites:

    stet build -o tmp/outlook
    tmp/outlook examples/harbor-house.csv --start 2027-01 --costs 260000

`--start` is the first month to simulate. `--costs` is what the building pays each month whoever is
in it, such as staff and loans. If it's 0 or left out, the report's third line says so.

Here are some lines of that report:

    Year from         Bad    Typical       Good  Loss  Vacant
    2029-01      -682,067    924,901  1,372,908   22%      7%           ────┼───●──
    2030-01    -2,675,958    -81,018  1,825,087   52%     14%  ────────────●┼────────

    Keep 5,910,019 to get through 95% of futures. To see one that needs it all, add --ledger 5317.

    Suite  Tenant               Expires   Range  Planned  Suggested  Then ends
    200    Marlow & Finch LLP   2029-06  48-120       60        120  2039-06
    300    Northwind Insurance  2029-09   36-96       60         85  2036-10
    400    Tern Software        2029-12   36-84       60         53  2034-05

                                     Planned   Suggested
    Reserve for 95% of futures     5,910,019   5,067,078

Three big leases expire in 2029, so the building has a 52% chance of losing money in 2030. A
future's reserve is the deepest fall in its running cash, from any earlier high. Renewing for the
suggested numbers of months would lower the reserve to 5,067,078. The planned and suggested terms
are simulated with the same luck, and the report ends with a warning if its last table shows a
larger reserve, a lower income in the worst year or a higher peak vacancy. Total income gets no
warning.

A ledger shows one future's months as CSV, with who left and when:

    tmp/outlook examples/harbor-house.csv --start 2027-01 --costs 260000 --ledger 5317

The income table, the reserve that you're told to keep and a ledger all follow your own plan. To
adopt the suggested terms, copy them into the roll's `planned_term` column.

`--help` lists the other options. The exit code is 1 for a bad rent roll, 2 for a bad option or a
file that can't be read, 3 if output was lost, and 4 if `--check` finds a difference.

## The rent roll
The roll is a CSV file with a row for each suite, and its columns in any order. Write amounts like
1250.50, months like 2029-06, and odds as whole percentages. Any one currency and unit of area will
do. Columns with no name are ignored if all their cells are blank, and refused otherwise. Each row
needs as many cells as the header.

| Column | Meaning | If it's blank or left out |
|-|-|-|
| suite | its name | needed |
| area | its floor area, as a whole number | needed |
| renewal_odds | the chance that a tenant renews at expiry | needed |
| refit | the cost of fitting it out for a new tenant | needed |
| renewal_refit | the cost of a renewal | 0 |
| market_rent | the monthly rent of a new lease or a renewal | rent, so it's needed if vacant |
| empty_months | how long it takes to let, on average | 9 |
| empty_cost | what it costs each month while it's empty | 0 |
| free_months | a new tenant's rent-free months | 0 |
| term | the usual length of a lease, in months | 60 |
| notes | anything you like | |
| tenant | who is there now | it's vacant, and the rest are blank too |
| rent | their monthly rent | needed |
| expires | their lease's last month | needed |
| free_until | their last rent-free month | none |
| breaks | months at whose end they may leave, with spaces between | none |
| break_odds | the chance that they use each break | needed if a break is still to come |
| min_term, max_term | the renewal terms that they'd accept | only the planned one |
| planned_term | the renewal term that you plan to offer | the accepted one nearest to term |
| max_extension | the most months that they'd add to their lease | 0 |
| extension_cost | what each added month costs you | needed if max_extension is above 0 |
| planned_extension | the months that you plan to add | 0 |

A break before the start is ignored. The report names each one at its top, in case it's mistyped.

### Limits on sizes and amounts
A roll can have 10,000 suites, amounts of up to a billion, and terms and extensions of up to 1,200
months. A lease has to end within 1,000 years, even with its longest extension. Together, the
planned extensions can cost a billion. On four cores, 20,000 futures of 10,000 suites over 50 years
take from 7 seconds to a minute or so, and a budget has added up to 25 seconds at that size.

Write every amount, here and in `--costs` and `--budget`, without a thousands separator and with at
most two decimals. One that ends in a point and exactly three digits is refused, even 1250.500,
since 45.000 could mean 45 or 45,000.

There's one separator that can't be caught. An unquoted 45,000 is two cells, which normally makes
its row too long. But if that row is also a cell short, and the 000 lands in a column that takes it,
such as `notes` or `planned_extension`, the row is valid and the amount is read as 45. That takes
editing by hand, since a spreadsheet quotes such a cell.

### A tenant with several suites
Rows with the same `tenant`, letter for letter, and the same `expires` share their luck, wherever
they stand in the roll and whatever their extensions. Each has the luck of the first of them. So if
they also have the same extension, breaks and odds, the tenant keeps them all or gives them all up,
at each break and at the expiry.

To keep leases apart, write the names differently, as in `Acme` and `Acme (annex)`. Capitals count,
but spaces before and after a name don't. A stand-in such as `Confidential` is a name like any
other, so give each real tenant its own.

The rule has these limits:
- Rows with different `expires` have their own luck, even for one tenant, and so do vacant suites.
- Every row keeps its own odds, breaks, extension and terms. With different odds, a tenant may keep
  one suite and give up another. Decisions that fall in different months are made separately.
- The luck is shared for the whole outlook, even after the tenant leaves. So such suites also tend
  to be let together, and their next tenants to leave together.
- Rent at risk and the suggestions take each row by itself, so such rows may be offered different
  extensions or terms. The Suggested figures then count on the tenant deciding for each separately.

## Renewing for whole years
Rounding the suggested terms by hand can bring leases back together. `--whole-years` searches among
12 months, 24, 36 and so on instead, even where you had planned something in between:

    tmp/outlook examples/harbor-house.csv --start 2027-01 --costs 260000 --whole-years

A term that isn't whole years stays as you planned it in two cases, and the report then says which:
- The tenant's range has no whole year. Without `min_term` and `max_term`, that range is just the
  planned term.
- The search found no way to give them one without putting more rent at risk in the worst twelve
  months than the planned terms do, with the same extensions. So a budget may leave a tenant on odd
  months who would get whole years without it.

## Extending today's leases
No renewal term can move the three big expiries of 2029, but you can pay a tenant to stay longer.
With `--budget`, the report suggests whom to pay, and then suggests terms for the extended leases:

    tmp/outlook examples/harbor-house-extensions.csv --start 2027-01 --costs 260000 --budget 200000

An extension adds its months to the lease in every future, at the same rent. Breaks and free
months don't move. You pay the whole cost in the first month, even if the tenant later breaks.

`--budget` is the most that all extensions may cost, and it's a bad option if your planned ones cost
more. Without it, those stand. To adopt a suggestion, copy it into `planned_extension`, and the
terms into `planned_term`. The least rent at risk comes before the lowest cost, so the last of a
budget may buy very little. Try a smaller one too.

## How far to trust the answers
- The reserve is right for the futures that were simulated. Other futures, or a longer outlook, may
  need more.
- The search for terms may miss the very best plan.
- The search for extensions tries every combination if there are at most 10,000. Otherwise it may
  miss the very best, but does as well as your plan, and as any change to one tenant.
- `--seed` chooses the random numbers. A rare pair of seeds gives mostly the same futures in another
  order, so a second run would only seem to confirm the first. That's about 1 pair in 400,000 at the
  default number of futures, and 1 in 4,000 at a million.

## What's proved
The report comes from the fast run, which follows many futures at once. A ledger comes from the
plain run, which follows one. These rules are proved of the code that works out the figures and
suggestions, for every building, seed and future, in any run that finishes.

- **The fast run matches the plain run.** Every month's cash is the same to the cent, and so is its
  vacant area, on the planned terms and the suggested ones. The two runs share the random numbers
  and the market's moves, so a mistake in those would be in both.
- **Both runs count extensions.** The lease ends that many months later, and the whole cost comes
  out of the first month's cash.
- **The areas add up.** The plain run counts the occupied and the vacant area separately, and they
  add up to the building's total in every month. The report uses only the vacant area.
- **Tenants leave only when they may.** In both runs, a lease stands until it expires, unless a
  sitting tenant leaves at one of their breaks. Nobody stays on without a new lease, which starts in
  the month after it's signed and runs for its whole term. A renewal has no free months, and a new
  tenant has at most twice the usual.
- **A tenant decides once.** In both runs, a suite has the luck of the first row with the same
  tenant and expiry, or its own if it's vacant. Those that also have the same extension, breaks and
  odds are all kept or all given up, at each of today's breaks and at that expiry.
- **Each future's reserve is just enough.** An account that starts with it, and pays out anything
  above that, isn't overdrawn at the end of any month in the outlook. With a cent less, it is. The
  future's yearly and total income, worst year and peak vacancy also agree with its months.
- **The percentiles are exact for the futures that are counted.** So the reserve for 95% of futures
  is the least that gets 95% of those through.
- **The suggested extensions** cost no more than the budget, go no further than each tenant would
  accept, and change nothing else in the building.
- **The suggested terms** are within each tenant's range, and never put more rent at risk in the
  worst twelve months than the planned ones do, with the same extensions. That means any twelve
  months in a row, often those in which today's leases expire. Any year in the report's table, even
  its worst, may rise to that level.
- **With `--whole-years`, every term that changes becomes a whole number of years.**
- **The report names every past break that reaches it and, with `--whole-years`, every tenant
  left on odd months.** Reading a `breaks` cell loses no date: each is still to come, or is set
  aside as past.
- **A ledger shows each month's market and the events that were recorded.** The market is from -100
  to 100, rounded toward 0. Each event names its suite and says what happened, and an extension
  gives the lease's new last month.

## What's checked on every run
The program checks some rules as it runs, and stops with a panic if one is broken.
- The proofs rely on its checks that nobody leaves an empty suite, that the fast run's reused memory
  fits the building and its dates, and that the range of amounts kept for a percentile only narrows.
- The terms in the report have to be within the tenants' ranges.
- On the planned terms, the suggested extensions can have no more rent at risk in their worst twelve
  months than your plan has, counting next leases too.

## What's only tested
Everything else is only tested, including the following.

- **The program doesn't crash,** as it would if a sum overflowed. Tests run it at the roll's limits.
- **The roll and the options are read rightly,** and reach the proved code. That includes refusing a
  thousands separator in each column and option, and passing the ignored breaks on to the report.
- **The random numbers are fair,** and a lease has the same outlook on several rows as on one.
- **Each future is run and counted just once,** and one core gives the same report as several.
- **The report's other figures are right.** They are each year's chance of a loss and average
  vacancy, the future that's named for `--ledger`, and how much each suite has at risk, and when.
- **Each figure is printed in the right place,** with the right words and rounding.
- **The warnings and notices are right.** The warnings are just those that the printed table calls
  for, and the report says when `--costs` is 0. Its lines about breaks and odd months are in order,
  give the right reason, and appear only where they should.
- **A ledger's details are right.** They are which events the plain run records, the rent-free area,
  and how the cash divides into rent, refits and costs.
- **The terms in months are good ones.** They overlap no more than the planned ones, and are the
  best that there are for a dozen small buildings.
- **The terms in whole years are good ones.** A term in odd months is changed where it can be, no
  change to one tenant's is better, and they're the best that there are for a hundred small
  buildings. The option changes nothing above the report's renewal terms.
- **The extensions are good ones.** Random buildings are compared with a slow search for that.
- **Copying the suggested extensions and terms into the plan gives the Suggested figures.**

`--check` tests the fast run for your own building and processor. It runs every future the plain way
too, and compares every month's cash, vacant area and occupied area, and each simulated figure
behind the report. The tests make that comparison on random buildings of up to 150 suites and 50
years, and at the roll's limits.

## Working on the code
NOTES.md has the rules that must always hold, and the finer points of the others. To check a change,
run `stet prove --thorough` and `stet test --thorough --scripts`.

- src/plain.stet is the whole model of the leases, and the place to start. Both runs are proved to
  follow src/rules.stet, so a change to the model has to be made there and in each run.
- src/fast.stet follows 256 futures at once, one in each vector lane. Its claims are on `run_block`,
  and src/prospects.stet explains their proof.
- src/outlook.stet shares the futures among the cores, and src/sieve.stet finds their percentiles.
- src/terms.stet and src/extensions.stet make the suggestions, and src/report.stet words the report.
- src/main.tests and src/command/ test the whole command, and test/ runs the built program.
