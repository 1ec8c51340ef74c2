# Reviews

## 2027-01-08, at a3d6549, after `--whole-years`
**No bug was found in the program.** That commit cut the first words off two of README.md's bullets,
on the ledger and on the best extensions. The commit after this review puts them back.

### What was tried
All of it ran through the built program, against a separate model that isn't committed.
- 5,000 drawn rolls of up to 6 suites, with ties and values at the limits, under `--check`. Trying
  every plan gave the same whole years in all 4,442 that were small enough, and the same extensions
  in all 1,430. In 600 crowded rolls built around a whole-year plan, every tenant got whole years.
- 600 reports and ledgers, in every market. Their incomes, reserves, vacancies, rent at risk and
  events all matched the model's.
- 400 rolls of up to 70 suites. Reports without the option, and ledgers with it, were as before the
  ticket. One core matched four, and copying the suggestions into the plan gave their figures.
- Nine shapes of roll at 300 and 10,000 suites, with 256 futures: identical rows, ranges of 1-1200,
  monthly breaks, amounts of a billion and others. None took over 3 s, or 47 s with `--check`.
- 51 budgets for Harbor House, where a larger one never left more at risk, and whether the luck of
  any two of 300 suites is linked, which it wasn't.
- Odd names, amounts, dates and options; a byte-order mark, CR LF and UTF-16; a roll pasted twice,
  cut short, linked or piped; a ledger piped back in; and a full disk.

### For the owner to decide
These follow README.md, NOTES.md or the rules of CSV, but could hurt a user. The first three use
this roll, with `--start 2027-01 --whole-years`:

    suite,tenant,area,rent,expires,renewal_odds,refit,term,min_term,max_term,planned_term,max_extension,extension_cost
    1,Alder,9000,30000,2029-01,80,360000,60,60,60,60,,
    2,Birch,9000,30000,2031-07,80,360000,60,36,42,42,,
    3,Cedar,9000,30000,2029-01,80,360000,120,,,,12,100

1. **Should the report say when a tenant is left on odd months?** The ticket asks for whole years
   for each tenant. Without Cedar's row, Birch stays on 42 though they'd accept 36, since that would
   worsen the worst twelve months. The report says only "No better terms were found", and 42 is
   shown nowhere. It says the same for a planned 55 in a range of 50-58, and for 66 with no range.
2. **Should a budget take whole years away?** On the whole roll, Birch is offered 36. Add
   `--budget 1200`, and Birch stays on 42. Rule 5 in NOTES.md doesn't call for that: with Cedar's
   extension, 36 has 10,800 at risk in the worst twelve months, and your own plan has 12,000.
3. **Should the report keep its words when whole years bring leases together?** With no budget,
   Birch's 36 ends six months after Alder's renewal, where 42 ended twelve after. The rent at risk
   in 2034 rises from 6,000 to 10,800, and the reserve from 394,567 to 459,003. The warning reads
   "the suggested terms spread out the leases, but need a larger reserve", and its first half is
   untrue here.
4. **Is a worse worst row under RENT AT RISK acceptable?** Rule 5 is about any twelve months in a
   row, but the table shows fixed years. Take rents of 20000, 20000 and 30000 that expire in
   2028-09, 2032-03 and 2027-12, planned for 66, 60 and 66, all with odds of 80 and a range of
   60-72. With the options above, the highest row goes from 6,000 to 8,800.
5. **Should a budget be spent on so little?** For examples/harbor-house-extensions.csv with
   `--start 2027-01 --costs 260000`, a budget of 200000 spends 191,148, and the reserve is then
   4,540,280. One of 400000 spends 384,504, and the reserve is 4,698,961, with less total income.
   Both beat your plan, so nothing shows that the cheaper one is safer.
6. **Should a damaged roll that's still valid CSV be caught?** A file that's cut inside its last
   cell, from a refit of 360000 to 360, gives "Keep 360" for one suite. Typing `"` as a ditto mark
   under `notes` in two rows makes one quoted cell, and the second suite is lost. Both exit with 0.

Two gaps that you've already accepted are as README.md says. A short row reads a refit of 45,000 as
45, and seeds 298 and 864 share 8,192 of their 10,000 futures.

## 2027-01-08, at e41309f, a second look
**No bug was found in the program.** The first question below matters most, since an ordinary roll
can be told to keep a quarter of the reserve that it needs.

### What was tried
All of it ran through the built program, and is what the review above left out.
- The model's odds, against exact probabilities that use no random numbers. For 200 drawn suites in
  a flat market, each year's vacancy over 200,000 futures was within 0.21 points, beyond rounding.
- Extensions with over 10,000 combinations. They were the very best for all 400 rolls of three
  tenants. In 1,600 rolls of 4 to 12, they kept rule 5, and no change to one tenant was better.
- Terms by the month, against trying every plan. They were the best for 1,497 of 1,500 rolls.
- 400 rolls full of ties and limits, under `--check` with up to 70,001 futures. Each of the 353
  ledgers that a report named needed exactly its reserve.
- Speed, against builds from before extensions and before `--whole-years`. Harbor House at a million
  futures and the tower at 500,000 gave the same reports, at most 2% more slowly.
- Six awkward shapes of roll with a budget, at up to 10,000 suites, and that many short leases over
  50 years and 2,048 futures. None took over 12 s or 240 MB.
- Numbers with other separators, exponents or 100,000 digits; CR alone and semicolons; escape codes
  and wide characters in names; the years 0 and 8000; a folder, a slow pipe and closed streams.

### For the owner to decide
Nothing in SPEC.md, README.md or NOTES.md rules these out, but they could hurt a user. All use
`--start 2027-01`.

1. **Should a tenant with several suites leave them together?** Each row has its own luck, even if
   the tenant and the expiry are the same. Nothing tells you to put such a lease on one row.

       suite,tenant,area,rent,expires,renewal_odds,refit
       1,Acme,100000,300000,2029-01,70,4000000

   With `--costs 150000`, this gives "Keep 8,050,000". Write it with a row for each suite, as ten
   rows like `1,Acme,10000,30000,2029-01,70,400000`, and it gives "Keep 1,939,870". If Acme decides
   once for all ten, even the typical future needs 4,600,000.
2. **Should the report say that it has no running costs?** It never shows `--costs`, which is 0 if
   you forget it. Harbor House is then told to keep 1,742,028, against 5,910,019 with 260000.
3. **Should a short outlook get a warning?** Take examples/harbor-house-extensions.csv with
   `--costs 260000 --budget 400000`. With `--years 4`, the suggestions seem to cut the reserve by
   72%, from 3,280,922 to 931,633. Over 15 years, they cut it by 20%, to 4,698,961. The only hint is
   the line about longer terms, which is above every such table.
4. **Should an ignored break be mentioned?** A break that's mistyped as 2018-06 for 2028-06 is
   dropped with no notice, though it has `break_odds`. With `--costs 15000`, that turns this roll's
   "Keep 735,000" into "No reserve is needed in 95% of futures":

       suite,tenant,area,rent,expires,breaks,break_odds,renewal_odds,refit
       1,A,9000,30000,2042-06,2028-06,50,80,360000

5. **May the search miss better terms for just three tenants?** README.md allows a miss, and this is
   the worst of the three that were seen. The report says "No better terms were found". Yet
   `--whole-years`, with fewer choices, finds 48, 72 and 60, which overlap a third less.

       suite,tenant,area,rent,expires,renewal_odds,refit,min_term,max_term
       1,A,1000,50000,2029-11,50,100000,48,60
       2,B,1000,80000,2028-11,50,100000,60,72
       3,C,1000,70000,2027-11,80,100000,48,72

Total income gets no warning, as README.md says, and that did little harm. In 2,000 drawn rolls of
two or three suites, the most that suggestions lost with no warning at all was 3.1%.
