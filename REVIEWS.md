# Reviews

## 2027-01-08, at a3d6549, after `--whole-years`
**No bug was found in the program.** That commit cut the first words off two of README.md's bullets,
on the ledger and on the best extensions. The commit after this review puts them back.

### What was tried
All of it ran through the built program, against a separate model that isn't committed.
- 5,000 drawn rolls of up to 6 suites, with ties and values at the limits, under `--check`. Trying
  every plan gave the same whole years in all 4,442 that were small enough, and the same extensions
  in all 1,430. In 600 crowded rolls built around a whole-year plan, every tenant got whole years.
- 600 reports and ledgers, in every market. Their incomes, reserves, vacancies, rent at risk and
  events all matched the model's.
- 400 rolls of up to 70 suites. Reports without the option, and ledgers with it, were as before the
  ticket. One core matched four, and copying the suggestions into the plan gave their figures.
- Nine shapes of roll at 300 and 10,000 suites, with 256 futures: identical rows, ranges of 1-1200,
  monthly breaks, amounts of a billion and others. None took over 3 s, or 47 s with `--check`.
- 51 budgets for Harbor House, where a larger one never left more at risk, and whether the luck of
  any two of 300 suites is linked, which it wasn't.
- Odd names, amounts, dates and options; a byte-order mark, CR LF and UTF-16; a roll pasted twice,
  cut short, linked or piped; a ledger piped back in; and a full disk.

### For the owner to decide
These follow README.md, NOTES.md or the rules of CSV, but could hurt a user. The first three use
this roll, with `--start 2027-01 --whole-years`:

    suite,tenant,area,rent,expires,renewal_odds,refit,term,min_term,max_term,planned_term,max_extension,extension_cost
    1,Alder,9000,30000,2029-01,80,360000,60,60,60,60,,
    2,Birch,9000,30000,2031-07,80,360000,60,36,42,42,,
    3,Cedar,9000,30000,2029-01,80,360000,120,,,,12,100

1. **Should the report say when a tenant is left on odd months?** The ticket asks for whole years
   for each tenant. Without Cedar's row, Birch stays on 42 though they'd accept 36, since that would
   worsen the worst twelve months. The report says only "No better terms were found", and 42 is
   shown nowhere. It says the same for a planned 55 in a range of 50-58, and for 66 with no range.
2. **Should a budget take whole years away?** On the whole roll, Birch is offered 36. Add
   `--budget 1200`, and Birch stays on 42. Rule 5 in NOTES.md doesn't call for that: with Cedar's
   extension, 36 has 10,800 at risk in the worst twelve months, and your own plan has 12,000.
3. **Should the report keep its words when whole years bring leases together?** With no budget,
   Birch's 36 ends six months after Alder's renewal, where 42 ended twelve after. The rent at risk
   in 2034 rises from 6,000 to 10,800, and the reserve from 394,567 to 459,003. The warning reads
   "the suggested terms spread out the leases, but need a larger reserve", and its first half is
   untrue here.
4. **Is a worse worst row under RENT AT RISK acceptable?** Rule 5 is about any twelve months in a
   row, but the table shows fixed years. Take rents of 20000, 20000 and 30000 that expire in
   2028-09, 2032-03 and 2027-12, planned for 66, 60 and 66, all with odds of 80 and a range of
   60-72. With the options above, the highest row goes from 6,000 to 8,800.
5. **Should a budget be spent on so little?** For examples/harbor-house-extensions.csv with
   `--start 2027-01 --costs 260000`, a budget of 200000 spends 191,148, and the reserve is then
   4,540,280. One of 400000 spends 384,504, and the reserve is 4,698,961, with less total income.
   Both beat your plan, so nothing shows that the cheaper one is safer.
6. **Should a damaged roll that's still valid CSV be caught?** A file that's cut inside its last
   cell, from a refit of 360000 to 360, gives "Keep 360" for one suite. Typing `"` as a ditto mark
   under `notes` in two rows makes one quoted cell, and the second suite is lost. Both exit with 0.

Two gaps that you've already accepted are as README.md says. A short row reads a refit of 45,000 as
45, and seeds 298 and 864 share 8,192 of their 10,000 futures.
