5 suites with a floor area of 25,500, of which 6% is vacant.
500 futures of 10 years from 2027-01, in a normal market.

NET INCOME, after refits and costs, on your planned terms
1 future in 20 is worse than Bad, and 1 in 20 is better than Good. Loss is the chance of a loss.

Year from       Bad  Typical     Good  Loss  Vacant
2027-01     380,345  419,953  447,970    0%      3%        │         ─●
2028-01     201,774  520,087  563,892    0%      3%        │    ────────●─
2029-01      52,924  456,783  581,317    3%      7%        │───────────●───
2030-01    -112,122  452,487  612,426   10%      9%     ───┼───────────●────
2031-01    -238,944  408,860  638,148   13%     10%  ──────┼─────────●──────
2032-01     -85,826  519,762  658,745   10%      7%      ──┼────────────●────
2033-01       8,542  537,029  657,170    5%      4%        ┼─────────────●───
2034-01     177,458  542,401  665,969    2%      3%        │    ─────────●───
2035-01      -8,710  495,981  660,948    6%      7%        ┼────────────●────
2036-01    -107,589  473,948  651,305    8%      8%     ───┼───────────●─────

CASH RESERVE, on your planned terms
Keep 610,019 to get through 95% of futures. To see one that needs it all, add --ledger 184.

Enough in 50% of futures  356,046
Enough in 90% of futures  540,644
Enough in 95% of futures  610,019
Enough in 99% of futures  810,768

EXTENSIONS
No better extensions were found within the budget.

RENEWAL TERMS
No better terms were found within the tenants' ranges, min_term to max_term.
