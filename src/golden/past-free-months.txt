2 suites with a floor area of 10,000, of which 0% is vacant.
500 futures of 3 years from 2027-01, in a normal market.

NET INCOME, after refits and costs, on your planned terms
1 future in 20 is worse than Bad, and 1 in 20 is better than Good. Loss is the chance of a loss.

Year from       Bad  Typical     Good  Loss  Vacant
2027-01     216,000  216,000  216,000    0%      0%               │       ●
2028-01    -308,146  207,512  239,172   18%     15%    ───────────┼───────●─
2029-01    -360,282  210,595  263,875   20%     11%  ─────────────┼───────●──

CASH RESERVE, on your planned terms
Keep 532,000 to get through 95% of futures. To see one that needs it all, add --ledger 12.

Enough in 50% of futures        0
Enough in 90% of futures  508,000
Enough in 95% of futures  532,000
Enough in 99% of futures  592,000

RENEWAL TERMS
No better terms were found within the tenants' ranges, min_term to max_term.
