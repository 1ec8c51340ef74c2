5 suites with a floor area of 19,200, of which 0% is vacant.
500 futures of 10 years from 2027-01, in a normal market.

NET INCOME, after refits and costs, on your planned terms
1 future in 20 is worse than Bad, and 1 in 20 is better than Good. Loss is the chance of a loss.

Year from       Bad  Typical     Good  Loss  Vacant
2027-01     403,200  403,200  403,200    0%      0%        │             ●
2028-01     403,200  403,200  403,200    0%      0%        │             ●
2029-01    -114,032  396,120  448,813   12%      5%    ────┼─────────────●─
2030-01      43,200  401,673  454,278    4%      2%        │ ────────────●──
2031-01     -38,023  395,141  462,966    9%      4%       ─┼─────────────●──
2032-01     -55,811  398,421  484,427    7%      3%      ──┼─────────────●───
2033-01     312,057  404,285  486,611    2%      1%        │          ───●───
2034-01     -89,804  399,291  487,031    8%      4%     ───┼─────────────●───
2035-01    -179,459  386,505  487,256   12%      6%  ──────┼────────────●────
2036-01     -19,982  400,341  493,316    5%      3%       ─┼─────────────●───

CASH RESERVE, on your planned terms
Keep 367,451 to get through 95% of futures. To see one that needs it all, add --ledger 409.

Enough in 50% of futures  353,626
Enough in 90% of futures  359,273
Enough in 95% of futures  367,451
Enough in 99% of futures  630,273

RENEWAL TERMS
No better terms were found within the tenants' ranges, min_term to max_term.

Suite 2 keeps its 42-month term, since whole years would raise the risk in the worst twelve months.
Suite 4 keeps its 55-month term, since its range has no whole year.
Suite 5 keeps its 66-month term, since its range has no whole year.
