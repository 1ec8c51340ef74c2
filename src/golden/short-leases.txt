4 suites with a floor area of 7,200, of which 6% is vacant.
513 futures of 4 years from 2027-07, in a calm market.

NET INCOME, after refits and costs, on your planned terms
1 future in 20 is worse than Bad, and 1 in 20 is better than Good. Loss is the chance of a loss.

Year from       Bad  Typical     Good  Loss  Vacant
2027-07     135,766  150,925  165,520    0%      3%               │       ─●
2028-07    -248,206  139,849  171,715   37%     20%  ─────────────┼───────●──
2029-07    -240,418  147,739  177,123   14%     10%  ─────────────┼───────●──
2030-07     112,549  151,364  175,900    4%      5%               │      ──●─

CASH RESERVE, on your planned terms
Keep 370,505 to get through 95% of futures. To see one that needs it all, add --ledger 147.

Enough in 50% of futures        0
Enough in 90% of futures  334,889
Enough in 95% of futures  370,505
Enough in 99% of futures  407,390

RENEWAL TERMS
No better terms were found within the tenants' ranges, min_term to max_term.

Checked: every month of every future matches a plain run, to the cent.
