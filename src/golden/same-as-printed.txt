4 suites with a floor area of 15,040, of which 0% is vacant.
500 futures of 10 years from 2027-01, in a normal market.

NET INCOME, after refits and costs, on your planned terms
1 future in 20 is worse than Bad, and 1 in 20 is better than Good. Loss is the chance of a loss.

Year from       Bad  Typical     Good  Loss  Vacant
2027-01     181,440  181,440  181,440    0%      0%                │     ●
2028-01     181,440  181,440  181,440    0%      0%                │     ●
2029-01     145,080  180,549  186,398    4%      1%                │    ─●─
2030-01    -120,741  105,263  208,930   19%      7%            ────┼───●───
2031-01    -402,023  157,805  245,818   33%     10%  ──────────────┼─────●───
2032-01    -208,513  180,998  254,220   11%      3%         ───────┼─────●───
2033-01     106,106  182,327  256,019    4%      1%                │   ──●───
2034-01      85,739  180,474  251,283    4%      1%                │  ───●───
2035-01     -84,023  133,064  235,404   17%      6%             ───┼────●───
2036-01    -323,656  141,023  241,788   28%      9%     ───────────┼────●────

CASH RESERVE, on your planned terms
Keep 627,071 to get through 95% of futures. To see one that needs it all, add --ledger 398.

Enough in 50% of futures  176,869
Enough in 90% of futures  534,254
Enough in 95% of futures  627,071
Enough in 99% of futures  808,032

RENEWAL TERMS, in months, that keep leases from ending together

Suite  Tenant   Expires   Range  Planned  Suggested  Then ends
100    Alder    2029-09  24-120       60         57  2034-06
200    Birch    2031-02  36-120       60         69  2036-11
300    Cedar    2030-02  24-120       60         40  2033-06
400    Dogwood  2029-09  24-120       60         33  2032-06

RENT AT RISK: the monthly rent of the leases that may end, times the chance of losing it
This counts each suite's current lease and its next one.

Year from  Planned                           Suggested
2027-01          0                                   0
2028-01          0                                   0
2029-01      1,836  ███████                      1,836  ███████
2030-01      4,050  ████████████████             4,050  ████████████████
2031-01      6,000  ███████████████████████      6,000  ███████████████████████
2032-01          0                                  25
2033-01          0                               2,228  █████████
2034-01      1,555  ██████                       1,530  ██████
2035-01      4,331  █████████████████            2,103  ████████
2036-01      6,000  ███████████████████████      6,000  ███████████████████████

WHAT THE SUGGESTED TERMS WOULD CHANGE, in the same futures
Longer terms put off refits and empty months, some of them until after the outlook ends.

                                Planned  Suggested
Reserve for 95% of futures      627,071    615,340
Worst year's income, typical    -65,541    -35,814
Worst year's income, bad       -435,123   -416,801
Peak vacancy, typical               27%        27%
Peak vacancy, bad                   73%        73%
Total income, typical         1,364,240  1,428,998
