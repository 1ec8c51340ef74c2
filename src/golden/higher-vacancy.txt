3 suites with a floor area of 16,000, of which 0% is vacant.
500 futures of 10 years from 2027-01, in a normal market.

NET INCOME, after refits and costs, on your planned terms
1 future in 20 is worse than Bad, and 1 in 20 is better than Good. Loss is the chance of a loss.

Year from       Bad  Typical     Good  Loss  Vacant
2027-01     -25,016  212,280  227,442    8%      3%             ─┼───────●
2028-01    -215,657  199,589  243,067   18%      8%      ────────┼──────●──
2029-01    -301,410  207,786  263,612   22%      6%  ────────────┼───────●──
2030-01     -63,154  216,758  264,476    6%      2%           ───┼───────●──
2031-01     158,796  218,153  264,678    3%      1%              │     ──●──
2032-01     -59,219  205,837  265,831   12%      4%            ──┼───────●──
2033-01    -196,476  196,391  277,219   15%      6%      ────────┼──────●───
2034-01    -311,698  205,565  294,330   22%      7%  ────────────┼───────●───
2035-01    -203,766  217,305  297,089   11%      3%      ────────┼───────●───
2036-01     126,426  220,412  297,089    3%      1%              │    ───●───

CASH RESERVE, on your planned terms
Keep 627,614 to get through 95% of futures. To see one that needs it all, add --ledger 159.

Enough in 50% of futures  364,826
Enough in 90% of futures  560,423
Enough in 95% of futures  627,614
Enough in 99% of futures  826,348

RENEWAL TERMS, in months, that keep leases from ending together

Suite  Tenant  Expires  Range  Planned  Suggested  Then ends
100    Alder   2027-05  36-84       60         57  2032-02
200    Birch   2027-05  36-60       60         45  2031-02
300    Cedar   2028-07  24-84       60         67  2034-02

RENT AT RISK: the monthly rent of the leases that may end, times the chance of losing it
This counts each suite's current lease and its next one.

Year from  Planned                           Suggested
2027-01      3,600  ████████████                 3,600  ████████████
2028-01      7,200  ███████████████████████      7,200  ███████████████████████
2029-01          0                                   0
2030-01          0                                   0
2031-01          0                               1,080  ███
2032-01      3,000  ██████████                   1,920  ██████
2033-01      5,640  ██████████████████             600  ██
2034-01      2,160  ███████                      7,200  ███████████████████████
2035-01          0                                   0
2036-01          0                                   0

WHAT THE SUGGESTED TERMS WOULD CHANGE, in the same futures
Longer terms put off refits and empty months, some of them until after the outlook ends.

                                Planned  Suggested
Reserve for 95% of futures      627,614    600,773
Worst year's income, typical   -150,314   -108,783
Worst year's income, bad       -422,730   -395,326
Peak vacancy, typical               50%        50%
Peak vacancy, bad                   50%        75%
Total income, typical         1,715,598  1,722,801

Careful: the suggested terms have a higher peak vacancy than yours.
