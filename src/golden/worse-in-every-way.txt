3 suites with a floor area of 23,000, of which 0% is vacant.
500 futures of 10 years from 2027-01, in a normal market.

NET INCOME, after refits and costs, on your planned terms
1 future in 20 is worse than Bad, and 1 in 20 is better than Good. Loss is the chance of a loss.

Year from       Bad  Typical     Good  Loss  Vacant
2027-01     468,000  468,000  468,000    0%      0%         │            ●
2028-01     -90,579  464,825  484,808    8%      3%      ───┼────────────●─
2029-01    -235,011  446,213  517,847   12%      7%  ───────┼────────────●──
2030-01    -186,649  400,862  535,575   15%     10%   ──────┼──────────●────
2031-01    -133,296  418,182  557,395    7%      7%     ────┼───────────●────
2032-01     124,645  464,366  564,623    2%      2%         │  ──────────●───
2033-01     -33,661  453,393  557,667    6%      3%        ─┼────────────●───
2034-01    -176,714  450,344  562,920   10%      5%    ─────┼────────────●───
2035-01    -129,952  425,202  551,651   10%      8%     ────┼───────────●────
2036-01    -103,077  398,178  561,484    7%      7%      ───┼──────────●─────

CASH RESERVE, on your planned terms
Keep 754,502 to get through 95% of futures. To see one that needs it all, add --ledger 305.

Enough in 50% of futures    301,428
Enough in 90% of futures    531,427
Enough in 95% of futures    754,502
Enough in 99% of futures  1,005,908

RENEWAL TERMS, in months, that keep leases from ending together

Suite  Tenant  Expires   Range  Planned  Suggested  Then ends
100    Alder   2028-08   24-84       60         61  2033-09
200    Birch   2030-09   24-60       60         24  2032-09
300    Cedar   2029-10  36-120       60         67  2035-05

RENT AT RISK: the monthly rent of the leases that may end, times the chance of losing it
This counts each suite's current lease and its next one.

Year from  Planned                           Suggested
2027-01          0                                   0
2028-01      8,250  ███████████████████████      8,250  ███████████████████████
2029-01      7,350  ████████████████████         7,350  ████████████████████
2030-01      7,500  █████████████████████        7,500  █████████████████████
2031-01          0                                   0
2032-01          0                               3,750  ██████████
2033-01      6,188  █████████████████            6,188  █████████████████
2034-01      6,840  ███████████████████          2,063  ██████
2035-01      6,323  ██████████████████           7,350  ████████████████████
2036-01      3,750  ██████████                   3,750  ██████████

WHAT THE SUGGESTED TERMS WOULD CHANGE, in the same futures
Longer terms put off refits and empty months, some of them until after the outlook ends.

                                Planned  Suggested
Reserve for 95% of futures      754,502    774,606
Worst year's income, typical    -35,252    -38,141
Worst year's income, bad       -468,180   -473,180
Peak vacancy, typical               30%        48%
Peak vacancy, bad                   78%        70%
Total income, typical         3,753,214  3,720,900

Careful: the suggested terms need a larger reserve than yours.
Careful: the suggested terms have a lower income in the worst year than yours.
Careful: the suggested terms have a higher peak vacancy than yours.
