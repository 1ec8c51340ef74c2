4 suites with a floor area of 22,600, of which 4% is vacant.
500 futures of 10 years from 2027-01, in a normal market.

NET INCOME, after refits and costs, on your planned terms
1 future in 20 is worse than Bad, and 1 in 20 is better than Good. Loss is the chance of a loss.

Year from      Bad  Typical     Good  Loss  Vacant
2027-01     17,840  483,373  514,295    3%      9%    │───────────────●─
2028-01    -65,747  511,304  569,442    7%      7%  ──┼────────────────●──
2029-01    152,883  520,443  590,532    3%      3%    │    ────────────●──
2030-01     -9,862  494,615  613,753    6%      7%    ┼───────────────●────
2031-01    157,365  521,294  617,498    2%      3%    │     ───────────●───
2032-01    305,770  522,514  612,893    1%      2%    │         ───────●───
2033-01    -77,960  496,249  634,037   10%      8%  ──┼───────────────●─────
2034-01     56,583  528,022  641,774    4%      4%    │ ───────────────●────
2035-01     63,108  501,821  629,313    3%      5%    │  ──────────────●────
2036-01     88,902  511,678  641,130    1%      5%    │  ──────────────●────

CASH RESERVE, on your planned terms
Keep 363,090 to get through 95% of futures. To see one that needs it all, add --ledger 314.

Enough in 50% of futures  344,831
Enough in 90% of futures  351,370
Enough in 95% of futures  363,090
Enough in 99% of futures  466,522

RENEWAL TERMS, in months, that keep leases from ending together

Suite  Tenant  Expires  Range  Planned  Suggested  Then ends
100    Alder   2027-06  36-84       66         60  2032-06
200    Birch   2029-12  36-84       67         72  2035-12
300    Cedar   2028-09  36-84       55         60  2033-09

RENT AT RISK: the monthly rent of the leases that may end, times the chance of losing it
This counts each suite's current lease and its next one.

Year from  Planned                           Suggested
2027-01     12,000  ███████████████████████     12,000  ███████████████████████
2028-01        900  ██                             900  ██
2029-01      7,200  ██████████████               7,200  ██████████████
2030-01          0                                   0
2031-01          0                                   0
2032-01      7,200  ██████████████               7,200  ██████████████
2033-01      4,800  █████████                    4,800  █████████
2034-01          0                                   0
2035-01      7,200  ██████████████               7,200  ██████████████
2036-01          0                                   0

WHAT THE SUGGESTED TERMS WOULD CHANGE, in the same futures
Longer terms put off refits and empty months, some of them until after the outlook ends.

                                Planned  Suggested
Reserve for 95% of futures      363,090    362,894
Worst year's income, typical     57,566     59,569
Worst year's income, bad       -192,134   -192,444
Peak vacancy, typical               40%        40%
Peak vacancy, bad                   44%        44%
Total income, typical         4,541,659  4,529,760

Careful: the suggested terms have a lower income in the worst year than yours.
