4 suites with a floor area of 27,400, of which 0% is vacant.
500 futures of 10 years from 2027-01, in a normal market.
--costs is 0, so staff, loans and other running costs aren't counted.

NET INCOME, after refits and costs, on your planned terms
1 future in 20 is worse than Bad, and 1 in 20 is better than Good. Loss is the chance of a loss.

Year from        Bad    Typical       Good  Loss  Vacant
2027-01    1,094,400  1,094,400  1,094,400    0%      0%  │                    ●
2028-01    1,094,400  1,094,400  1,094,400    0%      0%  │                    ●
2029-01      398,136  1,060,940  1,185,551    1%      7%  │      ─────────────●──
2030-01      604,374  1,088,099  1,199,671    0%      2%  │          ─────────●───
2031-01      621,615  1,076,753  1,201,392    0%      3%  │           ────────●───
2032-01      607,538  1,084,856  1,223,020    0%      2%  │          ─────────●───
2033-01      951,693  1,092,634  1,226,134   <1%      1%  │                 ──●───
2034-01      597,411  1,086,247  1,210,664    0%      3%  │          ─────────●───
2035-01      519,720  1,076,967  1,200,731   <1%      4%  │         ──────────●───
2036-01      681,480  1,092,748  1,205,313    0%      2%  │            ───────●───

CASH RESERVE, on your planned terms
Keep 328,800 to get through 95% of futures. To see one that needs it all, add --ledger 37.

Enough in 50% of futures  296,516
Enough in 90% of futures  304,870
Enough in 95% of futures  328,800
Enough in 99% of futures  628,126

RENEWAL TERMS, in months, that keep leases from ending together

Suite  Tenant   Expires    Range  Planned  Suggested  Then ends
1      Alder    2029-01    60-60       60       same  2034-01
2      Birch    2031-07    36-42       42         36  2034-07
3      Cedar    2029-01  120-120      120       same  2039-01
4      Dogwood  2036-06    66-66       66       same  2041-12

Suite 4 keeps its 66-month term, since its range has no whole year.

RENT AT RISK: the monthly rent of the leases that may end, times the chance of losing it
This counts each suite's current lease and its next one.

Year from  Planned                           Suggested
2027-01          0                                   0
2028-01          0                                   0
2029-01     12,000  ███████████████████████     12,000  ███████████████████████
2030-01          0                                   0
2031-01      6,000  ████████████                 6,000  ████████████
2032-01          0                                   0
2033-01          0                                   0
2034-01      6,000  ████████████                10,800  █████████████████████
2035-01      4,800  █████████                        0
2036-01        240                                 240

WHAT THE SUGGESTED TERMS WOULD CHANGE, in the same futures
Longer terms put off refits and empty months, some of them until after the outlook ends.

                                 Planned   Suggested
Reserve for 95% of futures       328,800     328,800
Worst year's income, typical     667,148     662,158
Worst year's income, bad         296,096     220,367
Peak vacancy, typical                33%         33%
Peak vacancy, bad                    66%         66%
Total income, typical         10,510,768  10,451,624

Careful: the suggested terms have a lower income in the worst year than yours.
