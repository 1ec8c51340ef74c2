3 suites with a floor area of 19,200, of which 0% is vacant.
500 futures of 10 years from 2027-01, in a normal market.

NET INCOME, after refits and costs, on your planned terms
1 future in 20 is worse than Bad, and 1 in 20 is better than Good. Loss is the chance of a loss.

Year from       Bad  Typical     Good  Loss  Vacant
2027-01     360,000  360,000  360,000    0%      0%               │       ●
2028-01    -280,017  360,000  360,000    9%      5%         ──────┼───────●
2029-01    -436,078  152,451  395,476   29%     15%      ─────────┼──●──────
2030-01    -629,528  312,493  457,137   31%     15%  ─────────────┼──────●───
2031-01    -190,460  355,480  462,763   10%      4%           ────┼───────●──
2032-01     246,531  362,695  462,763    2%      1%               │    ───●──
2033-01     232,250  362,465  462,763    1%      1%               │    ───●──
2034-01    -389,698  302,618  431,013   18%     10%       ────────┼──────●──
2035-01    -608,947  289,165  438,049   32%     15%  ─────────────┼─────●───
2036-01    -328,707  350,791  456,687   14%      6%        ───────┼───────●──

CASH RESERVE, on your planned terms
Keep 1,157,100 to get through 95% of futures. To see one that needs it all, add --ledger 52.

Enough in 50% of futures    586,199
Enough in 90% of futures  1,024,421
Enough in 95% of futures  1,157,100
Enough in 99% of futures  1,423,950

EXTENSIONS, in months, that keep today's leases from ending together
They cost 18,000 in all. Today's leases then have 11,520 at risk in their worst twelve months, against 22,320.

Suite  Tenant  Expires  Most  Planned  Suggested  Then ends    Cost
200    Birch   2029-09    12        0          9  2030-06    18,000
300    Acme    2029-06    12        0       same  2029-06         0

RENEWAL TERMS, in months, that keep leases from ending together

Suite  Tenant  Expires  Range  Planned  Suggested  Then ends
100    Acme    2029-06  48-72       60         48  2033-06
200    Birch   2030-06  36-72       60         69  2036-03
300    Acme    2029-06  48-72       60       same  2034-06

RENT AT RISK: the monthly rent of the leases that may end, times the chance of losing it
This counts each suite's current lease and its next one.

Year from  Planned                           Suggested
2027-01          0                                   0
2028-01      7,200  ███████                      7,200  ███████
2029-01     22,320  ███████████████████████     11,520  ████████████
2030-01          0                              10,800  ███████████
2031-01          0                                   0
2032-01          0                                   0
2033-01          0                               3,456  ████
2034-01     15,732  ████████████████             6,336  ███████
2035-01      9,468  ██████████                   4,608  █████
2036-01          0                              10,800  ███████████

WHAT THE SUGGESTED EXTENSIONS AND TERMS WOULD CHANGE, in the same futures
Longer terms put off refits and empty months, some of them until after the outlook ends.

                                Planned  Suggested
Reserve for 95% of futures    1,157,100  1,019,999
Worst year's income, typical   -321,496   -254,315
Worst year's income, bad       -824,885   -686,148
Peak vacancy, typical               63%        63%
Peak vacancy, bad                  100%       100%
Total income, typical         2,506,375  2,508,078

Checked: every month of every future matches a plain run, to the cent.
