4 suites with a floor area of 16,000, of which 44% is vacant.
500 futures of 6 years from 2027-01, in a normal market.

NET INCOME, after refits and costs, on your planned terms
1 future in 20 is worse than Bad, and 1 in 20 is better than Good. Loss is the chance of a loss.

Year from       Bad   Typical      Good  Loss  Vacant
2027-01    -123,000  -123,000  -123,000  100%      4%         ●    │
2028-01    -244,853    17,092   229,959   45%     14%     ─────────┼●────────
2029-01     -70,343   206,153   246,390   15%      5%           ───┼───────●──
2030-01    -311,256   -54,814   267,270   52%      4%  ──────────●─┼───────────
2031-01     145,885   217,221   276,599    2%      1%              │     ───●──
2032-01    -161,503   190,830   273,429   26%      2%        ──────┼───────●───

CASH RESERVE, on your planned terms
Keep 614,487 to get through 95% of futures. To see one that needs it all, add --ledger 200.

Enough in 50% of futures  321,000
Enough in 90% of futures  507,000
Enough in 95% of futures  614,487
Enough in 99% of futures  715,223

EXTENSIONS, in months, that keep today's leases from ending together
They cost 0 in all. Today's leases then have 12,000 at risk in their worst twelve months, against 12,000.

Suite  Tenant  Expires  Most  Planned  Suggested  Then ends  Cost
100    Alder   2028-03    18        0       same  2028-03       0
200    Birch   2028-01    18        0       same  2028-01       0
300    Cedar   2031-03    12       12          0  2031-03       0

RENEWAL TERMS
No better terms were found within the tenants' ranges, min_term to max_term.

RENT AT RISK: the monthly rent of the leases that may end, times the chance of losing it
This counts each suite's current lease and its next one.

Year from  Planned                           Suggested
2027-01          0                                   0
2028-01     12,000  ███████████████████████     12,000  ███████████████████████
2029-01     10,500  ████████████████████        10,500  ████████████████████
2030-01          0                                   0
2031-01          0                                 600  █
2032-01        600  █                                0

WHAT THE SUGGESTED EXTENSIONS AND TERMS WOULD CHANGE, in the same futures
Longer terms put off refits and empty months, some of them until after the outlook ends.

                               Planned  Suggested
Reserve for 95% of futures     614,487    611,487
Worst year's income, typical  -123,886   -123,732
Worst year's income, bad      -347,189   -347,189
Peak vacancy, typical              44%        44%
Peak vacancy, bad                  69%        69%
Total income, typical          415,521    418,053
