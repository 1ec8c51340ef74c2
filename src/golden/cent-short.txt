5 suites with a floor area of 25,500, of which 6% is vacant.
500 futures of 10 years from 2027-01, in a normal market.

NET INCOME, after refits and costs, on your planned terms
1 future in 20 is worse than Bad, and 1 in 20 is better than Good. Loss is the chance of a loss.

Year from       Bad  Typical     Good  Loss  Vacant
2027-01     436,595  476,203  504,220    0%      3%            │       ─●─
2028-01     201,774  520,087  563,892    0%      3%            │   ──────●─
2029-01    -124,120  405,579  586,099   10%     10%         ───┼───────●───
2030-01    -478,761  228,385  647,746   26%     17%  ──────────┼───●────────
2031-01     -32,147  543,402  675,741    6%      5%           ─┼─────────●───
2032-01     188,075  539,154  665,082    2%      3%            │  ───────●───
2033-01     340,467  536,809  667,137    1%      2%            │     ────●───
2034-01     -49,272  465,126  638,284    6%      7%           ─┼────────●───
2035-01    -415,846  263,529  643,929   25%     15%   ─────────┼────●───────
2036-01    -201,556  524,904  673,200   11%      7%        ────┼─────────●───

CASH RESERVE, on your planned terms
Keep 967,330 to get through 95% of futures. To see one that needs it all, add --ledger 432.

Enough in 50% of futures    401,422
Enough in 90% of futures    807,790
Enough in 95% of futures    967,330
Enough in 99% of futures  1,129,617

EXTENSIONS, in months, that keep today's leases from ending together
They cost 33,750 in all. Today's leases then have 16,800 at risk in their worst twelve months, against 28,950.

Suite  Tenant  Expires  Most  Planned  Suggested  Then ends    Cost
100    Alder   2029-06    24        0       same  2029-06         0
200    Birch   2029-09    24        0         15  2030-12    33,750
300    Cedar   2029-12    12        0       same  2029-12         0

RENEWAL TERMS, in months, that keep leases from ending together

Suite  Tenant   Expires   Range  Planned  Suggested  Then ends
100    Alder    2029-06  48-120       60         99  2037-09
200    Birch    2030-12   36-96       60         69  2036-09
300    Cedar    2029-12   36-84       60         51  2034-03
400    Dogwood  2027-10   36-72       60         50  2031-12

RENT AT RISK: the monthly rent of the leases that may end, times the chance of losing it
This counts each suite's current lease and its next one.

Year from  Planned                           Suggested
2027-01        750  █                              750  █
2028-01      3,600  ███                          3,600  ███
2029-01     28,950  ███████████████████████     16,800  █████████████
2030-01          0                              12,150  ██████████
2031-01          0                                 563
2032-01      2,138  ██                           1,575  █
2033-01        188                                 188
2034-01     17,843  ██████████████               5,400  ████
2035-01     12,908  ██████████                   7,440  ██████
2036-01          0                              12,150  ██████████

WHAT THE SUGGESTED EXTENSIONS AND TERMS WOULD CHANGE, in the same futures
Longer terms put off refits and empty months, some of them until after the outlook ends.

                                Planned  Suggested
Reserve for 95% of futures      967,330    661,778
Worst year's income, typical    -76,696     57,644
Worst year's income, bad       -622,906   -429,737
Peak vacancy, typical               35%        35%
Peak vacancy, bad                   90%        67%
Total income, typical         4,020,434  4,280,459

Checked: every month of every future matches a plain run, to the cent.
