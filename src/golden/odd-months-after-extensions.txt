3 suites with a floor area of 27,000, of which 0% is vacant.
500 futures of 10 years from 2027-01, in a normal market.

NET INCOME, after refits and costs, on your planned terms
1 future in 20 is worse than Bad, and 1 in 20 is better than Good. Loss is the chance of a loss.

Year from      Bad  Typical     Good  Loss  Vacant
2027-01    720,000  720,000  720,000    0%      0%  │                  ●
2028-01    720,000  720,000  720,000    0%      0%  │                  ●
2029-01     23,736  686,540  811,151    3%      7%  │──────────────────●───
2030-01    229,974  713,699  825,271    1%      2%  │     ─────────────●───
2031-01    247,215  702,353  826,992    1%      3%  │      ────────────●───
2032-01    233,138  710,456  848,620   <1%      2%  │     ─────────────●────
2033-01    577,293  718,234  851,734   <1%      1%  │               ───●────
2034-01    223,011  711,847  836,264   <1%      3%  │     ─────────────●────
2035-01    145,320  702,567  826,331    1%      4%  │   ───────────────●───
2036-01    307,268  720,483  830,805   <1%      2%  │       ───────────●───

CASH RESERVE, on your planned terms
Keep 360,000 to get through 95% of futures. To see one that needs it all, add --ledger 41.

Enough in 50% of futures  327,662
Enough in 90% of futures  335,984
Enough in 95% of futures  360,000
Enough in 99% of futures  708,494

EXTENSIONS, in months, that keep today's leases from ending together
They cost 1,200 in all. Today's leases then have 6,000 at risk in their worst twelve months, against 12,000.

Suite  Tenant  Expires  Most  Planned  Suggested  Then ends   Cost
3      Cedar   2029-01    12        0         12  2030-01    1,200

RENEWAL TERMS
No better terms were found within the tenants' ranges, min_term to max_term.

Suite 2 keeps its 42-month term, since whole years would raise the risk in the worst twelve months.

RENT AT RISK: the monthly rent of the leases that may end, times the chance of losing it
This counts each suite's current lease and its next one.

Year from  Planned                           Suggested
2027-01          0                                   0
2028-01          0                                   0
2029-01     12,000  ███████████████████████      6,000  ████████████
2030-01          0                               6,000  ████████████
2031-01      6,000  ████████████                 6,000  ████████████
2032-01          0                                   0
2033-01          0                                   0
2034-01      6,000  ████████████                 6,000  ████████████
2035-01      4,800  █████████                    4,800  █████████
2036-01          0                                   0

WHAT THE SUGGESTED EXTENSIONS AND TERMS WOULD CHANGE, in the same futures
Longer terms put off refits and empty months, some of them until after the outlook ends.

                                Planned  Suggested
Reserve for 95% of futures      360,000    338,633
Worst year's income, typical    292,748    296,152
Worst year's income, bad        -78,304    -22,421
Peak vacancy, typical               33%        33%
Peak vacancy, bad                   67%        33%
Total income, typical         6,769,013  6,767,834
