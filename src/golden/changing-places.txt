2 suites with a floor area of 8,000, of which 0% is vacant.
300 futures of 10 years from 2027-01, in a normal market.

NET INCOME, after refits and costs, on your planned terms
1 future in 20 is worse than Bad, and 1 in 20 is better than Good. Loss is the chance of a loss.

Year from       Bad  Typical     Good  Loss  Vacant
2027-01     -57,600  -57,600  -57,600  100%      0%     ●   │
2028-01     -57,600  -57,600  -57,600  100%      0%     ●   │
2029-01    -115,331   82,186  103,651   11%      3%  ───────┼────●─
2030-01      33,532  224,992  262,392    3%      3%         │ ────────────●──
2031-01     192,048  227,665  262,889   <1%      1%         │           ──●──
2032-01     196,170  228,323  262,889    1%     <1%         │           ──●──
2033-01     197,278  228,323  262,889    0%      0%         │           ──●──
2034-01      28,359  227,347  259,330    3%      3%         │ ────────────●──
2035-01       5,796  230,835  264,828    4%      3%         ┼─────────────●──
2036-01     181,106  231,807  264,828    1%      1%         │          ───●──

CASH RESERVE, on your planned terms
Keep 294,700 to get through 95% of futures. To see one that needs it all, add --ledger 14.

Enough in 50% of futures  120,000
Enough in 90% of futures  188,076
Enough in 95% of futures  294,700
Enough in 99% of futures  346,663

RENEWAL TERMS, in months, that keep leases from ending together

Suite  Tenant  Expires  Range  Planned  Suggested  Then ends
1      Alder   2029-01  49-72       59         72  2035-01
2      Birch   2029-11  48-71       61         48  2033-11

RENT AT RISK: the monthly rent of the leases that may end, times the chance of losing it
This counts each suite's current lease and its next one.

Year from  Planned                           Suggested
2027-01          0                                   0
2028-01          0                                   0
2029-01         20                                  20
2030-01          0                                   0
2031-01          0                                   0
2032-01          0                                   0
2033-01      1,080  ███████████████████████      1,080  ███████████████████████
2034-01      1,080  ███████████████████████          0
2035-01          0                               1,080  ███████████████████████
2036-01          0                                   0

WHAT THE SUGGESTED TERMS WOULD CHANGE, in the same futures
Longer terms put off refits and empty months, some of them until after the outlook ends.

                                Planned  Suggested
Reserve for 95% of futures      294,700    294,700
Worst year's income, typical    -57,600    -57,600
Worst year's income, bad       -115,331   -115,331
Peak vacancy, typical                0%         0%
Peak vacancy, bad                   50%        50%
Total income, typical         1,515,267  1,512,553
