3 suites with a floor area of 21,600, of which 0% is vacant.
500 futures of 10 years from 2027-01, in a normal market.

NET INCOME, after refits and costs, on your planned terms
1 future in 20 is worse than Bad, and 1 in 20 is better than Good. Loss is the chance of a loss.

Year from       Bad  Typical     Good  Loss  Vacant
2027-01     504,000  504,000  504,000    0%      0%            │          ●
2028-01     504,000  504,000  504,000    0%      0%            │          ●
2029-01     -44,143  407,998  534,431   12%     10%           ─┼────────●──
2030-01    -490,884  192,569  584,581   28%     20%  ──────────┼───●────────
2031-01     -63,261  484,388  620,759    7%      5%           ─┼─────────●───
2032-01     182,030  503,241  625,008    1%      2%            │   ──────●───
2033-01     380,917  504,749  625,008   <1%      1%            │       ───●──
2034-01     -16,727  436,803  587,893    6%      7%            ┼────────●───
2035-01    -392,192  245,137  581,779   24%     16%    ────────┼────●───────
2036-01    -191,213  470,644  615,045   10%      8%        ────┼─────────●───

CASH RESERVE, on your planned terms
Keep 909,513 to get through 95% of futures. To see one that needs it all, add --ledger 130.

Enough in 50% of futures    354,023
Enough in 90% of futures    775,424
Enough in 95% of futures    909,513
Enough in 99% of futures  1,119,773

EXTENSIONS, in months, that keep today's leases from ending together
They cost 27,000 in all. Today's leases then have 19,800 at risk in their worst twelve months, against 31,800.

Suite  Tenant  Expires  Most  Planned  Suggested  Then ends    Cost
200    Birch   2029-09    10        0          9  2030-06    18,000
300    Cedar   2029-12    18        0          6  2030-06     9,000

RENEWAL TERMS, in months, that keep leases from ending together

Suite  Tenant  Expires  Range  Planned  Suggested  Then ends
100    Alder   2029-06  48-72       60       same  2034-06
200    Birch   2030-06  36-72       60         36  2033-06
300    Cedar   2030-06  60-84       60         84  2037-06

RENT AT RISK: the monthly rent of the leases that may end, times the chance of losing it
This counts each suite's current lease and its next one.

Year from  Planned                           Suggested
2027-01          0                                   0
2028-01          0                                   0
2029-01     31,800  ███████████████████████     12,000  █████████
2030-01          0                              19,800  ██████████████
2031-01          0                                   0
2032-01          0                                   0
2033-01          0                               5,940  ████
2034-01     17,640  █████████████                7,200  █████
2035-01     14,160  ██████████                   4,800  ███
2036-01          0                               9,360  ███████

WHAT THE SUGGESTED EXTENSIONS AND TERMS WOULD CHANGE, in the same futures
Longer terms put off refits and empty months, some of them until after the outlook ends.

                                Planned  Suggested
Reserve for 95% of futures      909,513    750,321
Worst year's income, typical    -56,635     -4,103
Worst year's income, bad       -627,044   -461,963
Peak vacancy, typical               42%        42%
Peak vacancy, bad                  100%        75%
Total income, typical         3,866,518  3,906,443

Checked: every month of every future matches a plain run, to the cent.
