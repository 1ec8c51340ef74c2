24 suites with a floor area of 135,874, of which 5% is vacant.
300 futures of 12 years from 2027-01, in a normal market.

NET INCOME, after refits and costs, on your planned terms
1 future in 20 is worse than Bad, and 1 in 20 is better than Good. Loss is the chance of a loss.

Year from         Bad    Typical       Good  Loss  Vacant
2027-01       392,960    985,644  1,227,511    0%      4%           │ ────●──
2028-01       657,539  1,292,093  1,685,616    0%      3%           │   ────●───
2029-01       436,413  1,157,739  1,668,454    1%      3%           │  ────●───
2030-01    -1,355,233    301,550  1,737,653   40%     11%  ─────────┼─●─────────
2031-01      -883,817  1,135,712  1,990,781   12%      5%     ──────┼──────●──────
2032-01       -36,526  1,413,550  1,994,573    6%      3%          ─┼────────●────
2033-01       -31,550  1,213,668  1,852,901    5%      3%           ┼───────●────
2034-01      -215,928  1,102,670  1,805,309    9%      5%         ──┼──────●────
2035-01      -801,357    786,487  1,769,243   23%      7%      ─────┼────●──────
2036-01    -1,164,389    825,033  1,870,642   24%      7%   ────────┼────●───────
2037-01      -605,253  1,157,581  2,112,126    9%      4%       ────┼──────●──────
2038-01      -163,838  1,315,954  2,222,694    7%      4%          ─┼───────●──────

CASH RESERVE, on your planned terms
Keep 3,014,628 to get through 95% of futures. To see one that needs it all, add --ledger 287.

Enough in 50% of futures    909,256
Enough in 90% of futures  2,289,867
Enough in 95% of futures  3,014,628
Enough in 99% of futures  5,448,043

RENEWAL TERMS, in months, that keep leases from ending together

Suite  Tenant  Expires   Range  Planned  Suggested  Then ends
S0     T0      2036-08   24-84       39         84  2043-08
S1     T1      2036-10   24-60       58         60  2041-10
S2     T2      2030-02  24-120       71         24  2032-02
S3     T3      2028-10   36-60       51         48  2032-10
S4     T4      2035-09  36-120      110        120  2045-09
S5     T5      2031-06  36-120      113        120  2041-06
S6     T6      2030-10   36-84       66         72  2036-10
S8     T8      2027-07  60-120       95        120  2037-07
S9     T9      2033-10   36-84       48         60  2038-10
S10    T10     2031-11  24-120       84        120  2041-11
S11    T11     2028-03   60-60       60       same  2033-03
S12    T12     2032-11   36-60       56         60  2037-11
S13    T13     2029-12  36-120       65        120  2039-12
S14    T14     2029-12  36-120       55        108  2038-12
S15    T15     2034-05   36-84       60         84  2041-05
S16    T16     2034-10  24-120       25        120  2044-10
S17    T17     2027-04  24-120       32         48  2031-04
S18    T18     2036-07   24-84       72       same  2042-07
S20    T20     2036-03  60-120       62        120  2046-03
S21    T21     2030-10   36-84       37         72  2036-10
S22    T22     2029-02   60-60       60       same  2034-02
S23    T23     2032-10  36-120       85        120  2042-10

RENT AT RISK: the monthly rent of the leases that may end, times the chance of losing it
This counts each suite's current lease and its next one.

Year from  Planned                           Suggested
2027-01     14,883  █████                       14,883  █████
2028-01     13,407  █████                       13,407  █████
2029-01     63,241  ███████████████████████     58,737  █████████████████████
2030-01     12,410  █████                       12,410  █████
2031-01     13,836  █████                       18,339  ███████
2032-01     12,090  ████                        20,236  ███████
2033-01     17,273  ██████                      10,582  ████
2034-01     29,537  ███████████                 19,467  ███████
2035-01     45,488  █████████████████           24,409  █████████
2036-01     21,362  ████████                    16,640  ██████
2037-01     17,012  ██████                      18,749  ███████
2038-01     10,474  ████                        19,935  ███████

WHAT THE SUGGESTED TERMS WOULD CHANGE, in the same futures
Longer terms put off refits and empty months, some of them until after the outlook ends.

                                 Planned   Suggested
Reserve for 95% of futures     3,014,628   2,270,608
Worst year's income, typical    -394,152     -65,824
Worst year's income, bad      -1,848,981  -1,441,885
Peak vacancy, typical                21%         17%
Peak vacancy, bad                    34%         29%
Total income, typical         11,474,168  12,677,711
