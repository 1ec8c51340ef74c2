10 suites with a floor area of 100,000, of which 0% is vacant.
10,000 futures of 15 years from 2027-01, in a normal market.

NET INCOME, after refits and costs, on your planned terms
1 future in 20 is worse than Bad, and 1 in 20 is better than Good. Loss is the chance of a loss.

Year from         Bad    Typical       Good  Loss  Vacant
2027-01     1,800,000  1,800,000  1,800,000    0%      0%                 │     ●
2028-01     1,800,000  1,800,000  1,800,000    0%      0%                 │     ●
2029-01    -4,529,214  1,673,636  2,200,943   31%     17%  ───────────────┼─────●──
2030-01    -2,858,269  1,783,877  2,273,372    9%      6%        ─────────┼─────●──
2031-01     1,246,673  1,804,476  2,276,230    3%      2%                 │   ──●──
2032-01     1,319,594  1,809,859  2,276,504    1%      1%                 │    ─●──
2033-01     1,336,102  1,811,014  2,276,504   <1%     <1%                 │    ─●──
2034-01    -4,142,601  1,682,968  2,239,865   25%     14%   ──────────────┼─────●──
2035-01    -3,285,580  1,770,528  2,316,714   12%      7%      ───────────┼─────●──
2036-01     1,024,420  1,802,444  2,327,261    4%      3%                 │   ──●──
2037-01     1,262,302  1,811,206  2,331,244    2%      1%                 │   ──●──
2038-01     1,297,704  1,814,474  2,331,463    1%     <1%                 │    ─●──
2039-01    -3,792,242  1,704,268  2,255,349   21%     12%    ─────────────┼─────●──
2040-01    -3,383,654  1,765,200  2,311,995   13%      8%      ───────────┼─────●──
2041-01    -1,800,000  1,799,450  2,320,037    6%      4%           ──────┼─────●──

CASH RESERVE, on your planned terms
Keep 8,050,000 to get through 95% of futures. To see one that needs it all, add --ledger 129.

Enough in 50% of futures   4,600,000
Enough in 90% of futures   7,000,000
Enough in 95% of futures   8,050,000
Enough in 99% of futures  10,450,000

RENEWAL TERMS
No better terms were found within the tenants' ranges, min_term to max_term.
