1 suite with a floor area of 9,000, of which 0% is vacant.
500 futures of 15 years from 2027-01, in a normal market.
Suite 1's break in 2018-06 is before the start, and is ignored.

NET INCOME, after refits and costs, on your planned terms
1 future in 20 is worse than Bad, and 1 in 20 is better than Good. Loss is the chance of a loss.

Year from      Bad  Typical     Good  Loss  Vacant
2027-01    180,000  180,000  180,000    0%      0%  │                      ●
2028-01    180,000  180,000  180,000    0%      0%  │                      ●
2029-01    180,000  180,000  180,000    0%      0%  │                      ●
2030-01    180,000  180,000  180,000    0%      0%  │                      ●
2031-01    180,000  180,000  180,000    0%      0%  │                      ●
2032-01    180,000  180,000  180,000    0%      0%  │                      ●
2033-01    180,000  180,000  180,000    0%      0%  │                      ●
2034-01    180,000  180,000  180,000    0%      0%  │                      ●
2035-01    180,000  180,000  180,000    0%      0%  │                      ●
2036-01    180,000  180,000  180,000    0%      0%  │                      ●
2037-01    180,000  180,000  180,000    0%      0%  │                      ●
2038-01    180,000  180,000  180,000    0%      0%  │                      ●
2039-01    180,000  180,000  180,000    0%      0%  │                      ●
2040-01    180,000  180,000  180,000    0%      0%  │                      ●
2041-01    180,000  180,000  180,000    0%      0%  │                      ●

CASH RESERVE, on your planned terms
No reserve is needed in 95% of futures.

Enough in 50% of futures  0
Enough in 90% of futures  0
Enough in 95% of futures  0
Enough in 99% of futures  0

RENEWAL TERMS
No better terms were found within the tenants' ranges, min_term to max_term.
