3 suites with a floor area of 16,000, of which 0% is vacant.
500 futures of 5 years from 2027-01, in a normal market.
--costs is 0, so staff, loans and other running costs aren't counted.
Suite 300's break in 2024-03 is before the start, and is ignored.
Suite 300's break in 2026-12 is before the start, and is ignored.
Suite 200's break in 2023-07 is before the start, and is ignored.

NET INCOME, after refits and costs, on your planned terms
1 future in 20 is worse than Bad, and 1 in 20 is better than Good. Loss is the chance of a loss.

Year from      Bad  Typical     Good  Loss  Vacant
2027-01    331,196  576,000  576,000    0%      3%   │          ─────────●
2028-01    138,526  497,044  589,823    1%      9%   │   ─────────────●───
2029-01    -19,311  553,226  620,249    5%      9%  ─┼──────────────────●──
2030-01    266,695  567,294  636,587    1%      5%   │        ──────────●───
2031-01    325,377  573,265  642,443    1%      2%   │          ─────────●──

CASH RESERVE, on your planned terms
Keep 348,000 to get through 95% of futures. To see one that needs it all, add --ledger 16.

Enough in 50% of futures  144,000
Enough in 90% of futures  336,605
Enough in 95% of futures  348,000
Enough in 99% of futures  527,634

RENEWAL TERMS
No better terms were found within the tenants' ranges, min_term to max_term.
