2 suites with a floor area of 16,200, of which 0% is vacant.
500 futures of 10 years from 2027-01, in a normal market.

NET INCOME, after refits and costs, on your planned terms
1 future in 20 is worse than Bad, and 1 in 20 is better than Good. Loss is the chance of a loss.

Year from       Bad  Typical     Good  Loss  Vacant
2027-01     288,000  288,000  288,000    0%      0%                │      ●
2028-01     288,000  288,000  288,000    0%      0%                │      ●
2029-01    -260,143  191,998  318,431   28%     13%         ───────┼───●───
2030-01    -548,011  234,650  375,027   41%     16%  ──────────────┼────●────
2031-01    -206,567  283,307  381,740   14%      4%          ──────┼──────●──
2032-01     186,864  288,699  381,740    4%      2%                │   ───●──
2033-01     198,034  289,211  381,740    2%      1%                │   ───●──
2034-01    -226,084  225,047  349,603   21%      9%          ──────┼────●───
2035-01    -469,718  220,968  358,337   38%     15%    ────────────┼────●───
2036-01    -223,405  277,057  375,132   19%      6%          ──────┼─────●───

CASH RESERVE, on your planned terms
Keep 954,531 to get through 95% of futures. To see one that needs it all, add --ledger 230.

Enough in 50% of futures    399,537
Enough in 90% of futures    858,019
Enough in 95% of futures    954,531
Enough in 99% of futures  1,162,356

RENEWAL TERMS
No better terms were found within the tenants' ranges, min_term to max_term.
