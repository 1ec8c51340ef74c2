suite,tenant,area,rent,expires,renewal_odds,refit,term,min_term,max_term,planned_term,max_extension,extension_cost
1,Alder,9000,30000,2029-01,80,360000,60,60,60,60,,
2,Birch,9000,30000,2031-07,80,360000,60,36,42,42,,
3,Cedar,9000,30000,2029-01,80,360000,120,,,,12,100
