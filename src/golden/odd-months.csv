suite,tenant,area,rent,expires,renewal_odds,refit,term,min_term,max_term,planned_term,max_extension,extension_cost
1,Alder,9000,30000,2029-01,80,360000,60,60,60,60,,
2,Birch,9000,30000,2031-07,80,360000,60,36,42,42,,
4,Dogwood,400,1200,2035-06,80,18000,60,50,58,55,,
5,Elm,400,1200,2037-06,80,18000,60,,,66,,
6,Fir,400,1200,2039-06,80,18000,60,,,,,
