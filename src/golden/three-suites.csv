suite,tenant,area,rent,expires,renewal_odds,refit,min_term,max_term
100,Alder,9000,30000,2029-06,60,360000,48,72
200,Birch,7200,24000,2029-09,55,288000,36,72
300,Cedar,5400,18000,2029-12,50,216000,60,84
