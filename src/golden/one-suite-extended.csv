suite,tenant,area,rent,expires,breaks,break_odds,renewal_odds,refit,min_term,max_term,max_extension,extension_cost
100,Acme,6000,18000,2029-06,2028-06,20,60,270000,48,72,0,
200,Birch,7200,24000,2029-09,,,55,288000,36,72,12,2000
300,Acme,6000,18000,2029-06,2028-06,20,60,270000,48,72,12,1500
