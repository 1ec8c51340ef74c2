suite,tenant,area,rent,expires,renewal_odds,refit,min_term,max_term
100,Alder,9000,30000,2029-06,60,360000,55,65
200,Birch,7200,24000,2029-09,55,288000,50,70
