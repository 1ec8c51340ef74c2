suite,tenant,area,rent,expires,renewal_odds,refit,min_term,max_term
100,Alder,4000,12000,2027-05,80,180000,36,84
200,Birch,4000,12000,2027-05,90,180000,36,60
300,Cedar,8000,24000,2028-07,70,360000,24,84
