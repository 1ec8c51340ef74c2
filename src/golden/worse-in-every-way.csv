suite,tenant,area,rent,expires,renewal_odds,refit,min_term,max_term
100,Alder,11000,33000,2028-08,75,495000,24,84
200,Birch,5000,15000,2030-09,50,225000,24,60
300,Cedar,7000,21000,2029-10,65,315000,36,120
