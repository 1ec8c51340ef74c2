suite,tenant,area,rent,expires,renewal_odds,refit,min_term,max_term
100,Alder,4000,12000,2029-09,85,180000,24,120
200,Birch,8000,24000,2031-02,75,360000,36,120
300,Cedar,3000,9000,2030-02,55,135000,24,120
400,Dogwood,40,120,2029-09,70,1800,24,120
