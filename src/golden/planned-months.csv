suite,tenant,area,rent,expires,renewal_odds,refit,renewal_refit,min_term,max_term,planned_term
100,Alder,9000,30000,2027-02,100,360000,5000,3,24,5
