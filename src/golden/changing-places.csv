suite,tenant,area,rent,market_rent,expires,renewal_odds,refit,term,min_term,max_term,planned_term
1,Alder,4000,100.00,12000.00,2029-01,90,160000.00,240,49,72,59
2,Birch,4000,100.00,12000.00,2029-11,90,160000.00,240,48,71,61
