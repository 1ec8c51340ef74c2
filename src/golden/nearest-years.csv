suite,tenant,area,rent,market_rent,expires,renewal_odds,refit,term,min_term,max_term,planned_term
100,Alder,9000,30000,,2027-06,60,360000,,36,84,66
200,Birch,7200,24000,,2029-12,70,288000,,36,84,67
300,Cedar,5400,18000,,2028-09,100,216000,,36,84,55
400,,1000,,3000,,70,30000,9,,,
