suite,tenant,area,rent,market_rent,expires,renewal_odds,refit,empty_months,term,max_extension,extension_cost,planned_extension
100,Alder,4000,12000,,2028-03,50,180000,,,18,1000,
200,Birch,4000,12000,,2028-01,50,180000,,,18,1500,
300,Cedar,1000,3000,,2031-03,80,45000,,,12,250,12
400,,7000,,21000,,50,315000,1,35,,,
