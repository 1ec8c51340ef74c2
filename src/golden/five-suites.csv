suite,tenant,area,rent,market_rent,expires,breaks,break_odds,renewal_odds,refit,min_term,max_term,max_extension,extension_cost
100,Alder,8000,24000,,2029-06,,,60,360000,48,120,24,2000
200,Birch,9000,27000,,2029-09,,,55,405000,36,96,24,2250
300,Cedar,6000,18000,,2029-12,2028-06,20,50,270000,36,84,12,1500
400,Dogwood,1000,3000,,2027-10,,,75,45000,36,72,,
500,,1500,,4500,,,,65,67500,,,,
