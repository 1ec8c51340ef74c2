suite,tenant,area,rent,market_rent,free_until,expires,breaks,break_odds,renewal_odds,refit,renewal_refit,empty_months,planned_term,max_extension,extension_cost,planned_extension
100,Alder,400,1200,,2027-01,2027-03,,,0,18000,,1,,6,100.50,4
200,Birch,600,1800,2000,,2027-01,,,100,27000,2500,,6,3,150,3
300,Cedar,900,2700,,,2027-09,2027-01,100,50,40500,,1,,12,200,12
