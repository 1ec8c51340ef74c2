suite,tenant,area,rent,market_rent,expires,breaks,break_odds,renewal_odds,refit,empty_months,empty_cost,free_months,term
1,Alder,6000,18000.00,,2028-09,,,60,240000.00,,,4,60
2,Birch,300,1500.00,,2027-07,,,90,2000.00,2,,,1
3,Cedar,500,2200.00,,2027-12,2027-09,30,70,3000.00,3,,1,3
4,,400,,1800.00,,,,80,2500.00,2,250.00,,2
