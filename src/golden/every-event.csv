suite,tenant,area,rent,expires,breaks,break_odds,renewal_odds,refit,renewal_refit,empty_months,empty_cost,free_months
100,Alder,400,1200.00,2027-04,,,100,18000.00,2500.00,,,
200,Birch,600,1800.00,2029-07,2027-03,100,50,27000.00,,1,400.00,2
300,Cedar,900,2700.00,2027-04,,,0,40500.00,,1,600.00,3
