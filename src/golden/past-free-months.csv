suite,tenant,area,rent,free_until,expires,renewal_odds,refit
1,Acme,5000,15000.00,2018-07,2028-06,60,200000.00
2, Acme ,5000,15000.00,,2028-06,60,200000.00
