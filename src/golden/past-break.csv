suite,tenant,area,rent,expires,breaks,break_odds,renewal_odds,refit
1,A,9000,30000,2042-06,2018-06,50,80,360000
