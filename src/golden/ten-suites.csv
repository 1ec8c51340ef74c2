suite,tenant,area,rent,expires,renewal_odds,refit
1,Acme,10000,30000,2029-01,70,400000
2,Acme,10000,30000,2029-01,70,400000
3,Acme,10000,30000,2029-01,70,400000
4,Acme,10000,30000,2029-01,70,400000
5,Acme,10000,30000,2029-01,70,400000
6,Acme,10000,30000,2029-01,70,400000
7,Acme,10000,30000,2029-01,70,400000
8,Acme,10000,30000,2029-01,70,400000
9,Acme,10000,30000,2029-01,70,400000
10,Acme,10000,30000,2029-01,70,400000
