suite,tenant,area,rent,expires,breaks,break_odds,renewal_odds,refit,term
300,Alder,4000,12000,2029-05,2026-12 2027-01 2024-03 2026-12,20,80,180000,66
100,Birch,4000,12000,2030-05,2028-05,20,90,180000,
200,Cedar,8000,24000,2028-07,2023-07,,70,360000,
