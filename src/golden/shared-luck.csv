suite,tenant,area,rent,market_rent,expires,breaks,break_odds,renewal_odds,refit,empty_months
100,Birch,400,1200,,2027-03,2026-06,,50,18000,3
200,Acme,600,1800,,2027-03,,,50,27000,3
210,,300,,900,,,,50,13500,3
300,Acme,900,2700,,2027-03,,,50,40500,3
400,Acme,500,1500,,2027-04,,,50,22500,3
500,ACME,700,2100,,2027-03,,,50,31500,3
600,Acme,800,2400,,2027-03,,,100,36000,3
610,,200,,600,,,,50,9000,3
