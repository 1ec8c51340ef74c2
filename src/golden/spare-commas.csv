suite,tenant,,area,rent,expires,renewal_odds,refit,empty_months,empty_cost,notes, ,
1,Alder,,400,900.5,2027-06,0,45000.0000,1,12.25,45.000,, 
