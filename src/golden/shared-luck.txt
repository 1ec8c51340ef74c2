month,market,occupied,rent_free,vacant,rent,refits,costs,cash,running_cash,events
2027-01,0,3900,0,500,11700.00,0.00,0.00,11700.00,11700.00,
2027-02,0,3900,0,500,11700.00,0.00,0.00,11700.00,23400.00,
2027-03,0,3900,0,500,11700.00,0.00,0.00,11700.00,35100.00,suite 100 renews; suite 200 leaves at expiry; suite 300 leaves at expiry; suite 500 renews; suite 600 renews
2027-04,0,2400,0,2000,7200.00,67500.00,0.00,-60300.00,-25200.00,suite 200 is let; suite 300 is let; suite 400 renews
2027-05,0,3900,0,500,11700.00,13500.00,0.00,-1800.00,-27000.00,suite 210 is let
2027-06,0,4200,0,200,12600.00,0.00,0.00,12600.00,-14400.00,
2027-07,0,4200,0,200,12600.00,0.00,0.00,12600.00,-1800.00,
2027-08,0,4200,0,200,12600.00,0.00,0.00,12600.00,10800.00,
2027-09,0,4200,0,200,12600.00,0.00,0.00,12600.00,23400.00,
2027-10,0,4200,0,200,12600.00,0.00,0.00,12600.00,36000.00,
2027-11,0,4200,0,200,12600.00,9000.00,0.00,3600.00,39600.00,suite 610 is let
2027-12,0,4400,0,0,13200.00,0.00,0.00,13200.00,52800.00,
