month,market,occupied,rent_free,vacant,rent,refits,costs,cash,running_cash,events
2027-01,0,1900,0,0,5700.00,0.00,1000.00,4700.00,4700.00,
2027-02,7,1900,0,0,5700.00,0.00,1000.00,4700.00,9400.00,
2027-03,20,1900,0,0,5700.00,0.00,1000.00,4700.00,14100.00,suite 200 leaves at a break
2027-04,37,1300,0,600,3900.00,29500.00,1400.00,-27000.00,-12900.00,suite 100 renews; suite 200 is let; suite 300 leaves at expiry
2027-05,19,1000,600,900,1313.25,40500.00,1600.00,-40786.75,-53686.75,suite 300 is let
2027-06,36,1900,900,0,3283.12,0.00,1000.00,2283.12,-51403.63,
2027-07,24,1900,900,0,3283.12,0.00,1000.00,2283.12,-49120.51,
2027-08,5,1900,0,0,6111.70,0.00,1000.00,5111.70,-44008.81,
2027-09,-15,1900,0,0,6111.70,0.00,1000.00,5111.70,-38897.11,
2027-10,-38,1900,0,0,6111.70,0.00,1000.00,5111.70,-33785.41,
2027-11,-26,1900,0,0,6111.70,0.00,1000.00,5111.70,-28673.71,
2027-12,-28,1900,0,0,6111.70,0.00,1000.00,5111.70,-23562.01,
