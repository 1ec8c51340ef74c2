month,market,occupied,rent_free,vacant,rent,refits,costs,cash,running_cash,events
2027-01,0,1900,400,0,4500.00,3252.00,1000.00,248.00,248.00,suite 100 extends to 2027-07; suite 200 extends to 2027-04; suite 300 extends to 2028-09; suite 300 leaves at a break
2027-02,0,1000,0,900,3000.00,40500.00,1000.00,-38500.00,-38252.00,suite 300 is let
2027-03,0,1900,0,0,5700.00,0.00,1000.00,4700.00,-33552.00,
2027-04,0,1900,0,0,5700.00,2500.00,1000.00,2200.00,-31352.00,suite 200 renews
2027-05,0,1900,0,0,5900.00,0.00,1000.00,4900.00,-26452.00,
2027-06,0,1900,0,0,5900.00,0.00,1000.00,4900.00,-21552.00,
2027-07,0,1900,0,0,5900.00,0.00,1000.00,4900.00,-16652.00,suite 100 leaves at expiry
2027-08,0,1500,0,400,4700.00,18000.00,1000.00,-14300.00,-30952.00,suite 100 is let
2027-09,0,1900,0,0,5900.00,0.00,1000.00,4900.00,-26052.00,
2027-10,0,1900,0,0,5900.00,2500.00,1000.00,2400.00,-23652.00,suite 200 renews
2027-11,0,1900,0,0,5900.00,0.00,1000.00,4900.00,-18752.00,
2027-12,0,1900,0,0,5900.00,0.00,1000.00,4900.00,-13852.00,
