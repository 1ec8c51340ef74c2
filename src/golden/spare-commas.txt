month,market,occupied,rent_free,vacant,rent,refits,costs,cash,running_cash,events
2027-01,0,400,0,0,900.50,0.00,260.00,640.50,640.50,
2027-02,0,400,0,0,900.50,0.00,260.00,640.50,1281.00,
2027-03,0,400,0,0,900.50,0.00,260.00,640.50,1921.50,
2027-04,0,400,0,0,900.50,0.00,260.00,640.50,2562.00,
2027-05,0,400,0,0,900.50,0.00,260.00,640.50,3202.50,
2027-06,0,400,0,0,900.50,0.00,260.00,640.50,3843.00,suite 1 leaves at expiry
2027-07,0,0,0,400,0.00,45000.00,272.25,-45272.25,-41429.25,suite 1 is let
2027-08,0,400,0,0,900.50,0.00,260.00,640.50,-40788.75,
2027-09,0,400,0,0,900.50,0.00,260.00,640.50,-40148.25,
2027-10,0,400,0,0,900.50,0.00,260.00,640.50,-39507.75,
2027-11,0,400,0,0,900.50,0.00,260.00,640.50,-38867.25,
2027-12,0,400,0,0,900.50,0.00,260.00,640.50,-38226.75,
