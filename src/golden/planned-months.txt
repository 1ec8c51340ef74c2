month,market,occupied,rent_free,vacant,rent,refits,costs,cash,running_cash,events
2027-01,0,9000,0,0,30000.00,0.00,0.00,30000.00,30000.00,
2027-02,0,9000,0,0,30000.00,5000.00,0.00,25000.00,55000.00,suite 100 renews
2027-03,0,9000,0,0,30000.00,0.00,0.00,30000.00,85000.00,
2027-04,0,9000,0,0,30000.00,0.00,0.00,30000.00,115000.00,
2027-05,0,9000,0,0,30000.00,0.00,0.00,30000.00,145000.00,
2027-06,0,9000,0,0,30000.00,0.00,0.00,30000.00,175000.00,
2027-07,0,9000,0,0,30000.00,5000.00,0.00,25000.00,200000.00,suite 100 renews
2027-08,0,9000,0,0,30000.00,0.00,0.00,30000.00,230000.00,
2027-09,0,9000,0,0,30000.00,0.00,0.00,30000.00,260000.00,
2027-10,0,9000,0,0,30000.00,0.00,0.00,30000.00,290000.00,
2027-11,0,9000,0,0,30000.00,0.00,0.00,30000.00,320000.00,
2027-12,0,9000,0,0,30000.00,0.00,0.00,30000.00,350000.00,
