suite,tenant,area,rent,market_rent,expires,breaks,break_odds,renewal_odds,refit,renewal_refit,empty_months,empty_cost,free_months,term,min_term,max_term,planned_term,max_extension,extension_cost
S0,T0,9273,27819.00,32455.50,2036-08,,,83,417285.00,64911.00,5,6212.91,5,60,24,84,39,36,2318.00
S1,T1,1886,6204.94,6336.96,2036-10,2034-10,29,65,84870.00,13202.00,5,1263.62,3,84,24,60,58,12,517.00
S2,T2,4031,12899.20,14310.05,2030-02,,,50,181395.00,28217.00,8,2700.77,3,60,24,120,71,36,1074.00
S3,T3,5637,16798.26,19391.28,2028-10,,,62,253665.00,39459.00,11,3776.79,4,36,36,60,51,36,1399.00
S4,T4,1073,3422.87,3616.01,2035-09,2033-09,25,50,48285.00,7511.00,14,718.91,4,36,36,120,110,12,285.00
S5,T5,4223,13766.98,13344.68,2031-06,,,51,190035.00,29561.00,10,2829.41,5,36,36,120,113,12,1147.00
S6,T6,3465,12023.55,11746.35,2030-10,2028-10,21,62,155925.00,24255.00,6,2321.55,3,84,36,84,66,24,1001.00
S7,,2364,,8463.12,,,,59,106380.00,16548.00,10,1583.88,4,120,,,,,
S8,T8,6726,19505.40,23608.26,2027-07,,,55,302670.00,47082.00,7,4506.42,4,84,60,120,95,12,1625.00
S9,T9,7832,22242.88,24749.12,2033-10,,,79,352440.00,54824.00,11,5247.44,3,36,36,84,48,36,1853.00
S10,T10,7315,26260.85,23920.05,2031-11,,,73,329175.00,51205.00,7,4901.05,2,84,24,120,84,36,2188.00
S11,T11,4156,13631.68,13714.80,2028-03,,,67,187020.00,29092.00,9,2784.52,5,84,60,60,60,24,1135.00
S12,T12,6578,22628.32,21115.38,2032-11,,,61,296010.00,46046.00,6,4407.26,5,60,36,60,56,12,1885.00
S13,T13,17849,61043.58,61043.58,2029-12,,,52,803205.00,124943.00,9,11958.83,4,120,36,120,65,36,5086.00
S14,T14,12951,43903.89,40277.61,2029-12,,,50,582795.00,90657.00,12,8677.17,6,60,36,120,55,36,3658.00
S15,T15,8997,30319.89,30679.77,2034-05,,,72,404865.00,62979.00,11,6027.99,4,60,36,84,60,36,2526.00
S16,T16,4695,15634.35,16573.35,2034-10,,,73,211275.00,32865.00,12,3145.65,4,36,24,120,25,36,1302.00
S17,T17,6458,19696.90,21053.08,2027-04,,,69,290610.00,45206.00,14,4326.86,6,60,24,120,32,12,1641.00
S18,T18,3428,10181.16,10763.92,2036-07,,,61,154260.00,23996.00,5,2296.76,5,60,24,84,72,36,848.00
S19,,4191,,13662.66,,,,79,188595.00,29337.00,10,2807.97,5,120,,,,,
S20,T20,881,2590.14,2845.63,2036-03,2034-03,11,50,39645.00,6167.00,10,590.27,5,60,60,120,62,24,215.00
S21,T21,4965,14696.40,15788.70,2030-10,,,84,223425.00,34755.00,13,3326.55,4,120,36,84,37,24,1224.00
S22,T22,6300,18711.00,19467.00,2029-02,,,60,283500.00,44100.00,14,4221.00,5,120,60,60,60,36,1559.00
S23,T23,600,1788.00,1800.00,2032-10,,,74,27000.00,4200.00,6,402.00,4,120,36,120,85,36,149.00
