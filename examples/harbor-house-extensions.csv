suite,tenant,area,rent,market_rent,free_until,expires,breaks,break_odds,renewal_odds,refit,renewal_refit,empty_months,empty_cost,free_months,min_term,max_term,max_extension,extension_cost
100,Quayside Coffee,1800,6300,6300,,2031-08,,,85,45000,9000,5,1200,2,36,120,36,525
110,Pier Dental,3200,10400,10700,,2028-04,,,90,110000,16000,7,2100,3,60,120,36,866
120,,4500,,14200,,,,,65,160000,22000,8,3000,4,,,,
200,Marlow & Finch LLP,22000,73300,71500,,2029-06,,,60,990000,180000,12,14700,6,48,120,36,6108
300,Northwind Insurance,24000,76000,78000,,2029-09,,,55,1080000,190000,12,16000,6,36,96,36,6333
400,Tern Software,18000,61500,60000,,2029-12,2028-06,20,50,810000,140000,10,12000,5,36,84,36,5125
500,Gull Logistics,9000,29200,30000,,2032-03,2030-03,25,70,360000,54000,9,6000,4,36,84,36,2433
510,Beacon Recruiting,5500,18300,18300,2027-04,2032-01,,,60,200000,27000,7,3700,3,24,60,36,1525
520,Alder Architects,4000,13000,13300,,2027-10,,,75,140000,20000,7,2700,3,36,72,36,1083
600,Harbor Trust,12000,42000,42000,,2034-09,2029-09 2031-09,10,80,540000,84000,10,8000,5,60,120,36,3500
610,Sable Media,6000,20500,21000,,2030-02,,,55,220000,30000,8,4000,4,24,72,36,1708
700,Lantern Capital,10000,37500,37500,,2033-05,,,75,480000,70000,9,6700,5,48,108,36,3125
