suite,tenant,area,rent,market_rent,expires,breaks,break_odds,renewal_odds,refit,renewal_refit,empty_months,empty_cost,free_months,term,min_term,max_term
1,Tenant 1,14300,50194.97,57069.44,2035-08,2031-10,25,74,1287000,114400,6,9533,5,44,60,114
2,Tenant 2,3500,15370.83,12364.31,2033-07,,,64,269500,21000,10,2333,2,36,48,87
3,Tenant 3,2800,13659.24,10534.74,2032-11,,,63,187600,14000,13,1866,3,37,25,101
4,Tenant 4,45400,157162.68,156065.32,2029-07,2028-03,19,51,2996400,590200,6,30266,3,80,55,95
5,Tenant 5,30900,150572.03,118786.21,2030-08,,,62,1823100,278100,14,20600,5,100,31,107
6,Tenant 6,52300,207131.74,234694.23,2036-03,,,75,3451800,784500,7,34866,4,40,49,97
7,Tenant 7,56700,227755.56,258375.39,2031-10,2029-10,22,73,4025700,283500,12,37800,2,120,47,65
8,Tenant 8,32100,128543.72,159349.32,2028-11,,,62,2375400,417300,8,21400,5,57,49,101
9,Tenant 9,53200,197188.37,256397.93,2036-02,,,85,4149600,266000,11,35466,6,109,46,120
10,,13800,,42949.00,,,,85,717600,179400,11,9200,5,62,,
11,Tenant 11,37100,151376.13,169654.17,2027-02,,,71,2559900,519400,5,24733,3,104,50,82
12,Tenant 12,18700,85961.62,85911.45,2029-01,,,66,785400,280500,6,12466,2,47,59,97
13,Tenant 13,2300,8047.97,7403.65,2035-02,2033-08,15,72,133400,13800,7,1533,3,71,52,60
14,Tenant 14,26700,94673.63,118098.90,2028-11,,,79,2242800,267000,12,17800,5,120,57,120
15,Tenant 15,12200,46870.42,41188.16,2031-03,,,56,683200,158600,8,8133,6,79,25,79
16,Tenant 16,44800,147522.97,198807.66,2027-04,2027-01,24,82,3718400,492800,13,29866,3,86,25,74
17,Tenant 17,53400,163478.79,232279.60,2032-09,,,70,4378800,801000,11,35600,2,119,52,74
18,Tenant 18,31100,112357.25,146699.60,2036-06,,,69,1834900,217700,11,20733,6,42,32,73
19,Tenant 19,26400,110382.83,90688.77,2033-01,2031-11,15,82,1108800,290400,8,17600,4,40,32,60
20,,10700,,42636.31,,,,74,620600,139100,12,7133,2,91,,
21,Tenant 21,33900,112342.25,159840.99,2030-02,,,58,2067900,372900,8,22600,4,38,49,117
22,Tenant 22,10400,50220.45,48624.01,2032-12,2032-09,25,84,572000,62400,5,6933,2,80,48,119
23,Tenant 23,14200,48648.30,64158.90,2036-10,,,82,795200,142000,10,9466,4,104,34,70
24,Tenant 24,12200,55620.77,54048.65,2036-05,,,81,585600,170800,13,8133,2,113,42,75
25,Tenant 25,33400,158060.05,152846.18,2027-11,2027-03,20,57,2638600,467600,11,22266,2,84,26,86
26,Tenant 26,59000,289365.05,220057.23,2033-02,,,68,4484000,767000,6,39333,5,46,59,74
27,Tenant 27,28900,87415.66,125449.79,2027-07,,,55,1907400,173400,5,19266,3,73,30,110
28,Tenant 28,25100,83702.65,87419.30,2028-04,2027-12,13,77,1606400,326300,9,16733,6,93,50,70
29,Tenant 29,26500,114058.66,81599.87,2028-02,,,50,2385000,238500,14,17666,4,62,54,80
30,,46600,,169376.98,,,,79,2190200,419400,8,31066,6,44,,
31,Tenant 31,56100,188857.59,191619.30,2030-11,2028-01,17,73,2524500,504900,6,37400,5,69,54,102
32,Tenant 32,9800,37053.38,35412.97,2030-09,,,70,499800,98000,14,6533,4,65,60,101
33,Tenant 33,25700,106859.85,107732.47,2032-11,,,65,1387800,128500,8,17133,5,114,45,66
34,Tenant 34,8000,35666.71,24344.23,2036-05,2027-02,19,72,568000,96000,7,5333,2,45,41,95
35,Tenant 35,51900,174339.00,171224.63,2032-07,,,59,3114000,467100,6,34600,6,58,44,64
36,Tenant 36,30600,125184.17,136024.87,2029-04,,,70,2417400,459000,13,20400,3,54,32,117
37,Tenant 37,18800,58225.81,88814.92,2032-10,2029-08,18,54,1560400,225600,11,12533,6,56,43,87
38,Tenant 38,26200,102353.43,99335.23,2036-02,,,71,1310000,235800,12,17466,2,104,58,88
39,Tenant 39,43200,179718.10,180882.40,2027-09,,,58,2419200,388800,11,28800,6,81,60,61
40,,41600,,139574.50,,,,78,3452800,624000,8,27733,3,65,,
41,Tenant 41,32600,144277.57,119769.24,2032-03,,,67,2640600,260800,5,21733,2,64,55,103
42,Tenant 42,52900,191688.65,231972.53,2032-07,,,85,3332700,370300,12,35266,6,62,47,70
43,Tenant 43,9300,38524.93,31178.73,2033-07,2029-09,23,63,706800,46500,12,6200,5,101,31,117
44,Tenant 44,36200,148001.74,180588.12,2036-02,,,83,1629000,325800,6,24133,4,57,48,92
45,Tenant 45,9100,39796.65,28792.55,2033-08,,,65,582400,100100,11,6066,3,120,32,109
46,Tenant 46,33900,166748.95,109780.86,2033-09,2033-05,27,76,1593300,508500,9,22600,4,98,52,68
47,Tenant 47,26000,127909.81,105474.88,2033-01,,,51,1066000,390000,14,17333,3,36,48,107
48,Tenant 48,27200,111103.27,96463.48,2030-02,,,66,2257600,326400,7,18133,6,54,37,71
49,Tenant 49,37100,168364.80,153634.41,2036-03,2031-02,16,68,1706600,185500,6,24733,6,51,55,86
50,,1900,,7601.41,,,,69,127300,24700,10,1266,6,119,,
51,Tenant 51,33700,124704.34,137448.51,2031-10,,,71,3033000,505500,14,22466,5,93,24,67
52,Tenant 52,12100,36393.79,43018.43,2029-04,2028-08,26,62,834900,169400,13,8066,5,107,48,84
53,Tenant 53,31800,107952.17,128865.73,2033-09,,,74,2448600,349800,11,21200,4,103,34,88
54,Tenant 54,7500,37005.07,26863.29,2029-09,,,51,495000,112500,7,5000,5,117,55,107
55,Tenant 55,28200,85171.22,136074.02,2027-11,2027-07,27,69,1381800,338400,9,18800,5,113,35,109
56,Tenant 56,17900,71968.06,80361.97,2027-07,,,77,787600,179000,6,11933,5,70,53,92
57,Tenant 57,2600,11390.33,9890.00,2034-08,,,67,202800,23400,8,1733,6,56,34,92
58,Tenant 58,21800,68388.96,95884.90,2030-08,2029-10,21,79,1569600,283400,5,14533,3,70,39,116
59,Tenant 59,31000,138870.38,117338.67,2030-11,,,75,1581000,372000,9,20666,6,114,59,77
60,,34300,,104994.66,,,,75,2058000,377300,8,22866,4,67,,
61,Tenant 61,20000,94842.13,83165.86,2034-11,2033-03,14,66,1380000,260000,7,13333,3,57,28,100
62,Tenant 62,14700,51170.51,65213.85,2030-05,,,69,646800,88200,8,9800,5,87,52,83
63,Tenant 63,33500,103513.70,154735.01,2028-02,,,51,2948000,268000,5,22333,5,59,55,119
64,Tenant 64,54700,177016.54,239874.48,2034-02,2028-01,17,75,2953800,656400,12,36466,5,71,52,81
65,Tenant 65,17800,69867.70,74045.61,2035-10,,,63,1210400,160200,10,11866,5,72,38,75
66,Tenant 66,11900,54679.14,56110.59,2027-07,,,70,761600,166600,9,7933,3,37,37,65
67,Tenant 67,41500,137138.67,200335.43,2035-11,2027-02,22,59,3403000,539500,5,27666,6,118,34,116
68,Tenant 68,39400,169589.72,142108.04,2027-12,,,50,1654800,512200,5,26266,6,95,40,68
69,Tenant 69,13800,53337.27,46647.06,2030-01,,,81,1104000,96600,9,9200,3,51,26,119
70,,46400,,198740.79,,,,53,3572800,649600,7,30933,4,70,,
71,Tenant 71,44400,213568.17,181767.01,2032-08,,,84,2308800,577200,11,29600,2,43,59,100
72,Tenant 72,27900,92126.34,134960.52,2028-12,,,77,1171800,139500,6,18600,6,48,28,76
73,Tenant 73,48600,149699.46,197458.40,2028-02,2027-08,14,75,4276800,583200,5,32400,6,76,56,83
74,Tenant 74,28200,89438.29,86528.50,2035-08,,,74,1212600,253800,10,18800,3,77,29,76
75,Tenant 75,27200,86716.78,127371.42,2028-04,,,82,2040000,217600,10,18133,4,74,48,111
76,Tenant 76,52700,169134.11,226881.40,2033-04,2031-10,26,85,4532200,737800,13,35133,6,97,49,117
77,Tenant 77,3600,13466.53,14551.76,2028-10,,,56,237600,36000,7,2400,6,61,42,107
78,Tenant 78,7200,29285.02,27613.27,2035-10,,,70,446400,64800,10,4800,6,119,26,79
79,Tenant 79,51900,188616.10,231142.43,2028-05,2027-11,28,54,3529200,467100,12,34600,5,55,24,93
80,,37800,,173983.40,,,,58,1625400,491400,12,25200,6,46,,
81,Tenant 81,26300,97918.99,128465.69,2033-03,,,73,1709500,236700,12,17533,6,79,39,104
82,Tenant 82,35400,116703.53,154856.75,2028-11,2028-07,14,57,1805400,389400,14,23600,2,39,58,92
83,Tenant 83,10700,36472.98,33528.95,2029-12,,,83,866700,64200,6,7133,3,49,58,103
84,Tenant 84,18300,76507.14,87840.48,2031-09,,,81,1555500,164700,8,12200,3,38,56,115
85,Tenant 85,51100,208945.48,249851.94,2031-11,2031-04,25,54,2861600,562100,8,34066,2,82,39,87
86,Tenant 86,55000,173405.42,232742.91,2036-06,,,82,4950000,770000,14,36666,5,98,48,92
87,Tenant 87,4700,15883.75,16913.93,2031-12,,,50,347800,28200,9,3133,6,36,46,114
88,Tenant 88,32900,117288.95,125772.53,2033-03,2032-07,23,69,2237200,296100,7,21933,6,106,58,101
89,Tenant 89,46000,161252.43,138883.74,2035-04,,,77,4002000,690000,14,30666,2,56,32,95
90,,38300,,166197.20,,,,55,1723500,191500,11,25533,4,120,,
91,Tenant 91,48100,205467.49,226286.95,2035-06,2035-03,20,74,3318900,288600,12,32066,4,83,41,110
92,Tenant 92,15400,71272.82,57527.19,2027-04,,,58,1185800,138600,11,10266,4,58,50,69
93,Tenant 93,53200,205724.69,242272.55,2031-07,,,81,2819600,638400,11,35466,5,71,42,107
94,Tenant 94,9900,34238.72,30217.49,2029-04,2027-09,14,80,881100,59400,11,6600,3,55,28,68
95,Tenant 95,900,3689.27,3662.08,2033-08,,,72,38700,13500,6,600,6,42,29,87
96,Tenant 96,43500,146076.63,200545.49,2034-05,,,53,3915000,348000,6,29000,5,71,31,76
97,Tenant 97,13200,52746.18,49977.38,2034-05,2033-06,25,56,646800,145200,14,8800,3,101,52,78
98,Tenant 98,17700,63316.18,70533.67,2031-07,,,84,938100,247800,10,11800,5,104,57,76
99,Tenant 99,11100,41000.70,52950.55,2034-11,,,67,477300,144300,12,7400,4,120,24,108
100,,10900,,41673.82,,,,62,719400,141700,14,7266,2,70,,
101,Tenant 101,55100,196133.00,241935.60,2031-06,,,67,3912100,440800,12,36733,4,70,56,69
102,Tenant 102,48700,220018.49,218098.75,2028-12,,,78,3603800,340900,5,32466,6,113,39,81
103,Tenant 103,33900,153323.48,168745.26,2028-07,2027-07,20,81,2373000,339000,6,22600,3,118,57,104
104,Tenant 104,14900,60757.00,65647.09,2028-01,,,61,1236700,89400,8,9933,6,117,40,74
105,Tenant 105,21000,80735.11,63177.94,2034-02,,,51,1239000,294000,8,14000,2,75,56,96
106,Tenant 106,23500,83146.49,104281.97,2033-10,2031-01,10,57,1433500,235000,7,15666,2,79,41,103
107,Tenant 107,26200,96782.89,83411.37,2033-03,,,56,1545800,262000,8,17466,4,41,33,103
108,Tenant 108,54800,179638.21,208166.26,2027-05,,,65,2520800,822000,10,36533,4,46,27,83
109,Tenant 109,1400,5186.62,6449.98,2030-07,2030-06,14,67,91000,8400,14,933,6,50,56,116
110,,54600,,196679.60,,,,64,4368000,491400,13,36400,3,104,,
111,Tenant 111,6100,20923.28,23602.27,2028-12,,,84,250100,54900,13,4066,4,66,56,67
112,Tenant 112,54800,242092.46,246042.77,2028-06,2027-03,30,84,3452400,712400,13,36533,6,87,40,90
113,Tenant 113,60000,261889.48,198692.73,2030-05,,,59,4980000,480000,12,40000,4,93,25,99
114,Tenant 114,37900,176851.27,144447.52,2028-09,,,59,2160300,341100,14,25266,2,84,42,70
115,Tenant 115,55600,181542.61,249865.13,2035-10,2028-01,24,51,4948400,611600,14,37066,5,118,24,118
116,Tenant 116,28800,113010.49,92113.15,2031-05,,,52,2332800,144000,5,19200,2,113,47,86
117,Tenant 117,14800,60710.46,67574.62,2035-03,,,72,1036000,118400,14,9866,3,81,57,92
118,Tenant 118,11400,36853.99,35125.19,2030-11,2030-10,20,77,980400,114000,9,7600,2,56,59,120
119,Tenant 119,45100,203302.41,166079.49,2030-11,,,65,3608000,631400,13,30066,3,73,50,84
120,,6300,,26998.58,,,,81,384300,37800,14,4200,2,101,,
121,Tenant 121,49700,188586.11,171743.76,2033-10,2029-08,20,71,4075400,397600,12,33133,5,58,37,84
122,Tenant 122,38400,170745.59,130081.39,2035-04,,,78,2496000,499200,6,25600,6,120,55,101
123,Tenant 123,50500,152706.17,193376.32,2028-06,,,51,4090500,303000,7,33666,5,55,41,113
124,Tenant 124,39200,189567.94,129696.23,2035-10,2032-08,13,66,1607200,470400,11,26133,3,72,56,111
125,Tenant 125,55600,276015.96,267685.80,2032-11,,,61,3391600,834000,8,37066,2,67,49,60
126,Tenant 126,55500,231474.16,223456.13,2028-12,,,77,3052500,277500,13,37000,3,84,59,70
127,Tenant 127,52200,237977.40,169033.35,2029-09,2027-04,22,55,3915000,313200,12,34800,2,86,58,64
128,Tenant 128,53600,263203.66,194247.23,2027-03,,,67,4609600,589600,7,35733,6,38,39,109
129,Tenant 129,14200,64485.02,60676.66,2035-11,,,82,937200,184600,7,9466,5,76,59,105
130,,40400,,133440.10,,,,61,3595600,565600,6,26933,4,71,,
131,Tenant 131,35000,129454.76,124539.36,2029-10,,,79,1400000,245000,7,23333,4,68,33,76
132,Tenant 132,23700,96580.19,80504.69,2035-08,,,77,2014500,189600,14,15800,3,110,36,64
133,Tenant 133,57300,181362.49,279021.78,2034-09,2028-08,11,51,4985100,630300,11,38200,5,61,53,85
134,Tenant 134,14600,45965.69,50843.57,2032-10,,,74,700800,131400,8,9733,5,105,32,103
135,Tenant 135,37100,137100.85,151023.96,2030-04,,,55,2671200,333900,8,24733,5,54,35,74
136,Tenant 136,2800,11718.53,11845.04,2035-09,2035-01,24,66,221200,14000,5,1866,4,115,42,111
137,Tenant 137,16900,54503.10,65412.89,2033-10,,,65,1470300,135200,13,11266,6,49,32,119
138,Tenant 138,41200,191108.85,155226.81,2036-09,,,83,1977600,576800,9,27466,2,63,31,118
139,Tenant 139,12900,55806.71,52760.91,2033-02,2029-06,18,52,1032000,90300,13,8600,6,84,36,108
140,,24400,,86472.61,,,,56,2000800,170800,7,16266,6,120,,
141,Tenant 141,2200,7543.09,10220.74,2027-07,,,84,134200,17600,6,1466,2,98,53,108
142,Tenant 142,4900,24077.35,20534.11,2031-10,2028-01,26,74,357700,49000,8,3266,3,60,51,113
143,Tenant 143,37400,146492.77,174587.39,2036-09,,,61,1832600,336600,12,24933,2,42,28,81
144,Tenant 144,51900,196835.90,258781.02,2035-12,,,82,3944400,778500,9,34600,5,108,28,115
145,Tenant 145,28000,137068.46,132818.90,2027-08,2027-01,23,69,2156000,280000,7,18666,6,106,46,90
146,Tenant 146,57500,263019.83,261702.72,2036-04,,,76,3737500,747500,5,38333,6,113,41,64
147,Tenant 147,12200,39062.51,44701.90,2032-09,,,73,1073600,158600,5,8133,4,37,26,96
148,Tenant 148,8100,38023.70,31528.59,2033-11,2032-05,27,50,405000,81000,10,5400,3,46,55,117
149,Tenant 149,15500,56333.23,62267.86,2028-03,,,73,945500,139500,14,10333,4,87,33,97
150,,4400,,15536.51,,,,75,330000,39600,14,2933,6,67,,
151,Tenant 151,9100,34831.12,29598.22,2028-11,2028-06,30,66,500500,72800,6,6066,4,70,28,105
152,Tenant 152,49700,227367.52,229692.94,2032-07,,,63,3677800,298200,13,33133,4,74,27,107
153,Tenant 153,35300,108388.77,163377.66,2032-08,,,52,1447300,353000,11,23533,3,53,42,115
154,Tenant 154,57600,245310.33,233379.56,2033-05,2028-12,16,64,2707200,806400,7,38400,6,120,26,105
155,Tenant 155,52400,177772.41,162994.78,2029-12,,,79,3196400,733600,10,34933,3,94,31,106
156,Tenant 156,1500,5259.94,6155.87,2027-06,,,50,81000,9000,13,1000,3,57,24,91
157,Tenant 157,4100,14667.87,16321.97,2029-04,2027-12,20,75,332100,24600,8,2733,6,92,57,72
158,Tenant 158,19100,93797.02,79504.16,2033-09,,,80,1203300,95500,12,12733,2,74,36,103
159,Tenant 159,11300,52597.32,47057.65,2033-09,,,71,497200,169500,11,7533,3,91,60,102
160,,53200,,218158.94,,,,78,4149600,638400,7,35466,4,113,,
161,Tenant 161,54300,228861.69,191043.73,2035-03,,,69,2172000,760200,5,36200,5,86,43,96
162,Tenant 162,47400,162027.19,187324.74,2032-07,,,71,3981600,711000,7,31600,5,92,46,74
163,Tenant 163,45300,214860.67,218845.47,2028-04,2027-05,27,53,2672700,498300,5,30200,4,81,27,101
164,Tenant 164,35200,120282.85,111354.27,2036-06,,,57,2886400,528000,6,23466,3,42,43,97
165,Tenant 165,30700,93770.49,131644.74,2030-09,,,61,2701600,399100,14,20466,4,65,50,98
166,Tenant 166,31500,155801.78,145573.02,2031-07,2027-05,16,76,1701000,441000,5,21000,6,103,42,84
167,Tenant 167,25200,94719.77,106942.45,2034-09,,,69,2192400,252000,5,16800,4,86,38,75
168,Tenant 168,46000,140869.19,172109.86,2034-04,,,85,2806000,598000,12,30666,4,54,55,70
169,Tenant 169,12000,42626.95,36271.03,2032-12,2030-04,12,81,564000,156000,8,8000,6,120,42,111
170,,27700,,116169.35,,,,82,1994400,193900,7,18466,4,65,,
171,Tenant 171,5500,21152.35,24373.97,2027-02,,,51,242000,27500,5,3666,2,43,28,73
172,Tenant 172,55600,234800.83,228964.03,2035-06,2032-01,16,67,3224800,778400,13,37066,6,38,45,81
173,Tenant 173,26300,125556.25,91449.90,2029-04,,,85,2209200,315600,5,17533,4,86,38,71
174,Tenant 174,34000,114583.25,145529.46,2027-04,,,61,1802000,272000,7,22666,4,108,50,67
175,Tenant 175,10600,33131.76,41195.31,2030-06,2028-03,11,68,657200,53000,14,7066,2,54,27,110
176,Tenant 176,45900,148642.01,156277.36,2029-07,,,57,2065500,367200,9,30600,4,59,36,110
177,Tenant 177,54500,242408.91,246881.00,2029-09,,,70,3379000,545000,12,36333,6,40,51,115
178,Tenant 178,39700,185161.87,157954.08,2031-08,2028-10,15,57,2183500,238200,11,26466,4,67,48,65
179,Tenant 179,55100,210400.10,205453.38,2030-08,,,70,3581500,661200,13,36733,2,83,43,118
180,,38500,,182613.92,,,,59,1925000,462000,7,25666,3,74,,
181,Tenant 181,17000,59004.56,72931.95,2033-08,2028-10,18,80,1003000,102000,11,11333,3,68,29,112
182,Tenant 182,56900,266837.38,248597.92,2031-11,,,54,4722700,398300,12,37933,6,49,46,116
183,Tenant 183,4100,15219.18,20192.21,2029-02,,,82,254200,53300,10,2733,4,119,26,106
184,Tenant 184,12900,63908.13,61539.50,2031-02,2030-10,16,53,709500,116100,10,8600,6,40,35,120
185,Tenant 185,41800,144774.55,149688.68,2035-04,,,50,2173600,250800,7,27866,3,42,39,83
186,Tenant 186,38300,127337.65,120675.39,2029-12,,,82,2757600,497900,14,25533,6,54,56,116
187,Tenant 187,44800,150786.12,211829.42,2032-07,2029-02,23,54,2553600,358400,8,29866,3,96,52,97
188,Tenant 188,14200,52905.84,43999.78,2028-10,,,73,639000,198800,8,9466,3,98,37,61
189,Tenant 189,9500,39930.69,31635.05,2034-01,,,51,503500,95000,12,6333,6,61,52,101
190,,4300,,14065.43,,,,70,352600,60200,9,2866,6,99,,
191,Tenant 191,33100,126809.10,104032.69,2032-03,,,54,2714200,496500,10,22066,2,79,60,65
192,Tenant 192,19000,88699.46,66591.18,2030-06,,,69,1349000,209000,5,12666,4,69,44,74
193,Tenant 193,17200,66413.35,72686.18,2028-04,2027-05,21,81,1307200,154800,14,11466,4,91,42,63
194,Tenant 194,18200,69051.03,73613.07,2030-11,,,62,1183000,218400,7,12133,5,48,44,69
195,Tenant 195,25400,80212.76,79782.48,2033-11,,,83,1828800,304800,14,16933,5,67,26,106
196,Tenant 196,34100,150601.34,129421.27,2028-11,2028-01,27,85,2966700,409200,7,22733,6,108,57,110
197,Tenant 197,38800,180156.81,150371.43,2034-10,,,84,2289200,232800,12,25866,4,83,27,113
198,Tenant 198,20500,100621.65,84760.89,2031-10,,,61,1558000,246000,12,13666,2,41,34,68
199,Tenant 199,59500,185567.85,256377.19,2036-06,2032-06,16,75,4105500,357000,10,39666,4,114,38,116
200,,14700,,65901.10,,,,83,867300,117600,13,9800,5,59,,
201,Tenant 201,48500,161968.48,205213.54,2032-12,,,69,3734500,388000,9,32333,3,75,53,92
202,Tenant 202,1200,5311.72,4830.72,2031-08,2027-12,29,78,81600,15600,12,800,4,84,45,67
203,Tenant 203,21700,69322.74,81920.13,2034-10,,,78,1410500,151900,12,14466,5,49,27,65
204,Tenant 204,54000,210596.37,204091.46,2029-02,,,72,4806000,378000,14,36000,4,111,26,97
205,Tenant 205,19000,94065.51,77903.24,2027-09,2027-08,20,78,1159000,114000,11,12666,2,44,25,95
206,Tenant 206,48500,177633.76,154814.81,2031-06,,,75,3589000,533500,14,32333,5,95,41,119
207,Tenant 207,52300,258492.57,220812.27,2028-08,,,64,4707000,418400,12,34866,3,80,33,80
208,Tenant 208,11100,36667.82,41614.60,2027-08,2027-03,18,75,444000,122100,12,7400,5,94,30,87
209,Tenant 209,31400,113865.57,141488.06,2033-04,,,61,1444400,376800,7,20933,5,85,43,101
210,,16300,,59212.94,,,,81,1352900,211900,10,10866,6,51,,
211,Tenant 211,33300,121430.59,145921.49,2035-08,2032-09,16,60,1831500,432900,8,22200,6,95,59,97
212,Tenant 212,25700,116149.96,93973.66,2030-07,,,51,1593400,257000,10,17133,6,115,27,109
213,Tenant 213,42400,204121.27,153788.04,2036-09,,,74,3476800,296800,5,28266,5,72,37,110
214,Tenant 214,36400,132514.32,124033.91,2027-10,2027-05,13,77,1456000,364000,6,24266,5,114,38,74
215,Tenant 215,16200,73012.35,53273.72,2035-07,,,77,972000,210600,13,10800,4,58,31,94
216,Tenant 216,21900,72730.81,108108.29,2028-11,,,57,1489200,306600,13,14600,3,104,36,70
217,Tenant 217,44700,205060.77,196882.41,2030-08,2028-09,29,58,1832700,447000,7,29800,3,113,32,114
218,Tenant 218,24600,119192.52,78216.17,2032-04,,,84,1722000,344400,7,16400,3,40,55,97
219,Tenant 219,37500,186238.36,141272.47,2036-08,,,51,2737500,450000,8,25000,3,80,32,77
220,,21700,,100674.34,,,,56,1931300,130200,11,14466,4,74,,
221,Tenant 221,11300,49945.94,44813.77,2033-03,,,67,553700,124300,10,7533,4,102,52,105
222,Tenant 222,39800,192860.35,134972.86,2031-01,,,59,2189000,318400,5,26533,3,106,50,87
223,Tenant 223,40900,169142.18,127132.82,2033-08,2032-08,10,52,2740300,368100,11,27266,3,92,53,110
224,Tenant 224,24700,102997.35,76436.68,2031-07,,,79,1185600,321100,10,16466,6,79,47,117
225,Tenant 225,6700,28618.03,21768.90,2036-01,,,59,274700,67000,7,4466,3,67,46,67
226,Tenant 226,30100,119381.51,135462.64,2033-11,2033-04,23,55,2107000,391300,14,20066,6,39,25,90
227,Tenant 227,10500,45006.50,42942.93,2036-02,,,76,577500,136500,11,7000,5,86,32,94
228,Tenant 228,33000,138060.94,156156.93,2027-10,,,73,1518000,198000,10,22000,2,62,52,67
229,Tenant 229,20600,65405.30,82909.62,2034-01,2029-07,12,69,1462600,288400,5,13733,6,111,31,104
230,,44500,,186475.91,,,,67,3515500,534000,12,29666,3,116,,
231,Tenant 231,28100,114311.66,99411.18,2032-03,,,61,2444700,337200,12,18733,4,92,44,109
232,Tenant 232,19200,86774.70,83195.42,2034-02,2031-05,27,75,1344000,288000,8,12800,4,86,44,92
233,Tenant 233,2300,10704.36,8092.20,2032-05,,,69,207000,29900,9,1533,3,50,28,69
234,Tenant 234,11500,44752.33,51281.74,2031-12,,,70,851000,115000,7,7666,2,40,56,68
235,Tenant 235,55600,256906.54,254093.83,2029-12,2028-07,10,67,4781600,722800,5,37066,6,115,36,109
236,Tenant 236,41700,175594.14,178264.39,2034-05,,,78,1876500,583800,12,27800,6,77,31,66
237,Tenant 237,35700,151163.62,164673.40,2028-11,,,57,2677500,464100,9,23800,3,43,26,72
238,Tenant 238,17100,54366.75,63368.64,2029-07,2028-11,28,77,974700,239400,7,11400,4,63,58,69
239,Tenant 239,59700,210723.43,290511.83,2036-03,,,51,3999900,835800,9,39800,5,112,39,64
240,,43800,,198659.31,,,,52,3504000,481800,11,29200,4,44,,
241,Tenant 241,36900,168941.93,127634.06,2028-08,2027-02,21,54,2509200,369000,8,24600,3,58,56,118
242,Tenant 242,26900,101221.41,106394.94,2036-08,,,50,1883000,242100,9,17933,4,102,33,104
243,Tenant 243,21900,94724.89,100192.76,2033-11,,,74,1511100,284700,5,14600,3,84,32,104
244,Tenant 244,24300,106982.15,94097.12,2028-02,2027-09,20,56,1336500,194400,12,16200,6,73,55,101
245,Tenant 245,12400,60572.47,52935.84,2030-11,,,77,806000,161200,11,8266,2,118,35,91
246,Tenant 246,41400,148417.29,175225.91,2028-06,,,56,2152800,579600,9,27600,5,43,33,87
247,Tenant 247,43800,159942.68,214046.94,2035-12,2032-12,27,66,3635400,657000,5,29200,6,49,40,92
248,Tenant 248,10500,37465.91,48364.76,2029-11,,,76,892500,115500,5,7000,5,48,47,89
249,Tenant 249,13900,55861.05,52152.46,2032-04,,,53,917400,194600,6,9266,3,65,59,85
250,,4600,,20878.60,,,,52,354200,41400,10,3066,4,114,,
251,Tenant 251,9800,46068.55,46182.13,2033-09,,,60,784000,98000,13,6533,3,81,58,90
252,Tenant 252,34100,123495.74,169989.67,2033-11,,,84,2046000,306900,14,22733,2,63,38,75
253,Tenant 253,49800,164096.28,173471.11,2034-02,2028-09,12,66,3237000,398400,7,33200,3,65,40,115
254,Tenant 254,57200,189712.87,222590.46,2031-03,,,75,5148000,343200,9,38133,3,63,28,80
255,Tenant 255,30200,110924.42,94740.95,2034-01,,,64,1419400,392600,12,20133,6,93,56,110
256,Tenant 256,47500,183606.47,152922.31,2028-11,2027-01,17,69,2517500,617500,14,31666,4,94,24,98
257,Tenant 257,32100,114756.91,98167.21,2030-10,,,50,2568000,385200,5,21400,3,70,40,118
258,Tenant 258,8400,27120.61,36506.31,2034-02,,,57,436800,42000,8,5600,3,74,44,88
259,Tenant 259,3200,11055.40,12641.39,2027-05,2027-01,17,58,140800,16000,7,2133,4,107,52,106
260,,59600,,179743.14,,,,67,3695200,536400,13,39733,5,69,,
261,Tenant 261,41900,149075.62,140779.30,2032-10,,,80,3184400,460900,7,27933,6,95,57,93
262,Tenant 262,21900,102764.65,72040.44,2032-08,2030-05,22,52,1445400,306600,12,14600,6,42,57,61
263,Tenant 263,7200,29461.28,29437.89,2033-01,,,52,381600,57600,9,4800,5,88,26,68
264,Tenant 264,31200,105500.62,126102.40,2033-02,,,84,1560000,249600,6,20800,3,70,57,61
265,Tenant 265,49700,237434.26,150576.78,2034-02,2028-01,11,77,3479000,347900,8,33133,6,87,34,63
266,Tenant 266,48500,230168.12,151654.46,2034-02,,,71,3492000,582000,12,32333,6,87,30,115
267,Tenant 267,38200,133552.85,187296.43,2036-03,,,66,2483000,382000,11,25466,6,110,51,112
268,Tenant 268,24000,80681.69,113654.58,2033-09,2030-09,12,51,1584000,336000,12,16000,2,49,48,117
269,Tenant 269,47700,186474.41,191935.56,2033-12,,,71,3959100,238500,9,31800,6,65,31,100
270,,54200,,196377.88,,,,78,4661200,433600,12,36133,5,57,,
271,Tenant 271,3400,11966.39,14045.39,2028-05,2027-11,30,82,278800,23800,8,2266,4,72,56,76
272,Tenant 272,8800,37606.70,40081.06,2031-01,,,78,730400,105600,6,5866,6,87,34,89
273,Tenant 273,50600,157791.69,180009.64,2034-03,,,67,2985400,354200,13,33733,5,40,60,65
274,Tenant 274,35100,121974.81,173213.20,2036-05,2030-09,11,51,2386800,456300,8,23400,5,79,25,89
275,Tenant 275,16200,49922.07,58976.76,2027-12,,,79,1198800,226800,13,10800,3,86,35,74
276,Tenant 276,4500,19560.62,22241.34,2035-10,,,78,234000,22500,14,3000,5,68,51,74
277,Tenant 277,42600,165515.83,175918.12,2031-08,2027-02,12,80,3663600,468600,7,28400,5,70,49,92
278,Tenant 278,17000,75773.48,72181.38,2035-05,,,67,1122000,204000,9,11333,4,100,58,92
279,Tenant 279,47300,164617.16,193190.50,2031-02,,,83,2554200,425700,5,31533,2,72,49,95
280,,27500,,83364.04,,,,64,1347500,165000,11,18333,2,111,,
281,Tenant 281,18200,81155.42,71646.18,2032-01,,,51,782600,163800,5,12133,6,106,28,66
282,Tenant 282,48900,157510.04,234588.27,2033-06,,,74,3960900,537900,9,32600,2,92,37,82
283,Tenant 283,24000,92705.64,115441.60,2030-10,2029-04,28,67,1224000,168000,5,16000,4,90,52,95
284,Tenant 284,36600,167854.64,133072.05,2033-10,,,61,1793400,549000,6,24400,6,111,48,64
285,Tenant 285,21500,79914.17,87178.93,2034-08,,,60,1913500,172000,9,14333,3,65,54,120
286,Tenant 286,14700,64795.20,45102.17,2032-04,2027-05,10,73,808500,102900,8,9800,5,80,49,87
287,Tenant 287,46000,192891.31,169091.59,2029-12,,,80,2806000,276000,14,30666,6,90,56,97
288,Tenant 288,6200,27811.40,30351.54,2036-02,,,55,248000,37200,5,4133,3,107,32,118
289,Tenant 289,29100,128832.72,117054.48,2031-12,2030-09,18,85,1862400,174600,11,19400,5,87,36,106
290,,25300,,106444.92,,,,74,2024000,126500,9,16866,4,76,,
291,Tenant 291,2300,10405.37,8352.49,2033-04,,,75,193200,11500,14,1533,5,37,52,80
292,Tenant 292,10500,49512.02,52383.24,2034-12,2027-03,10,85,819000,115500,10,7000,3,51,51,85
293,Tenant 293,42000,169379.85,177458.94,2036-12,,,60,3780000,588000,12,28000,4,72,26,69
294,Tenant 294,26800,109295.21,112206.35,2036-06,,,59,1608000,187600,12,17866,5,86,26,109
295,Tenant 295,59700,239197.63,255795.47,2034-02,2033-06,28,75,3343200,656700,12,39800,2,52,59,117
296,Tenant 296,30300,114425.99,98465.33,2033-11,,,50,1424100,454500,6,20200,5,70,34,113
297,Tenant 297,16000,49328.80,50557.83,2035-06,,,56,1376000,80000,14,10666,2,66,53,75
298,Tenant 298,5000,16140.44,23426.25,2028-08,2028-01,29,64,250000,65000,14,3333,5,80,40,86
299,Tenant 299,18100,84227.72,82947.94,2033-07,,,60,1086000,235300,6,12066,2,86,46,113
300,,2100,,9959.08,,,,53,182700,18900,13,1400,4,93,,
