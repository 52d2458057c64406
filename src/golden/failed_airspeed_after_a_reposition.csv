time_s,latitude,longitude,height_ft,speed_kt,on_ground,action
4,52.0,-0.99956,0,0,1,
8,52.0,-0.99956,0,0,1,
8,,,,,,reposition
12,52.0,-1.02762,475,0,0,
16,52.0,-1.02561,443,0,0,
20,52.0,-1.0236,411,0,0,
24,52.0,-1.02159,380,0,0,
28,52.0,-1.01959,348,0,0,
32,52.0,-1.01758,316,0,0,
36,52.0,-1.01557,284,0,0,
40,52.0,-1.01356,253,0,0,
44,52.0,-1.01156,221,0,0,
48,52.0,-1.00955,190,0,0,
52,52.0,-1.00754,158,0,0,
56,52.0,-1.00553,126,0,0,
60,52.0,-1.00353,95,0,0,
64,52.0,-1.00152,63,0,0,
68,52.0,-0.99951,31,0,0,
72,52.0,-0.99753,5,0,0,
76,52.0,-0.99588,0,0,1,
80,52.0,-0.99465,0,0,1,
84,52.0,-0.9939,0,0,1,
88,52.0,-0.99363,0,0,1,
92,52.0,-0.99363,0,0,1,
