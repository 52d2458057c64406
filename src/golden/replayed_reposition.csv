time_s,latitude,longitude,height_ft,speed_kt,on_ground,action
4,52.0,-0.99956,0,0,1,
8,52.0,-0.99956,0,0,1,
8,,,,,,reposition
12,52.0,-1.04218,683,67,0,
16,52.0,-1.04017,659,67,0,
20,52.0,-1.03816,632,67,0,
24,52.0,-1.03615,603,67,0,
28,52.0,-1.03415,573,67,0,
32,52.0,-1.03214,543,67,0,
36,52.0,-1.03013,512,67,0,
40,52.0,-1.02812,481,67,0,
44,52.0,-1.02612,450,67,0,
48,52.0,-1.02411,418,67,0,
52,52.0,-1.0221,387,67,0,
56,52.0,-1.02009,355,67,0,
60,52.0,-1.01809,324,67,0,
64,52.0,-1.01608,292,67,0,
64,,,,,,replay
68,52.0,-0.99956,0,0,1,
72,52.0,-0.99956,0,0,1,
72,,,,,,reposition
76,52.0,-1.04218,683,67,0,
80,52.0,-1.04017,659,67,0,
84,52.0,-1.03816,632,67,0,
88,52.0,-1.03615,603,67,0,
92,,,,,,replay_end
96,52.0,-1.01407,261,67,0,
100,52.0,-1.01206,229,67,0,
104,52.0,-1.01006,197,67,0,
108,52.0,-1.00805,166,67,0,
112,52.0,-1.00604,134,67,0,
116,52.0,-1.00403,103,67,0,
120,52.0,-1.00203,71,67,0,
124,52.0,-1.00002,39,67,0,
128,52.0,-0.99801,8,67,0,
132,52.0,-0.99627,0,55,1,
136,52.0,-0.99492,0,39,1,
140,52.0,-0.99405,0,23,1,
144,52.0,-0.99366,0,7,1,
148,52.0,-0.99364,0,0,1,
