time_s,latitude,longitude,height_ft,speed_kt,on_ground,action
4,52.0,-0.99956,0,0,1,
8,52.0,-0.99956,0,0,1,
8,,,,,,reposition
12,52.0,-1.04218,683,67,0,
16,52.0,-1.04017,659,67,0,
20,52.0,-1.03816,632,67,0,
24,52.0,-1.03615,603,67,0,
28,52.0,-1.03415,573,67,0,
32,52.0,-1.03214,543,67,0,
36,52.0,-1.03013,512,67,0,
40,52.0,-1.02812,481,67,0,
44,52.0,-1.02612,450,67,0,
48,52.0,-1.02411,418,67,0,
52,52.0,-1.0221,387,67,0,
56,52.0,-1.02009,355,67,0,
60,52.0,-1.01809,324,67,0,
64,52.0,-1.01608,292,67,0,
64,,,,,,replay
68,52.0,-0.99956,0,0,1,
72,52.0,-0.99956,0,0,1,
76,52.0,-1.04218,683,67,0,
80,52.0,-1.04017,659,67,0,
84,52.0,-1.03816,632,67,0,
88,52.0,-1.03615,603,67,0,
89,,,,,,reposition
92,,,,,,replay_end
96,52.0,-1.04167,678,67,0,
100,52.0,-1.03967,652,67,0,
104,52.0,-1.03766,625,67,0,
108,52.0,-1.03565,596,67,0,
112,52.0,-1.03364,566,67,0,
116,52.0,-1.03164,535,67,0,
120,52.0,-1.02963,504,67,0,
124,52.0,-1.02762,473,67,0,
128,52.0,-1.02561,442,67,0,
132,52.0,-1.02361,411,67,0,
136,52.0,-1.0216,379,67,0,
140,52.0,-1.01959,348,67,0,
144,52.0,-1.01758,316,67,0,
148,52.0,-1.01558,284,67,0,
152,52.0,-1.01357,253,67,0,
156,52.0,-1.01156,221,67,0,
160,52.0,-1.00955,190,67,0,
164,52.0,-1.00755,158,67,0,
168,52.0,-1.00554,126,67,0,
172,52.0,-1.00353,95,67,0,
176,52.0,-1.00152,63,67,0,
180,52.0,-0.99952,31,67,0,
184,52.0,-0.99754,5,63,0,
188,52.0,-0.99588,0,51,1,
192,52.0,-0.99466,0,35,1,
196,52.0,-0.99391,0,19,1,
200,52.0,-0.99364,0,3,1,
204,52.0,-0.99364,0,0,1,
