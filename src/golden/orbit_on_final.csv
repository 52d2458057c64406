time_s,latitude,longitude,height_ft,speed_kt,on_ground,action
4,52.0,-1.06402,876,67,0,
8,52.0,-1.06201,846,67,0,
12,52.0,-1.06,817,67,0,
16,52.0,-1.058,789,67,0,
20,52.0,-1.05599,762,67,0,
24,52.0,-1.05398,735,67,0,
28,52.0,-1.05197,708,67,0,
32,52.0,-1.04997,682,67,0,
36,52.0,-1.04796,656,67,0,
40,52.0,-1.04595,629,67,0,
44,52.0,-1.04394,603,67,0,
48,52.0001,-1.04188,606,70,0,
52,52.00047,-1.03987,614,70,0,
56,52.00109,-1.03803,617,70,0,
60,52.00192,-1.03644,618,70,0,
64,52.00295,-1.03516,619,70,0,
68,52.00412,-1.03426,620,70,0,
72,52.00537,-1.03378,620,70,0,
76,52.00666,-1.03372,620,70,0,
80,52.00794,-1.0341,620,70,0,
84,52.00913,-1.0349,620,70,0,
88,52.01019,-1.03609,620,70,0,
92,52.01108,-1.03761,620,70,0,
96,52.01176,-1.0394,620,70,0,
100,52.01219,-1.04137,620,70,0,
104,52.01236,-1.04345,620,70,0,
108,52.01226,-1.04553,620,70,0,
112,52.01189,-1.04754,620,70,0,
116,52.01127,-1.04938,620,70,0,
120,52.01044,-1.05097,620,70,0,
124,52.00941,-1.05225,620,70,0,
128,52.00824,-1.05315,620,70,0,
132,52.00699,-1.05364,620,70,0,
136,52.00569,-1.05369,620,70,0,
140,52.00442,-1.05331,620,70,0,
144,52.00323,-1.05251,620,70,0,
148,52.00216,-1.05132,620,70,0,
152,52.00128,-1.0498,620,70,0,
156,52.0006,-1.04801,620,70,0,
160,52.00017,-1.04604,620,70,0,
164,52.0,-1.04396,620,70,0,
168,52.0,-1.04194,617,67,0,
172,52.0,-1.03993,612,67,0,
176,52.0,-1.03792,600,67,0,
180,52.0,-1.03591,581,67,0,
184,52.0,-1.03391,557,67,0,
188,52.0,-1.0319,531,67,0,
192,52.0,-1.02989,503,67,0,
196,52.0,-1.02788,474,67,0,
200,52.0,-1.02588,444,67,0,
204,52.0,-1.02387,413,67,0,
208,52.0,-1.02186,382,67,0,
212,52.0,-1.01985,351,67,0,
216,52.0,-1.01785,320,67,0,
220,52.0,-1.01584,288,67,0,
224,52.0,-1.01383,257,67,0,
228,52.0,-1.01182,225,67,0,
232,52.0,-1.00982,194,67,0,
236,52.0,-1.00781,162,67,0,
240,52.0,-1.0058,130,67,0,
244,52.0,-1.00379,99,67,0,
248,52.0,-1.00179,67,67,0,
252,52.0,-0.99978,36,67,0,
256,52.0,-0.9978,9,63,0,
260,52.0,-0.99611,0,55,1,
264,52.0,-0.99476,0,39,1,
268,52.0,-0.99389,0,23,1,
272,52.0,-0.9935,0,7,1,
276,52.0,-0.99348,0,0,1,
