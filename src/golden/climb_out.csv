time_s,latitude,longitude,height_ft,speed_kt,on_ground,action
4,52.00076,-0.97854,0,0,1,
8,52.00072,-0.97865,0,9,1,
12,52.00057,-0.97908,0,21,1,
16,52.00031,-0.97982,0,33,1,
20,51.99993,-0.98087,0,45,1,
24,51.99945,-0.98224,0,57,1,
28,51.99885,-0.98391,47,69,0,
32,51.99816,-0.98584,93,75,0,
36,51.99747,-0.98778,140,75,0,
40,51.99678,-0.98973,187,75,0,
44,51.99608,-0.99167,233,75,0,
48,51.99539,-0.99362,280,75,0,
52,51.9947,-0.99557,327,75,0,
56,51.994,-0.99751,373,75,0,
60,51.99331,-0.99946,420,75,0,
64,51.99262,-1.0014,467,75,0,
68,51.99192,-1.00335,513,75,0,
72,51.99123,-1.0053,560,75,0,
76,51.99053,-1.00724,607,75,0,
80,51.98984,-1.00919,653,75,0,
84,51.98915,-1.01113,700,75,0,
88,51.98845,-1.01308,747,75,0,
92,51.98776,-1.01503,793,75,0,
96,51.98707,-1.01697,840,75,0,
100,51.98637,-1.01892,887,75,0,
104,51.98568,-1.02086,933,75,0,
108,51.98499,-1.02281,968,75,0,
112,51.98429,-1.02475,984,75,0,
116,51.98395,-1.02682,944,72,0,
120,51.98416,-1.02894,904,72,0,
124,51.98488,-1.03074,864,72,0,
128,51.98599,-1.0319,824,72,0,
132,51.98729,-1.03224,784,72,0,
136,51.98862,-1.03224,744,72,0,
140,51.98996,-1.03224,704,72,0,
144,51.99129,-1.03224,664,72,0,
148,51.99262,-1.03224,624,72,0,
152,51.99395,-1.03224,584,72,0,
156,51.99528,-1.03224,545,72,0,
160,51.99661,-1.03224,522,72,0,
164,51.99781,-1.03173,502,67,0,
168,51.99876,-1.03047,485,67,0,
172,51.99932,-1.02869,466,67,0,
176,51.99955,-1.02672,443,67,0,
180,51.99971,-1.02473,417,67,0,
184,51.99981,-1.02273,390,67,0,
188,51.99987,-1.02073,360,67,0,
192,51.99992,-1.01872,331,67,0,
196,51.99995,-1.01671,300,67,0,
200,51.99996,-1.01471,269,67,0,
204,51.99998,-1.0127,238,67,0,
208,51.99998,-1.01069,207,67,0,
212,51.99999,-1.00868,175,67,0,
216,51.99999,-1.00668,144,67,0,
220,52.0,-1.00467,112,67,0,
224,52.0,-1.00266,81,67,0,
228,52.0,-1.00065,49,67,0,
232,52.0,-0.99865,18,67,0,
236,52.0,-0.99681,2,56,0,
240,52.0,-0.99534,0,43,1,
244,52.0,-0.99435,0,27,1,
248,52.0,-0.99384,0,11,1,
252,52.0,-0.99377,0,0,1,
