time_s,latitude,longitude,height_ft,speed_kt,on_ground,action
4,52.0,-0.99956,0,0,1,
8,52.0,-0.99943,0,9,1,
12,52.0,-0.99893,0,21,1,
16,52.0,-0.99808,0,33,1,
20,52.0,-0.99687,0,45,1,
24,52.0,-0.99529,0,57,1,
28,52.0,-0.99336,43,69,0,
32,52.0,-0.99114,90,75,0,
36,52.0,-0.98889,137,75,0,
40,52.0,-0.98664,183,75,0,
44,52.0,-0.98439,230,75,0,
48,52.0,-0.98215,277,75,0,
52,52.0,-0.9799,323,75,0,
56,52.0,-0.97765,370,75,0,
60,52.0,-0.97541,417,75,0,
64,52.0,-0.97316,463,75,0,
68,52.0,-0.97091,510,75,0,
72,52.0,-0.96866,557,75,0,
76,52.0,-0.96642,603,75,0,
80,52.0,-0.96417,650,75,0,
84,51.99978,-0.96197,697,75,0,
88,51.99903,-0.96009,743,75,0,
92,51.99788,-0.95888,790,75,0,
96,51.99652,-0.95853,837,75,0,
100,51.99513,-0.95853,883,75,0,
104,51.99374,-0.95853,930,75,0,
108,51.9923,-0.95891,966,84,0,
112,51.99093,-0.96036,984,90,0,
116,51.99003,-0.96261,992,90,0,
120,51.98977,-0.96526,996,90,0,
124,51.98977,-0.96795,998,90,0,
128,51.98976,-0.97065,999,90,0,
132,51.98976,-0.97334,1000,90,0,
136,51.98976,-0.97604,1000,90,0,
140,51.98976,-0.97874,1000,90,0,
144,51.98975,-0.98143,1000,90,0,
148,51.98975,-0.98413,1000,90,0,
152,51.98975,-0.98683,1000,90,0,
156,51.98974,-0.98952,1000,90,0,
160,51.98974,-0.99222,1000,90,0,
164,51.98974,-0.99492,1000,90,0,
168,51.98973,-0.99761,1000,90,0,
172,51.98973,-1.00031,1000,90,0,
176,51.98973,-1.003,1000,90,0,
180,51.98973,-1.0057,1000,90,0,
184,51.98972,-1.0084,1000,90,0,
188,51.98972,-1.01109,1000,90,0,
192,51.98972,-1.01379,1000,90,0,
196,51.98971,-1.01649,1000,90,0,
200,51.98983,-1.01908,980,82,0,
204,51.99044,-1.02104,940,72,0,
208,51.99147,-1.02239,900,72,0,
212,51.99275,-1.02295,860,72,0,
216,51.99408,-1.02295,820,72,0,
220,51.99541,-1.02295,780,72,0,
224,51.99672,-1.0229,734,68,0,
228,51.99787,-1.02219,671,67,0,
232,51.99874,-1.02078,608,67,0,
236,51.9992,-1.01893,544,67,0,
240,51.99948,-1.01697,481,67,0,
244,51.99966,-1.01498,418,67,0,
248,51.99977,-1.01298,354,67,0,
252,51.99985,-1.01098,291,67,0,
256,51.9999,-1.00898,232,67,0,
260,51.99994,-1.00697,183,67,0,
264,51.99996,-1.00496,139,67,0,
268,51.99997,-1.00295,100,67,0,
272,51.99998,-1.00095,64,67,0,
276,51.99999,-0.99894,29,67,0,
280,51.99999,-0.99702,7,59,0,
284,51.99999,-0.99539,0,51,1,
288,51.99999,-0.99416,0,35,1,
292,51.99999,-0.99341,0,19,1,
296,51.99999,-0.99314,0,3,1,
300,51.99999,-0.99314,0,0,1,
