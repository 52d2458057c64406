time_s,latitude,longitude,height_ft,speed_kt,on_ground,action
4,52.0,-1.02762,475,67,0,
8,52.0,-1.02561,443,67,0,
12,52.0,-1.0236,411,67,0,
16,52.0,-1.02159,380,0,0,
20,52.0,-1.01959,348,0,0,
24,52.0,-1.01758,316,0,0,
28,52.0,-1.01557,284,0,0,
32,52.0,-1.01356,253,0,0,
36,52.0,-1.01156,221,0,0,
40,52.0,-1.00955,190,0,0,
44,52.0,-1.00754,158,0,0,
48,52.0,-1.00553,126,0,0,
52,52.0,-1.00353,95,0,0,
56,52.0,-1.00152,63,0,0,
60,52.0,-0.99951,31,0,0,
64,52.0,-0.99753,5,0,0,
68,52.0,-0.99588,0,0,1,
72,52.0,-0.99455,0,0,1,
76,52.0,-0.99298,0,0,1,
80,52.0,-0.99105,53,0,0,
84,52.0,-0.98889,113,0,0,
88,52.0,-0.98673,173,0,0,
92,52.0,-0.98457,233,0,0,
96,52.0,-0.98242,293,0,0,
100,52.0,-0.98026,353,0,0,
104,52.0,-0.9781,413,0,0,
108,52.0,-0.97595,473,0,0,
112,52.0,-0.97379,533,0,0,
116,52.0,-0.97163,593,0,0,
120,52.00021,-0.96951,643,0,0,
124,52.00093,-0.96772,690,0,0,
128,52.00204,-0.96655,737,0,0,
132,52.00334,-0.96621,783,0,0,
136,52.00467,-0.96621,830,0,0,
140,52.006,-0.96627,877,0,0,
144,52.00724,-0.96704,923,0,0,
148,52.00817,-0.96855,962,0,0,
152,52.00865,-0.97055,982,0,0,
156,52.00868,-0.97271,991,0,0,
160,52.00869,-0.97486,996,0,0,
164,52.00869,-0.97702,998,0,0,
168,52.00869,-0.97918,999,0,0,
172,52.00869,-0.98134,1000,0,0,
176,52.0087,-0.98349,1000,0,0,
180,52.0087,-0.98565,1000,0,0,
184,52.0087,-0.98781,1000,0,0,
188,52.0087,-0.98997,1000,0,0,
192,52.0087,-0.99212,1000,0,0,
196,52.00871,-0.99428,1000,0,0,
200,52.00871,-0.99644,1000,0,0,
204,52.00871,-0.9986,1000,0,0,
208,52.00871,-1.00075,1000,0,0,
212,52.00872,-1.00291,980,0,0,
216,52.00872,-1.00507,940,0,0,
220,52.00872,-1.00723,900,0,0,
224,52.00872,-1.00938,860,0,0,
228,52.00873,-1.01154,820,0,0,
232,52.00873,-1.0137,780,0,0,
236,52.00873,-1.01586,740,0,0,
240,52.00873,-1.01801,700,0,0,
244,52.00863,-1.02016,660,0,0,
248,52.00803,-1.02207,620,0,0,
252,52.00701,-1.02342,580,0,0,
256,52.00573,-1.02398,540,0,0,
260,52.0044,-1.02398,500,0,0,
264,52.00309,-1.02392,464,0,0,
268,52.00194,-1.02321,419,0,0,
272,52.00107,-1.0218,384,0,0,
276,52.00062,-1.01994,352,0,0,
280,52.00041,-1.01796,321,0,0,
284,52.00027,-1.01597,290,0,0,
288,52.00018,-1.01397,258,0,0,
292,52.00012,-1.01196,227,0,0,
296,52.00008,-1.00995,196,0,0,
300,52.00005,-1.00795,164,0,0,
304,52.00003,-1.00594,132,0,0,
308,52.00002,-1.00393,101,0,0,
312,52.00001,-1.00193,69,0,0,
316,52.00001,-0.99992,38,0,0,
320,52.00001,-0.99791,6,0,0,
324,52.00001,-0.9962,0,0,1,
328,52.00001,-0.99497,0,0,1,
332,52.00001,-0.99422,0,0,1,
336,52.00001,-0.99396,0,0,1,
340,52.00001,-0.99396,0,0,1,
