time_s,latitude,longitude,height_ft,speed_kt,on_ground,action
4,52.0,-0.99956,0,0,1,
8,52.0,-0.99943,0,9,1,
12,52.0,-0.99893,0,21,1,
16,52.0,-0.99808,0,33,1,
20,52.0,-0.99687,0,45,1,
24,52.0,-0.99529,0,57,1,
28,52.0,-0.99336,53,69,0,
32,52.0,-0.99114,113,75,0,
36,52.0,-0.98889,173,75,0,
40,52.0,-0.98664,233,75,0,
44,52.0,-0.98439,293,75,0,
48,52.0,-0.98215,353,75,0,
52,52.0,-0.9799,413,75,0,
56,52.0,-0.97765,473,75,0,
60,52.0,-0.97541,533,75,0,
64,52.0,-0.97316,593,75,0,
68,52.0,-0.97091,653,75,0,
72,52.0,-0.96866,713,75,0,
76,52.0,-0.96642,773,75,0,
80,52.0,-0.96417,833,75,0,
84,52.0,-0.96192,893,75,0,
88,52.0,-0.95968,953,75,0,
92,52.00036,-0.95752,1000,75,0,
96,52.00122,-0.95578,1047,75,0,
100,52.00245,-0.95477,1093,75,0,
104,52.00383,-0.95459,1140,75,0,
108,52.00522,-0.95459,1187,75,0,
112,52.0066,-0.95459,1233,75,0,
116,52.00799,-0.95459,1268,75,0,
120,52.00943,-0.95497,1284,84,0,
124,52.0108,-0.95642,1292,90,0,
128,52.0117,-0.95867,1296,90,0,
132,52.01196,-0.96131,1298,90,0,
136,52.01197,-0.96401,1299,90,0,
140,52.01197,-0.96671,1300,90,0,
144,52.01197,-0.9694,1300,90,0,
148,52.01198,-0.9721,1300,90,0,
152,52.01198,-0.9748,1300,90,0,
156,52.01198,-0.9775,1300,90,0,
160,52.01198,-0.98019,1300,90,0,
164,52.01199,-0.98289,1300,90,0,
168,52.01199,-0.98559,1300,90,0,
172,52.01199,-0.98828,1300,90,0,
176,52.012,-0.99098,1300,90,0,
180,52.012,-0.99368,1300,90,0,
184,52.012,-0.99637,1300,90,0,
188,52.012,-0.99907,1300,90,0,
192,52.01201,-1.00177,1300,90,0,
196,52.01201,-1.00447,1300,90,0,
200,52.01201,-1.00716,1300,90,0,
204,52.01202,-1.00986,1300,90,0,
208,52.01202,-1.01256,1300,90,0,
212,52.0119,-1.01508,1270,80,0,
216,52.01149,-1.01737,1230,80,0,
220,52.01078,-1.01948,1190,80,0,
224,52.00983,-1.0213,1150,80,0,
228,52.00866,-1.02276,1110,80,0,
232,52.00732,-1.02379,1070,80,0,
236,52.00589,-1.02436,1035,80,0,
240,52.00441,-1.02442,1017,80,0,
244,52.00296,-1.02399,1008,80,0,
248,52.00159,-1.02308,1004,80,0,
252,52.00038,-1.02173,1002,80,0,
256,51.99936,-1.01999,1001,80,0,
260,51.99858,-1.01795,1000,80,0,
264,51.99809,-1.0157,1000,80,0,
268,51.99789,-1.01333,1000,80,0,
272,51.99801,-1.01094,1000,80,0,
276,51.99842,-1.00865,1000,80,0,
280,51.99913,-1.00654,1000,80,0,
284,52.00008,-1.00472,1000,80,0,
288,52.00125,-1.00326,1000,80,0,
292,52.00258,-1.00223,1000,80,0,
296,52.00402,-1.00166,1000,80,0,
300,52.0055,-1.0016,1000,80,0,
304,52.00695,-1.00203,1000,80,0,
308,52.00832,-1.00294,1000,80,0,
312,52.00953,-1.00429,1000,80,0,
316,52.01055,-1.00603,1000,80,0,
320,52.01133,-1.00806,1000,80,0,
324,52.01182,-1.01032,1000,80,0,
328,52.01202,-1.01269,1000,80,0,
332,52.01202,-1.01509,970,80,0,
336,52.01202,-1.01749,930,80,0,
340,52.01202,-1.01988,890,80,0,
344,52.01203,-1.02228,850,80,0,
348,52.01203,-1.02468,824,80,0,
352,52.01182,-1.02688,790,72,0,
356,52.01111,-1.02868,750,72,0,
360,52.01,-1.02985,710,72,0,
364,52.00869,-1.03019,670,72,0,
368,52.00736,-1.03019,630,72,0,
372,52.00603,-1.03019,590,72,0,
376,52.0047,-1.03019,550,72,0,
380,52.00337,-1.03019,524,72,0,
384,52.00217,-1.02967,492,67,0,
388,52.00122,-1.02842,468,67,0,
392,52.00066,-1.02664,443,67,0,
396,52.00043,-1.02467,417,67,0,
400,52.00028,-1.02267,389,67,0,
404,52.00019,-1.02067,360,67,0,
408,52.00012,-1.01867,330,67,0,
412,52.00008,-1.01666,299,67,0,
416,52.00005,-1.01466,268,67,0,
420,52.00003,-1.01265,237,67,0,
424,52.00002,-1.01064,206,67,0,
428,52.00001,-1.00863,175,67,0,
432,52.00001,-1.00663,143,67,0,
436,52.00001,-1.00462,112,67,0,
440,52.0,-1.00261,80,67,0,
444,52.0,-1.0006,48,67,0,
448,52.0,-0.9986,17,67,0,
452,52.0,-0.99676,1,56,0,
456,52.0,-0.99529,0,43,1,
460,52.0,-0.9943,0,27,1,
464,52.0,-0.99379,0,11,1,
468,52.0,-0.99372,0,0,1,
