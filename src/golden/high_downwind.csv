time_s,latitude,longitude,height_ft,speed_kt,on_ground,action
4,52.0,-0.99956,0,0,1,
8,52.0,-0.99943,0,9,1,
12,52.0,-0.99893,0,21,1,
16,52.0,-0.99808,0,33,1,
20,52.0,-0.99687,0,45,1,
24,52.0,-0.99529,0,57,1,
28,52.0,-0.99336,53,69,0,
32,52.0,-0.99114,113,75,0,
36,52.0,-0.98889,173,75,0,
40,52.0,-0.98664,233,75,0,
44,52.0,-0.98439,293,75,0,
48,52.0,-0.98215,353,75,0,
52,52.0,-0.9799,413,75,0,
56,52.0,-0.97765,473,75,0,
60,52.0,-0.97541,533,75,0,
64,52.0,-0.97316,593,75,0,
68,52.0,-0.97091,653,75,0,
72,52.0,-0.96866,713,75,0,
76,52.0,-0.96642,773,75,0,
80,52.0,-0.96417,833,75,0,
84,52.0,-0.96192,893,75,0,
88,52.0,-0.95968,953,75,0,
92,52.00036,-0.95752,1000,75,0,
96,52.00122,-0.95578,1047,75,0,
100,52.00245,-0.95477,1093,75,0,
104,52.00383,-0.95459,1140,75,0,
108,52.00522,-0.95459,1187,75,0,
112,52.0066,-0.95459,1233,75,0,
116,52.00799,-0.95459,1268,75,0,
120,52.00943,-0.95497,1284,84,0,
124,52.0108,-0.95642,1292,90,0,
128,52.0117,-0.95867,1296,90,0,
132,52.01196,-0.96131,1298,90,0,
136,52.01197,-0.96401,1299,90,0,
140,52.01197,-0.96671,1300,90,0,
144,52.01197,-0.9694,1300,90,0,
148,52.01198,-0.9721,1300,90,0,
152,52.01198,-0.9748,1300,90,0,
156,52.01198,-0.9775,1300,90,0,
160,52.01198,-0.98019,1300,90,0,
164,52.01199,-0.98289,1300,90,0,
168,52.01199,-0.98559,1300,90,0,
172,52.01199,-0.98828,1300,90,0,
176,52.012,-0.99098,1300,90,0,
180,52.012,-0.99368,1300,90,0,
184,52.012,-0.99637,1300,90,0,
188,52.012,-0.99907,1300,90,0,
192,52.01201,-1.00177,1300,90,0,
196,52.01201,-1.00447,1300,90,0,
200,52.01201,-1.00716,1300,90,0,
204,52.01202,-1.00986,1300,90,0,
208,52.01204,-1.01253,1290,86,0,
212,52.01231,-1.01489,1250,80,0,
216,52.01288,-1.0171,1210,80,0,
220,52.01372,-1.01907,1170,80,0,
224,52.01479,-1.02072,1130,80,0,
228,52.01605,-1.02196,1090,80,0,
232,52.01745,-1.02276,1050,80,0,
236,52.01891,-1.02307,1024,80,0,
240,52.02038,-1.02288,1012,80,0,
244,52.0218,-1.02219,1006,80,0,
248,52.0231,-1.02105,1003,80,0,
252,52.02422,-1.01949,1001,80,0,
256,52.02511,-1.01759,1001,80,0,
260,52.02575,-1.01543,1000,80,0,
264,52.02609,-1.0131,1000,80,0,
268,52.02613,-1.01071,1000,80,0,
272,52.02585,-1.00835,1000,80,0,
276,52.02529,-1.00614,1000,80,0,
280,52.02445,-1.00417,1000,80,0,
284,52.02337,-1.00253,1000,80,0,
288,52.02211,-1.00128,1000,80,0,
292,52.02072,-1.00049,1000,80,0,
296,52.01926,-1.00018,1000,80,0,
300,52.01778,-1.00037,1000,80,0,
304,52.01637,-1.00105,1000,80,0,
308,52.01507,-1.0022,1000,80,0,
312,52.01395,-1.00376,1000,80,0,
316,52.01305,-1.00566,1000,80,0,
320,52.01242,-1.00782,1000,80,0,
324,52.01208,-1.01015,1000,80,0,
328,52.01202,-1.01254,990,80,0,
332,52.01202,-1.01494,950,80,0,
336,52.01203,-1.01734,910,80,0,
340,52.01203,-1.01973,870,80,0,
344,52.01203,-1.02213,835,80,0,
348,52.01203,-1.02453,817,80,0,
352,52.01183,-1.02673,784,72,0,
356,52.01111,-1.02853,744,72,0,
360,52.01,-1.0297,704,72,0,
364,52.0087,-1.03004,664,72,0,
368,52.00736,-1.03004,624,72,0,
372,52.00603,-1.03004,584,72,0,
376,52.0047,-1.03004,545,72,0,
380,52.00337,-1.03004,522,72,0,
384,52.00218,-1.02952,490,67,0,
388,52.00122,-1.02827,465,67,0,
392,52.00066,-1.02649,441,67,0,
396,52.00043,-1.02452,415,67,0,
400,52.00029,-1.02253,387,67,0,
404,52.00019,-1.02052,358,67,0,
408,52.00012,-1.01852,328,67,0,
412,52.00008,-1.01651,297,67,0,
416,52.00005,-1.01451,266,67,0,
420,52.00003,-1.0125,235,67,0,
424,52.00002,-1.01049,204,67,0,
428,52.00001,-1.00848,172,67,0,
432,52.00001,-1.00648,141,67,0,
436,52.00001,-1.00447,109,67,0,
440,52.0,-1.00246,78,67,0,
444,52.0,-1.00045,46,67,0,
448,52.0,-0.99845,14,67,0,
452,52.0,-0.99662,0,55,1,
456,52.0,-0.99527,0,39,1,
460,52.0,-0.9944,0,23,1,
464,52.0,-0.99401,0,7,1,
468,52.0,-0.99399,0,0,1,
