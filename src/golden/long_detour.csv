time_s,latitude,longitude,height_ft,speed_kt,on_ground,action
4,52.0,-0.99956,0,0,1,
8,52.0,-0.99943,0,9,1,
12,52.0,-0.99893,0,21,1,
16,52.0,-0.99808,0,33,1,
20,52.0,-0.99687,0,45,1,
24,52.0,-0.99529,0,57,1,
28,52.0,-0.99336,53,69,0,
32,52.0,-0.99114,113,75,0,
36,52.0,-0.98889,173,75,0,
40,52.0,-0.98664,233,75,0,
44,52.0,-0.98439,293,75,0,
48,52.0,-0.98215,353,75,0,
52,52.0,-0.9799,413,75,0,
56,52.0,-0.97765,473,75,0,
60,52.0,-0.97541,533,75,0,
64,52.0,-0.97316,593,75,0,
68,52.0,-0.97091,653,75,0,
72,52.0,-0.96866,713,75,0,
76,52.0,-0.96642,773,75,0,
80,52.0,-0.96417,833,75,0,
84,52.0,-0.96192,893,75,0,
88,52.0,-0.95968,953,75,0,
92,52.00036,-0.95752,1000,75,0,
96,52.00122,-0.95578,1047,75,0,
100,52.00245,-0.95477,1093,75,0,
104,52.00383,-0.95459,1140,75,0,
108,52.00522,-0.95459,1187,75,0,
112,52.0066,-0.95459,1233,75,0,
116,52.00799,-0.95459,1268,75,0,
120,52.00943,-0.95497,1284,84,0,
124,52.0108,-0.95642,1292,90,0,
128,52.0117,-0.95867,1296,90,0,
132,52.01196,-0.96131,1298,90,0,
136,52.01197,-0.96401,1299,90,0,
140,52.01197,-0.96671,1300,90,0,
144,52.01197,-0.9694,1300,90,0,
148,52.01198,-0.9721,1300,90,0,
152,52.01198,-0.9748,1300,90,0,
156,52.01198,-0.9775,1300,90,0,
160,52.01198,-0.98019,1300,90,0,
164,52.01199,-0.98289,1300,90,0,
168,52.01199,-0.98559,1300,90,0,
172,52.01199,-0.98828,1300,90,0,
176,52.012,-0.99098,1300,90,0,
180,52.012,-0.99368,1300,90,0,
184,52.012,-0.99637,1300,90,0,
188,52.012,-0.99907,1300,90,0,
192,52.01201,-1.00177,1300,90,0,
196,52.01201,-1.00447,1300,90,0,
200,52.01244,-1.00705,1300,90,0,
204,52.01348,-1.00913,1300,90,0,
208,52.01496,-1.01034,1300,90,0,
212,52.01661,-1.01055,1300,90,0,
216,52.01828,-1.01055,1300,90,0,
220,52.01994,-1.01055,1300,90,0,
224,52.0216,-1.01055,1300,90,0,
228,52.02327,-1.01055,1300,90,0,
232,52.02493,-1.01048,1298,90,0,
236,52.02647,-1.00952,1292,90,0,
240,52.02764,-1.00763,1285,90,0,
244,52.02824,-1.00513,1278,90,0,
248,52.02828,-1.00243,1272,90,0,
252,52.02828,-0.99974,1265,90,0,
256,52.02828,-0.99704,1258,90,0,
260,52.02828,-0.99434,1252,90,0,
264,52.02828,-0.99164,1245,90,0,
268,52.02828,-0.98895,1238,90,0,
272,52.02828,-0.98625,1232,90,0,
276,52.02828,-0.98355,1225,90,0,
280,52.02828,-0.98085,1218,90,0,
284,52.02828,-0.97816,1212,90,0,
288,52.02828,-0.97546,1205,90,0,
292,52.02828,-0.97276,1198,90,0,
296,52.02828,-0.97006,1192,90,0,
300,52.02828,-0.96737,1185,90,0,
304,52.02828,-0.96467,1178,90,0,
308,52.02828,-0.96197,1172,90,0,
312,52.02828,-0.95927,1165,90,0,
316,52.02828,-0.95658,1158,90,0,
320,52.02828,-0.95388,1152,90,0,
324,52.02828,-0.95118,1145,90,0,
328,52.02828,-0.94848,1138,90,0,
332,52.02824,-0.94582,1130,86,0,
336,52.02775,-0.9437,1117,70,0,
340,52.02684,-0.94223,1103,70,0,
344,52.02564,-0.94148,1090,70,0,
348,52.02434,-0.94143,1077,70,0,
352,52.02305,-0.94143,1063,70,0,
356,52.02176,-0.94143,1050,70,0,
360,52.02046,-0.94143,1037,70,0,
364,52.01917,-0.94143,1023,70,0,
368,52.01788,-0.94127,1017,70,0,
372,52.01673,-0.94032,1017,70,0,
376,52.01593,-0.93871,1017,70,0,
380,52.01559,-0.93669,1017,70,0,
384,52.01559,-0.9346,1017,70,0,
388,52.01559,-0.9325,1017,70,0,
392,52.01559,-0.9304,1017,70,0,
396,52.01559,-0.9283,1017,70,0,
400,52.01559,-0.9262,1017,70,0,
404,52.01559,-0.92411,1017,70,0,
408,52.01549,-0.92202,1017,70,0,
412,52.01491,-0.92017,1017,70,0,
416,52.01391,-0.91886,1017,70,0,
420,52.01267,-0.91832,1017,70,0,
424,52.01137,-0.91832,1017,70,0,
428,52.01008,-0.91832,1017,70,0,
432,52.00877,-0.91838,1014,73,0,
436,52.00739,-0.91925,1007,85,0,
440,52.00623,-0.92114,1003,90,0,
444,52.00564,-0.92364,1002,90,0,
448,52.0056,-0.92633,1001,90,0,
452,52.0056,-0.92903,1000,90,0,
456,52.0056,-0.93172,1000,90,0,
460,52.00561,-0.93442,1000,90,0,
464,52.00561,-0.93712,1000,90,0,
468,52.00561,-0.93982,1000,90,0,
472,52.00561,-0.94251,1000,90,0,
476,52.00562,-0.94521,1000,90,0,
480,52.00562,-0.94791,1000,90,0,
484,52.00562,-0.9506,1000,90,0,
488,52.00563,-0.9533,1000,90,0,
492,52.00563,-0.956,1000,90,0,
496,52.00563,-0.95869,1000,90,0,
500,52.00564,-0.96139,1000,90,0,
504,52.00564,-0.96409,1000,90,0,
508,52.00564,-0.96678,1000,90,0,
512,52.00564,-0.96948,1000,90,0,
516,52.00565,-0.97218,1000,90,0,
520,52.00565,-0.97487,1000,90,0,
524,52.00565,-0.97757,1000,90,0,
528,52.00566,-0.98027,1000,90,0,
532,52.00566,-0.98296,1000,90,0,
536,52.00566,-0.98566,1000,90,0,
540,52.00566,-0.98836,1000,90,0,
544,52.00567,-0.99105,1000,90,0,
548,52.00567,-0.99375,1000,90,0,
552,52.00567,-0.99645,1000,90,0,
556,52.00568,-0.99914,1000,90,0,
560,52.00568,-1.00175,980,82,0,
564,52.00568,-1.00415,940,80,0,
568,52.00568,-1.00655,900,80,0,
572,52.00569,-1.00894,860,80,0,
576,52.00569,-1.01134,829,80,0,
580,52.00569,-1.01374,814,80,0,
584,52.00569,-1.01613,807,80,0,
588,52.0057,-1.01853,803,80,0,
592,52.0057,-1.02093,802,80,0,
596,52.0057,-1.02333,801,80,0,
600,52.00567,-1.02569,790,76,0,
604,52.0052,-1.02769,750,72,0,
608,52.00426,-1.02921,710,72,0,
612,52.00305,-1.02997,665,68,0,
616,52.00182,-1.02987,601,67,0,
620,52.00072,-1.02897,542,67,0,
624,51.99994,-1.02742,496,67,0,
628,51.99962,-1.0255,456,67,0,
632,51.99972,-1.0235,419,67,0,
636,51.99982,-1.0215,384,67,0,
640,51.99988,-1.01949,350,67,0,
644,51.99992,-1.01749,317,67,0,
648,51.99995,-1.01548,285,67,0,
652,51.99997,-1.01347,252,67,0,
656,51.99998,-1.01146,220,67,0,
660,51.99999,-1.00946,188,67,0,
664,51.99999,-1.00745,157,67,0,
668,51.99999,-1.00544,125,67,0,
672,52.0,-1.00343,93,67,0,
676,52.0,-1.00143,62,67,0,
680,52.0,-0.99942,30,67,0,
684,52.0,-0.99744,4,63,0,
688,52.0,-0.99585,0,47,1,
692,52.0,-0.99475,0,31,1,
696,52.0,-0.99412,0,15,1,
700,52.0,-0.99396,0,0,1,
704,52.0,-0.99396,0,0,1,
