time_s,latitude,longitude,height_ft,speed_kt,on_ground,action
4,52.0,-0.99956,0,0,1,
8,52.0,-0.99943,0,9,1,
12,52.0,-0.99893,0,21,1,
16,52.0,-0.99808,0,33,1,
20,52.0,-0.99687,0,45,1,
24,52.0,-0.99529,0,57,1,
28,52.0,-0.99336,53,69,0,
32,52.0,-0.99114,113,75,0,
36,52.0,-0.98889,173,75,0,
40,52.0,-0.98664,233,75,0,
44,52.0,-0.98439,293,75,0,
48,52.0,-0.98215,353,75,0,
52,52.0,-0.9799,413,75,0,
56,52.00004,-0.97766,470,75,0,
60,52.00053,-0.97557,517,75,0,
64,52.0015,-0.97399,563,75,0,
68,52.00279,-0.97319,610,75,0,
72,52.00418,-0.97313,657,75,0,
76,52.00556,-0.97313,703,75,0,
80,52.00695,-0.97313,749,75,0,
84,52.00834,-0.97313,775,75,0,
88,52.0098,-0.97378,788,87,0,
92,52.01108,-0.97546,794,90,0,
96,52.01183,-0.97785,797,90,0,
100,52.01196,-0.98053,799,90,0,
104,52.01197,-0.98323,799,90,0,
108,52.01197,-0.98592,800,90,0,
112,52.01197,-0.98862,800,90,0,
116,52.01198,-0.99132,800,90,0,
120,52.01198,-0.99401,800,90,0,
124,52.012,-0.99668,812,86,0,
128,52.01228,-0.99905,858,80,0,
132,52.01284,-1.00126,905,80,0,
136,52.01368,-1.00323,950,80,0,
140,52.01476,-1.00487,976,80,0,
144,52.01602,-1.00612,988,80,0,
148,52.01741,-1.00691,994,80,0,
152,52.01887,-1.00722,997,80,0,
156,52.02035,-1.00703,999,80,0,
160,52.02176,-1.00635,999,80,0,
164,52.02306,-1.0052,1000,80,0,
168,52.02418,-1.00364,1000,80,0,
172,52.02508,-1.00174,1000,80,0,
176,52.02571,-0.99958,1000,80,0,
180,52.02605,-0.99725,1000,80,0,
184,52.02609,-0.99486,1000,80,0,
188,52.02582,-0.99251,1000,80,0,
192,52.02525,-0.9903,1000,80,0,
196,52.02441,-0.98833,1000,80,0,
200,52.02334,-0.98668,1000,80,0,
204,52.02208,-0.98543,1000,80,0,
208,52.02068,-0.98464,1000,80,0,
212,52.01922,-0.98433,1000,80,0,
216,52.01775,-0.98452,1000,80,0,
220,52.01633,-0.98521,1000,80,0,
224,52.01503,-0.98635,1000,80,0,
228,52.01391,-0.98791,1000,80,0,
232,52.01302,-0.98981,1000,80,0,
236,52.01238,-0.99198,1000,80,0,
240,52.01204,-0.9943,1000,80,0,
244,52.01198,-0.9967,990,80,0,
248,52.01199,-0.99909,950,80,0,
252,52.01199,-1.00149,910,80,0,
256,52.01199,-1.00389,870,80,0,
260,52.01199,-1.00629,835,80,0,
264,52.012,-1.00868,817,80,0,
268,52.012,-1.01108,808,80,0,
272,52.012,-1.01348,804,80,0,
276,52.01201,-1.01588,802,80,0,
280,52.01201,-1.01827,801,80,0,
284,52.01201,-1.02067,800,80,0,
288,52.01201,-1.02307,800,80,0,
292,52.01198,-1.02543,790,76,0,
296,52.01151,-1.02743,750,72,0,
300,52.01057,-1.02895,710,72,0,
304,52.00934,-1.02972,670,72,0,
308,52.00801,-1.02978,630,72,0,
312,52.00668,-1.02978,590,72,0,
316,52.00535,-1.02978,550,72,0,
320,52.00402,-1.02978,524,72,0,
324,52.00273,-1.02962,499,67,0,
328,52.00164,-1.02871,473,67,0,
332,52.00086,-1.02717,449,67,0,
336,52.00052,-1.02525,424,67,0,
340,52.00034,-1.02326,397,67,0,
344,52.00022,-1.02126,368,67,0,
348,52.00015,-1.01926,338,67,0,
352,52.0001,-1.01725,308,67,0,
356,52.00006,-1.01524,278,67,0,
360,52.00004,-1.01324,246,67,0,
364,52.00003,-1.01123,215,67,0,
368,52.00002,-1.00922,184,67,0,
372,52.00001,-1.00721,152,67,0,
376,52.00001,-1.00521,121,67,0,
380,52.0,-1.0032,89,67,0,
384,52.0,-1.00119,58,67,0,
388,52.0,-0.99918,26,67,0,
392,52.0,-0.99727,5,59,0,
396,52.0,-0.99563,0,51,1,
400,52.0,-0.99441,0,35,1,
404,52.0,-0.99366,0,19,1,
408,52.0,-0.99339,0,3,1,
412,52.0,-0.99339,0,0,1,
