time_s,latitude,longitude,height_ft,speed_kt,on_ground,action
2,52.0,-0.99956,0,0,1,
4,52.0,-0.99956,0,0,1,
6,52.0,-0.99954,0,3,1,
8,52.0,-0.99943,0,9,1,
10,52.0,-0.99923,0,15,1,
12,52.0,-0.99893,0,21,1,
14,52.0,-0.99855,0,27,1,
16,52.0,-0.99808,0,33,1,
18,52.0,-0.99752,0,39,1,
20,52.0,-0.99687,0,45,1,
22,52.0,-0.99612,0,51,1,
24,52.0,-0.99529,0,57,1,
26,52.0,-0.99437,20,63,0,
28,52.0,-0.99336,43,69,0,
30,52.0,-0.99226,67,75,0,
32,52.0,-0.99114,90,75,0,
34,52.0,-0.99001,113,75,0,
36,52.0,-0.98889,137,75,0,
38,52.0,-0.98777,160,75,0,
40,52.0,-0.98664,183,75,0,
42,52.0,-0.98552,207,75,0,
44,52.0,-0.98439,230,75,0,
46,52.0,-0.98327,253,75,0,
48,52.0,-0.98215,277,75,0,
50,52.0,-0.98102,300,75,0,
52,52.0,-0.9799,323,75,0,
54,52.0,-0.97878,347,75,0,
56,52.0,-0.97765,370,75,0,
58,52.0,-0.97653,393,75,0,
60,52.0,-0.97541,417,75,0,
62,52.0,-0.97428,440,75,0,
64,52.0,-0.97316,463,75,0,
66,52.0,-0.97203,487,75,0,
68,52.0,-0.97091,510,75,0,
70,52.0,-0.96979,533,75,0,
72,52.0,-0.96866,557,75,0,
74,52.0,-0.96754,580,75,0,
76,52.0,-0.96642,603,75,0,
78,52.0,-0.96529,627,75,0,
80,52.0,-0.96417,650,75,0,
82,52.0,-0.96305,673,75,0,
84,52.0,-0.96192,697,75,0,
86,52.0,-0.9608,720,75,0,
88,52.0,-0.95968,741,75,0,
90,52.0,-0.95855,756,75,0,
92,52.0,-0.95743,767,75,0,
94,52.0,-0.9563,774,75,0,
96,52.0,-0.95518,779,75,0,
98,52.00004,-0.95406,790,75,0,
100,52.00022,-0.95298,790,75,0,
102,52.00053,-0.95198,790,75,0,
104,52.00097,-0.9511,790,75,0,
106,52.0015,-0.9504,790,75,0,
108,52.00212,-0.94989,790,75,0,
110,52.00279,-0.9496,790,75,0,
112,52.00348,-0.94954,790,75,0,
114,52.00418,-0.94954,790,75,0,
116,52.00487,-0.94954,790,75,0,
118,52.00556,-0.94954,790,75,0,
120,52.00629,-0.94972,790,81,0,
122,52.00702,-0.95018,790,87,0,
124,52.00772,-0.95092,790,90,0,
126,52.00831,-0.95187,790,90,0,
128,52.00876,-0.953,790,90,0,
130,52.00906,-0.95425,790,90,0,
132,52.00919,-0.95558,790,90,0,
134,52.00919,-0.95693,790,90,0,
136,52.00919,-0.95828,790,90,0,
138,52.00919,-0.95963,790,90,0,
140,52.0092,-0.96098,790,90,0,
142,52.0092,-0.96233,790,90,0,
144,52.0092,-0.96367,790,90,0,
146,52.0092,-0.96502,790,90,0,
148,52.0092,-0.96637,790,90,0,
150,52.0092,-0.96772,790,90,0,
152,52.0092,-0.96907,790,90,0,
154,52.00921,-0.97042,790,90,0,
156,52.00921,-0.97177,790,90,0,
158,52.00921,-0.97311,790,90,0,
160,52.00921,-0.97446,790,90,0,
162,52.00921,-0.97581,790,90,0,
164,52.00921,-0.97716,790,90,0,
166,52.00921,-0.97851,790,90,0,
168,52.00922,-0.97986,790,90,0,
170,52.00922,-0.9812,790,90,0,
172,52.00922,-0.98255,790,90,0,
174,52.00922,-0.9839,790,90,0,
176,52.00922,-0.98525,790,90,0,
178,52.00922,-0.9866,790,90,0,
180,52.00922,-0.98795,790,90,0,
182,52.00923,-0.9893,790,90,0,
184,52.00923,-0.99064,790,90,0,
186,52.00923,-0.99199,790,90,0,
188,52.00923,-0.99334,790,90,0,
190,52.00923,-0.99469,790,90,0,
192,52.00923,-0.99604,790,90,0,
194,52.00923,-0.99739,790,90,0,
196,52.00924,-0.99873,790,90,0,
198,52.00924,-1.00008,790,90,0,
200,52.00924,-1.00143,790,90,0,
202,52.00924,-1.00278,790,90,0,
204,52.00924,-1.00413,790,90,0,
206,52.00924,-1.00548,790,90,0,
208,52.00924,-1.00683,790,90,0,
210,52.00925,-1.00817,790,90,0,
212,52.00925,-1.00952,790,90,0,
214,52.00925,-1.01087,790,90,0,
216,52.00925,-1.01222,790,90,0,
218,52.00925,-1.01357,790,90,0,
220,52.00925,-1.01492,790,90,0,
222,52.00925,-1.01626,790,90,0,
224,52.00926,-1.01761,790,90,0,
226,52.00926,-1.01896,790,90,0,
228,52.00926,-1.02031,790,90,0,
230,52.00926,-1.02166,790,90,0,
232,52.00926,-1.02301,790,90,0,
234,52.00926,-1.02436,790,90,0,
236,52.00926,-1.0257,790,90,0,
238,52.00927,-1.02705,790,90,0,
240,52.00927,-1.0284,790,90,0,
242,52.00927,-1.02975,790,90,0,
244,52.00927,-1.0311,790,90,0,
246,52.00927,-1.03245,790,90,0,
248,52.00927,-1.03379,790,90,0,
250,52.00927,-1.03514,790,90,0,
252,52.00928,-1.03649,790,90,0,
254,52.00928,-1.03784,790,90,0,
256,52.00924,-1.03915,790,86,0,
258,52.00905,-1.04031,790,78,0,
260,52.00874,-1.04129,790,72,0,
262,52.00833,-1.04212,790,72,0,
264,52.00781,-1.0428,790,72,0,
266,52.00722,-1.04329,790,72,0,
268,52.00658,-1.04357,790,72,0,
270,52.00591,-1.04363,790,72,0,
272,52.00525,-1.04363,790,72,0,
274,52.00458,-1.04363,790,72,0,
276,52.00392,-1.04363,790,72,0,
278,52.00325,-1.04363,790,72,0,
280,52.0026,-1.04358,790,68,0,
282,52.002,-1.04331,790,68,0,
284,52.00144,-1.04285,790,68,0,
286,52.00095,-1.04221,790,68,0,
288,52.00056,-1.04142,790,68,0,
290,52.00027,-1.04051,790,68,0,
292,52.00011,-1.03953,790,68,0,
294,52.00007,-1.03852,790,68,0,
296,52.00007,-1.0375,790,68,0,
298,52.00007,-1.03648,773,68,0,
300,52.00007,-1.03546,757,68,0,
302,52.00007,-1.03444,740,68,0,
304,52.00007,-1.03342,723,68,0,
306,52.00007,-1.0324,707,68,0,
308,52.00007,-1.03138,690,68,0,
310,52.00007,-1.03034,712,70,0,
312,52.00007,-1.02929,733,70,0,
314,52.00007,-1.02824,755,70,0,
316,52.00007,-1.02719,777,70,0,
318,52.00007,-1.02614,798,70,0,
320,52.00007,-1.02509,820,70,0,
322,52.00007,-1.02404,842,70,0,
324,52.00007,-1.02299,863,70,0,
326,52.00007,-1.02195,885,70,0,
328,52.00007,-1.0209,907,70,0,
330,52.00007,-1.01985,928,70,0,
332,52.00007,-1.0188,950,70,0,
334,52.00007,-1.01775,972,70,0,
