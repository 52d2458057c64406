time_s,latitude,longitude,height_ft,speed_kt,on_ground,action
2,52.0,-0.99956,0,0,1,
4,52.0,-0.99956,0,0,1,
6,52.0,-0.99954,0,3,1,
8,52.0,-0.99943,0,9,1,
10,52.0,-0.99923,0,15,1,
12,52.0,-0.99893,0,21,1,
14,52.0,-0.99855,0,27,1,
16,52.0,-0.99808,0,33,1,
18,52.0,-0.99752,0,39,1,
20,52.0,-0.99687,0,45,1,
22,52.0,-0.99612,0,51,1,
24,52.0,-0.99529,0,57,1,
26,52.0,-0.99437,20,63,0,
28,52.0,-0.99336,43,69,0,
30,52.0,-0.99226,67,75,0,
32,52.0,-0.99114,90,75,0,
34,52.0,-0.99001,113,75,0,
36,52.0,-0.98889,137,75,0,
38,52.0,-0.98777,160,75,0,
40,52.0,-0.98664,183,75,0,
42,52.0,-0.98552,207,75,0,
44,52.0,-0.98439,230,75,0,
46,52.0,-0.98327,253,75,0,
48,52.0,-0.98215,277,75,0,
50,52.0,-0.98102,300,75,0,
52,52.0,-0.9799,323,75,0,
54,52.0,-0.97878,347,75,0,
56,52.0,-0.97765,370,75,0,
58,52.0,-0.97653,393,75,0,
60,52.0,-0.97541,417,75,0,
62,52.0,-0.97428,440,75,0,
64,52.0,-0.97316,463,75,0,
66,52.0,-0.97203,487,75,0,
68,52.0,-0.97091,510,75,0,
70,52.0,-0.96979,533,75,0,
72,52.0,-0.96866,557,75,0,
74,52.0,-0.96754,580,75,0,
76,52.0,-0.96642,603,75,0,
78,52.0,-0.96529,627,75,0,
80,52.0,-0.96417,650,75,0,
82,52.0,-0.96305,673,75,0,
84,52.0,-0.96192,697,75,0,
86,52.0,-0.9608,720,75,0,
88,52.0,-0.95968,741,75,0,
90,52.0,-0.95855,756,75,0,
92,52.0,-0.95743,767,75,0,
94,52.00011,-0.95632,790,75,0,
96,52.00036,-0.95527,790,75,0,
98,52.00073,-0.95433,790,75,0,
100,52.00122,-0.95354,790,75,0,
102,52.0018,-0.95293,790,75,0,
104,52.00249,-0.9525,790,80,0,
106,52.00322,-0.95232,790,80,0,
108,52.00395,-0.95238,790,80,0,
110,52.00467,-0.95269,790,80,0,
112,52.00532,-0.95323,790,80,0,
114,52.0059,-0.95398,790,80,0,
116,52.00636,-0.95491,790,80,0,
118,52.0067,-0.95598,790,80,0,
120,52.00689,-0.95714,790,80,0,
122,52.00693,-0.95833,790,80,0,
124,52.00693,-0.95959,779,85,0,
126,52.00693,-0.96086,768,85,0,
128,52.00693,-0.96214,757,85,0,
130,52.00694,-0.96341,746,85,0,
132,52.00694,-0.96468,735,85,0,
134,52.00694,-0.96596,724,85,0,
136,52.00694,-0.96723,713,85,0,
138,52.00694,-0.9685,702,85,0,
140,52.00694,-0.96978,691,85,0,
142,52.00694,-0.97105,691,85,0,
144,52.00694,-0.97232,691,85,0,
146,52.00695,-0.9736,691,85,0,
148,52.00695,-0.97487,691,85,0,
150,52.00695,-0.97614,691,85,0,
152,52.00695,-0.97742,691,85,0,
154,52.00695,-0.97869,691,85,0,
156,52.00695,-0.97997,691,85,0,
158,52.00695,-0.98124,691,85,0,
160,52.00696,-0.98251,691,85,0,
162,52.00696,-0.98379,691,85,0,
164,52.00696,-0.98506,691,85,0,
166,52.00696,-0.98633,691,85,0,
168,52.00696,-0.98761,691,85,0,
170,52.00696,-0.98888,691,85,0,
172,52.00696,-0.99015,691,85,0,
174,52.00697,-0.99143,691,85,0,
176,52.00697,-0.9927,691,85,0,
178,52.00697,-0.99397,691,85,0,
180,52.00697,-0.99525,691,85,0,
182,52.00697,-0.99652,691,85,0,
184,52.00697,-0.99779,691,85,0,
186,52.00697,-0.99907,691,85,0,
188,52.00697,-1.00034,691,85,0,
190,52.00698,-1.00161,691,85,0,
192,52.00698,-1.00289,691,85,0,
194,52.00698,-1.00416,691,85,0,
196,52.00698,-1.00544,691,85,0,
198,52.00698,-1.00671,691,85,0,
200,52.00698,-1.00798,691,85,0,
202,52.00698,-1.00926,691,85,0,
204,52.00699,-1.01053,691,85,0,
206,52.00699,-1.0118,691,85,0,
208,52.00699,-1.01308,691,85,0,
210,52.00699,-1.01435,691,85,0,
212,52.00699,-1.01562,691,85,0,
214,52.00699,-1.0169,691,85,0,
216,52.00699,-1.01817,691,85,0,
218,52.007,-1.01944,691,85,0,
220,52.007,-1.02072,691,85,0,
222,52.00688,-1.02189,671,77,0,
224,52.00665,-1.0229,651,72,0,
226,52.00629,-1.0238,631,72,0,
228,52.00582,-1.02457,611,72,0,
230,52.00526,-1.02515,591,72,0,
232,52.00464,-1.02554,571,72,0,
234,52.00398,-1.02571,551,72,0,
236,52.00332,-1.02571,531,72,0,
238,52.0027,-1.02556,500,67,0,
240,52.00212,-1.0252,474,67,0,
242,52.0016,-1.02465,451,67,0,
244,52.00117,-1.02394,431,67,0,
246,52.00083,-1.0231,412,67,0,
248,52.00061,-1.02216,395,67,0,
250,52.00049,-1.02118,378,67,0,
252,52.0004,-1.02019,361,67,0,
254,52.00032,-1.01919,344,67,0,
256,52.00026,-1.01819,328,67,0,
258,52.00021,-1.01719,312,67,0,
260,52.00017,-1.01619,296,67,0,
262,52.00014,-1.01519,280,67,0,
264,52.00011,-1.01418,264,67,0,
266,52.00009,-1.01318,248,67,0,
268,52.00007,-1.01218,232,67,0,
270,52.00006,-1.01117,216,67,0,
272,52.00005,-1.01017,200,67,0,
274,52.00004,-1.00917,184,67,0,
276,52.00003,-1.00816,168,67,0,
278,52.00003,-1.00716,152,67,0,
280,52.00002,-1.00616,136,67,0,
282,52.00002,-1.00515,120,67,0,
284,52.00001,-1.00415,104,67,0,
286,52.00001,-1.00314,89,67,0,
288,52.00001,-1.00214,73,67,0,
290,52.00001,-1.00114,57,67,0,
292,52.00001,-1.00013,41,67,0,
294,52.0,-0.99913,25,67,0,
296,52.0,-0.99813,10,67,0,
298,52.0,-0.99721,4,59,0,
300,52.0,-0.99638,0,55,1,
302,52.0,-0.99565,0,47,1,
304,52.0,-0.99503,0,39,1,
306,52.0,-0.99454,0,31,1,
308,52.0,-0.99416,0,23,1,
310,52.0,-0.99391,0,15,1,
312,52.0,-0.99377,0,7,1,
314,52.0,-0.99375,0,0,1,
316,52.0,-0.99375,0,0,1,
318,52.0,-0.99375,0,0,1,
