time_s,latitude,longitude,height_ft,speed_kt,on_ground,action
4,52.0,-1.02027,892,70,0,
8,52.0,-1.01817,882,70,0,
12,52.0,-1.01607,872,70,0,
16,52.0,-1.01398,862,70,0,
20,52.0,-1.01188,852,70,0,
24,52.0,-1.00978,842,70,0,
28,52.0,-1.00768,832,70,0,
32,52.0,-1.00559,822,70,0,
36,52.0,-1.00349,812,70,0,
40,52.0,-1.00139,802,70,0,
44,52.0,-0.99929,792,70,0,
48,52.0,-0.9972,782,70,0,
52,52.0,-0.9951,772,70,0,
56,52.0,-0.993,762,70,0,
60,52.0,-0.9909,752,70,0,
64,52.0,-0.98881,742,70,0,
68,52.0,-0.98671,732,70,0,
72,52.0,-0.98461,722,70,0,
76,52.0,-0.98252,712,70,0,
80,52.00003,-0.98042,703,70,0,
84,52.00049,-0.97848,697,70,0,
88,52.0014,-0.977,690,70,0,
92,52.0026,-0.97626,683,70,0,
96,52.0039,-0.9762,677,70,0,
100,52.00519,-0.9762,670,70,0,
104,52.00649,-0.9762,663,70,0,
108,52.00773,-0.97674,657,70,0,
112,52.00873,-0.97805,650,70,0,
116,52.00931,-0.97991,643,70,0,
120,52.00941,-0.98199,637,70,0,
124,52.00942,-0.98409,630,70,0,
128,52.00942,-0.98625,627,76,0,
132,52.00942,-0.98864,627,80,0,
136,52.00942,-0.99104,628,80,0,
140,52.00943,-0.99344,628,80,0,
144,52.00943,-0.99583,628,80,0,
148,52.00943,-0.99823,628,80,0,
152,52.00943,-1.00063,629,80,0,
156,52.00944,-1.00302,629,80,0,
160,52.00944,-1.00542,630,80,0,
164,52.00944,-1.00782,630,80,0,
168,52.00944,-1.01022,630,80,0,
172,52.00945,-1.01261,630,80,0,
176,52.00945,-1.01501,631,80,0,
180,52.00945,-1.01741,631,80,0,
184,52.00945,-1.01981,632,80,0,
188,52.00946,-1.0222,632,80,0,
192,52.00911,-1.0243,592,72,0,
196,52.00828,-1.02597,552,72,0,
200,52.00711,-1.02695,512,72,0,
204,52.00578,-1.02712,480,72,0,
208,52.00445,-1.02712,464,72,0,
212,52.00314,-1.02706,451,68,0,
216,52.00199,-1.02635,427,67,0,
220,52.00112,-1.02494,406,67,0,
224,52.00067,-1.02308,384,67,0,
228,52.00044,-1.02111,359,67,0,
232,52.00029,-1.01912,332,67,0,
236,52.00019,-1.01712,303,67,0,
240,52.00012,-1.01511,273,67,0,
244,52.00008,-1.0131,243,67,0,
248,52.00005,-1.0111,212,67,0,
252,52.00004,-1.00909,181,67,0,
256,52.00002,-1.00708,150,67,0,
260,52.00002,-1.00508,118,67,0,
264,52.00001,-1.00307,87,67,0,
268,52.00001,-1.00106,56,67,0,
272,52.0,-0.99905,24,67,0,
276,52.0,-0.99714,3,59,0,
280,52.0,-0.99557,0,47,1,
284,52.0,-0.99446,0,31,1,
288,52.0,-0.99383,0,15,1,
292,52.0,-0.99367,0,0,1,
296,52.0,-0.99367,0,0,1,
