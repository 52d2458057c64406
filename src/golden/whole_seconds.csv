time_s,latitude,longitude,height_ft,speed_kt,on_ground,action
0,52.0,-0.99956,0,0,1,
1,52.0,-0.99956,0,0,1,
2,52.0,-0.99956,0,0,1,
3,52.0,-0.99956,0,0,1,
4,52.0,-0.99956,0,0,1,
5,52.0,-0.99954,0,3,1,
6,52.0,-0.9995,0,6,1,
7,52.0,-0.99943,0,9,1,
8,52.0,-0.99935,0,12,1,
9,52.0,-0.99924,0,15,1,
10,52.0,-0.99911,0,18,1,
11,52.0,-0.99896,0,21,1,
12,52.0,-0.99879,0,24,1,
13,52.0,-0.99859,0,26,1,
14,52.0,-0.99838,0,29,1,
15,52.0,-0.99814,0,32,1,
16,52.0,-0.99788,0,35,1,
17,52.0,-0.9976,0,38,1,
18,52.0,-0.9973,0,41,1,
19,52.0,-0.99697,0,44,1,
20,52.0,-0.99663,0,47,1,
21,52.0,-0.99626,0,50,1,
22,52.0,-0.99587,0,53,1,
23,52.0,-0.99546,0,56,1,
24,52.0,-0.99503,0,59,1,
25,52.0,-0.99457,8,62,0,
26,52.0,-0.99421,20,65,0,
27,52.0,-0.99382,31,68,0,
28,52.0,-0.99341,42,71,0,
29,52.0,-0.99298,54,74,0,
30,52.0,-0.99254,65,75,0,
31,52.0,-0.9921,77,75,0,
32,52.0,-0.99166,88,75,0,
33,52.0,-0.99122,100,75,0,
34,52.0,-0.99078,111,75,0,
35,52.0,-0.99034,122,75,0,
36,52.0,-0.9899,134,75,0,
37,52.0,-0.98946,145,75,0,
38,52.0,-0.98902,157,75,0,
39,52.0,-0.98858,168,75,0,
40,52.0,-0.98814,180,75,0,
41,52.0,-0.9877,191,75,0,
42,52.0,-0.98726,203,75,0,
43,52.0,-0.98682,214,75,0,
44,52.0,-0.98637,226,75,0,
45,52.0,-0.98593,237,75,0,
46,52.0,-0.98549,248,75,0,
47,52.0,-0.98505,260,75,0,
48,52.0,-0.98461,271,75,0,
49,52.0,-0.98417,283,75,0,
50,52.0,-0.98373,294,75,0,
50,52.0,-0.98329,306,75,0,
51,52.0,-0.98285,317,75,0,
52,52.0,-0.98241,328,75,0,
53,52.0,-0.98197,340,75,0,
54,52.0,-0.98153,351,75,0,
55,52.0,-0.98109,363,75,0,
56,52.0,-0.98065,374,75,0,
57,52.0,-0.98021,386,75,0,
58,52.0,-0.97977,397,75,0,
59,52.0,-0.97932,408,75,0,
60,52.0,-0.97888,420,75,0,
61,52.0,-0.97844,431,75,0,
62,52.0,-0.978,443,75,0,
63,52.0,-0.97756,454,75,0,
64,52.0,-0.97712,466,75,0,
65,52.0,-0.97668,477,75,0,
66,52.0,-0.97624,489,75,0,
67,52.0,-0.9758,500,75,0,
68,52.0,-0.97536,511,75,0,
69,52.00003,-0.97492,523,75,0,
70,52.00008,-0.97449,534,75,0,
71,52.00017,-0.97406,546,75,0,
72,52.00028,-0.97365,557,75,0,
73,52.00042,-0.97325,569,75,0,
74,52.00058,-0.97288,580,75,0,
75,52.00077,-0.97252,592,75,0,
76,52.00099,-0.9722,603,75,0,
77,52.00122,-0.97191,614,75,0,
78,52.00148,-0.97165,626,75,0,
79,52.00177,-0.97144,637,75,0,
80,52.00206,-0.97127,649,75,0,
81,52.00238,-0.97114,660,75,0,
82,52.00271,-0.97107,672,75,0,
83,52.00305,-0.97105,683,75,0,
84,52.00339,-0.97105,694,75,0,
85,52.00373,-0.97105,706,75,0,
86,52.00407,-0.97105,717,75,0,
87,52.00441,-0.97105,729,75,0,
88,52.00475,-0.97105,740,75,0,
89,52.00509,-0.97105,752,75,0,
90,52.00543,-0.97105,763,75,0,
91,52.00578,-0.97111,774,78,0,
92,52.00616,-0.97124,786,81,0,
93,52.00654,-0.97144,797,84,0,
94,52.00692,-0.97171,809,87,0,
95,52.00731,-0.97206,820,90,0,
96,52.00767,-0.97248,832,90,0,
97,52.00801,-0.97296,843,90,0,
98,52.00832,-0.9735,855,90,0,
99,52.0086,-0.9741,866,90,0,
100,52.00884,-0.97475,878,90,0,
100,52.00904,-0.97543,889,90,0,
101,52.0092,-0.97615,900,90,0,
102,52.00931,-0.9769,912,90,0,
103,52.00938,-0.97766,923,90,0,
104,52.00939,-0.97844,935,90,0,
105,52.00939,-0.97921,946,90,0,
106,52.00939,-0.97998,958,90,0,
107,52.00939,-0.98075,969,90,0,
108,52.00939,-0.98152,980,90,0,
109,52.00939,-0.98229,992,90,0,
110,52.0094,-0.98306,1003,90,0,
111,52.0094,-0.98383,1015,90,0,
112,52.0094,-0.98461,1026,90,0,
113,52.0094,-0.98538,1038,90,0,
114,52.0094,-0.98615,1049,90,0,
115,52.0094,-0.98692,1060,90,0,
116,52.0094,-0.98769,1072,90,0,
117,52.0094,-0.98846,1083,90,0,
118,52.0094,-0.98923,1095,90,0,
119,52.0094,-0.99,1106,90,0,
120,52.0094,-0.99077,1118,90,0,
121,52.0094,-0.99155,1129,90,0,
122,52.00941,-0.99232,1140,90,0,
123,52.00941,-0.99309,1150,90,0,
124,52.00941,-0.99386,1158,90,0,
125,52.00941,-0.99463,1165,90,0,
126,52.00941,-0.9954,1171,90,0,
127,52.00941,-0.99617,1176,90,0,
128,52.00941,-0.99694,1180,90,0,
129,52.00941,-0.99772,1183,90,0,
130,52.00941,-0.99849,1186,90,0,
131,52.00941,-0.99926,1188,90,0,
132,52.00941,-1.00003,1190,90,0,
133,52.00941,-1.0008,1192,90,0,
134,52.00942,-1.00157,1193,90,0,
135,52.00942,-1.00234,1194,90,0,
136,52.00942,-1.00311,1195,90,0,
137,52.00942,-1.00388,1196,90,0,
138,52.00942,-1.00466,1197,90,0,
139,52.00942,-1.00543,1197,90,0,
140,52.00942,-1.0062,1198,90,0,
141,52.00942,-1.00697,1198,90,0,
142,52.00942,-1.00774,1198,90,0,
143,52.00942,-1.00851,1199,90,0,
144,52.00942,-1.00928,1199,90,0,
145,52.00942,-1.01005,1199,90,0,
146,52.00943,-1.01083,1199,90,0,
147,52.00943,-1.0116,1199,90,0,
148,52.00943,-1.01237,1199,90,0,
149,52.00943,-1.01314,1200,90,0,
150,52.00943,-1.01391,1200,90,0,
150,52.00943,-1.01468,1200,90,0,
151,52.00938,-1.01542,1190,86,0,
152,52.00929,-1.01612,1180,82,0,
153,52.00917,-1.01676,1170,78,0,
154,52.00901,-1.01736,1160,74,0,
155,52.00882,-1.0179,1151,72,0,
156,52.0086,-1.01841,1141,72,0,
157,52.00835,-1.01887,1131,72,0,
158,52.00808,-1.01928,1121,72,0,
159,52.00779,-1.01964,1111,72,0,
160,52.00748,-1.01994,1102,72,0,
161,52.00716,-1.02019,1092,72,0,
162,52.00683,-1.02038,1082,72,0,
163,52.0065,-1.02051,1072,72,0,
164,52.00616,-1.02058,1062,72,0,
165,52.00583,-1.0206,1053,72,0,
166,52.00551,-1.0206,1043,72,0,
167,52.00518,-1.0206,1033,72,0,
168,52.00486,-1.0206,1023,72,0,
169,52.00453,-1.0206,1013,72,0,
170,52.0042,-1.0206,1004,72,0,
171,52.00388,-1.0206,994,72,0,
172,52.00355,-1.0206,984,72,0,
173,52.00325,-1.02055,968,68,0,
174,52.00297,-1.02046,953,67,0,
175,52.0027,-1.02032,937,67,0,
176,52.00244,-1.02014,922,67,0,
177,52.00221,-1.01992,906,67,0,
178,52.00199,-1.01967,891,67,0,
179,52.0018,-1.0194,875,67,0,
180,52.00162,-1.0191,860,67,0,
181,52.00147,-1.01877,844,67,0,
182,52.00135,-1.01843,829,67,0,
183,52.00124,-1.01808,813,67,0,
184,52.00115,-1.01772,798,67,0,
185,52.00106,-1.01736,782,67,0,
186,52.00098,-1.01699,767,67,0,
187,52.00091,-1.01662,751,67,0,
188,52.00084,-1.01625,736,67,0,
189,52.00077,-1.01588,720,67,0,
190,52.00071,-1.01551,705,67,0,
191,52.00066,-1.01513,689,67,0,
192,52.00061,-1.01476,674,67,0,
193,52.00056,-1.01438,658,67,0,
194,52.00052,-1.014,642,67,0,
195,52.00048,-1.01363,627,67,0,
196,52.00044,-1.01325,611,67,0,
197,52.00041,-1.01287,596,67,0,
198,52.00038,-1.01249,580,67,0,
199,52.00035,-1.01211,565,67,0,
200,52.00032,-1.01173,549,67,0,
200,52.0003,-1.01135,534,67,0,
201,52.00028,-1.01097,518,67,0,
202,52.00025,-1.01059,503,67,0,
203,52.00024,-1.01021,487,67,0,
204,52.00022,-1.00982,472,67,0,
205,52.0002,-1.00944,456,67,0,
206,52.00019,-1.00906,441,67,0,
207,52.00017,-1.00868,425,67,0,
208,52.00016,-1.0083,410,67,0,
209,52.00015,-1.00792,394,67,0,
210,52.00013,-1.00754,379,67,0,
211,52.00012,-1.00715,363,67,0,
212,52.00012,-1.00677,348,67,0,
213,52.00011,-1.00639,332,67,0,
214,52.0001,-1.00601,316,67,0,
215,52.00009,-1.00563,301,67,0,
216,52.00008,-1.00525,285,67,0,
217,52.00008,-1.00486,270,67,0,
218,52.00007,-1.00448,254,67,0,
219,52.00007,-1.0041,239,67,0,
220,52.00006,-1.00372,223,67,0,
221,52.00006,-1.00334,208,67,0,
222,52.00005,-1.00296,192,67,0,
223,52.00005,-1.00257,177,67,0,
224,52.00004,-1.00219,161,67,0,
225,52.00004,-1.00181,147,67,0,
226,52.00004,-1.00143,133,67,0,
227,52.00004,-1.00105,120,67,0,
228,52.00003,-1.00066,108,67,0,
229,52.00003,-1.00028,96,67,0,
230,52.00003,-0.9999,85,67,0,
231,52.00003,-0.99952,74,67,0,
232,52.00002,-0.99914,64,67,0,
233,52.00002,-0.99875,54,67,0,
234,52.00002,-0.99837,45,67,0,
235,52.00002,-0.99799,36,67,0,
236,52.00002,-0.99761,27,67,0,
237,52.00002,-0.99723,18,67,0,
238,52.00001,-0.99685,10,67,0,
239,52.00001,-0.99649,8,63,0,
240,52.00001,-0.99617,5,59,0,
241,52.00001,-0.99587,3,56,0,
242,52.00001,-0.99557,0,56,0,
243,52.00001,-0.99527,0,55,1,
244,52.00001,-0.99501,0,51,1,
245,52.00001,-0.99477,0,47,1,
246,52.00001,-0.99456,0,43,1,
247,52.00001,-0.99439,0,39,1,
248,52.00001,-0.99424,0,35,1,
249,52.00001,-0.99411,0,32,1,
250,52.00001,-0.99402,0,28,1,
250,52.00001,-0.99396,0,24,1,
251,52.00001,-0.99392,0,20,1,
252,52.00001,-0.99392,0,16,1,
253,52.00001,-0.99392,0,12,1,
254,52.00001,-0.99392,0,8,1,
255,52.00001,-0.99392,0,4,1,
256,52.00001,-0.99392,0,0,1,
257,52.00001,-0.99392,0,0,1,
258,52.00001,-0.99392,0,0,1,
259,52.00001,-0.99392,0,0,1,
260,52.00001,-0.99392,0,0,1,
261,52.00001,-0.99392,0,0,1,
