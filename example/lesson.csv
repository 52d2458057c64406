time_s,latitude,longitude,height_ft,speed_kt,on_ground,action
1,52.039865,-1.100379,0.0,0,1,
2,52.039865,-1.100379,0.0,0,1,
3,52.039865,-1.100379,0.0,0,1,
4,52.039865,-1.100379,0.0,0,1,
5,52.039862,-1.100387,0.0,2,1,
6,52.039853,-1.100411,0.0,5,1,
7,52.039839,-1.100452,0.0,7,1,
8,52.039818,-1.100509,0.0,10,1,
9,52.039792,-1.100582,0.0,13,1,
10,52.039760,-1.100671,0.0,15,1,
11,52.039722,-1.100776,0.0,18,1,
12,52.039678,-1.100897,0.0,20,1,
13,52.039628,-1.101035,0.0,23,1,
14,52.039573,-1.101189,0.0,25,1,
15,52.039511,-1.101359,0.0,28,1,
16,52.039445,-1.101546,0.0,30,1,
17,52.039372,-1.101748,0.0,33,1,
18,52.039293,-1.101967,0.0,35,1,
19,52.039209,-1.102203,0.0,38,1,
20,52.039120,-1.102454,0.0,40,1,
21,52.039024,-1.102722,0.0,42,1,
22,52.038924,-1.103007,0.0,45,1,
23,52.038817,-1.103308,0.0,47,1,
24,52.038705,-1.103625,0.0,50,1,
25,52.038587,-1.103958,0.0,52,1,
26,52.038464,-1.104308,0.0,55,1,
27,52.038348,-1.104638,4.1,58,0,
28,52.038226,-1.104983,15.5,61,0,
29,52.038100,-1.105344,28.0,63,0,
30,52.037967,-1.105722,40.5,65,0,
31,52.037829,-1.106115,53.0,67,0,
32,52.037684,-1.106525,65.5,70,0,
33,52.037534,-1.106951,78.0,71,0,
34,52.037382,-1.107381,90.5,71,0,
35,52.037230,-1.107812,103.0,72,0,
36,52.037078,-1.108242,115.5,72,0,
37,52.036926,-1.108672,128.0,72,0,
38,52.036773,-1.109102,140.5,71,0,
39,52.036620,-1.109532,153.0,72,0,
40,52.036467,-1.109961,165.5,72,0,
41,52.036314,-1.110390,178.0,71,0,
42,52.036160,-1.110819,190.5,72,0,
43,52.036007,-1.111248,203.0,72,0,
44,52.035853,-1.111677,215.5,73,0,
45,52.035699,-1.112106,228.0,72,0,
46,52.035545,-1.112534,240.5,72,0,
47,52.035390,-1.112962,253.0,73,0,
48,52.035236,-1.113391,265.5,72,0,
49,52.035082,-1.113819,278.0,73,0,
50,52.034927,-1.114247,290.5,72,0,
51,52.034773,-1.114675,303.0,72,0,
52,52.034618,-1.115103,315.5,73,0,
53,52.034464,-1.115532,328.0,72,0,
54,52.034310,-1.115960,340.5,72,0,
55,52.034156,-1.116389,353.0,71,0,
56,52.034002,-1.116817,365.5,72,0,
57,52.033848,-1.117246,378.0,72,0,
58,52.033694,-1.117675,390.5,72,0,
59,52.033541,-1.118104,403.0,72,0,
60,52.033387,-1.118533,415.5,73,0,
61,52.033234,-1.118963,428.0,72,0,
62,52.033082,-1.119393,440.5,72,0,
63,52.032929,-1.119823,453.0,72,0,
64,52.032777,-1.120253,465.5,71,0,
65,52.032624,-1.120683,478.0,72,0,
66,52.032472,-1.121113,490.5,72,0,
67,52.032319,-1.121544,503.0,74,0,
68,52.032141,-1.121963,515.5,75,0,
69,52.031930,-1.122354,528.0,75,0,
70,52.031693,-1.122704,540.5,75,0,
71,52.031432,-1.123010,553.0,75,0,
72,52.031151,-1.123268,565.5,74,0,
73,52.030852,-1.123474,578.0,76,0,
74,52.030540,-1.123626,590.5,75,0,
75,52.030216,-1.123721,603.0,75,0,
76,52.029886,-1.123759,615.5,74,0,
77,52.029553,-1.123738,628.0,75,0,
78,52.029221,-1.123658,640.5,76,0,
79,52.028894,-1.123520,653.0,76,0,
80,52.028575,-1.123325,665.5,74,0,
81,52.028267,-1.123074,678.0,74,0,
82,52.027975,-1.122771,690.5,75,0,
83,52.027688,-1.122452,703.0,75,0,
84,52.027402,-1.122133,715.5,75,0,
85,52.027115,-1.121814,728.0,75,0,
86,52.026828,-1.121495,740.5,74,0,
87,52.026541,-1.121176,753.0,75,0,
88,52.026254,-1.120857,765.5,76,0,
89,52.025968,-1.120538,778.0,75,0,
90,52.025681,-1.120219,790.5,74,0,
91,52.025394,-1.119900,803.0,75,0,
92,52.025108,-1.119577,815.5,76,0,
93,52.024830,-1.119207,828.0,77,0,
94,52.024566,-1.118777,840.5,81,0,
95,52.024321,-1.118288,853.0,83,0,
96,52.024100,-1.117743,865.5,86,0,
97,52.023907,-1.117145,878.0,88,0,
98,52.023746,-1.116499,890.5,90,0,
99,52.023625,-1.115823,902.3,91,0,
100,52.023546,-1.115128,912.6,90,0,
101,52.023509,-1.114420,921.7,91,0,
102,52.023516,-1.113708,929.7,90,0,
103,52.023567,-1.112999,936.8,90,0,
104,52.023660,-1.112299,943.0,90,0,
105,52.023796,-1.111616,948.6,88,0,
106,52.023973,-1.110958,953.6,90,0,
107,52.024186,-1.110329,958.2,90,0,
108,52.024408,-1.109707,962.3,89,0,
109,52.024629,-1.109085,966.1,90,0,
110,52.024851,-1.108462,969.6,90,0,
111,52.025072,-1.107840,972.9,89,0,
112,52.025294,-1.107218,975.9,90,0,
113,52.025515,-1.106596,978.8,89,0,
114,52.025737,-1.105974,981.6,90,0,
115,52.025958,-1.105352,984.1,90,0,
116,52.026180,-1.104729,986.6,91,0,
117,52.026401,-1.104107,989.0,90,0,
118,52.026623,-1.103485,991.2,90,0,
119,52.026844,-1.102863,993.4,90,0,
120,52.027066,-1.102241,995.4,89,0,
121,52.027287,-1.101619,997.4,91,0,
122,52.027509,-1.100996,999.2,89,0,
123,52.027730,-1.100374,1000.9,90,0,
124,52.027952,-1.099752,1002.5,89,0,
125,52.028173,-1.099130,1004.0,89,0,
126,52.028395,-1.098508,1005.3,90,0,
127,52.028616,-1.097885,1006.5,91,0,
128,52.028838,-1.097263,1007.6,90,0,
129,52.029059,-1.096641,1008.5,90,0,
130,52.029281,-1.096019,1009.3,90,0,
131,52.029503,-1.095397,1009.9,89,0,
132,52.029724,-1.094775,1010.3,90,0,
133,52.029946,-1.094152,1010.6,90,0,
134,52.030167,-1.093530,1010.7,90,0,
135,52.030389,-1.092908,1010.6,89,0,
136,52.030610,-1.092286,1010.4,90,0,
137,52.030832,-1.091664,1010.1,89,0,
138,52.031053,-1.091042,1009.6,90,0,
139,52.031275,-1.090419,1009.0,90,0,
140,52.031496,-1.089797,1008.3,90,0,
141,52.031718,-1.089175,1007.4,90,0,
142,52.031938,-1.088556,1004.7,89,0,
143,52.032153,-1.087953,998.9,87,0,
144,52.032362,-1.087366,993.1,83,0,
145,52.032565,-1.086794,987.2,81,0,
146,52.032763,-1.086240,981.4,77,0,
147,52.032957,-1.085695,975.6,78,0,
148,52.033150,-1.085151,969.7,79,0,
149,52.033344,-1.084607,963.9,78,0,
150,52.033538,-1.084062,958.1,78,0,
151,52.033732,-1.083518,952.2,78,0,
152,52.033926,-1.082974,946.4,78,0,
153,52.034119,-1.082430,940.6,78,0,
154,52.034313,-1.081885,934.7,78,0,
155,52.034507,-1.081341,928.9,79,0,
156,52.034701,-1.080797,923.1,79,0,
157,52.034894,-1.080253,917.2,78,0,
158,52.035088,-1.079708,911.4,78,0,
159,52.035282,-1.079164,905.6,78,0,
160,52.035476,-1.078620,899.7,79,0,
161,52.035670,-1.078076,893.9,78,0,
162,52.035863,-1.077531,888.1,78,0,
163,52.036057,-1.076987,882.2,78,0,
164,52.036251,-1.076443,876.4,77,0,
165,52.036445,-1.075898,870.6,78,0,
166,52.036639,-1.075354,864.7,79,0,
167,52.036832,-1.074810,858.9,79,0,
168,52.037026,-1.074266,853.1,78,0,
169,52.037220,-1.073722,847.1,77,0,
170,52.037431,-1.073210,839.6,75,0,
171,52.037664,-1.072748,832.1,74,0,
172,52.037914,-1.072339,824.6,71,0,
173,52.038183,-1.071979,817.1,70,0,
174,52.038471,-1.071663,809.6,70,0,
175,52.038775,-1.071395,802.1,69,0,
176,52.039092,-1.071178,794.6,69,0,
177,52.039420,-1.071014,787.1,70,0,
178,52.039754,-1.070903,779.6,70,0,
179,52.040090,-1.070847,772.1,71,0,
180,52.040426,-1.070846,764.6,71,0,
181,52.040758,-1.070899,757.1,71,0,
182,52.041083,-1.071006,749.6,71,0,
183,52.041396,-1.071165,742.1,70,0,
184,52.041695,-1.071373,734.6,69,0,
185,52.041989,-1.071597,727.1,70,0,
186,52.042283,-1.071822,719.6,72,0,
187,52.042577,-1.072047,712.1,70,0,
188,52.042870,-1.072271,704.6,69,0,
189,52.043164,-1.072496,697.1,70,0,
190,52.043458,-1.072720,689.6,71,0,
191,52.043752,-1.072945,682.1,69,0,
192,52.044045,-1.073169,674.6,70,0,
193,52.044339,-1.073394,667.1,70,0,
194,52.044633,-1.073618,659.6,71,0,
195,52.044927,-1.073843,652.1,70,0,
196,52.045219,-1.074070,644.1,69,0,
197,52.045488,-1.074325,629.9,68,0,
198,52.045731,-1.074613,614.0,66,0,
199,52.045952,-1.074938,598.2,66,0,
200,52.046148,-1.075297,582.4,67,0,
201,52.046317,-1.075684,566.5,65,0,
202,52.046459,-1.076095,550.7,67,0,
203,52.046570,-1.076525,534.9,66,0,
204,52.046651,-1.076970,519.0,65,0,
205,52.046701,-1.077423,503.6,66,0,
206,52.046719,-1.077879,489.1,66,0,
207,52.046704,-1.078334,475.4,66,0,
208,52.046661,-1.078782,462.3,66,0,
209,52.046604,-1.079226,449.9,67,0,
210,52.046537,-1.079665,438.0,65,0,
211,52.046462,-1.080101,426.6,66,0,
212,52.046380,-1.080533,415.6,66,0,
213,52.046291,-1.080961,405.0,67,0,
214,52.046196,-1.081386,394.7,65,0,
215,52.046096,-1.081807,384.7,66,0,
216,52.045991,-1.082225,375.0,65,0,
217,52.045882,-1.082640,365.6,66,0,
218,52.045769,-1.083053,356.4,66,0,
219,52.045653,-1.083463,347.4,66,0,
220,52.045534,-1.083871,338.6,67,0,
221,52.045413,-1.084277,329.9,66,0,
222,52.045289,-1.084681,321.4,66,0,
223,52.045163,-1.085083,313.0,67,0,
224,52.045036,-1.085484,304.7,67,0,
225,52.044907,-1.085884,296.6,66,0,
226,52.044777,-1.086283,288.5,67,0,
227,52.044645,-1.086680,280.6,65,0,
228,52.044513,-1.087077,272.7,67,0,
229,52.044380,-1.087473,264.9,66,0,
230,52.044246,-1.087868,257.1,66,0,
231,52.044111,-1.088263,249.5,66,0,
232,52.043976,-1.088657,241.8,67,0,
233,52.043840,-1.089051,234.3,67,0,
234,52.043705,-1.089445,226.7,66,0,
235,52.043568,-1.089838,219.2,66,0,
236,52.043432,-1.090231,211.8,66,0,
237,52.043296,-1.090624,204.3,65,0,
238,52.043159,-1.091017,196.9,65,0,
239,52.043023,-1.091410,189.6,67,0,
240,52.042886,-1.091803,182.2,66,0,
241,52.042749,-1.092196,174.9,67,0,
242,52.042613,-1.092589,167.6,65,0,
243,52.042476,-1.092982,160.3,64,0,
244,52.042339,-1.093374,153.0,66,0,
245,52.042202,-1.093767,145.8,66,0,
246,52.042065,-1.094160,138.5,67,0,
247,52.041929,-1.094553,131.3,66,0,
248,52.041792,-1.094945,124.1,66,0,
249,52.041655,-1.095338,116.9,66,0,
250,52.041518,-1.095730,109.7,66,0,
251,52.041380,-1.096123,102.5,66,0,
252,52.041243,-1.096515,95.3,65,0,
253,52.041105,-1.096907,88.1,66,0,
254,52.040968,-1.097299,80.9,66,0,
255,52.040830,-1.097691,73.8,66,0,
256,52.040692,-1.098082,66.6,66,0,
257,52.040553,-1.098474,59.4,67,0,
258,52.040415,-1.098865,52.3,65,0,
259,52.040276,-1.099256,45.1,67,0,
260,52.040137,-1.099646,38.0,66,0,
261,52.039998,-1.100037,30.8,67,0,
262,52.039859,-1.100427,23.7,67,0,
263,52.039719,-1.100817,16.5,66,0,
264,52.039579,-1.101206,10.0,65,0,
265,52.039443,-1.101585,7.6,64,0,
266,52.039312,-1.101950,5.4,62,0,
267,52.039185,-1.102303,3.3,60,0,
268,52.039063,-1.102642,1.1,56,0,
269,52.038939,-1.102986,0.0,55,1,
270,52.038813,-1.103334,0.0,53,1,
271,52.038694,-1.103666,0.0,50,1,
272,52.038580,-1.103981,0.0,48,1,
273,52.038471,-1.104285,0.0,47,1,
274,52.038357,-1.104600,0.0,50,1,
275,52.038238,-1.104931,0.0,52,1,
276,52.038112,-1.105279,0.0,55,1,
277,52.037994,-1.105608,3.9,57,0,
278,52.037871,-1.105950,15.2,61,0,
279,52.037743,-1.106309,27.8,63,0,
280,52.037608,-1.106685,40.2,64,0,
281,52.037469,-1.107077,52.8,67,0,
282,52.037323,-1.107485,65.2,70,0,
283,52.037172,-1.107909,77.8,72,0,
284,52.037020,-1.108339,90.2,72,0,
285,52.036868,-1.108769,102.8,73,0,
286,52.036715,-1.109200,115.2,72,0,
287,52.036563,-1.109630,127.8,73,0,
288,52.036412,-1.110061,140.2,72,0,
289,52.036260,-1.110492,152.8,72,0,
290,52.036108,-1.110922,165.2,73,0,
291,52.035957,-1.111353,177.8,72,0,
292,52.035805,-1.111784,190.2,72,0,
293,52.035654,-1.112215,202.8,72,0,
294,52.035502,-1.112646,215.2,72,0,
295,52.035351,-1.113077,227.8,73,0,
296,52.035199,-1.113508,240.2,73,0,
297,52.035047,-1.113938,252.8,72,0,
298,52.034895,-1.114369,265.2,72,0,
299,52.034743,-1.114799,277.8,73,0,
300,52.034591,-1.115229,290.2,72,0,
301,52.034438,-1.115659,302.8,72,0,
302,52.034286,-1.116089,315.2,72,0,
303,52.034133,-1.116519,327.8,72,0,
304,52.033980,-1.116948,340.2,73,0,
305,52.033826,-1.117377,352.8,73,0,
306,52.033673,-1.117807,365.2,73,0,
307,52.033519,-1.118235,377.8,71,0,
308,52.033365,-1.118664,390.2,73,0,
309,52.033211,-1.119093,402.8,72,0,
310,52.033057,-1.119521,415.2,72,0,
311,52.032903,-1.119949,427.8,72,0,
312,52.032748,-1.120378,440.2,73,0,
313,52.032594,-1.120806,452.8,73,0,
314,52.032439,-1.121234,465.2,73,0,
315,52.032285,-1.121662,477.8,72,0,
316,52.032130,-1.122090,490.2,72,0,
317,52.031975,-1.122518,502.8,73,0,
318,52.031795,-1.122935,515.2,75,0,
319,52.031582,-1.123324,527.8,74,0,
320,52.031344,-1.123672,540.2,75,0,
321,52.031082,-1.123975,552.8,75,0,
322,52.030799,-1.124230,565.2,75,0,
323,52.030500,-1.124432,577.8,76,0,
324,52.030186,-1.124581,590.2,74,0,
325,52.029862,-1.124673,602.8,75,0,
326,52.029532,-1.124707,615.2,75,0,
327,52.029199,-1.124682,627.8,75,0,
328,52.028867,-1.124599,640.2,76,0,
329,52.028540,-1.124457,652.8,76,0,
330,52.028221,-1.124258,665.2,75,0,
331,52.027915,-1.124004,677.8,75,0,
332,52.027624,-1.123698,690.2,74,0,
333,52.027337,-1.123379,702.8,75,0,
334,52.027050,-1.123060,715.2,76,0,
335,52.026763,-1.122741,727.8,75,0,
336,52.026477,-1.122422,740.2,75,0,
337,52.026190,-1.122103,752.8,75,0,
338,52.025903,-1.121784,765.2,75,0,
339,52.025616,-1.121465,777.8,76,0,
340,52.025329,-1.121146,790.2,75,0,
341,52.025043,-1.120827,802.8,75,0,
342,52.024756,-1.120504,815.2,75,0,
343,52.024479,-1.120131,827.8,79,0,
344,52.024216,-1.119698,840.2,81,0,
345,52.023972,-1.119207,852.8,83,0,
346,52.023752,-1.118660,865.2,86,0,
347,52.023560,-1.118060,877.8,88,0,
348,52.023401,-1.117412,890.2,91,0,
349,52.023281,-1.116736,902.8,90,0,
350,52.023203,-1.116040,915.2,90,0,
351,52.023169,-1.115332,927.8,90,0,
352,52.023177,-1.114620,940.2,91,0,
353,52.023230,-1.113910,952.8,89,0,
354,52.023325,-1.113211,965.2,90,0,
355,52.023462,-1.112530,977.8,90,0,
356,52.023640,-1.111873,990.2,90,0,
357,52.023855,-1.111244,1002.8,90,0,
358,52.024076,-1.110622,1015.2,90,0,
359,52.024298,-1.110000,1027.8,90,0,
360,52.024519,-1.109378,1040.2,90,0,
361,52.024741,-1.108755,1052.8,91,0,
362,52.024962,-1.108133,1065.2,90,0,
363,52.025184,-1.107511,1076.8,90,0,
364,52.025406,-1.106889,1086.8,91,0,
365,52.025627,-1.106267,1095.3,89,0,
366,52.025849,-1.105645,1102.6,90,0,
367,52.026070,-1.105022,1108.7,90,0,
368,52.026292,-1.104400,1113.9,91,0,
369,52.026513,-1.103778,1118.2,90,0,
370,52.026735,-1.103156,1121.8,90,0,
371,52.026956,-1.102534,1124.7,90,0,
372,52.027178,-1.101912,1127.1,90,0,
373,52.027399,-1.101289,1129.0,90,0,
374,52.027621,-1.100667,1130.5,88,0,
375,52.027842,-1.100045,1131.6,90,0,
376,52.028064,-1.099423,1132.4,90,0,
377,52.028285,-1.098801,1133.1,91,0,
378,52.028507,-1.098179,1133.5,90,0,
379,52.028728,-1.097556,1133.8,90,0,
380,52.028950,-1.096934,1134.0,90,0,
381,52.029171,-1.096312,1134.2,90,0,
382,52.029393,-1.095690,1134.3,90,0,
383,52.029614,-1.095068,1134.4,90,0,
384,52.029836,-1.094446,1134.5,90,0,
385,52.030057,-1.093823,1134.6,89,0,
386,52.030279,-1.093201,1134.9,91,0,
387,52.030500,-1.092579,1135.1,90,0,
388,52.030722,-1.091957,1135.5,89,0,
389,52.030944,-1.091335,1135.9,91,0,
390,52.031165,-1.090713,1136.5,89,0,
391,52.031387,-1.090090,1137.1,90,0,
392,52.031608,-1.089468,1137.9,90,0,
393,52.031830,-1.088846,1138.6,89,0,
394,52.032047,-1.088235,1134.4,87,0,
395,52.032259,-1.087640,1128.6,84,0,
396,52.032465,-1.087061,1122.8,81,0,
397,52.032665,-1.086498,1116.9,80,0,
398,52.032860,-1.085951,1111.1,78,0,
399,52.033054,-1.085407,1105.3,79,0,
400,52.033248,-1.084862,1099.4,78,0,
401,52.033442,-1.084318,1093.6,77,0,
402,52.033635,-1.083774,1087.8,78,0,
403,52.033829,-1.083230,1081.9,78,0,
404,52.034023,-1.082685,1076.1,77,0,
405,52.034217,-1.082141,1070.3,78,0,
406,52.034411,-1.081597,1064.4,78,0,
407,52.034604,-1.081053,1058.6,78,0,
408,52.034798,-1.080508,1052.8,78,0,
409,52.034992,-1.079964,1046.9,78,0,
410,52.035186,-1.079420,1041.1,78,0,
411,52.035379,-1.078875,1035.3,78,0,
412,52.035573,-1.078331,1029.4,78,0,
413,52.035767,-1.077787,1023.6,78,0,
414,52.035961,-1.077243,1017.8,78,0,
415,52.036155,-1.076698,1011.9,78,0,
416,52.036348,-1.076154,1006.1,78,0,
417,52.036542,-1.075610,1000.3,78,0,
418,52.036736,-1.075066,994.4,77,0,
419,52.036930,-1.074521,988.6,77,0,
420,52.037124,-1.073977,982.8,78,0,
421,52.037323,-1.073444,975.9,76,0,
422,52.037546,-1.072958,968.4,74,0,
423,52.037789,-1.072524,960.9,71,0,
424,52.038048,-1.072141,953.4,70,0,
425,52.038327,-1.071803,945.9,70,0,
426,52.038624,-1.071512,938.4,69,0,
427,52.038935,-1.071271,930.9,70,0,
428,52.039258,-1.071081,923.4,69,0,
429,52.039589,-1.070944,915.9,70,0,
430,52.039925,-1.070862,908.4,71,0,
431,52.040262,-1.070834,900.9,70,0,
432,52.040597,-1.070861,893.4,70,0,
433,52.040925,-1.070943,885.9,69,0,
434,52.041244,-1.071077,878.4,70,0,
435,52.041550,-1.071262,870.9,71,0,
436,52.041845,-1.071484,863.4,69,0,
437,52.042139,-1.071709,855.9,70,0,
438,52.042432,-1.071933,848.4,71,0,
439,52.042726,-1.072158,840.9,70,0,
440,52.043020,-1.072382,833.4,70,0,
441,52.043314,-1.072607,825.9,69,0,
442,52.043607,-1.072831,818.4,70,0,
443,52.043901,-1.073056,810.9,71,0,
444,52.044195,-1.073280,803.4,71,0,
445,52.044489,-1.073505,795.9,70,0,
446,52.044782,-1.073729,788.4,70,0,
447,52.045076,-1.073954,780.9,70,0,
448,52.045367,-1.074200,770.3,71,0,
449,52.045647,-1.074503,754.5,74,0,
450,52.045912,-1.074862,738.7,78,0,
451,52.046157,-1.075276,722.9,80,0,
452,52.046378,-1.075742,707.0,81,0,
453,52.046568,-1.076248,691.2,83,0,
454,52.046722,-1.076780,675.4,81,0,
455,52.046839,-1.077334,659.5,83,0,
456,52.046917,-1.077901,643.7,82,0,
457,52.046955,-1.078477,627.9,82,0,
458,52.046954,-1.079053,612.0,82,0,
459,52.046913,-1.079623,596.2,82,0,
460,52.046834,-1.080181,580.4,83,0,
461,52.046716,-1.080719,564.5,82,0,
462,52.046563,-1.081234,548.7,82,0,
463,52.046400,-1.081740,532.9,82,0,
464,52.046235,-1.082244,517.0,81,0,
465,52.046069,-1.082747,501.2,82,0,
466,52.045901,-1.083250,485.5,83,0,
467,52.045733,-1.083751,470.3,82,0,
468,52.045564,-1.084252,455.8,83,0,
469,52.045394,-1.084752,441.8,84,0,
470,52.045223,-1.085252,428.2,82,0,
471,52.045052,-1.085751,415.1,82,0,
472,52.044880,-1.086249,402.4,81,0,
473,52.044708,-1.086747,390.0,82,0,
474,52.044535,-1.087245,377.9,83,0,
475,52.044362,-1.087742,366.2,82,0,
476,52.044188,-1.088238,354.7,82,0,
477,52.044014,-1.088735,343.4,82,0,
478,52.043839,-1.089230,332.4,81,0,
478.22,,,,,,pause
523.22,,,,,,resume
524,52.043664,-1.089726,321.5,81,0,
525,52.043488,-1.090221,310.8,81,0,
526,52.043312,-1.090715,300.3,81,0,
527,52.043136,-1.091209,289.9,82,0,
528,52.042959,-1.091703,279.7,83,0,
529,52.042782,-1.092197,269.6,82,0,
530,52.042605,-1.092691,259.6,82,0,
531,52.042428,-1.093184,249.6,81,0,
532,52.042251,-1.093678,239.8,82,0,
533,52.042074,-1.094171,230.0,82,0,
534,52.041896,-1.094664,220.3,83,0,
535,52.041719,-1.095157,210.7,83,0,
536,52.041541,-1.095651,201.1,82,0,
537,52.041364,-1.096144,191.6,82,0,
538,52.041187,-1.096637,182.2,82,0,
539,52.041010,-1.097131,172.7,82,0,
540,52.040833,-1.097624,163.4,82,0,
541,52.040656,-1.098118,154.0,82,0,
542,52.040479,-1.098612,144.7,82,0,
543,52.040304,-1.099105,136.4,82,0,
544,52.040133,-1.099583,135.4,79,0,
545,52.039969,-1.100045,142.7,76,0,
546,52.039810,-1.100492,155.1,73,0,
547,52.039657,-1.100924,167.6,72,0,
548,52.039505,-1.101354,180.1,71,0,
549,52.039353,-1.101784,192.6,71,0,
550,52.039201,-1.102215,205.1,72,0,
551,52.039049,-1.102646,217.6,72,0,
552,52.038897,-1.103076,230.1,72,0,
553,52.038746,-1.103507,242.6,73,0,
554,52.038594,-1.103938,255.1,72,0,
555,52.038443,-1.104369,267.6,73,0,
556,52.038291,-1.104800,280.1,72,0,
557,52.038140,-1.105231,292.6,73,0,
558,52.037988,-1.105662,305.1,72,0,
559,52.037837,-1.106093,317.6,71,0,
560,52.037685,-1.106524,330.1,73,0,
561,52.037533,-1.106954,342.6,72,0,
562,52.037382,-1.107385,355.1,71,0,
563,52.037229,-1.107815,367.6,72,0,
564,52.037077,-1.108245,380.1,72,0,
565,52.036925,-1.108676,392.6,71,0,
566,52.036772,-1.109105,405.1,72,0,
567,52.036619,-1.109535,417.6,72,0,
568,52.036466,-1.109964,430.1,73,0,
569,52.036313,-1.110394,442.6,73,0,
570,52.036159,-1.110823,455.1,73,0,
571,52.036005,-1.111251,467.6,73,0,
572,52.035851,-1.111680,480.1,71,0,
573,52.035697,-1.112109,492.6,72,0,
574,52.035543,-1.112537,505.1,72,0,
575,52.035389,-1.112965,517.6,70,0,
576,52.035234,-1.113394,530.1,72,0,
577,52.035080,-1.113822,542.6,73,0,
578,52.034926,-1.114250,555.1,72,0,
579,52.034771,-1.114678,567.6,72,0,
580,52.034617,-1.115106,580.1,71,0,
581,52.034448,-1.115529,592.6,74,0,
582,52.034244,-1.115929,605.1,75,0,
583,52.034014,-1.116290,617.6,75,0,
584,52.033759,-1.116608,630.1,74,0,
585,52.033483,-1.116878,642.6,75,0,
586,52.033188,-1.117098,655.1,75,0,
587,52.032879,-1.117264,667.6,76,0,
588,52.032558,-1.117374,680.1,75,0,
589,52.032229,-1.117426,692.6,74,0,
590,52.031897,-1.117420,705.1,74,0,
591,52.031564,-1.117356,717.6,75,0,
592,52.031235,-1.117232,730.1,75,0,
593,52.030913,-1.117052,742.6,75,0,
594,52.030603,-1.116815,755.1,75,0,
595,52.030307,-1.116524,767.6,75,0,
595.86,,,,,,pause
607.86,,,,,,reposition
615.86,,,,,,resume
616,52.051663,-1.067241,629.0,67,0,
617,52.051523,-1.067635,621.8,65,0,
618,52.051383,-1.068025,614.6,66,0,
619,52.051244,-1.068416,607.4,65,0,
620,52.051104,-1.068805,600.2,67,0,
621,52.050964,-1.069195,593.0,66,0,
622,52.050824,-1.069585,585.8,66,0,
623,52.050684,-1.069975,578.7,65,0,
624,52.050544,-1.070364,571.5,66,0,
625,52.050404,-1.070754,564.3,64,0,
626,52.050264,-1.071144,557.2,66,0,
627,52.050124,-1.071534,550.0,66,0,
628,52.049984,-1.071923,542.9,65,0,
629,52.049844,-1.072314,535.7,65,0,
630,52.049705,-1.072704,528.6,66,0,
631,52.049565,-1.073094,521.4,66,0,
632,52.049426,-1.073485,514.3,66,0,
633,52.049287,-1.073875,507.2,66,0,
634,52.049148,-1.074266,500.0,65,0,
635,52.049009,-1.074657,492.9,67,0,
636,52.048871,-1.075048,485.8,65,0,
637,52.048733,-1.075440,478.6,66,0,
638,52.048595,-1.075831,471.5,67,0,
639,52.048457,-1.076223,464.4,65,0,
640,52.048319,-1.076615,457.2,65,0,
641,52.048181,-1.077006,450.1,66,0,
642,52.048043,-1.077398,443.0,65,0,
643,52.047906,-1.077790,435.9,65,0,
644,52.047768,-1.078182,428.7,66,0,
645,52.047630,-1.078574,421.6,66,0,
646,52.047493,-1.078966,414.5,65,0,
647,52.047355,-1.079358,407.4,65,0,
648,52.047217,-1.079750,400.2,67,0,
649,52.047079,-1.080142,393.1,66,0,
650,52.046941,-1.080533,386.0,67,0,
651,52.046803,-1.080925,378.9,65,0,
652,52.046664,-1.081316,371.8,66,0,
653,52.046526,-1.081707,364.6,65,0,
654,52.046387,-1.082098,357.5,66,0,
655,52.046248,-1.082488,350.4,66,0,
656,52.046109,-1.082879,343.3,66,0,
657,52.045969,-1.083269,336.2,65,0,
658,52.045830,-1.083659,329.0,66,0,
659,52.045690,-1.084049,321.9,66,0,
660,52.045550,-1.084439,314.8,66,0,
661,52.045410,-1.084829,307.7,65,0,
662,52.045270,-1.085218,300.6,66,0,
663,52.045129,-1.085608,293.4,66,0,
664,52.044989,-1.085997,286.3,65,0,
665,52.044849,-1.086387,279.2,66,0,
666,52.044708,-1.086776,272.1,66,0,
667,52.044568,-1.087165,265.0,66,0,
668,52.044427,-1.087555,257.8,66,0,
669,52.044287,-1.087944,250.7,66,0,
670,52.044146,-1.088333,243.6,65,0,
671,52.044006,-1.088723,236.5,66,0,
672,52.043866,-1.089113,229.4,66,0,
673,52.043726,-1.089503,222.2,65,0,
674,52.043587,-1.089893,215.1,66,0,
675,52.043447,-1.090283,208.0,65,0,
676,52.043308,-1.090673,200.9,66,0,
677,52.043168,-1.091064,193.8,66,0,
678,52.043029,-1.091454,186.6,66,0,
679,52.042891,-1.091845,179.5,66,0,
680,52.042752,-1.092236,172.4,67,0,
681,52.042614,-1.092628,165.3,67,0,
682,52.042476,-1.093019,158.2,65,0,
683,52.042338,-1.093411,151.1,66,0,
684,52.042200,-1.093802,143.9,65,0,
685,52.042062,-1.094194,136.8,66,0,
686,52.041924,-1.094586,129.7,66,0,
687,52.041786,-1.094978,122.6,67,0,
688,52.041649,-1.095370,115.5,66,0,
689,52.041511,-1.095762,108.3,65,0,
690,52.041373,-1.096154,101.2,66,0,
691,52.041236,-1.096546,94.1,67,0,
692,52.041098,-1.096938,87.0,66,0,
693,52.040960,-1.097329,79.9,67,0,
694,52.040822,-1.097721,72.8,66,0,
695,52.040683,-1.098112,65.6,67,0,
696,52.040545,-1.098503,58.5,66,0,
697,52.040406,-1.098895,51.4,66,0,
698,52.040268,-1.099285,44.3,66,0,
699,52.040129,-1.099676,37.2,68,0,
700,52.039989,-1.100067,30.0,66,0,
701,52.039850,-1.100457,22.9,65,0,
702,52.039710,-1.100847,15.8,67,0,
703,52.039571,-1.101236,8.7,65,0,
704,52.039436,-1.101613,1.7,63,0,
705,52.039296,-1.102005,0.0,61,1,
706,52.039168,-1.102363,3.2,58,0,
707,52.039048,-1.102695,3.9,55,0,
708,52.038933,-1.103014,0.6,55,0,
709,52.038813,-1.103351,0.0,52,1,
710,52.038706,-1.103650,2.1,50,0,
711,52.038601,-1.103941,1.0,52,0,
712,52.038486,-1.104262,0.0,50,1,
713,52.038372,-1.104581,0.0,47,1,
714,52.038268,-1.104875,0.0,43,1,
715,52.038172,-1.105142,0.0,39,1,
716,52.038086,-1.105384,0.0,35,1,
717,52.038009,-1.105600,0.0,31,1,
718,52.037942,-1.105790,0.0,27,1,
719,52.037883,-1.105954,0.0,23,1,
720,52.037834,-1.106092,0.0,19,1,
721,52.037794,-1.106204,0.0,15,1,
722,52.037764,-1.106290,0.0,11,1,
723,52.037743,-1.106350,0.0,7,1,
724,52.037730,-1.106384,0.0,3,1,
725,52.037727,-1.106392,0.0,0,1,
726,52.037727,-1.106392,0.0,0,1,
727,52.037727,-1.106392,0.0,0,1,
728,52.037727,-1.106392,0.0,0,1,
729,52.037727,-1.106392,0.0,0,1,
730,52.037727,-1.106392,0.0,0,1,
730.32,,,,,,replay
731.32,52.041924,-1.094586,129.7,66,0,
732.32,52.041786,-1.094978,122.6,67,0,
733.32,52.041649,-1.095370,115.5,66,0,
734.32,52.041511,-1.095762,108.3,65,0,
735.32,52.041373,-1.096154,101.2,66,0,
736.32,52.041236,-1.096546,94.1,67,0,
737.32,52.041098,-1.096938,87.0,66,0,
738.32,52.040960,-1.097329,79.9,67,0,
739.32,52.040822,-1.097721,72.8,66,0,
740.32,52.040683,-1.098112,65.6,67,0,
741.32,52.040545,-1.098503,58.5,66,0,
742.32,52.040406,-1.098895,51.4,66,0,
743.32,52.040268,-1.099285,44.3,66,0,
744.32,52.040129,-1.099676,37.2,68,0,
745.32,52.039989,-1.100067,30.0,66,0,
746.32,52.039850,-1.100457,22.9,65,0,
747.32,52.039710,-1.100847,15.8,67,0,
748.32,52.039571,-1.101236,8.7,65,0,
749.32,52.039436,-1.101613,1.7,63,0,
750.32,52.039296,-1.102005,0.0,61,1,
751.32,52.039168,-1.102363,3.2,58,0,
752.32,52.039048,-1.102695,3.9,55,0,
753.32,52.038933,-1.103014,0.6,55,0,
754.32,52.038813,-1.103351,0.0,52,1,
755.32,52.038706,-1.103650,2.1,50,0,
756.32,52.038601,-1.103941,1.0,52,0,
757.32,52.038486,-1.104262,0.0,50,1,
758.32,52.038372,-1.104581,0.0,47,1,
759.32,52.038268,-1.104875,0.0,43,1,
760.32,52.038172,-1.105142,0.0,39,1,
761.32,52.038086,-1.105384,0.0,35,1,
762.32,52.038009,-1.105600,0.0,31,1,
763.32,52.037942,-1.105790,0.0,27,1,
764.32,52.037883,-1.105954,0.0,23,1,
765.32,52.037834,-1.106092,0.0,19,1,
766.32,52.037794,-1.106204,0.0,15,1,
767.32,52.037764,-1.106290,0.0,11,1,
768.32,52.037743,-1.106350,0.0,7,1,
769.32,52.037730,-1.106384,0.0,3,1,
770.32,52.037727,-1.106392,0.0,0,1,
771.32,52.037727,-1.106392,0.0,0,1,
772.32,52.037727,-1.106392,0.0,0,1,
773.32,52.037727,-1.106392,0.0,0,1,
774.32,52.037727,-1.106392,0.0,0,1,
775.32,52.037727,-1.106392,0.0,0,1,
776.32,,,,,,replay_end
777,52.037727,-1.106392,0.0,0,1,
778,52.037727,-1.106392,0.0,0,1,
779,52.037727,-1.106392,0.0,0,1,
