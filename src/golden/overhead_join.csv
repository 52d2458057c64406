time_s,latitude,longitude,height_ft,speed_kt,on_ground,action
4,52.0045,-0.96999,2000,90,0,
8,52.0045,-0.97268,2000,90,0,
12,52.0045,-0.97538,2000,90,0,
16,52.0045,-0.97808,2000,90,0,
20,52.00451,-0.98077,2000,90,0,
24,52.00451,-0.98347,2000,90,0,
28,52.00451,-0.98617,2000,90,0,
32,52.00452,-0.98886,2000,90,0,
36,52.00452,-0.99156,2000,90,0,
40,52.00452,-0.99426,2000,90,0,
44,52.00452,-0.99696,2000,90,0,
48,52.00449,-0.99962,2000,86,0,
52,52.00396,-1.00186,2000,80,0,
56,52.00292,-1.00354,2000,80,0,
60,52.00155,-1.0044,2000,80,0,
64,52.00007,-1.00447,2000,80,0,
68,51.9986,-1.00447,1950,80,0,
72,51.99712,-1.00447,1883,80,0,
76,51.99564,-1.00447,1817,80,0,
80,51.99418,-1.00441,1748,76,0,
84,51.99289,-1.00361,1675,75,0,
88,51.99192,-1.00203,1602,75,0,
92,51.99142,-0.99994,1528,75,0,
96,51.99139,-0.9977,1455,75,0,
100,51.99139,-0.99545,1382,75,0,
104,51.99139,-0.99321,1308,75,0,
108,51.99139,-0.99096,1235,75,0,
112,51.99139,-0.98871,1162,75,0,
116,51.99139,-0.98647,1089,75,0,
120,51.9915,-0.98417,1043,80,0,
124,51.99217,-0.98205,1021,80,0,
128,51.99331,-0.98056,1010,80,0,
132,51.99473,-0.97994,1005,80,0,
136,51.99621,-0.97994,1002,80,0,
140,51.99769,-0.97994,1001,80,0,
144,51.99917,-0.97994,1000,80,0,
148,52.00065,-0.97994,1000,80,0,
152,52.00213,-0.97994,1000,80,0,
156,52.00361,-0.97994,1000,80,0,
160,52.00509,-0.97994,1000,80,0,
164,52.00657,-0.97994,1000,80,0,
168,52.00805,-0.97994,1000,80,0,
172,52.00958,-0.98034,1000,89,0,
176,52.01096,-0.9818,1000,90,0,
180,52.01186,-0.98405,1000,90,0,
184,52.01212,-0.98669,1000,90,0,
188,52.01213,-0.98939,1000,90,0,
192,52.01213,-0.99208,1000,90,0,
196,52.01213,-0.99478,1000,90,0,
200,52.01213,-0.99748,1000,90,0,
204,52.01214,-1.00018,1000,90,0,
208,52.01214,-1.00263,960,80,0,
212,52.01214,-1.00503,920,80,0,
216,52.01215,-1.00743,880,80,0,
220,52.01215,-1.00983,842,80,0,
224,52.01215,-1.01222,820,80,0,
228,52.01215,-1.01462,810,80,0,
232,52.01216,-1.01702,805,80,0,
236,52.01216,-1.01941,802,80,0,
240,52.01216,-1.02181,801,80,0,
244,52.01216,-1.02421,800,80,0,
248,52.01196,-1.02642,770,72,0,
252,52.01124,-1.02821,730,72,0,
256,52.01013,-1.02938,690,72,0,
260,52.00883,-1.02972,650,72,0,
264,52.00749,-1.02972,610,72,0,
268,52.00616,-1.02972,570,72,0,
272,52.00483,-1.02972,535,72,0,
276,52.0035,-1.02972,517,72,0,
280,52.00231,-1.0292,485,67,0,
284,52.00135,-1.02795,460,67,0,
288,52.00079,-1.02617,436,67,0,
292,52.00052,-1.02421,410,67,0,
296,52.00034,-1.02223,382,67,0,
300,52.00022,-1.02023,353,67,0,
304,52.00015,-1.01823,323,67,0,
308,52.0001,-1.01622,292,67,0,
312,52.00006,-1.01421,262,67,0,
316,52.00004,-1.01221,230,67,0,
320,52.00003,-1.0102,199,67,0,
324,52.00002,-1.00819,168,67,0,
328,52.00001,-1.00618,136,67,0,
332,52.00001,-1.00418,105,67,0,
336,52.0,-1.00217,73,67,0,
340,52.0,-1.00016,42,67,0,
344,52.0,-0.99815,10,67,0,
348,52.0,-0.99641,0,55,1,
352,52.0,-0.99506,0,39,1,
356,52.0,-0.99419,0,23,1,
360,52.0,-0.9938,0,7,1,
364,52.0,-0.99378,0,0,1,
