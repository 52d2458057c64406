time_s,latitude,longitude,height_ft,speed_kt,on_ground,action
0,52.0,-1.02184,400,68,0,
1,52.0,-1.02134,390,67,0,
2,52.0,-1.02084,381,67,0,
3,52.0,-1.02034,372,67,0,
4,52.0,-1.01983,362,67,0,
5,52.0,-1.01933,354,67,0,
6,52.0,-1.01883,345,67,0,
7,52.0,-1.01833,336,67,0,
8,52.0,-1.01783,327,67,0,
9,52.0,-1.01732,318,67,0,
10,52.0,-1.01682,310,67,0,
11,52.0,-1.01632,301,67,0,
12,52.0,-1.01582,293,67,0,
12,,,,,,replay
8,52.0,-1.01783,327,67,0,
9,52.0,-1.01732,318,67,0,
10,52.0,-1.01682,310,67,0,
11,52.0,-1.01632,301,67,0,
12,52.0,-1.01582,293,67,0,
NaN,,,,,,replay_end
18,52.0,-1.01532,285,67,0,
19,52.0,-1.01481,276,67,0,
20,52.0,-1.01431,268,67,0,
21,52.0,-1.01381,260,67,0,
22,52.0,-1.01331,252,67,0,
23,52.0,-1.01281,243,67,0,
24,52.0,-1.01231,235,67,0,
25,52.0,-1.0118,227,67,0,
26,52.0,-1.0113,219,67,0,
27,52.0,-1.0108,211,67,0,
28,52.0,-1.0103,203,67,0,
29,52.0,-1.0098,195,67,0,
30,52.0,-1.00929,187,67,0,
31,52.0,-1.00879,179,67,0,
32,52.0,-1.00829,171,67,0,
33,52.0,-1.00779,163,67,0,
34,52.0,-1.00729,155,67,0,
35,52.0,-1.00678,147,67,0,
36,52.0,-1.00626,157,70,0,
37,52.0,-1.00574,168,70,0,
38,52.0,-1.00521,179,70,0,
39,52.0,-1.00469,190,70,0,
40,52.0,-1.00416,201,70,0,
41,52.0,-1.00364,212,70,0,
42,52.0,-1.00311,222,70,0,
43,52.0,-1.00259,233,70,0,
44,52.0,-1.00207,244,70,0,
45,52.0,-1.00154,255,70,0,
46,52.0,-1.00102,266,70,0,
47,52.0,-1.00049,277,70,0,
48,52.0,-0.99997,287,70,0,
49,52.0,-0.99944,298,70,0,
50,52.0,-0.99892,309,70,0,
51,52.0,-0.9984,320,70,0,
52,52.0,-0.99787,331,70,0,
53,52.0,-0.99735,342,70,0,
54,52.0,-0.99682,352,70,0,
55,52.0,-0.9963,363,70,0,
56,52.0,-0.99577,374,70,0,
57,52.0,-0.99525,385,70,0,
58,52.0,-0.99472,396,70,0,
59,52.0,-0.9942,407,70,0,
60,52.0,-0.99368,417,70,0,
NaN,,,,,,replay
8,52.0,-1.01783,327,67,0,
9,52.0,-1.01732,318,67,0,
10,52.0,-1.01682,310,67,0,
11,52.0,-1.01632,301,67,0,
12,52.0,-1.01582,293,67,0,
65,,,,,,replay_end
65,,,,,,reposition
66,52.0,-1.01456,280,68,0,
67,52.0,-1.01406,271,67,0,
68,52.0,-1.01356,262,67,0,
69,52.0,-1.01306,253,67,0,
70,52.0,-1.01255,244,67,0,
71,52.0,-1.01205,236,67,0,
72,52.0,-1.01155,227,67,0,
73,52.0,-1.01105,218,67,0,
74,52.0,-1.01055,210,67,0,
75,52.0,-1.01004,202,67,0,
76,52.0,-1.00954,193,67,0,
77,52.0,-1.00904,185,67,0,
78,52.0,-1.00854,177,67,0,
79,52.0,-1.00804,168,67,0,
80,52.0,-1.00753,160,67,0,
81,52.0,-1.00703,152,67,0,
82,52.0,-1.00653,144,67,0,
83,52.0,-1.00603,136,67,0,
84,52.0,-1.00553,128,67,0,
85,52.0,-1.00503,120,67,0,
86,52.0,-1.00452,112,67,0,
87,52.0,-1.00402,104,67,0,
88,52.0,-1.00352,96,67,0,
89,52.0,-1.00302,88,67,0,
90,52.0,-1.00252,80,67,0,
91,52.0,-1.00201,72,67,0,
92,52.0,-1.00151,64,67,0,
93,52.0,-1.00101,56,67,0,
94,52.0,-1.00051,48,67,0,
95,52.0,-1.00001,40,67,0,
96,52.0,-0.9995,32,67,0,
97,52.0,-0.999,24,67,0,
98,52.0,-0.9985,16,67,0,
99,52.0,-0.998,8,67,0,
100,52.0,-0.99753,5,63,0,
101,52.0,-0.99708,3,59,0,
102,52.0,-0.99667,0,56,0,
103,52.0,-0.99625,0,55,1,
104,52.0,-0.99587,0,51,1,
105,52.0,-0.99552,0,47,1,
106,52.0,-0.9952,0,43,1,
107,52.0,-0.99491,0,39,1,
108,52.0,-0.99464,0,35,1,
109,52.0,-0.99441,0,31,1,
110,52.0,-0.99421,0,27,1,
111,52.0,-0.99404,0,23,1,
112,52.0,-0.99389,0,19,1,
113,52.0,-0.99378,0,15,1,
114,52.0,-0.9937,0,11,1,
115,52.0,-0.99365,0,7,1,
116,52.0,-0.99362,0,3,1,
117,52.0,-0.99362,0,0,1,
118,52.0,-0.99362,0,0,1,
119,52.0,-0.99362,0,0,1,
120,52.0,-0.99362,0,0,1,
121,52.0,-0.99362,0,0,1,
