time_s,latitude,longitude,height_ft,speed_kt,on_ground,action
0,52.0,-1.02184,400,68,0,
1,52.0,-1.02134,390,67,0,
2,52.0,-1.02084,381,67,0,
3,52.0,-1.02034,372,67,0,
4,52.0,-1.01983,362,67,0,
5,52.0,-1.01933,354,67,0,
6,52.0,-1.01883,345,67,0,
7,52.0,-1.01833,336,67,0,
8,52.0,-1.01783,327,67,0,
9,52.0,-1.01732,318,67,0,
10,52.0,-1.01682,310,67,0,
11,52.0,-1.01632,301,67,0,
12,52.0,-1.01582,293,67,0,
13,52.0,-1.01532,285,67,0,
14,52.0,-1.01481,276,67,0,
15,52.0,-1.01431,268,67,0,
16,52.0,-1.01381,260,67,0,
17,52.0,-1.01331,252,67,0,
18,52.0,-1.01281,243,67,0,
NaN,,,,,,reposition
18,52.0,-1.01426,243,67,0,
19,52.0,-1.01376,237,67,0,
20,52.0,-1.01326,231,67,0,
21,52.0,-1.01276,225,67,0,
22,52.0,-1.01226,219,67,0,
23,52.0,-1.01175,212,67,0,
24,52.0,-1.01125,205,67,0,
25,52.0,-1.01075,199,67,0,
26,52.0,-1.01025,192,67,0,
27,52.0,-1.00975,185,67,0,
28,52.0,-1.00924,178,67,0,
29,52.0,-1.00874,170,67,0,
30,52.0,-1.00824,163,67,0,
31,52.0,-1.00774,156,67,0,
32,52.0,-1.00724,148,67,0,
33,52.0,-1.00674,141,67,0,
34,52.0,-1.00623,133,67,0,
35,52.0,-1.00573,126,67,0,
36,52.0,-1.00523,118,67,0,
37,52.0,-1.00473,111,67,0,
38,52.0,-1.00423,103,67,0,
39,52.0,-1.00372,95,67,0,
40,52.0,-1.00322,88,67,0,
41,52.0,-1.00272,80,67,0,
42,52.0,-1.00222,72,67,0,
43,52.0,-1.00172,65,67,0,
44,52.0,-1.00121,57,67,0,
45,52.0,-1.00071,49,67,0,
46,52.0,-1.00021,41,67,0,
47,52.0,-0.99971,34,67,0,
48,52.0,-0.99921,26,67,0,
49,52.0,-0.99871,18,67,0,
50,52.0,-0.9982,10,67,0,
51,52.0,-0.99773,8,63,0,
52,52.0,-0.99729,5,59,0,
53,52.0,-0.99687,2,56,0,
54,52.0,-0.99646,0,55,1,
55,52.0,-0.99608,0,51,1,
56,52.0,-0.99572,0,47,1,
57,52.0,-0.9954,0,43,1,
58,52.0,-0.99511,0,39,1,
59,52.0,-0.99485,0,35,1,
60,52.0,-0.99462,0,31,1,
61,52.0,-0.99441,0,27,1,
62,52.0,-0.99424,0,23,1,
63,52.0,-0.9941,0,19,1,
64,52.0,-0.99399,0,15,1,
65,52.0,-0.9939,0,11,1,
66,52.0,-0.99385,0,7,1,
67,52.0,-0.99383,0,3,1,
68,52.0,-0.99383,0,0,1,
69,52.0,-0.99383,0,0,1,
70,52.0,-0.99383,0,0,1,
71,52.0,-0.99383,0,0,1,
72,52.0,-0.99383,0,0,1,
