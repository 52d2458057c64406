time_s,latitude,longitude,height_ft,speed_kt,on_ground,action
0,52.0,-1.02184,400,68,0,
1,52.0,-1.02134,390,67,0,
2,52.0,-1.02084,381,67,0,
3,52.0,-1.02034,372,67,0,
4,52.0,-1.01983,362,67,0,
5,52.0,-1.01933,354,67,0,
6,52.0,-1.01883,345,67,0,
7,52.0,-1.01833,336,67,0,
8,52.0,-1.01783,327,67,0,
9,52.0,-1.01732,318,67,0,
9,,,,,,pause
29,,,,,,resume
30,52.0,-1.01682,310,67,0,
31,52.0,-1.01632,301,67,0,
32,52.0,-1.01582,293,67,0,
33,52.0,-1.01532,285,67,0,
34,52.0,-1.01481,276,67,0,
35,52.0,-1.01431,268,67,0,
36,52.0,-1.01381,260,67,0,
37,52.0,-1.01331,252,67,0,
38,52.0,-1.01281,243,67,0,
38,,,,,,replay
7,52.0,-1.01833,336,67,0,
8,52.0,-1.01783,327,67,0,
9,52.0,-1.01732,318,67,0,
NaN,,,,,,pause
29,,,,,,resume
30,52.0,-1.01682,310,67,0,
31,52.0,-1.01632,301,67,0,
32,52.0,-1.01582,293,67,0,
46,,,,,,replay_end
47,52.0,-1.01231,235,67,0,
48,52.0,-1.0118,227,67,0,
49,52.0,-1.0113,219,67,0,
50,52.0,-1.0108,211,67,0,
51,52.0,-1.0103,203,67,0,
52,52.0,-1.0098,195,67,0,
53,52.0,-1.00929,187,67,0,
54,52.0,-1.00879,179,67,0,
55,52.0,-1.00829,171,67,0,
56,52.0,-1.00779,163,67,0,
57,52.0,-1.00729,155,67,0,
58,52.0,-1.00678,147,67,0,
59,52.0,-1.00628,139,67,0,
60,52.0,-1.00578,131,67,0,
61,52.0,-1.00528,123,67,0,
62,52.0,-1.00478,115,67,0,
63,52.0,-1.00428,107,67,0,
64,52.0,-1.00377,99,67,0,
65,52.0,-1.00327,91,67,0,
66,52.0,-1.00277,83,67,0,
67,52.0,-1.00227,75,67,0,
68,52.0,-1.00177,67,67,0,
69,52.0,-1.00126,59,67,0,
70,52.0,-1.00076,51,67,0,
71,52.0,-1.00026,43,67,0,
72,52.0,-0.99976,35,67,0,
73,52.0,-0.99926,27,67,0,
74,52.0,-0.99875,20,67,0,
75,52.0,-0.99825,12,67,0,
76,52.0,-0.99778,9,63,0,
77,52.0,-0.99734,7,59,0,
78,52.0,-0.99692,4,56,0,
79,52.0,-0.9965,2,56,0,
80,52.0,-0.99609,0,55,1,
81,52.0,-0.99571,0,51,1,
82,52.0,-0.99535,0,47,1,
83,52.0,-0.99503,0,43,1,
84,52.0,-0.99474,0,39,1,
85,52.0,-0.99448,0,35,1,
86,52.0,-0.99425,0,31,1,
87,52.0,-0.99404,0,27,1,
88,52.0,-0.99387,0,23,1,
89,52.0,-0.99373,0,19,1,
90,52.0,-0.99362,0,15,1,
91,52.0,-0.99353,0,11,1,
92,52.0,-0.99348,0,7,1,
93,52.0,-0.99346,0,3,1,
94,52.0,-0.99346,0,0,1,
95,52.0,-0.99346,0,0,1,
96,52.0,-0.99346,0,0,1,
97,52.0,-0.99346,0,0,1,
98,52.0,-0.99346,0,0,1,
