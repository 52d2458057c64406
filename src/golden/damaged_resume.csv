time_s,latitude,longitude,height_ft,speed_kt,on_ground,action
0,52.0,-1.02912,520,68,0,
1,52.0,-1.02862,510,67,0,
2,52.0,-1.02812,500,67,0,
3,52.0,-1.02762,490,67,0,
4,52.0,-1.02711,481,67,0,
5,52.0,-1.02661,471,67,0,
6,52.0,-1.02611,462,67,0,
7,52.0,-1.02561,453,67,0,
8,52.0,-1.02511,444,67,0,
9,52.0,-1.0246,435,67,0,
10,52.0,-1.0241,426,67,0,
11,52.0,-1.0236,418,67,0,
12,52.0,-1.0231,409,67,0,
13,52.0,-1.0226,401,67,0,
14,52.0,-1.0221,392,67,0,
14,,,,,,pause
34,,,,,,resu
35,52.0,-1.02159,384,67,0,
36,52.0,-1.02109,375,67,0,
37,52.0,-1.02059,367,67,0,
38,52.0,-1.02009,359,67,0,
39,52.0,-1.01959,351,67,0,
40,52.0,-1.01908,342,67,0,
41,52.0,-1.01858,334,67,0,
42,52.0,-1.01808,326,67,0,
43,52.0,-1.01758,318,67,0,
44,52.0,-1.01708,310,67,0,
45,52.0,-1.01657,302,67,0,
46,52.0,-1.01607,294,67,0,
47,52.0,-1.01557,286,67,0,
48,52.0,-1.01507,278,67,0,
49,52.0,-1.01457,270,67,0,
50,52.0,-1.01407,262,67,0,
51,52.0,-1.01356,254,67,0,
52,52.0,-1.01306,246,67,0,
53,52.0,-1.01256,238,67,0,
54,52.0,-1.01206,230,67,0,
55,52.0,-1.01156,222,67,0,
56,52.0,-1.01105,214,67,0,
57,52.0,-1.01055,206,67,0,
58,52.0,-1.01005,198,67,0,
59,52.0,-1.00955,190,67,0,
60,52.0,-1.00905,182,67,0,
61,52.0,-1.00854,174,67,0,
62,52.0,-1.00804,166,67,0,
63,52.0,-1.00754,158,67,0,
64,52.0,-1.00704,150,67,0,
65,52.0,-1.00654,142,67,0,
66,52.0,-1.00601,153,70,0,
67,52.0,-1.00549,164,70,0,
68,52.0,-1.00496,175,70,0,
69,52.0,-1.00444,186,70,0,
70,52.0,-1.00392,196,70,0,
71,52.0,-1.00339,207,70,0,
72,52.0,-1.00287,218,70,0,
73,52.0,-1.00234,229,70,0,
74,52.0,-1.00182,240,70,0,
75,52.0,-1.00129,250,70,0,
76,52.0,-1.00077,261,70,0,
77,52.0,-1.00024,272,70,0,
78,52.0,-0.99972,283,70,0,
79,52.0,-0.9992,294,70,0,
80,52.0,-0.99867,305,70,0,
81,52.0,-0.99815,316,70,0,
82,52.0,-0.99762,326,70,0,
83,52.0,-0.9971,337,70,0,
84,52.0,-0.99657,348,70,0,
85,52.0,-0.99605,359,70,0,
86,52.0,-0.99553,370,70,0,
87,52.0,-0.995,380,70,0,
88,52.0,-0.99448,391,70,0,
89,52.0,-0.99395,402,70,0,
90,52.0,-0.99343,413,70,0,
90,,,,,,replay
10,52.0,-1.0241,426,67,0,
11,52.0,-1.0236,418,67,0,
12,52.0,-1.0231,409,67,0,
13,52.0,-1.0226,401,67,0,
14,52.0,-1.0221,392,67,0,
14,,,,,,pause
34,,,,,,resume
35,52.0,-1.02159,384,67,0,
36,52.0,-1.02109,375,67,0,
37,52.0,-1.02059,367,67,0,
38,52.0,-1.02009,359,67,0,
39,52.0,-1.01959,351,67,0,
90,,,,,,replay_end
90,,,,,,reposition
91,52.0,-1.01747,330,68,0,
92,52.0,-1.01697,320,67,0,
93,52.0,-1.01647,311,67,0,
94,52.0,-1.01597,302,67,0,
95,52.0,-1.01547,293,67,0,
96,52.0,-1.01496,284,67,0,
97,52.0,-1.01446,275,67,0,
98,52.0,-1.01396,266,67,0,
99,52.0,-1.01346,258,67,0,
100,52.0,-1.01296,249,67,0,
101,52.0,-1.01245,241,67,0,
102,52.0,-1.01195,232,67,0,
103,52.0,-1.01145,224,67,0,
104,52.0,-1.01095,216,67,0,
105,52.0,-1.01045,207,67,0,
106,52.0,-1.00994,199,67,0,
107,52.0,-1.00944,191,67,0,
108,52.0,-1.00894,182,67,0,
109,52.0,-1.00844,174,67,0,
110,52.0,-1.00794,166,67,0,
111,52.0,-1.00744,158,67,0,
112,52.0,-1.00693,150,67,0,
113,52.0,-1.00643,142,67,0,
114,52.0,-1.00593,134,67,0,
115,52.0,-1.00543,126,67,0,
116,52.0,-1.00493,118,67,0,
117,52.0,-1.00442,110,67,0,
118,52.0,-1.00392,102,67,0,
119,52.0,-1.00342,94,67,0,
120,52.0,-1.00292,86,67,0,
121,52.0,-1.00242,78,67,0,
122,52.0,-1.00191,70,67,0,
123,52.0,-1.00141,62,67,0,
124,52.0,-1.00091,54,67,0,
125,52.0,-1.00041,46,67,0,
126,52.0,-0.99991,38,67,0,
127,52.0,-0.99941,30,67,0,
128,52.0,-0.9989,22,67,0,
129,52.0,-0.9984,14,67,0,
130,52.0,-0.9979,6,67,0,
131,52.0,-0.99743,4,63,0,
132,52.0,-0.99699,1,59,0,
133,52.0,-0.99657,0,55,1,
134,52.0,-0.99619,0,51,1,
135,52.0,-0.99584,0,47,1,
136,52.0,-0.99552,0,43,1,
137,52.0,-0.99523,0,39,1,
138,52.0,-0.99496,0,35,1,
139,52.0,-0.99473,0,31,1,
140,52.0,-0.99453,0,27,1,
141,52.0,-0.99436,0,23,1,
142,52.0,-0.99421,0,19,1,
143,52.0,-0.9941,0,15,1,
144,52.0,-0.99402,0,11,1,
145,52.0,-0.99397,0,7,1,
146,52.0,-0.99394,0,3,1,
147,52.0,-0.99394,0,0,1,
148,52.0,-0.99394,0,0,1,
149,52.0,-0.99394,0,0,1,
150,52.0,-0.99394,0,0,1,
151,52.0,-0.99394,0,0,1,
