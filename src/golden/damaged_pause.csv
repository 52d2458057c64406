time_s,latitude,longitude,height_ft,speed_kt,on_ground,action
0,52.0,-1.02912,520,68,0,
1,52.0,-1.02862,510,67,0,
2,52.0,-1.02812,500,67,0,
3,52.0,-1.02762,490,67,0,
4,52.0,-1.02711,481,67,0,
5,52.0,-1.02661,471,67,0,
6,52.0,-1.02611,462,67,0,
7,52.0,-1.02561,453,67,0,
8,52.0,-1.02511,444,67,0,
9,52.0,-1.0246,435,67,0,
10,52.0,-1.0241,426,67,0,
11,52.0,-1.0236,418,67,0,
12,52.0,-1.0231,409,67,0,
13,52.0,-1.0226,401,67,0,
14,52.0,-1.0221,392,67,0,
14,,,,,,pause
34,,,,,,resume
35,52.0,-1.02159,384,67,0,
36,52.0,-1.02109,375,67,0,
37,52.0,-1.02059,367,67,0,
38,52.0,-1.02009,359,67,0,
39,52.0,-1.01959,351,67,0,
40,52.0,-1.01908,342,67,0,
41,52.0,-1.01858,334,67,0,
42,52.0,-1.01808,326,67,0,
43,52.0,-1.01758,318,67,0,
44,52.0,-1.01708,310,67,0,
45,52.0,-1.01657,302,67,0,
46,52.0,-1.01607,294,67,0,
47,52.0,-1.01557,286,67,0,
48,52.0,-1.01507,278,67,0,
49,52.0,-1.01457,270,67,0,
50,52.0,-1.01407,262,67,0,
51,52.0,-1.01356,254,67,0,
52,52.0,-1.01306,246,67,0,
53,52.0,-1.01256,238,67,0,
54,52.0,-1.01206,230,67,0,
55,52.0,-1.01156,222,67,0,
56,52.0,-1.01105,214,67,0,
57,52.0,-1.01055,206,67,0,
58,52.0,-1.01005,198,67,0,
59,52.0,-1.00955,190,67,0,
60,52.0,-1.00905,182,67,0,
61,52.0,-1.00854,174,67,0,
62,52.0,-1.00804,166,67,0,
63,52.0,-1.00754,158,67,0,
64,52.0,-1.00704,150,67,0,
65,52.0,-1.00654,142,67,0,
66,52.0,-1.00601,153,70,0,
67,52.0,-1.00549,164,70,0,
68,52.0,-1.00496,175,70,0,
69,52.0,-1.00444,186,70,0,
70,52.0,-1.00392,196,70,0,
71,52.0,-1.00339,207,70,0,
72,52.0,-1.00287,218,70,0,
73,52.0,-1.00234,229,70,0,
74,52.0,-1.00182,240,70,0,
75,52.0,-1.00129,250,70,0,
76,52.0,-1.00077,261,70,0,
77,52.0,-1.00024,272,70,0,
78,52.0,-0.99972,283,70,0,
79,52.0,-0.9992,294,70,0,
80,52.0,-0.99867,305,70,0,
81,52.0,-0.99815,316,70,0,
82,52.0,-0.99762,326,70,0,
83,52.0,-0.9971,337,70,0,
84,52.0,-0.99657,348,70,0,
85,52.0,-0.99605,359,70,0,
86,52.0,-0.99553,370,70,0,
87,52.0,-0.995,380,70,0,
88,52.0,-0.99448,391,70,0,
89,52.0,-0.99395,402,70,0,
90,52.0,-0.99343,413,70,0,
NaN,,,,,,pause
94,,,,,,replay
10,52.0,-1.0241,426,67,0,
11,52.0,-1.0236,418,67,0,
12,52.0,-1.0231,409,67,0,
13,52.0,-1.0226,401,67,0,
14,52.0,-1.0221,392,67,0,
14,,,,,,pause
34,,,,,,resume
35,52.0,-1.02159,384,67,0,
36,52.0,-1.02109,375,67,0,
37,52.0,-1.02059,367,67,0,
38,52.0,-1.02009,359,67,0,
39,52.0,-1.01959,351,67,0,
104,,,,,,replay_end
105,52.0,-0.99343,413,70,0,
106,52.0,-0.99343,413,70,0,
107,52.0,-0.99343,413,70,0,
108,52.0,-0.99343,413,70,0,
109,52.0,-0.99343,413,70,0,
110,52.0,-0.99343,413,70,0,
111,52.0,-0.99343,413,70,0,
112,52.0,-0.99343,413,70,0,
113,52.0,-0.99343,413,70,0,
114,52.0,-0.99343,413,70,0,
115,52.0,-0.99343,413,70,0,
116,52.0,-0.99343,413,70,0,
117,52.0,-0.99343,413,70,0,
118,52.0,-0.99343,413,70,0,
119,52.0,-0.99343,413,70,0,
120,52.0,-0.99343,413,70,0,
121,52.0,-0.99343,413,70,0,
122,52.0,-0.99343,413,70,0,
123,52.0,-0.99343,413,70,0,
124,52.0,-0.99343,413,70,0,
