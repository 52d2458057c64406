Time,Lat,Lon,AGL,IAS,Ground,Frozen,Replay,Slew
0,52,-1.02621,480,68,0,0,0,0
1,52,-1.02571,469.2,67,0,0,0,0
2,52,-1.02521,458.8,67,0,0,0,0
3,52,-1.0247,448.6,67,0,0,0,0
4,52,-1.0242,438.6,67,0,0,0,0
5,52,-1.0237,428.9,67,0,0,0,0
6,52,-1.0232,419.3,67,0,0,0,0
7,52,-1.0227,410,67,0,0,0,0
8,52,-1.02219,400.7,67,0,0,0,0
9,52,-1.02169,391.6,67,0,0,0,0
10,52,-1.02119,382.6,67,0,0,0,0
11,52,-1.02069,373.7,67,0,0,0,0
12,52,-1.02069,413.7,67,0,0,0,1
13,52,-1.02069,413.7,67,0,0,0,1
14,52,-1.02069,413.7,67,0,0,0,1
15,52,-1.02019,400.9,67,0,0,0,0
16,52,-1.01968,388.7,67,0,0,0,0
17,52,-1.01918,376.8,67,0,0,0,0
18,52,-1.01868,365.3,67,0,0,0,0
19,52,-1.01818,354.2,67,0,0,0,0
20,52,-1.01768,343.4,67,0,0,0,0
21,52,-1.01718,332.9,67,0,0,0,0
22,52,-1.01667,322.7,67,0,0,0,0
23,52,-1.01617,312.7,67,0,0,0,0
24,52,-1.01567,302.9,67,0,0,0,0
25,52,-1.01517,293.3,67,0,0,0,0
26,52,-1.01467,283.9,67,0,0,0,0
27,52,-1.01416,274.6,67,0,0,0,0
28,52,-1.01366,265.4,67,0,0,0,0
29,52,-1.01316,256.4,67,0,0,0,0
30,52,-1.01266,247.5,67,0,0,0,0
31,52,-1.01216,238.7,67,0,0,0,0
32,52,-1.01165,230,67,0,0,0,0
33,52,-1.01115,221.3,67,0,0,0,0
34,52,-1.01065,212.7,67,0,0,0,0
35,52,-1.01015,204.2,67,0,0,0,0
36,52,-1.00965,195.8,67,0,0,0,0
37,52,-1.00965,195.8,67,0,1,0,0
38,52,-1.00965,195.8,67,0,1,0,0
39,52,-1.00965,195.8,67,0,1,0,0
40,52,-1.00965,195.8,67,0,1,0,0
41,52,-1.00965,195.8,67,0,1,0,0
42,52,-1.01002,430,67,0,0,0,0
43,52,-1.00952,414.1,67,0,0,0,0
44,52,-1.00902,398.3,67,0,0,0,0
45,52,-1.00851,382.5,67,0,0,0,0
46,52,-1.00801,366.6,67,0,0,0,0
47,52,-1.00751,350.8,67,0,0,0,0
48,52,-1.00701,335,67,0,0,0,0
49,52,-1.00651,319.1,67,0,0,0,0
50,52,-1.006,303.3,67,0,0,0,0
51,52,-1.0055,287.5,67,0,0,0,0
52,52,-1.005,271.6,67,0,0,0,0
53,52,-1.0045,255.8,67,0,0,0,0
54,52,-1.004,240,67,0,0,0,0
55,52,-1.00349,224.1,67,0,0,0,0
56,52,-1.00299,208.3,67,0,0,0,0
57,52,-1.00249,192.5,67,0,0,0,0
58,52,-1.00199,176.6,67,0,0,0,0
59,52,-1.00149,160.8,67,0,0,0,0
60,52,-1.00099,145,67,0,0,0,0
61,52,-1.00048,129.1,67,0,0,0,0
62,52,-0.99998,113.3,67,0,0,0,0
63,52,-0.99948,97.9,67,0,0,0,0
64,52,-0.99898,83.3,67,0,0,0,0
65,52,-0.99848,69.4,67,0,0,0,0
66,52,-0.99797,56,67,0,0,0,0
67,52,-0.99747,43.2,67,0,0,0,0
68,52,-0.99697,30.9,67,0,0,0,0
69,52,-0.99647,19,67,0,0,0,0
70,52,-0.99597,7.6,67,0,0,0,0
71,52,-0.99549,5.1,63,0,0,0,0
72,52,-0.99505,2.6,59,0,0,0,0
73,52,-0.99463,0.1,56,0,0,0,0
74,52,-0.99422,0,55,1,0,0,0
75,52,-0.99384,0,51,1,0,0,0
76,52,-0.99349,0,47,1,0,0,0
77,52,-0.99317,0,43,1,0,0,0
78,52,-0.99287,0,39,1,0,0,0
79,52,-0.99261,0,35,1,0,0,0
80,52,-0.99238,0,31,1,0,0,0
81,52,-0.99218,0,27,1,0,0,0
82,52,-0.992,0,23,1,0,0,0
83,52,-0.99186,0,19,1,0,0,0
84,52,-0.99175,0,15,1,0,0,0
85,52,-0.99167,0,11,1,0,0,0
86,52,-0.99161,0,7,1,0,0,0
87,52,-0.99159,0,3,1,0,0,0
88,52,-0.99159,0,0,1,0,0,0
89,52,-0.99159,0,0,1,0,0,0
90,52,-0.99159,0,0,1,0,0,0
91,52,-0.99159,0,0,1,0,0,0
92,52,-0.99159,0,0,1,0,0,0
