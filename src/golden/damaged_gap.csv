time_s,latitude,longitude,height_ft,speed_kt,on_ground,action
1.0,52.0,-0.99956,0.0,0,1,
2.0,52.0,-0.99956,0.0,0,1,
3.0,52.0,-0.99956,0.0,0,1,
4.0,52.0,-0.99956,0.0,0,1,
5.0,52.0,-0.99954,0.0,3,1,
6.0,52.0,-0.9995,0.0,6,1,
7.0,52.0,-0.99943,0.0,9,1,
8.0,52.0,-0.99934,0.0,12,1,
9.0,52.0,-0.99923,0.0,15,1,
10.0,52.0,-0.99909,0.0,18,1,
11.0,52.0,-0.99893,0.0,21,1,
12.0,52.0,-0.99875,0.0,24,1,
13.0,52.0,-0.99855,0.0,27,1,
14.0,52.0,-0.99833,0.0,30,1,
15.0,52.0,-0.99808,0.0,33,1,
16.0,52.0,-0.99781,0.0,36,1,
17.0,52.0,-0.99752,0.0,39,1,
18.0,52.0,-0.9972,0.0,42,1,
19.0,52.0,-0.99687,0.0,45,1,
20.0,52.0,-0.99651,0.0,48,1,
21.0,52.0,-0.99612,0.0,51,1,
22.0,52.0,-0.99572,0.0,54,1,
23.0,52.0,-0.99529,0.0,57,1,
24.0,52.0,-0.99484,8.3,60,0,
25.0,52.0,-0.99437,18.3,63,0,
26.0,52.0,-0.99388,28.3,66,0,
27.0,52.0,-0.99336,38.3,69,0,
28.0,52.0,-0.99284,48.3,70,0,
29.0,52.0,-0.99231,58.3,70,0,
30.0,52.0,-0.99179,68.3,70,0,
31.0,52.0,-0.99126,78.3,70,0,
32.0,52.0,-0.99074,88.3,70,0,
33.0,52.0,-0.99021,98.3,70,0,
34.0,52.0,-0.98969,108.3,70,0,
35.0,52.0,-0.98917,118.3,70,0,
36.0,52.0,-0.98864,128.3,70,0,
37.0,52.0,-0.98812,NaN,70,0,
38.0,52.0,-0.98759,NaN,70,0,
39.0,52.0,-0.98707,NaN,70,0,
40.0,52.0,-0.98654,NaN,70,0,
41.0,52.0,-0.98602,NaN,70,0,
42.0,52.0,-0.9855,NaN,70,0,
43.0,52.0,-0.98497,NaN,70,0,
44.0,52.0,-0.98445,NaN,70,0,
45.0,52.0,-0.98392,NaN,70,0,
46.0,52.0,-0.9834,228.3,70,0,
47.0,52.0,-0.98287,238.3,70,0,
48.0,52.0,-0.98235,248.3,70,0,
49.0,52.0,-0.98183,258.3,70,0,
50.0,52.0,-0.9813,268.3,70,0,
51.0,52.0,-0.98078,278.3,70,0,
52.0,52.0,-0.98025,288.3,70,0,
53.0,52.0,-0.97973,298.3,70,0,
54.0,52.0,-0.9792,308.3,70,0,
55.0,52.0,-0.97868,318.3,70,0,
56.0,52.0,-0.97815,328.3,70,0,
57.0,52.0,-0.97763,338.3,70,0,
58.0,52.0,-0.97711,348.3,70,0,
59.0,52.0,-0.97658,NaN,70,0,
60.0,52.0,-0.97606,NaN,70,0,
61.0,52.0,-0.97553,NaN,70,0,
62.0,52.0,-0.97501,NaN,70,0,
63.0,52.0,-0.97448,NaN,70,0,
64.0,52.0,-0.97396,NaN,70,0,
65.0,52.0,-0.97344,NaN,70,0,
66.0,52.0,-0.97291,NaN,70,0,
67.0,52.0,-0.97239,NaN,70,0,
68.0,52.0,-0.97186,NaN,70,0,
69.0,52.0,-0.97134,458.3,70,0,
70.0,52.0,-0.97081,468.3,70,0,
71.0,52.0,-0.97029,478.3,70,0,
72.0,52.0,-0.96977,488.3,70,0,
73.0,52.0,-0.96924,498.3,70,0,
74.0,52.0,-0.96872,508.3,70,0,
75.0,52.0,-0.96819,518.3,70,0,
76.0,52.0,-0.96767,528.3,70,0,
77.0,52.0,-0.96714,538.3,70,0,
78.0,52.0,-0.96662,548.3,70,0,
79.0,52.0,-0.96609,558.3,70,0,
80.0,52.0,-0.96557,568.3,70,0,
81.0,52.0,-0.96505,578.3,70,0,
82.0,52.0,-0.96452,588.3,70,0,
83.0,52.0,-0.964,598.3,70,0,
84.0,52.0,-0.96347,608.3,70,0,
