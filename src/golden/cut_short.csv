time_s,latitude,longitude,height_ft,speed_kt,on_ground,action
0.0,52.0,-1.02475,450.0,68,0,
1.0,52.0,-1.02425,439.9,67,0,
2.0,52.0,-1.02375,430.1,67,0,
3.0,52.0,-1.02325,420.5,67,0,
4.0,52.0,-1.02275,411.1,67,0,
5.0,52.0,-1.02224,401.8,67,0,
6.0,52.0,-1.02174,392.7,67,0,
7.0,52.0,-1.02124,383.6,67,0,
8.0,52.0,-1.02074,374.7,67,0,
9.0,52.0,-1.02024,365.9,67,0,
10.0,52.0,-1.01973,357.2,67,0,
11.0,52.0,-1.01923,348.6,67,0,
12.0,52.0,-1.01873,340.0,67,0,
13.0,52.0,-1.01823,331.5,67,0,
14.0,52.0,-1.01773,323.1,67,0,
15.0,52.0,-1.01723,314.7,67,0,
16.0,52.0,-1.01672,306.4,67,0,
17.0,52.0,-1.01622,298.1,67,0,
18.0,52.0,-1.01572,289.8,67,0,
19.0,52.0,-1.01522,281.6,67,0,
20.0,52.0,-1.01472,273.4,67,0,
21.0,52.0,-1.01421,265.2,67,0,
22.0,52.0,-1.01371,257.1,67,0,
23.0,52.0,-1.01321,249.0,67,0,
24.0,52.0,-1.01271,240.9,67,0,
25.0,52.0,-1.01221,232.8,67,0,
26.0,52.0,-1.0117,224.8,67,0,
27.0,52.0,-1.0112,216.7,67,0,
28.0,52.0,-1.0107,208.7,67,0,
29.0,52.0,-1.0102,200.7,67,0,
30.0,52.0,-1.0097,192.7,67,0,
31.0,52.0,-1.0092,184.7,67,0,
32.0,52.0,-1.00869,176.7,67,0,
33.0,52.0,-1.00819,168.7,67,0,
34.0,52.0,-1.00769,160.7,67,0,
35.0,52.0,-1.00719,152.8,67,0,
36.0,52.0,-1.00669,144.8,67,0,
37.0,52.0,-1.00618,136.9,67,0,
38.0,52.0,-1.00568,128.9,67,0,
39.0,52.0,-1.00518,121.0,67,0,
40.0,52.0,-1.00468,113.0,67,0,
41.0,52.0,-1.00418,105.1,67,0,
42.0,52.0,-1.00367,97.1,67,0,
43.0,52.0,-1.00317,89.2,67,0,
44.0,52.0,-1.00267,81.3,67,0,
45.0,52.0,-1.00217,73.4,67,0,
46.0,52.0,-1.00167,65.4,67,0,
47.0,52.0,-1.00117,57.5,67,0,
48.0,52.0,-1.00066,49.6,67,0,
49.0,52.0,-1.00016,41.7,67,0,
50.0,52.0,-0.99966,33.7,67,0,
51.0,52.0,-0.99916,25.8,67,0,
52.0,52.0,-0.99866,17.9,67,0,
53.0,52.0,-0.99815,10.0,67,0,
54.0,52.0,-0.99768,3.3,63,0,
55.0,52.0,-0.99724,0.0,59,1,
56.0,52.0,-0.99683,2.2,55,0,
57.0,52.0,-0.99645,0.0,51,1,
58.0,52.0,-0.99606,10.0,52,0,
59.0,52.0,-0.99568,0.0,50,1,
60.0,52.0,-0.99534,0.0,46,1,
61.0,52.0,-0.99502,0.0,42,1,
62.0,52.0,-0.99474,0.0,38,1,
63.0,52.0,-0.99448,0.0,34,1,
64.0,52.0,-0.99426,0.0,30,1,
65.0,52.0,-0.99406,0.0,26,1,
66.0,52.0,-0.9939,0.0,22,1,
67.0,52.0,-0.99376,0.0,18,1,
68.0,52.0,-0.99366,0.0,14,1,
69.0,52.0,-0.99358,0.0,10,1,
70.0,52.0,-0.99354,0.0,6,1,
71.0,52.0,-0.99352,0.0,2,1,
72.0,52.0,-0.99352,0.0,0,1,
73.0,52.0,-0.99352,0.0,0,1,
74.0,52.0,-0.99352,0.0,0,1,
75.0,52.0,-0.99352,0.0,0,1,
76.0,52.0,-0.99352,0.0,0,1,
77.0,52.0