time_s,latitude,longitude,height_ft,speed_kt,on_ground,action
0.0,52.0,-1.02475,450.0,68,0,
1.0,52.0,-1.02422,439.9,71,0,
2.0,52.0,-1.02367,429.6,74,0,
3.0,52.0,-1.02309,419.1,77,0,
4.0,52.0,-1.0225,408.4,79,0,
5.0,52.0,-1.02191,397.5,79,0,
6.0,52.0,-1.02131,386.9,79,0,
7.0,52.0,-1.02072,376.4,79,0,
8.0,52.0,-1.02013,365.9,79,0,
9.0,52.0,-1.01954,355.6,79,0,
10.0,52.0,-1.01895,NaN,79,0,
11.0,52.0,-1.01836,335.3,,0,
12.0,52.0,-1.01776,325.3,79,0,
13.0,52.0,-1.01717,315.3,79,0,
14.0,52.0,-1.01658,305.4,79,0,
15.0,52.0,-1.01599,295.6,79,0,
16.0,52.0,-1.0154,285.8,79,0,
17.0,52.0,-1.01481,276.1,79,0,
18.0,52.0,-1.01421,266.4,79,0,
19.0,52.0,-1.01362,256.7,79,0,
20.0,52.0,-1.01303,247.1,79,0,
21.0,52.0,-1.01244,237.5,79,0,
22.0,52.0,-1.01185,227.9,79,0,
23.0,52.0,-1.01126,218.3,79,0,
24.0,52.0,-1.01066,208.8,79,0,
25.0,999,-1.01007,199.3,79,0,
26.0,52.0,-1.00948,189.8,79,0,
27.0,52.0,-1.00889,180.4,79,0,
28.0,52.0,-1.0083,170.9,79,0,
29.0,52.0,-1.0077,161.5,79,0,
30.0,52.0,-1.00711,152.0,79,0,
31.0,52.0,-1.00652,142.6,79,0,
32.0,52.0,-1.00593,133.2,79,0,
33.0,52.0,-1.00534,123.8,79,0,
34.0,52.0,-1.00475,114.4,79,0,
35.0,52.0,-1.00415,105.0,79,0,
36.0,52.0,-1.00356,95.6,79,0,
37.0,52.0,-1.00297,86.3,79,0,
38.0,52.0,-1.00238,76.9,79,0,
39.0,52.0,-1.00179,67.5,79,0,
40.0,52.0,-1.0012,58.2,79,0,
41.0,52.0,-1.0006,48.8,79,0,
42.0,52.0,-1.00001,39.5,79,0,
43.0,52.0,-0.99942,30.1,79,0,
44.0,52.0,-0.99883,20.8,79,0,
45.0,52.0,-0.99824,11.4,79,0,
46.0,52.0,-0.99767,8.9,75,0,
47.0,52.0,-0.99714,6.4,71,0,
48.0,52.0,-0.99664,3.9,67,0,
49.0,52.0,-0.99617,1.4,63,0,
50.0,52.0,-0.99573,0.0,59,1,
51.0,52.0,-0.99531,0.0,55,1,
52.0,52.0,-0.99493,0.0,51,1,
53.0,52.0,-0.99458,0.0,47,1,
54.0,52.0,-0.99426,0.0,43,1,
55.0,52.0,-0.99397,0.0,39,1,
56.0,52.0,-0.9937,0.0,35,1,
57.0,52.0,-0.99347,0.0,31,1,
58.0,52.0,-0.99327,0.0,27,1,
59.0,52.0,-0.9931,0.0,23,1,
60.0,52.0,-0.99296,0.0,19,1,
61.0,52.0,-0.99284,0.0,15,1,
62.0,52.0,-0.99276,0.0,11,1,
63.0,52.0,-0.99271,0.0,7,1,
64.0,52.0,-0.99269,0.0,3,1,
65.0,52.0,-0.99269,0.0,0,1,
66.0,52.0,-0.99269,0.0,0,1,
67.0,52.0,-0.99269,0.0,0,1,
68.0,52.0,-0.99269,0.0,0,1,
69.0,52.0,-0.99269,0.0,0,1,
