time_s,latitude,longitude,height_ft,speed_kt,on_ground,action
4,52.0,-1.08586,1417,67,0,
8,52.0,-1.08385,1376,67,0,
12,52.0,-1.08184,1339,67,0,
16,52.0,-1.07984,1304,67,0,
20,52.0,-1.07783,1270,67,0,
24,52.0,-1.07582,1237,67,0,
28,52.0,-1.07381,1204,67,0,
32,52.0,-1.07181,1172,67,0,
36,52.0,-1.0698,1140,67,0,
40,52.0,-1.06779,1108,67,0,
44,52.0,-1.06572,1132,70,0,
48,52.0,-1.06362,1176,70,0,
52,52.0,-1.06152,1219,70,0,
56,52.0,-1.05942,1262,70,0,
60,52.0,-1.05733,1306,70,0,
64,52.0,-1.05523,1349,70,0,
68,52.0,-1.05313,1392,70,0,
72,52.0,-1.05103,1436,70,0,
