time_s,latitude,longitude,height_ft,speed_kt,on_ground,action
3570,52.0004,-1.01602,640,68,0,
3571,52.0004,-1.01551,620,68,0,
3572,52.0004,-1.015,600,68,0,
3573,52.0004,-1.01449,580,68,0,
3574,52.0004,-1.01398,560,68,0,
3575,52.0004,-1.01347,540,68,0,
3576,52.0004,-1.01296,520,68,0,
3577,52.0004,-1.01245,500,68,0,
3578,52.0004,-1.01194,480,68,0,
3579,52.0004,-1.01143,460,68,0,
3580,52.0004,-1.01092,440,68,0,
3581,52.0004,-1.01041,420,68,0,
3582,52.0004,-1.0099,400,68,0,
3583,52.0004,-1.0094,380,68,0,
3584,52.0004,-1.00889,360,68,0,
3585,52.0004,-1.00838,340,68,0,
3586,52.0004,-1.00787,320,68,0,
3587,52.0004,-1.00736,312,68,0,
3588,52.0004,-1.00685,303,68,0,
3589,52.00039,-1.00634,295,68,0,
3590,52.00039,-1.00583,287,68,0,
3591,52.00038,-1.00532,278,68,0,
3592,52.00038,-1.00481,270,68,0,
3593,52.00037,-1.0043,262,68,0,
3594,52.00037,-1.00379,253,68,0,
3595,52.00036,-1.00328,245,68,0,
3596,52.00036,-1.00277,237,68,0,
3597,52.00036,-1.00226,228,68,0,
3598,52.00035,-1.00176,220,68,0,
3599,52.00035,-1.00125,212,68,0,
3600,52.00034,-1.00074,203,68,0,
3601,52.00034,-1.00023,195,68,0,
3602,52.00033,-0.99972,187,68,0,
3603,52.00033,-0.99921,178,68,0,
3604,52.00033,-0.9987,170,68,0,
3605,52.00032,-0.99819,162,68,0,
3606,52.00032,-0.99768,153,68,0,
3607,52.00031,-0.99717,145,68,0,
3608,52.00031,-0.99666,137,68,0,
3609,52.0003,-0.99615,128,68,0,
3610,52.0003,-0.99564,120,68,0,
3611,52.00029,-0.99513,112,68,0,
3612,52.00029,-0.99462,103,68,0,
3613,52.00029,-0.99412,95,68,0,
3614,52.00028,-0.99361,87,68,0,
3615,52.00028,-0.9931,78,68,0,
3616,52.00027,-0.99259,70,68,0,
3617,52.00027,-0.99208,62,68,0,
3618,52.00026,-0.99157,53,68,0,
3619,52.00026,-0.99106,45,68,0,
3620,52.00026,-0.99055,37,68,0,
3621,52.00025,-0.99004,28,68,0,
3622,52.00025,-0.98953,20,68,0,
3623,52.00025,-0.98905,16,64,0,
3624,52.00025,-0.9886,12,60,0,
3625,52.00025,-0.98818,8,56,0,
3626,52.00025,-0.98776,4,56,0,
3627,52.00025,-0.98735,0,55,1,
3628,52.00025,-0.98696,4,52,0,
3629,52.00025,-0.98659,0,50,1,
3630,52.00025,-0.9862,4,52,0,
3631,52.00025,-0.98582,0,50,1,
3632,52.00025,-0.98548,0,46,1,
3633,52.00025,-0.98516,0,42,1,
3634,52.00025,-0.98488,0,38,1,
3635,52.00025,-0.98463,0,34,1,
3636,52.00025,-0.9844,0,30,1,
3637,52.00025,-0.98421,0,26,1,
3638,52.00025,-0.98404,0,22,1,
3639,52.00025,-0.98391,0,18,1,
3640,52.00025,-0.9838,0,14,1,
3641,52.00025,-0.98373,0,10,1,
3642,52.00025,-0.98368,0,6,1,
3643,52.00025,-0.98367,0,2,1,
3644,52.00025,-0.98367,0,0,1,
