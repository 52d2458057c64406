UTC;Lat;Lon;Alt;IAS;Ground
23:59:30,25;52;-1,01893;241,554;125,936;FALSE
23:59:31,25;52;-1,0184;237,80496;131,492;FALSE
23:59:32,25;52;-1,01784;234,05592;137,048;FALSE
23:59:33,25;52;-1,01727;230,33736;142,604;FALSE
23:59:34,25;52;-1,01667;226,58832;146,308;FALSE
23:59:35,25;52;-1,01608;222,83928;146,308;FALSE
23:59:36,25;52;-1,01549;219,21216;146,308;FALSE
23:59:37,25;52;-1,0149;215,646;146,308;FALSE
23:59:38,25;52;-1,01431;212,17128;146,308;FALSE
23:59:39,25;52;-1,01372;208,72704;146,308;FALSE
23:59:40,25;52;-1,01312;205,37424;146,308;FALSE
23:59:41,25;52;-1,01253;202,05192;146,308;FALSE
23:59:42,25;52;-1,01194;198,79056;146,308;FALSE
23:59:43,25;52;-1,01135;195,55968;146,308;FALSE
23:59:44,25;52;-1,01076;192,35928;146,308;FALSE
23:59:45,25;52;-1,01016;189,21984;146,308;FALSE
23:59:46,25;52;-1,00957;186,11088;146,308;FALSE
23:59:47,25;52;-1,00898;183,00192;146,308;FALSE
23:59:48,25;52;-1,00839;179,95392;146,308;FALSE
23:59:49,25;52;-1,0078;176,90592;146,308;FALSE
23:59:50,25;52;-1,00721;173,85792;146,308;FALSE
23:59:51,25;52;-1,00661;170,87088;146,308;FALSE
23:59:52,25;52;-1,00602;167,88384;146,308;FALSE
23:59:53,25;52;-1,00543;164,8968;146,308;FALSE
23:59:54,25;52;-1,00484;161,94024;146,308;FALSE
23:59:55,25;52;-1,00425;158,98368;146,308;FALSE
23:59:56,25;52;-1,00366;156,0576;146,308;FALSE
23:59:57,25;52;-1,00306;153,13152;146,308;FALSE
23:59:58,25;52;-1,00247;150,20544;146,308;FALSE
23:59:59,25;52;-1,00188;147,27936;146,308;FALSE
0:00:00,25;52;-1,00129;144,38376;146,308;FALSE
0:00:01,25;52;-1,0007;141,48816;146,308;FALSE
0:00:02,25;52;-1,0001;138,59256;146,308;FALSE
0:00:03,25;52;-0,99951;135,69696;146,308;FALSE
0:00:04,25;52;-0,99892;132,80136;146,308;FALSE
0:00:05,25;52;-0,99833;129,93624;146,308;FALSE
0:00:06,25;52;-0,99774;127,07112;146,308;FALSE
0:00:07,25;52;-0,99718;125,73;138,9;TRUE
0:00:08,25;52;-0,99664;128,80848;131,492;FALSE
0:00:09,25;52;-0,99614;125,73;124,084;TRUE
0:00:10,25;52;-0,99567;128,9304;116,676;FALSE
0:00:11,25;52;-0,99523;125,73;109,268;TRUE
0:00:12,25;52;-0,99482;125,73;101,86;TRUE
0:00:13,25;52;-0,99443;125,73;94,452;TRUE
0:00:14,25;52;-0,99408;125,73;87,044;TRUE
0:00:15,25;52;-0,99376;125,73;79,636;TRUE
0:00:16,25;52;-0,99347;125,73;72,228;TRUE
0:00:17,25;52;-0,99321;125,73;64,82;TRUE
0:00:18,25;52;-0,99297;125,73;57,412;TRUE
0:00:19,25;52;-0,99277;125,73;50,004;TRUE
0:00:20,25;52;-0,9926;125,73;42,596;TRUE
0:00:21,25;52;-0,99246;125,73;35,188;TRUE
0:00:22,25;52;-0,99234;125,73;27,78;TRUE
0:00:23,25;52;-0,99226;125,73;20,372;TRUE
0:00:24,25;52;-0,99221;125,73;12,964;TRUE
0:00:25,25;52;-0,99219;125,73;5,556;TRUE
0:00:26,25;52;-0,99219;125,73;0;TRUE
0:00:27,25;52;-0,99219;125,73;0;TRUE
0:00:28,25;52;-0,99219;125,73;0;TRUE
0:00:29,25;52;-0,99219;125,73;0;TRUE
0:00:30,25;52;-0,99219;125,73;0;TRUE
