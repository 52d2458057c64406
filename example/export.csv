UTC;Lat;Lon;Alt;IAS;Nose;Left;Right;Frozen;Replay;Slew
14:07:20;52,043020;-1,072382;379,75;129,6;0;0;0;0;0;0
14:07:21;52,043314;-1,072607;377,46;127,8;0;0;0;0;0;0
14:07:22;52,043607;-1,072831;375,18;129,6;0;0;0;0;0;0
14:07:23;52,043901;-1,073056;372,89;131,5;0;0;0;0;0;0
14:07:24;52,044195;-1,073280;370,61;131,5;0;0;0;0;0;0
14:07:25;52,044489;-1,073505;368,32;129,6;0;0;0;0;0;0
14:07:26;52,044782;-1,073729;366,03;129,6;0;0;0;0;0;0
14:07:27;52,045076;-1,073954;363,75;129,6;0;0;0;0;0;0
14:07:28;52,045367;-1,074200;360,52;131,5;0;0;0;0;0;0
14:07:29;52,045647;-1,074503;355,70;137,0;0;0;0;0;0;0
14:07:30;52,045912;-1,074862;350,89;144,5;0;0;0;0;0;0
14:07:31;52,046157;-1,075276;346,07;148,2;0;0;0;0;0;0
14:07:32;52,046378;-1,075742;341,22;150,0;0;0;0;0;0;0
14:07:33;52,046568;-1,076248;336,41;153,7;0;0;0;0;0;0
14:07:34;52,046722;-1,076780;331,59;150,0;0;0;0;0;0;0
14:07:35;52,046839;-1,077334;326,75;153,7;0;0;0;0;0;0
14:07:36;52,046917;-1,077901;321,93;151,9;0;0;0;0;0;0
14:07:37;52,046955;-1,078477;317,11;151,9;0;0;0;0;0;0
14:07:38;52,046954;-1,079053;312,27;151,9;0;0;0;0;0;0
14:07:39;52,046913;-1,079623;307,45;151,9;0;0;0;0;0;0
14:07:40;52,046834;-1,080181;302,64;153,7;0;0;0;0;0;0
14:07:41;52,046716;-1,080719;297,79;151,9;0;0;0;0;0;0
14:07:42;52,046563;-1,081234;292,97;151,9;0;0;0;0;0;0
14:07:43;52,046400;-1,081740;288,16;151,9;0;0;0;0;0;0
14:07:44;52,046235;-1,082244;283,31;150,0;0;0;0;0;0;0
14:07:45;52,046069;-1,082747;278,50;151,9;0;0;0;0;0;0
14:07:46;52,045901;-1,083250;273,71;153,7;0;0;0;0;0;0
14:07:47;52,045733;-1,083751;269,08;151,9;0;0;0;0;0;0
14:07:48;52,045564;-1,084252;264,66;153,7;0;0;0;0;0;0
14:07:49;52,045394;-1,084752;260,39;155,6;0;0;0;0;0;0
14:07:50;52,045223;-1,085252;256,25;151,9;0;0;0;0;0;0
14:07:51;52,045052;-1,085751;252,25;151,9;0;0;0;0;0;0
14:07:52;52,044880;-1,086249;248,38;150,0;0;0;0;0;0;0
14:07:53;52,044708;-1,086747;244,60;151,9;0;0;0;0;0;0
14:07:54;52,044535;-1,087245;240,91;153,7;0;0;0;0;0;0
14:07:55;52,044362;-1,087742;237,35;151,9;0;0;0;0;0;0
14:07:56;52,044188;-1,088238;233,84;151,9;0;0;0;0;0;0
14:07:57;52,044014;-1,088735;230,40;151,9;0;0;0;0;0;0
14:07:58;52,043839;-1,089230;227,05;150,0;0;0;0;0;0;0
14:07:59;52,043839;-1,089230;227,05;150,0;0;0;0;1;0;0
14:08:00;52,043839;-1,089230;227,05;150,0;0;0;0;1;0;0
14:08:01;52,043839;-1,089230;227,05;150,0;0;0;0;1;0;0
14:08:02;52,043839;-1,089230;227,05;150,0;0;0;0;1;0;0
14:08:03;52,043839;-1,089230;227,05;150,0;0;0;0;1;0;0
14:08:04;52,043664;-1,089726;223,72;150,0;0;0;0;0;0;0
14:08:05;52,043488;-1,090221;220,46;150,0;0;0;0;0;0;0
14:08:06;52,043312;-1,090715;217,26;150,0;0;0;0;0;0;0
14:08:07;52,043136;-1,091209;214,09;151,9;0;0;0;0;0;0
14:08:08;52,042959;-1,091703;210,98;153,7;0;0;0;0;0;0
14:08:09;52,042782;-1,092197;207,90;151,9;0;0;0;0;0;0
14:08:10;52,042605;-1,092691;204,86;151,9;0;0;0;0;0;0
14:08:11;52,042428;-1,093184;201,81;150,0;0;0;0;0;0;0
14:08:12;52,042251;-1,093678;198,82;151,9;0;0;0;0;0;0
14:08:13;52,042074;-1,094171;195,83;151,9;0;0;0;0;0;0
14:08:14;52,041896;-1,094664;192,88;153,7;0;0;0;0;0;0
14:08:15;52,041719;-1,095157;189,95;153,7;0;0;0;0;0;0
14:08:16;52,041541;-1,095651;187,03;151,9;0;0;0;0;0;0
14:08:17;52,041364;-1,096144;184,13;151,9;0;0;0;0;0;0
14:08:18;52,041187;-1,096637;181,26;151,9;0;0;0;0;0;0
14:08:19;52,041010;-1,097131;178,37;151,9;0;0;0;0;0;0
14:08:20;52,040833;-1,097624;175,53;151,9;0;0;0;0;0;0
14:08:21;52,040656;-1,098118;172,67;151,9;0;0;0;0;0;0
14:08:22;52,040479;-1,098612;169,83;151,9;0;0;0;0;0;0
14:08:23;52,040304;-1,099105;167,30;151,9;0;0;0;0;0;0
14:08:24;52,040133;-1,099583;167,00;146,3;0;0;0;0;0;0
14:08:25;52,039969;-1,100045;169,22;140,8;0;0;0;0;0;0
14:08:26;52,039810;-1,100492;173,00;135,2;0;0;0;0;0;0
14:08:27;52,039657;-1,100924;176,81;133,3;0;0;0;0;0;0
14:08:28;52,039505;-1,101354;180,62;131,5;0;0;0;0;0;0
14:08:29;52,039353;-1,101784;184,43;131,5;0;0;0;0;0;0
14:08:30;52,039201;-1,102215;188,24;133,3;0;0;0;0;0;0
14:08:31;52,039049;-1,102646;192,05;133,3;0;0;0;0;0;0
14:08:32;52,038897;-1,103076;195,86;133,3;0;0;0;0;0;0
14:08:33;52,038746;-1,103507;199,67;135,2;0;0;0;0;0;0
14:08:34;52,038594;-1,103938;203,48;133,3;0;0;0;0;0;0
14:08:35;52,038443;-1,104369;207,29;135,2;0;0;0;0;0;0
14:08:36;52,038291;-1,104800;211,10;133,3;0;0;0;0;0;0
14:08:37;52,038140;-1,105231;214,91;135,2;0;0;0;0;0;0
14:08:38;52,037988;-1,105662;218,72;133,3;0;0;0;0;0;0
14:08:39;52,037837;-1,106093;222,53;131,5;0;0;0;0;0;0
14:08:40;52,037685;-1,106524;226,34;135,2;0;0;0;0;0;0
14:08:41;52,037533;-1,106954;230,15;133,3;0;0;0;0;0;0
14:08:42;52,037382;-1,107385;233,96;131,5;0;0;0;0;0;0
14:08:43;52,037229;-1,107815;237,77;133,3;0;0;0;0;0;0
14:08:44;52,037077;-1,108245;241,58;133,3;0;0;0;0;0;0
14:08:45;52,036925;-1,108676;245,39;131,5;0;0;0;0;0;0
14:08:46;52,036772;-1,109105;249,20;133,3;0;0;0;0;0;0
14:08:47;52,036619;-1,109535;253,01;133,3;0;0;0;0;0;0
14:08:48;52,036466;-1,109964;256,82;135,2;0;0;0;0;0;0
14:08:49;52,036313;-1,110394;260,63;135,2;0;0;0;0;0;0
14:08:50;52,036159;-1,110823;264,44;135,2;0;0;0;0;0;0
14:08:51;52,045550;-1,084439;221,68;122,2;0;0;0;0;0;1
14:08:52;52,045550;-1,084439;221,68;122,2;0;0;0;0;0;1
14:08:53;52,045550;-1,084439;221,68;122,2;0;0;0;0;0;1
14:08:54;52,045550;-1,084439;221,68;122,2;0;0;0;0;0;0
14:08:55;52,045410;-1,084829;219,52;120,4;0;0;0;0;0;0
14:08:56;52,045270;-1,085218;217,35;122,2;0;0;0;0;0;0
14:08:57;52,045129;-1,085608;215,16;122,2;0;0;0;0;0;0
14:08:58;52,044989;-1,085997;212,99;120,4;0;0;0;0;0;0
14:08:59;52,044849;-1,086387;210,83;122,2;0;0;0;0;0;0
14:09:00;52,044708;-1,086776;208,67;122,2;0;0;0;0;0;0
14:09:01;52,044568;-1,087165;206,50;122,2;0;0;0;0;0;0
14:09:02;52,044427;-1,087555;204,31;122,2;0;0;0;0;0;0
14:09:03;52,044287;-1,087944;202,14;122,2;0;0;0;0;0;0
14:09:04;52,044146;-1,088333;199,98;120,4;0;0;0;0;0;0
14:09:05;52,044006;-1,088723;197,82;122,2;0;0;0;0;0;0
14:09:06;52,043866;-1,089113;195,65;122,2;0;0;0;0;0;0
14:09:07;52,043726;-1,089503;193,46;120,4;0;0;0;0;0;0
14:09:08;52,043587;-1,089893;191,29;122,2;0;0;0;0;0;0
14:09:09;52,043447;-1,090283;189,13;120,4;0;0;0;0;0;0
14:09:10;52,043308;-1,090673;186,96;122,2;0;0;0;0;0;0
14:09:11;52,043168;-1,091064;184,80;122,2;0;0;0;0;0;0
14:09:12;52,043029;-1,091454;182,61;122,2;0;0;0;0;0;0
14:09:13;52,042891;-1,091845;180,44;122,2;0;0;0;0;0;0
14:09:14;52,042752;-1,092236;178,28;124,1;0;0;0;0;0;0
14:09:15;52,042614;-1,092628;176,11;124,1;0;0;0;0;0;0
14:09:16;52,042476;-1,093019;173,95;120,4;0;0;0;0;0;0
14:09:17;52,042338;-1,093411;171,79;122,2;0;0;0;0;0;0
14:09:18;52,042200;-1,093802;169,59;120,4;0;0;0;0;0;0
14:09:19;52,042062;-1,094194;167,43;122,2;0;0;0;0;0;0
14:09:20;52,041924;-1,094586;165,26;122,2;0;0;0;0;0;0
14:09:21;52,041786;-1,094978;163,10;124,1;0;0;0;0;0;0
14:09:22;52,041649;-1,095370;160,93;122,2;0;0;0;0;0;0
14:09:23;52,041511;-1,095762;158,74;120,4;0;0;0;0;0;0
14:09:24;52,041373;-1,096154;156,58;122,2;0;0;0;0;0;0
14:09:25;52,041236;-1,096546;154,41;124,1;0;0;0;0;0;0
14:09:26;52,041098;-1,096938;152,25;122,2;0;0;0;0;0;0
14:09:27;52,040960;-1,097329;150,08;124,1;0;0;0;0;0;0
14:09:28;52,040822;-1,097721;147,92;122,2;0;0;0;0;0;0
14:09:29;52,040683;-1,098112;145,72;124,1;0;0;0;0;0;0
14:09:30;52,040545;-1,098503;143,56;122,2;0;0;0;0;0;0
14:09:31;52,040406;-1,098895;141,40;122,2;0;0;0;0;0;0
14:09:32;52,040268;-1,099285;139,23;122,2;0;0;0;0;0;0
14:09:33;52,040129;-1,099676;137,07;125,9;0;0;0;0;0;0
14:09:34;52,039989;-1,100067;134,87;122,2;0;0;0;0;0;0
14:09:35;52,039850;-1,100457;132,71;120,4;0;0;0;0;0;0
14:09:36;52,039710;-1,100847;130,55;124,1;0;0;0;0;0;0
14:09:37;52,039571;-1,101236;128,38;120,4;0;0;0;0;0;0
14:09:38;52,039436;-1,101613;126,25;116,7;0;0;0;0;0;0
14:09:39;52,039296;-1,102005;125,73;113,0;0;1;1;0;0;0
14:09:40;52,039168;-1,102363;126,71;107,4;0;0;0;0;0;0
14:09:41;52,039048;-1,102695;126,92;101,9;0;0;0;0;0;0
14:09:42;52,038933;-1,103014;125,91;101,9;0;0;0;0;0;0
14:09:43;52,038813;-1,103351;125,73;96,3;0;1;1;0;0;0
14:09:44;52,038706;-1,103650;126,37;92,6;0;0;0;0;0;0
14:09:45;52,038601;-1,103941;126,03;96,3;0;0;0;0;0;0
14:09:46;52,038486;-1,104262;125,73;92,6;0;1;1;0;0;0
14:09:47;52,038372;-1,104581;125,73;87,0;0;1;1;0;0;0
14:09:48;52,038268;-1,104875;125,73;79,6;0;1;1;0;0;0
14:09:49;52,038172;-1,105142;125,73;72,2;1;1;1;0;0;0
14:09:50;52,038086;-1,105384;125,73;64,8;1;1;1;0;0;0
14:09:51;52,038009;-1,105600;125,73;57,4;1;1;1;0;0;0
14:09:52;52,037942;-1,105790;125,73;50,0;1;1;1;0;0;0
14:09:53;52,037883;-1,105954;125,73;42,6;1;1;1;0;0;0
14:09:54;52,037834;-1,106092;125,73;35,2;1;1;1;0;0;0
14:09:55;52,037794;-1,106204;125,73;27,8;1;1;1;0;0;0
14:09:56;52,037764;-1,106290;125,73;20,4;1;1;1;0;0;0
14:09:57;52,037743;-1,106350;125,73;13,0;1;1;1;0;0;0
14:09:58;52,037730;-1,106384;125,73;5,6;1;1;1;0;0;0
14:09:59;52,037727;-1,106392;125,73;0,0;1;1;1;0;0;0
14:10:00;52,037727;-1,106392;125,73;0,0;1;1;1;0;0;0
14:10:01;52,037727;-1,106392;125,73;0,0;1;1;1;0;0;0
14:10:02;52,037727;-1,106392;125,73;0,0;1;1;1;0;0;0
14:10:03;52,037727;-1,106392;125,73;0,0;1;1;1;0;0;0
14:10:04;52,037727;-1,106392;125,73;0,0;1;1;1;0;0;0
14:09:32;52,040268;-1,099285;139,23;122,2;0;0;0;0;1;0
14:09:33;52,040129;-1,099676;137,07;125,9;0;0;0;0;1;0
14:09:34;52,039989;-1,100067;134,87;122,2;0;0;0;0;1;0
14:09:35;52,039850;-1,100457;132,71;120,4;0;0;0;0;1;0
14:09:36;52,039710;-1,100847;130,55;124,1;0;0;0;0;1;0
14:09:37;52,039571;-1,101236;128,38;120,4;0;0;0;0;1;0
14:09:38;52,039436;-1,101613;126,25;116,7;0;0;0;0;1;0
14:09:39;52,039296;-1,102005;125,73;113,0;0;1;1;0;1;0
14:09:40;52,039168;-1,102363;126,71;107,4;0;0;0;0;1;0
14:09:41;52,039048;-1,102695;126,92;101,9;0;0;0;0;1;0
14:09:42;52,038933;-1,103014;125,91;101,9;0;0;0;0;1;0
14:09:43;52,038813;-1,103351;125,73;96,3;0;1;1;0;1;0
14:09:44;52,038706;-1,103650;126,37;92,6;0;0;0;0;1;0
14:09:45;52,038601;-1,103941;126,03;96,3;0;0;0;0;1;0
14:10:19;52,037727;-1,106392;125,73;0,0;1;1;1;0;0;0
14:10:20;52,037727;-1,106392;125,73;0,0;1;1;1;0;0;0
