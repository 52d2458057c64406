UTC;Lat;Lon;AGL;IAS;Ground;Frozen
14:00:00;;;450;68;0;0
14:00:01;;;439,9;67;0;0
14:00:02;52;-1,02375;430,1;67;0;0
14:00:03;52;-1,02325;420,5;67;0;0
14:00:04;52;-1,02275;411,1;67;0;0
14:00:05;52;-1,02224;401,8;67;0;0
14:00:06;52;-1,02174;392,7;67;0;0
14:00:07;52;-1,02124;383,6;67;0;0
14:00:08;52;-1,02074;374,7;67;0;0
14:00:09;52;-1,02024;365,9;67;0;0
14:00:10;52;-1,01973;357,2;67;0;0
14:00:11;52;-1,01923;348,6;67;0;0
14:00:12;52;-1,01873;340;67;0;0
14:00:13;52;-1,01823;331,5;67;0;0
14:00:14;52;-1,01773;323,1;67;0;0
14:00:15;52;-1,01723;314,7;67;0;0
14:00:16;52;-1,01672;306,4;67;0;0
14:00:17;52;-1,01622;298,1;67;0;0
14:00:18;52;-1,01572;289,8;67;0;0
14:00:19;52;-1,01522;281,6;67;0;0
14:00:20;52;-1,01472;273,4;67;0;0
14:00:21;52;-1,01421;265,2;67;0;0
14:00:22;52;-1,01371;257,1;67;0;0
14:00:23;52;-1,01321;249;67;0;0
14:00:24;52;-1,01271;240,9;67;0;0
14:00:25;52;-1,01221;232,8;67;0;0
14:00:26;52;-1,0117;224,8;67;0;0
14:00:27;52;-1,0112;216,7;67;0;0
14:00:28;52;-1,0107;208,7;67;0;0
14:00:29;52;-1,0102;200,7;67;0;0
14:00:30;52;-1,0097;192,7;67;0;0
14:00:31;52;-1,0092;184,7;67;0;0
14:00:32;52;-1,00869;176,7;67;0;0
14:00:33;52;-1,00819;168,7;67;0;0
14:00:34;52;-1,00769;160,7;67;0;0
14:00:35;52;-1,00719;152,8;67;0;0
14:00:36;52;-1,00669;144,8;67;0;0
14:00:37;52;-1,00618;136,9;67;0;0
14:00:38;52;-1,00568;128,9;67;0;0
14:00:39;52;-1,00518;121;67;0;0
14:00:40;52;-1,00468;113;67;0;0
14:00:41;52;-1,00418;105,1;67;0;0
14:00:42;52;-1,00367;97,1;67;0;0
14:00:43;52;-1,00317;89,2;67;0;0
14:00:44;52;-1,00267;81,3;67;0;0
14:00:45;52;-1,00217;73,4;67;0;0
14:00:46;52;-1,00167;65,4;67;0;0
14:00:47;52;-1,00117;57,5;67;0;0
14:00:48;52;-1,00066;49,6;67;0;0
14:00:49;52;-1,00016;41,7;67;0;0
14:00:50;52;-0,99966;33,7;67;0;0
14:00:51;52;-0,99916;25,8;67;0;0
14:00:52;52;-0,99866;17,9;67;0;0
14:00:53;52;-0,99815;10;67;0;0
14:00:54;52;-0,99768;7,5;63;0;0
14:00:55;52;-0,99724;5;59;0;0
14:00:56;52;-0,99682;2,5;56;0;0
14:00:57;52;-0,99641;0;55;1;0
14:00:58;52;-0,99603;0;51;1;0
14:00:59;52;-0,99567;0;47;1;0
14:01:00;52;-0,99535;0;43;1;0
14:01:01;52;-0,99506;0;39;1;0
14:01:02;52;-0,9948;0;35;1;0
14:01:03;52;-0,99457;0;31;1;0
14:01:04;52;-0,99436;0;27;1;0
14:01:05;52;-0,99419;0;23;1;0
14:01:06;52;-0,99405;0;19;1;0
14:01:07;52;-0,99394;0;15;1;0
14:01:08;52;-0,99385;0;11;1;0
14:01:09;52;-0,9938;0;7;1;0
14:01:10;52;-0,99378;0;3;1;0
14:01:11;52;-0,99378;0;0;1;0
14:01:12;52;-0,99378;0;0;1;0
14:01:13;52;-0,99378;0;0;1;0
14:01:14;52;-0,99378;0;0;1;0
14:01:15;52;-0,99378;0;0;1;0
14:01:16;52;-0,99378;0;0;1;1
14:01:17;52;-0,99378;0;0;1;1
