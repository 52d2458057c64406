Time	Lat	Lon	AGL	IAS	Ground	Frozen	Replay	Slew
0	52	-1.01165	240	34.982	false	false	false	false
1	52	-1.01115	230.2	34.468	false	false	false	false
2	52	-1.01064	220.8	34.468	false	false	false	false
3	52	-1.01014	211.4	34.468	false	false	false	false
4	52	-1.00964	202.3	34.468	false	false	false	false
5	52	-1.00914	193.2	34.468	false	false	false	false
6	52	-1.00864	184.3	34.468	false	false	false	false
7	52	-1.00814	175.5	34.468	false	false	false	false
8	52	-1.00763	166.7	34.468	false	false	false	false
9	52	-1.00713	158.1	34.468	false	false	false	false
10	52	-1.00663	149.5	34.468	false	false	false	false
11	52	-1.00613	141	34.468	false	false	false	false
12	52	-1.00563	132.5	34.468	false	false	false	false
13	52	-1.00512	124.1	34.468	false	false	false	false
14	52	-1.00462	115.8	34.468	false	false	false	false
15	52	-1.00412	107.5	34.468	false	false	false	false
16	52	-1.00362	99.2	34.468	false	false	false	false
17	52	-1.00312	91	34.468	false	false	false	false
18	52	-1.00261	82.8	34.468	false	false	false	false
19	52	-1.00211	74.6	34.468	false	false	false	false
20	52	-1.00161	66.5	34.468	false	false	false	false
21	52	-1.00111	58.4	34.468	false	false	false	false
22	52	-1.00061	50.3	34.468	false	false	false	false
23	52	-1.00011	42.2	34.468	false	false	false	false
24	52	-0.9996	34.1	34.468	false	false	false	false
25	52	-0.9991	26.1	34.468	false	false	false	false
26	52	-0.9986	18.1	34.468	false	false	false	false
27	52	-0.9981	10	34.468	false	false	false	false
28	52	-0.99763	7.5	32.41	false	false	false	false
29	52	-0.99718	5	30.352	false	false	false	false
30	52	-0.99676	2.5	28.809	false	false	false	false
31	52	-0.99635	0.1	28.809	false	false	false	false
32	52	-0.99593	0	28.294	true	false	false	false
33	52	-0.99555	0	26.237	true	false	false	false
34	52	-0.9952	0	24.179	true	false	false	false
35	52	-0.99488	0	22.121	true	false	false	false
36	52	-0.99458	0	20.063	true	false	false	false
37	52	-0.99432	0	18.006	true	false	false	false
38	52	-0.99409	0	15.948	true	false	false	false
39	52	-0.99389	0	13.89	true	false	false	false
40	52	-0.99372	0	11.832	true	false	false	false
41	52	-0.99357	0	9.774	true	false	false	false
42	52	-0.99346	0	7.717	true	false	false	false
43	52	-0.99338	0	5.659	true	false	false	false
44	52	-0.99333	0	3.601	true	false	false	false
45	52	-0.9933	0	1.543	true	false	false	false
46	52	-0.9933	0	0	true	false	false	false
47	52	-0.9933	0	0	true	false	false	false
48	52	-0.9933	0	0	true	false	false	false
49	52	-0.9933	0	0	true	false	false	false
50	52	-0.9933	0	0	true	false	false	false
50.5	52	-1.01602	300	34.982	false	false	false	true
51	52	-1.01602	300	34.982	false	false	false	true
52	52	-1.01602	300	34.982	false	false	false	true
53	52	-1.01551	291.1	34.468	false	false	false	false
54	52	-1.01501	282.4	34.468	false	false	false	false
55	52	-1.01451	273.8	34.468	false	false	false	false
56	52	-1.01401	265.3	34.468	false	false	false	false
57	52	-1.01351	256.8	34.468	false	false	false	false
58	52	-1.01301	248.4	34.468	false	false	false	false
59	52	-1.0125	240.1	34.468	false	false	false	false
60	52	-1.012	231.8	34.468	false	false	false	false
61	52	-1.0115	223.5	34.468	false	false	false	false
62	52	-1.011	215.3	34.468	false	false	false	false
63	52	-1.0105	207	34.468	false	false	false	false
64	52	-1.00999	198.9	34.468	false	false	false	false
65	52	-1.00949	190.7	34.468	false	false	false	false
66	52	-1.00899	182.6	34.468	false	false	false	false
67	52	-1.00849	174.5	34.468	false	false	false	false
68	52	-1.00799	166.4	34.468	false	false	false	false
69	52	-1.00748	158.4	34.468	false	false	false	false
70	52	-1.00698	150.3	34.468	false	false	false	false
71	52	-1.00648	142.3	34.468	false	false	false	false
22	52	-1.00061	50.3	34.468	false	false	true	false
24	52	-0.9996	34.1	34.468	false	false	true	false
26	52	-0.9986	18.1	34.468	false	false	true	false
28	52	-0.99763	7.5	32.41	false	false	true	false
30	52	-0.99676	2.5	28.809	false	false	true	false
32	52	-0.99593	0	28.294	true	false	true	false
34	52	-0.9952	0	24.179	true	false	true	false
36	52	-0.99458	0	20.063	true	false	true	false
38	52	-0.99409	0	15.948	true	false	true	false
40	52	-0.99372	0	11.832	true	false	true	false
42	52	-0.99346	0	7.717	true	false	true	false
44	52	-0.99333	0	3.601	true	false	true	false
46	52	-0.9933	0	0	true	false	true	false
48	52	-0.9933	0	0	true	false	true	false
50	52	-0.9933	0	0	true	false	true	false
51	52	-1.01602	300	34.982	false	false	true	true
53	52	-1.01551	291.1	34.468	false	false	true	false
55	52	-1.01451	273.8	34.468	false	false	true	false
72	52	-1.00598	134.2	34.468	false	false	false	false
73	52	-1.00548	126.2	34.468	false	false	false	false
74	52	-1.00498	118.2	34.468	false	false	false	false
75	52	-1.00447	110.2	34.468	false	false	false	false
76	52	-1.00397	102.3	34.468	false	false	false	false
77	52	-1.00347	94.3	34.468	false	false	false	false
78	52	-1.00297	86.3	34.468	false	false	false	false
79	52	-1.00247	78.4	34.468	false	false	false	false
80	52	-1.00196	70.4	34.468	false	false	false	false
81	52	-1.00146	62.4	34.468	false	false	false	false
82	52	-1.00096	54.5	34.468	false	false	false	false
83	52	-1.00046	46.6	34.468	false	false	false	false
84	52	-0.99996	38.6	34.468	false	false	false	false
85	52	-0.99945	30.7	34.468	false	false	false	false
86	52	-0.99895	22.7	34.468	false	false	false	false
87	52	-0.99845	14.8	34.468	false	false	false	false
88	52	-0.99795	6.9	34.468	false	false	false	false
89	52	-0.99748	4.4	32.41	false	false	false	false
90	52	-0.99704	1.9	30.352	false	false	false	false
91	52	-0.99662	0	28.294	true	false	false	false
92	52	-0.99624	0	26.237	true	false	false	false
93	52	-0.99589	0	24.179	true	false	false	false
94	52	-0.99557	0	22.121	true	false	false	false
95	52	-0.99528	0	20.063	true	false	false	false
96	52	-0.99501	0	18.006	true	false	false	false
97	52	-0.99478	0	15.948	true	false	false	false
98	52	-0.99458	0	13.89	true	false	false	false
99	52	-0.99441	0	11.832	true	false	false	false
100	52	-0.99426	0	9.774	true	false	false	false
101	52	-0.99415	0	7.717	true	false	false	false
102	52	-0.99407	0	5.659	true	false	false	false
103	52	-0.99402	0	3.601	true	false	false	false
104	52	-0.99399	0	1.543	true	false	false	false
105	52	-0.99399	0	0	true	false	false	false
106	52	-0.99399	0	0	true	false	false	false
107	52	-0.99399	0	0	true	false	false	false
108	52	-0.99399	0	0	true	false	false	false
109	52	-0.99399	0	0	true	false	false	false
22	52	-1.00061	50.3	34.468	false	false	true	false
24	52	-0.9996	34.1	34.468	false	false	true	false
26	52	-0.9986	18.1	34.468	false	false	true	false
