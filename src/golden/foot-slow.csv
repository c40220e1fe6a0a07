Time (min),Temperature (°C),Heat Flow (W/g)
0,100,0.009951
0.5,101,0.012038
1,102,0.014546
1.5,103,0.017555
2,104,0.02116
2.5,105,0.025474
3,106,0.030626
3.5,107,0.036769
4,108,0.04408
4.5,109,0.052761
5,110,0.063048
5.5,111,0.075203
6,112,0.089525
6.5,113,0.106343
7,114,0.126017
7.5,115,0.148931
8,116,0.175482
8.5,117,0.206063
9,118,0.241041
9.5,119,0.280712
10,120,0.325262
10.5,121,0.37469
11,122,0.428734
11.5,123,0.486763
12,124,0.547671
12.5,125,0.609756
13,126,0.670621
13.5,127,0.727117
14,128,0.775369
14.5,129,0.810928
15,130,0.829117
15.5,131,0.82558
16,132,0.797048
16.5,133,0.742238
17,134,0.662691
17.5,135,0.56329
18,136,0.452111
18.5,137,0.339397
19,138,0.235671
19.5,139,0.149431
20,140,0.085235
20.5,141,0.042984
21,142,0.018783
21.5,143,0.006948
22,144,0.002118
22.5,145,0.000516
23,146,9.7e-05
23.5,147,1.3e-05
24,148,1e-06
24.5,149,0
25,150,0
25.5,151,0
26,152,0
26.5,153,0
27,154,0
27.5,155,0
28,156,0
28.5,157,0
29,158,0
29.5,159,0
30,160,0
30.5,161,0
31,162,0
31.5,163,0
32,164,0
32.5,165,0
33,166,0
33.5,167,0
34,168,0
34.5,169,0
35,170,0
35.5,171,0
36,172,0
36.5,173,0
37,174,0
37.5,175,0
38,176,0
38.5,177,0
39,178,0
39.5,179,0
40,180,0
40.5,181,0
41,182,0
41.5,183,0
42,184,0
42.5,185,0
43,186,0
43.5,187,0
44,188,0
44.5,189,0
45,190,0
45.5,191,0
46,192,0
46.5,193,0
47,194,0
47.5,195,0
48,196,0
48.5,197,0
49,198,0
49.5,199,0
50,200,0
50.5,201,0
51,202,0
51.5,203,0
52,204,0
52.5,205,0
53,206,0
53.5,207,0
54,208,0
54.5,209,0
55,210,0
