Time (min),Temperature (°C),Heat Flow (W/g)
0,125,0.01443
0.4,127,0.01977
0.8,129,0.02699
1.2,131,0.03669
1.6,133,0.04967
2,135,0.06693
2.4,137,0.08976
2.8,139,0.11968
3.2,141,0.15854
3.6,143,0.20843
4,145,0.27153
4.4,147,0.34990
4.8,149,0.44497
5.2,151,0.55691
5.6,153,0.68373
6,155,0.82033
6.4,157,0.95790
6.8,159,1.08397
7.2,161,1.18385
7.6,163,1.24337
8,165,1.25250
8.4,167,1.20843
8.8,169,1.11673
9.2,171,0.98985
9.6,173,0.84377
10,175,0.69407
10.4,177,0.55309
10.8,179,0.42868
11.2,181,0.32440
11.6,183,0.24051
12,185,0.17524
12.4,187,0.12582
12.8,189,0.08921
13.2,191,0.06259
13.6,193,0.04351
14,195,0.03002
14.4,197,0.02058
14.8,199,0.01402
15.2,201,0.00951
15.6,203,0.00643
16,205,0.00433
16.4,207,0.00291
16.8,209,0.00195
17.2,211,0.00130
17.6,213,0.00087
18,215,0.00058
18.4,217,0.00039
18.8,219,0.00026
19.2,221,0.00017
19.6,223,0.00011
20,225,0.00008
