Time (min),Temperature (°C),Heat Flow (W/g)
0,80,0.01051
0.4,82,0.01213
0.8,84,0.01397
1.2,86,0.01607
1.6,88,0.01844
2,90,0.02114
2.4,92,0.02419
2.8,94,0.02763
3.2,96,0.03150
3.6,98,0.03587
4,100,0.04076
4.4,102,0.04624
4.8,104,0.05237
5.2,106,0.05921
5.6,108,0.06683
6,110,0.07528
6.4,112,0.08465
6.8,114,0.09500
7.2,116,0.10641
7.6,118,0.11894
8,120,0.13268
8.4,122,0.14768
8.8,124,0.16400
9.2,126,0.18169
9.6,128,0.20079
10,130,0.22131
10.4,132,0.24325
10.8,134,0.26659
11.2,136,0.29126
11.6,138,0.31716
12,140,0.34415
12.4,142,0.37204
12.8,144,0.40058
13.2,146,0.42945
13.6,148,0.45828
14,150,0.48664
14.4,152,0.51401
14.8,154,0.53982
15.2,156,0.56345
15.6,158,0.58422
16,160,0.60145
16.4,162,0.61443
16.8,164,0.62250
17.2,166,0.62504
17.6,168,0.62156
18,170,0.61169
18.4,172,0.59524
18.8,174,0.57225
19.2,176,0.54299
19.6,178,0.50802
20,180,0.46812
20.4,182,0.42434
20.8,184,0.37793
21.2,186,0.33025
21.6,188,0.28274
22,190,0.23679
22.4,192,0.19366
22.8,194,0.15440
23.2,196,0.11978
23.6,198,0.09022
24,200,0.06585
24.4,202,0.04646
24.8,204,0.03161
25.2,206,0.02068
25.6,208,0.01298
26,210,0.00779
26.4,212,0.00445
26.8,214,0.00242
27.2,216,0.00125
27.6,218,0.00060
28,220,0.00028
28.4,222,0.00012
28.8,224,0.00005
29.2,226,0.00002
29.6,228,0.00001
30,230,0.00000
30.4,232,0.00000
30.8,234,0.00000
31.2,236,0.00000
31.6,238,0.00000
32,240,0.00000
32.4,242,0.00000
32.8,244,0.00000
33.2,246,0.00000
33.6,248,0.00000
34,250,0.00000
