Time (min),Temperature (°C),Heat Flow (W/g)
0,90,0.02123
0.2,92,0.02431
0.4,94,0.02779
0.6,96,0.03172
0.8,98,0.03614
1,100,0.04112
1.2,102,0.04672
1.4,104,0.05299
1.6,106,0.06001
1.8,108,0.06786
2,110,0.07662
2.2,112,0.08636
2.4,114,0.09720
2.6,116,0.10922
2.8,118,0.12252
3,120,0.13722
3.2,122,0.15342
3.4,124,0.17124
3.6,126,0.19080
3.8,128,0.21220
4,130,0.23556
4.2,132,0.26098
4.4,134,0.28857
4.6,136,0.31841
4.8,138,0.35057
5,140,0.38510
5.2,142,0.42202
5.4,144,0.46132
5.6,146,0.50294
5.8,148,0.54679
6,150,0.59271
6.2,152,0.64047
6.4,154,0.68978
6.6,156,0.74026
6.8,158,0.79144
7,160,0.84277
7.2,162,0.89357
7.4,164,0.94309
7.6,166,0.99048
7.8,168,1.03480
8,170,1.07503
8.2,172,1.11009
8.4,174,1.13890
8.6,176,1.16037
8.8,178,1.17347
9,180,1.17726
9.2,182,1.17097
9.4,184,1.15404
9.6,186,1.12616
9.8,188,1.08736
10,190,1.03801
10.2,192,0.97888
10.4,194,0.91110
10.6,196,0.83618
10.8,198,0.75596
11,200,0.67249
11.2,202,0.58798
11.4,204,0.50466
11.6,206,0.42464
11.8,208,0.34981
12,210,0.28170
12.2,212,0.22141
12.4,214,0.16956
12.6,216,0.12631
12.8,218,0.09134
13,220,0.06400
13.2,222,0.04336
13.4,224,0.02833
13.6,226,0.01782
13.8,228,0.01076
14,230,0.00622
14.2,232,0.00343
14.4,234,0.00180
14.6,236,0.00090
14.8,238,0.00042
15,240,0.00019
15.2,242,0.00008
15.4,244,0.00003
15.6,246,0.00001
15.8,248,0.00000
16,250,0.00000
16.2,252,0.00000
16.4,254,0.00000
16.6,256,0.00000
16.8,258,0.00000
17,260,0.00000
17.2,262,0.00000
17.4,264,0.00000
17.6,266,0.00000
17.8,268,0.00000
18,270,0.00000
