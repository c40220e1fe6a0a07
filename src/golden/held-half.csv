Time (min),Temperature (°C),Heat Flow (W/g)
0,60,0
1,60,0
2,60,0
3,60,0
4,60,0
5,60,0
5.25,65,0.001
5.5,70,0.0015
5.75,75,0.002
6,80,0.003
6.25,85,0.004
6.5,90,0.006
6.75,95,0.0085
7,100,0.0115
7.25,105,0.016
7.5,110,0.0225
7.75,115,0.031
8,120,0.0435
8.25,125,0.061
8.5,130,0.086
8.75,135,0.1215
9,140,0.173
9.25,145,0.2465
9.5,150,0.352
9.75,155,0.499
10,160,0.697
10.25,165,0.9445
10.5,170,1.2185
10.75,175,1.46
11,180,1.587
11.25,185,1.5365
11.5,190,1.3185
11.75,195,1.012
12,200,0.708
12.25,205,0.462
12.5,210,0.287
12.75,215,0.1725
13,220,0.1015
13.25,225,0.059
13.5,230,0.034
13.75,235,0.0195
14,240,0
15,240,0
16,240,0
