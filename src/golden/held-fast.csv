Time (min),Temperature (°C),Heat Flow (W/g)
0,60,0
1,60,0
2,60,0
3,60,0
4,60,0
5,60,0
5.25,65,0.002
5.5,70,0.003
5.75,75,0.004
6,80,0.006
6.25,85,0.008
6.5,90,0.012
6.75,95,0.017
7,100,0.023
7.25,105,0.032
7.5,110,0.045
7.75,115,0.062
8,120,0.087
8.25,125,0.122
8.5,130,0.172
8.75,135,0.243
9,140,0.346
9.25,145,0.493
9.5,150,0.704
9.75,155,0.998
10,160,1.394
10.25,165,1.889
10.5,170,2.437
10.75,175,2.92
11,180,3.174
11.25,185,3.073
11.5,190,2.637
11.75,195,2.024
12,200,1.416
12.25,205,0.924
12.5,210,0.574
12.75,215,0.345
13,220,0.203
13.25,225,0.118
13.5,230,0.068
13.75,235,0.039
14,240,0
15,240,0
16,240,0
