Time (min),Temperature (°C),Heat Flow (W/g)
0,60,0
1,60,0
2,60,0
3,60,0
4,60,0
5,60,0
6,65,0.002
7,70,0.003
8,75,0.005
9,80,0.007
10,85,0.01
11,90,0.014
12,95,0.02
13,100,0.029
14,105,0.043
15,110,0.064
16,115,0.096
17,120,0.143
18,125,0.214
19,130,0.317
20,135,0.459
21,140,0.631
22,145,0.8
23,150,0.901
24,155,0.875
25,160,0.727
26,165,0.524
27,170,0.337
28,175,0.201
29,180,0.113
30,185,0.062
31,190,0.033
32,195,0.018
33,200,0.009
34,205,0.005
35,210,0.003
36,215,0.001
37,220,0.001
38,225,0
39,230,0
40,235,0
41,240,0
42,240,0
43,240,0
