Time (min),Temperature (°C),Heat Flow (W/g)
0,25,0.475
1,30,0.12
2,35,-0.055
3,40,-0.12
4,45,-0.145
5,50,-0.15
6,55,-0.155
7,60,-0.16
8,65,-0.163
9,70,-0.167
10,75,-0.17
11,80,-0.173
12,85,-0.175
13,90,-0.176
14,95,-0.175
15,100,-0.171
16,105,-0.162
17,110,-0.146
18,115,-0.119
19,120,-0.077
20,125,-0.011
21,130,0.087
22,135,0.224
23,140,0.391
24,145,0.555
25,150,0.651
26,155,0.62
27,160,0.467
28,165,0.259
29,170,0.067
30,175,-0.074
31,180,-0.167
32,185,-0.223
33,190,-0.257
34,195,-0.277
35,200,-0.291
36,205,-0.3
37,210,-0.307
38,215,-0.314
39,220,-0.319
40,225,-0.325
41,230,-0.28
42,235,-0.135
43,240,0.11
44,245,0.455
45,250,0.9
46,255,1.445
47,260,2.09
48,200,0.3
49,120,0.3
50,40,0.3
51,10,0.3
