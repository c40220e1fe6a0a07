Time (min),Temperature (°C),Heat Flow (W/g)
0,25,0.475
0.25,30,0.12
0.5,35,-0.055
0.75,40,-0.12
1,45,-0.145
1.25,50,-0.15
1.5,55,-0.155
1.75,60,-0.16
2,65,-0.163
2.25,70,-0.167
2.5,75,-0.171
2.75,80,-0.174
3,85,-0.177
3.25,90,-0.178
3.5,95,-0.178
3.75,100,-0.177
4,105,-0.173
4.25,110,-0.165
4.5,115,-0.153
4.75,120,-0.133
5,125,-0.103
5.25,130,-0.058
5.5,135,0.008
5.75,140,0.106
6,145,0.248
6.25,150,0.454
6.5,155,0.743
6.75,160,1.134
7,165,1.624
7.25,170,2.167
7.5,175,2.645
7.75,180,2.894
8,185,2.788
8.25,190,2.347
8.5,195,1.729
8.75,200,1.116
9,205,0.619
9.25,210,0.264
9.5,215,0.03
9.75,220,-0.117
10,225,-0.207
10.25,230,-0.262
10.5,235,-0.296
10.75,240,-0.34
11,245,-0.295
11.25,250,-0.15
11.5,255,0.095
11.75,260,0.44
12,200,0.3
13,120,0.3
14,40,0.3
15,10,0.3
