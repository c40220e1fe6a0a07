#EXPORTTYPE:DATA SINGLE
#OPERATOR:lab
#SAMPLE MASS /mg:5.2
#RANGE:25°C/20.0(K/min)/270°C

##Temp./°C;Time/min;DSC/(mW/mg)
25;0;0.475
30;0.25;0.12
35;0.5;-0.055
40;0.75;-0.12
45;1;-0.145
50;1.25;-0.15
55;1.5;-0.155
60;1.75;-0.16
65;2;-0.163
70;2.25;-0.167
75;2.5;-0.171
80;2.75;-0.174
85;3;-0.177
90;3.25;-0.178
95;3.5;-0.178
100;3.75;-0.177
105;4;-0.173
110;4.25;-0.165
115;4.5;-0.153
120;4.75;-0.133
125;5;-0.103
130;5.25;-0.058
135;5.5;0.008
140;5.75;0.106
145;6;0.248
150;6.25;0.454
155;6.5;0.743
160;6.75;1.134
165;7;1.624
170;7.25;2.167
175;7.5;2.645
180;7.75;2.894
185;8;2.788
190;8.25;2.347
195;8.5;1.729
200;8.75;1.116
205;9;0.619
210;9.25;0.264
215;9.5;0.03
220;9.75;-0.117
225;10;-0.207
230;10.25;-0.262
235;10.5;-0.296
240;10.75;-0.34
245;11;-0.295
250;11.25;-0.15
255;11.5;0.095
260;11.75;0.44
200;12;0.3
120;13;0.3
40;14;0.3
10;15;0.3
