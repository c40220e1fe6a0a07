#EXPORTTYPE:DATA SINGLE
#OPERATOR:lab
#SAMPLE MASS /mg:5.2
#RANGE:25°C/5.0(K/min)/270°C

##Temp./°C;Time/min;DSC/(mW/mg)
25;0;0.475
30;1;0.12
35;2;-0.055
40;3;-0.12
45;4;-0.145
50;5;-0.15
55;6;-0.155
60;7;-0.16
65;8;-0.163
70;9;-0.167
75;10;-0.17
80;11;-0.173
85;12;-0.175
90;13;-0.176
95;14;-0.175
100;15;-0.171
105;16;-0.162
110;17;-0.146
115;18;-0.119
120;19;-0.077
125;20;-0.011
130;21;0.087
135;22;0.224
140;23;0.391
145;24;0.555
150;25;0.651
155;26;0.62
160;27;0.467
165;28;0.259
170;29;0.067
175;30;-0.074
180;31;-0.167
185;32;-0.223
190;33;-0.257
195;34;-0.277
200;35;-0.291
205;36;-0.3
210;37;-0.307
215;38;-0.314
220;39;-0.319
225;40;-0.325
230;41;-0.28
235;42;-0.135
240;43;0.11
245;44;0.455
250;45;0.9
255;46;1.445
260;47;2.09
200;48;0.3
120;49;0.3
40;50;0.3
10;51;0.3
