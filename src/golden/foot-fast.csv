Time (min),Temperature (°C),Heat Flow (W/g)
0,100,0.0001
0.05,101,0.000121
0.1,102,0.000146
0.15,103,0.000177
0.2,104,0.000213
0.25,105,0.000257
0.3,106,0.00031
0.35,107,0.000373
0.4,108,0.000449
0.45,109,0.000539
0.5,110,0.000647
0.55,111,0.000776
0.6,112,0.00093
0.65,113,0.001113
0.7,114,0.001331
0.75,115,0.00159
0.8,116,0.001898
0.85,117,0.002263
0.9,118,0.002697
0.95,119,0.003211
1,120,0.00382
1.05,121,0.00454
1.1,122,0.005391
1.15,123,0.006397
1.2,124,0.007583
1.25,125,0.008983
1.3,126,0.010631
1.35,127,0.012572
1.4,128,0.014854
1.45,129,0.017536
1.5,130,0.020686
1.55,131,0.024381
1.6,132,0.028712
1.65,133,0.033786
1.7,134,0.039723
1.75,135,0.046666
1.8,136,0.054776
1.85,137,0.064244
1.9,138,0.075285
1.95,139,0.088149
2,140,0.103124
2.05,141,0.120538
2.1,142,0.14077
2.15,143,0.164251
2.2,144,0.191473
2.25,145,0.222996
2.3,146,0.259457
2.35,147,0.301573
2.4,148,0.350157
2.45,149,0.40612
2.5,150,0.470479
2.55,151,0.544366
2.6,152,0.629031
2.65,153,0.725843
2.7,154,0.83629
2.75,155,0.961966
2.8,156,1.10456
2.85,157,1.26583
2.9,158,1.44755
2.95,159,1.65146
3,160,1.87919
3.05,161,2.13215
3.1,162,2.41137
3.15,163,2.71734
3.2,164,3.04981
3.25,165,3.40748
3.3,166,3.78774
3.35,167,4.18634
3.4,168,4.597
3.45,169,5.01115
3.5,170,5.41759
3.55,171,5.80244
3.6,172,6.14909
3.65,173,6.43869
3.7,174,6.65083
3.75,175,6.76483
3.8,176,6.76156
3.85,177,6.6257
3.9,178,6.34834
3.95,179,5.92969
4,180,5.3811
4.05,181,4.72619
4.1,182,4.00004
4.15,183,3.24639
4.2,184,2.51253
4.25,185,1.8428
4.3,186,1.27185
4.35,187,0.819453
4.4,188,0.488478
4.45,189,0.266691
4.5,190,0.131847
4.55,191,0.058272
4.6,192,0.022695
4.65,193,0.007664
4.7,194,0.002203
4.75,195,0.000528
4.8,196,0.000103
4.85,197,1.6e-05
4.9,198,2e-06
4.95,199,0
5,200,0
5.05,201,0
5.1,202,0
5.15,203,0
5.2,204,0
5.25,205,0
5.3,206,0
5.35,207,0
5.4,208,0
5.45,209,0
5.5,210,0
