Time (min),Temperature (°C),Heat Flow (W/g)
0,149,0.06621
0.1,151,0.08763
0.2,153,0.11562
0.3,155,0.15202
0.4,157,0.19917
0.5,159,0.25993
0.6,161,0.33777
0.7,163,0.43685
0.8,165,0.56193
0.9,167,0.71836
1,169,0.91173
1.1,171,1.14742
1.2,173,1.42967
1.3,175,1.76045
1.4,177,2.13770
1.5,179,2.55348
1.6,181,2.99220
1.7,183,3.42954
1.8,185,3.83315
1.9,187,4.16568
2,189,4.39033
2.1,191,4.47821
2.2,193,4.41512
2.3,195,4.20563
2.4,197,3.87243
2.5,199,3.45128
2.6,201,2.98334
2.7,203,2.50749
2.8,205,2.05496
2.9,207,1.64673
3,209,1.29388
3.1,211,0.99941
3.2,213,0.76059
3.3,215,0.57151
3.4,217,0.42474
3.5,219,0.31268
3.6,221,0.22831
3.7,223,0.16554
3.8,225,0.11929
3.9,227,0.08551
4,229,0.06102
4.1,231,0.04338
4.2,233,0.03073
4.3,235,0.02171
4.4,237,0.01530
4.5,239,0.01076
4.6,241,0.00755
4.7,243,0.00530
4.8,245,0.00371
4.9,247,0.00260
5,249,0.00182
5.1,251,0.00127
5.2,253,0.00089
5.3,255,0.00062
5.4,257,0.00044
5.5,259,0.00030
5.6,261,0.00021
