Time (min),Temperature (°C),Heat Flow (W/g)
0.0000,0.00,-0.0495
0.5000,1.00,-0.0502
1.0000,2.00,-0.0500
1.5000,3.00,-0.0501
2.0000,4.00,-0.0501
2.5000,5.00,-0.0506
3.0000,6.00,-0.0504
3.5000,7.00,-0.0506
4.0000,8.00,-0.0507
4.5000,9.00,-0.0507
5.0000,10.00,-0.0507
5.5000,11.00,-0.0507
6.0000,12.00,-0.0509
6.5000,13.00,-0.0507
7.0000,14.00,-0.0509
7.5000,15.00,-0.0515
8.0000,16.00,-0.0507
8.5000,17.00,-0.0511
9.0000,18.00,-0.0512
9.5000,19.00,-0.0510
10.0000,20.00,-0.0511
10.5000,21.00,-0.0512
11.0000,22.00,-0.0514
11.5000,23.00,-0.0513
12.0000,24.00,-0.0517
12.5000,25.00,-0.0511
13.0000,26.00,-0.0517
13.5000,27.00,-0.0516
14.0000,28.00,-0.0516
14.5000,29.00,-0.0516
15.0000,30.00,-0.0517
15.5000,31.00,-0.0516
16.0000,32.00,-0.0525
16.5000,33.00,-0.0519
17.0000,34.00,-0.0519
17.5000,35.00,-0.0520
18.0000,36.00,-0.0517
18.5000,37.00,-0.0522
19.0000,38.00,-0.0521
19.5000,39.00,-0.0525
20.0000,40.00,-0.0521
20.5000,41.00,-0.0525
21.0000,42.00,-0.0525
21.5000,43.00,-0.0517
22.0000,44.00,-0.0521
22.5000,45.00,-0.0523
23.0000,46.00,-0.0522
23.5000,47.00,-0.0526
24.0000,48.00,-0.0525
24.5000,49.00,-0.0522
25.0000,50.00,-0.0527
25.5000,51.00,-0.0523
26.0000,52.00,-0.0527
26.5000,53.00,-0.0523
27.0000,54.00,-0.0525
27.5000,55.00,-0.0519
28.0000,56.00,-0.0520
28.5000,57.00,-0.0523
29.0000,58.00,-0.0525
29.5000,59.00,-0.0523
30.0000,60.00,-0.0520
30.5000,61.00,-0.0522
31.0000,62.00,-0.0518
31.5000,63.00,-0.0516
32.0000,64.00,-0.0517
32.5000,65.00,-0.0516
33.0000,66.00,-0.0513
33.5000,67.00,-0.0513
34.0000,68.00,-0.0509
34.5000,69.00,-0.0510
35.0000,70.00,-0.0504
35.5000,71.00,-0.0505
36.0000,72.00,-0.0504
36.5000,73.00,-0.0499
37.0000,74.00,-0.0498
37.5000,75.00,-0.0495
38.0000,76.00,-0.0489
38.5000,77.00,-0.0484
39.0000,78.00,-0.0485
39.5000,79.00,-0.0476
40.0000,80.00,-0.0471
40.5000,81.00,-0.0465
41.0000,82.00,-0.0456
41.5000,83.00,-0.0453
42.0000,84.00,-0.0441
42.5000,85.00,-0.0435
43.0000,86.00,-0.0425
43.5000,87.00,-0.0415
44.0000,88.00,-0.0404
44.5000,89.00,-0.0392
45.0000,90.00,-0.0377
45.5000,91.00,-0.0359
46.0000,92.00,-0.0345
46.5000,93.00,-0.0327
47.0000,94.00,-0.0309
47.5000,95.00,-0.0289
48.0000,96.00,-0.0264
48.5000,97.00,-0.0236
49.0000,98.00,-0.0214
49.5000,99.00,-0.0180
50.0000,100.00,-0.0146
50.5000,101.00,-0.0111
51.0000,102.00,-0.0069
51.5000,103.00,-0.0024
52.0000,104.00,0.0025
52.5000,105.00,0.0076
53.0000,106.00,0.0134
53.5000,107.00,0.0194
54.0000,108.00,0.0263
54.5000,109.00,0.0336
55.0000,110.00,0.0417
55.5000,111.00,0.0502
56.0000,112.00,0.0599
56.5000,113.00,0.0703
57.0000,114.00,0.0809
57.5000,115.00,0.0928
58.0000,116.00,0.1054
58.5000,117.00,0.1187
59.0000,118.00,0.1330
59.5000,119.00,0.1476
60.0000,120.00,0.1628
60.5000,121.00,0.1789
61.0000,122.00,0.1956
61.5000,123.00,0.2123
62.0000,124.00,0.2291
62.5000,125.00,0.2454
63.0000,126.00,0.2614
63.5000,127.00,0.2762
64.0000,128.00,0.2910
64.5000,129.00,0.3032
65.0000,130.00,0.3145
65.5000,131.00,0.3229
66.0000,132.00,0.3295
66.5000,133.00,0.3335
67.0000,134.00,0.3345
67.5000,135.00,0.3327
68.0000,136.00,0.3284
68.5000,137.00,0.3210
69.0000,138.00,0.3110
69.5000,139.00,0.2985
70.0000,140.00,0.2839
70.5000,141.00,0.2677
71.0000,142.00,0.2501
71.5000,143.00,0.2316
72.0000,144.00,0.2126
72.5000,145.00,0.1929
73.0000,146.00,0.1733
73.5000,147.00,0.1542
74.0000,148.00,0.1361
74.5000,149.00,0.1181
75.0000,150.00,0.1013
75.5000,151.00,0.0854
76.0000,152.00,0.0707
76.5000,153.00,0.0569
77.0000,154.00,0.0446
77.5000,155.00,0.0330
78.0000,156.00,0.0219
78.5000,157.00,0.0130
79.0000,158.00,0.0051
79.5000,159.00,-0.0034
80.0000,160.00,-0.0099
80.5000,161.00,-0.0158
81.0000,162.00,-0.0214
81.5000,163.00,-0.0259
82.0000,164.00,-0.0307
82.5000,165.00,-0.0344
83.0000,166.00,-0.0375
83.5000,167.00,-0.0405
84.0000,168.00,-0.0432
84.5000,169.00,-0.0451
85.0000,170.00,-0.0471
85.5000,171.00,-0.0489
86.0000,172.00,-0.0505
86.5000,173.00,-0.0517
87.0000,174.00,-0.0530
87.5000,175.00,-0.0541
88.0000,176.00,-0.0548
88.5000,177.00,-0.0556
89.0000,178.00,-0.0564
89.5000,179.00,-0.0569
90.0000,180.00,-0.0578
90.5000,181.00,-0.0581
91.0000,182.00,-0.0586
91.5000,183.00,-0.0586
92.0000,184.00,-0.0591
92.5000,185.00,-0.0590
93.0000,186.00,-0.0594
93.5000,187.00,-0.0601
94.0000,188.00,-0.0604
94.5000,189.00,-0.0603
95.0000,190.00,-0.0606
95.5000,191.00,-0.0608
96.0000,192.00,-0.0611
96.5000,193.00,-0.0609
97.0000,194.00,-0.0611
97.5000,195.00,-0.0612
98.0000,196.00,-0.0613
98.5000,197.00,-0.0617
99.0000,198.00,-0.0621
99.5000,199.00,-0.0618
100.0000,200.00,-0.0619
100.5000,201.00,-0.0620
101.0000,202.00,-0.0618
101.5000,203.00,-0.0621
102.0000,204.00,-0.0618
102.5000,205.00,-0.0622
103.0000,206.00,-0.0621
103.5000,207.00,-0.0622
104.0000,208.00,-0.0622
104.5000,209.00,-0.0627
105.0000,210.00,-0.0623
105.5000,211.00,-0.0626
106.0000,212.00,-0.0629
106.5000,213.00,-0.0626
107.0000,214.00,-0.0627
107.5000,215.00,-0.0626
108.0000,216.00,-0.0628
108.5000,217.00,-0.0629
109.0000,218.00,-0.0634
109.5000,219.00,-0.0628
110.0000,220.00,-0.0629
110.5000,221.00,-0.0631
111.0000,222.00,-0.0632
111.5000,223.00,-0.0631
112.0000,224.00,-0.0636
112.5000,225.00,-0.0634
113.0000,226.00,-0.0635
113.5000,227.00,-0.0638
114.0000,228.00,-0.0636
114.5000,229.00,-0.0637
115.0000,230.00,-0.0635
115.5000,231.00,-0.0637
116.0000,232.00,-0.0642
116.5000,233.00,-0.0644
117.0000,234.00,-0.0641
117.5000,235.00,-0.0641
118.0000,236.00,-0.0643
118.5000,237.00,-0.0645
119.0000,238.00,-0.0643
119.5000,239.00,-0.0646
120.0000,240.00,-0.0645
120.5000,241.00,-0.0643
121.0000,242.00,-0.0645
121.5000,243.00,-0.0647
122.0000,244.00,-0.0649
122.5000,245.00,-0.0647
123.0000,246.00,-0.0644
123.5000,247.00,-0.0649
124.0000,248.00,-0.0645
124.5000,249.00,-0.0651
125.0000,250.00,-0.0650
