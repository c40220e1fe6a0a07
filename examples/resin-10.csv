Time (min),Temperature (°C),Heat Flow (W/g)
0.0000,0.00,-0.2509
0.1000,1.00,-0.2508
0.2000,2.00,-0.2512
0.3000,3.00,-0.2512
0.4000,4.00,-0.2505
0.5000,5.00,-0.2532
0.6000,6.00,-0.2521
0.7000,7.00,-0.2526
0.8000,8.00,-0.2533
0.9000,9.00,-0.2528
1.0000,10.00,-0.2530
1.1000,11.00,-0.2508
1.2000,12.00,-0.2533
1.3000,13.00,-0.2539
1.4000,14.00,-0.2533
1.5000,15.00,-0.2555
1.6000,16.00,-0.2554
1.7000,17.00,-0.2545
1.8000,18.00,-0.2559
1.9000,19.00,-0.2566
2.0000,20.00,-0.2565
2.1000,21.00,-0.2576
2.2000,22.00,-0.2554
2.3000,23.00,-0.2556
2.4000,24.00,-0.2545
2.5000,25.00,-0.2577
2.6000,26.00,-0.2579
2.7000,27.00,-0.2582
2.8000,28.00,-0.2578
2.9000,29.00,-0.2586
3.0000,30.00,-0.2581
3.1000,31.00,-0.2595
3.2000,32.00,-0.2609
3.3000,33.00,-0.2581
3.4000,34.00,-0.2605
3.5000,35.00,-0.2591
3.6000,36.00,-0.2609
3.7000,37.00,-0.2607
3.8000,38.00,-0.2628
3.9000,39.00,-0.2624
4.0000,40.00,-0.2613
4.1000,41.00,-0.2614
4.2000,42.00,-0.2625
4.3000,43.00,-0.2624
4.4000,44.00,-0.2646
4.5000,45.00,-0.2630
4.6000,46.00,-0.2640
4.7000,47.00,-0.2646
4.8000,48.00,-0.2635
4.9000,49.00,-0.2645
5.0000,50.00,-0.2652
5.1000,51.00,-0.2650
5.2000,52.00,-0.2652
5.3000,53.00,-0.2653
5.4000,54.00,-0.2652
5.5000,55.00,-0.2659
5.6000,56.00,-0.2648
5.7000,57.00,-0.2644
5.8000,58.00,-0.2651
5.9000,59.00,-0.2667
6.0000,60.00,-0.2672
6.1000,61.00,-0.2663
6.2000,62.00,-0.2671
6.3000,63.00,-0.2657
6.4000,64.00,-0.2670
6.5000,65.00,-0.2669
6.6000,66.00,-0.2681
6.7000,67.00,-0.2675
6.8000,68.00,-0.2688
6.9000,69.00,-0.2693
7.0000,70.00,-0.2677
7.1000,71.00,-0.2691
7.2000,72.00,-0.2686
7.3000,73.00,-0.2672
7.4000,74.00,-0.2665
7.5000,75.00,-0.2680
7.6000,76.00,-0.2685
7.7000,77.00,-0.2672
7.8000,78.00,-0.2669
7.9000,79.00,-0.2673
8.0000,80.00,-0.2685
8.1000,81.00,-0.2680
8.2000,82.00,-0.2663
8.3000,83.00,-0.2682
8.4000,84.00,-0.2667
8.5000,85.00,-0.2653
8.6000,86.00,-0.2651
8.7000,87.00,-0.2664
8.8000,88.00,-0.2656
8.9000,89.00,-0.2650
9.0000,90.00,-0.2653
9.1000,91.00,-0.2635
9.2000,92.00,-0.2638
9.3000,93.00,-0.2615
9.4000,94.00,-0.2624
9.5000,95.00,-0.2610
9.6000,96.00,-0.2600
9.7000,97.00,-0.2582
9.8000,98.00,-0.2595
9.9000,99.00,-0.2548
10.0000,100.00,-0.2545
10.1000,101.00,-0.2526
10.2000,102.00,-0.2498
10.3000,103.00,-0.2492
10.4000,104.00,-0.2468
10.5000,105.00,-0.2449
10.6000,106.00,-0.2418
10.7000,107.00,-0.2394
10.8000,108.00,-0.2361
10.9000,109.00,-0.2343
11.0000,110.00,-0.2320
11.1000,111.00,-0.2271
11.2000,112.00,-0.2246
11.3000,113.00,-0.2193
11.4000,114.00,-0.2151
11.5000,115.00,-0.2120
11.6000,116.00,-0.2049
11.7000,117.00,-0.1998
11.8000,118.00,-0.1938
11.9000,119.00,-0.1875
12.0000,120.00,-0.1780
12.1000,121.00,-0.1699
12.2000,122.00,-0.1630
12.3000,123.00,-0.1536
12.4000,124.00,-0.1433
12.5000,125.00,-0.1326
12.6000,126.00,-0.1191
12.7000,127.00,-0.1079
12.8000,128.00,-0.0921
12.9000,129.00,-0.0804
13.0000,130.00,-0.0635
13.1000,131.00,-0.0434
13.2000,132.00,-0.0256
13.3000,133.00,-0.0067
13.4000,134.00,0.0196
13.5000,135.00,0.0420
13.6000,136.00,0.0674
13.7000,137.00,0.0922
13.8000,138.00,0.1254
13.9000,139.00,0.1564
14.0000,140.00,0.1905
14.1000,141.00,0.2269
14.2000,142.00,0.2646
14.3000,143.00,0.3069
14.4000,144.00,0.3527
14.5000,145.00,0.4000
14.6000,146.00,0.4491
14.7000,147.00,0.5007
14.8000,148.00,0.5548
14.9000,149.00,0.6116
15.0000,150.00,0.6718
15.1000,151.00,0.7298
15.2000,152.00,0.7897
15.3000,153.00,0.8540
15.4000,154.00,0.9158
15.5000,155.00,0.9772
15.6000,156.00,1.0381
15.7000,157.00,1.0992
15.8000,158.00,1.1541
15.9000,159.00,1.2073
16.0000,160.00,1.2546
16.1000,161.00,1.2990
16.2000,162.00,1.3335
16.3000,163.00,1.3622
16.4000,164.00,1.3818
16.5000,165.00,1.3942
16.6000,166.00,1.3996
16.7000,167.00,1.3915
16.8000,168.00,1.3781
16.9000,169.00,1.3531
17.0000,170.00,1.3198
17.1000,171.00,1.2784
17.2000,172.00,1.2295
17.3000,173.00,1.1755
17.4000,174.00,1.1137
17.5000,175.00,1.0470
17.6000,176.00,0.9794
17.7000,177.00,0.9101
17.8000,178.00,0.8349
17.9000,179.00,0.7632
18.0000,180.00,0.6907
18.1000,181.00,0.6206
18.2000,182.00,0.5492
18.3000,183.00,0.4844
18.4000,184.00,0.4178
18.5000,185.00,0.3579
18.6000,186.00,0.2989
18.7000,187.00,0.2460
18.8000,188.00,0.1945
18.9000,189.00,0.1465
19.0000,190.00,0.1047
19.1000,191.00,0.0632
19.2000,192.00,0.0279
19.3000,193.00,-0.0091
19.4000,194.00,-0.0359
19.5000,195.00,-0.0656
19.6000,196.00,-0.0893
19.7000,197.00,-0.1134
19.8000,198.00,-0.1350
19.9000,199.00,-0.1541
20.0000,200.00,-0.1714
20.1000,201.00,-0.1855
20.2000,202.00,-0.2001
20.3000,203.00,-0.2138
20.4000,204.00,-0.2236
20.5000,205.00,-0.2328
20.6000,206.00,-0.2421
20.7000,207.00,-0.2500
20.8000,208.00,-0.2569
20.9000,209.00,-0.2662
21.0000,210.00,-0.2693
21.1000,211.00,-0.2732
21.2000,212.00,-0.2788
21.3000,213.00,-0.2837
21.4000,214.00,-0.2882
21.5000,215.00,-0.2910
21.6000,216.00,-0.2915
21.7000,217.00,-0.2965
21.8000,218.00,-0.2980
21.9000,219.00,-0.3007
22.0000,220.00,-0.3020
22.1000,221.00,-0.3056
22.2000,222.00,-0.3080
22.3000,223.00,-0.3079
22.4000,224.00,-0.3087
22.5000,225.00,-0.3127
22.6000,226.00,-0.3114
22.7000,227.00,-0.3120
22.8000,228.00,-0.3134
22.9000,229.00,-0.3144
23.0000,230.00,-0.3168
23.1000,231.00,-0.3165
23.2000,232.00,-0.3175
23.3000,233.00,-0.3162
23.4000,234.00,-0.3174
23.5000,235.00,-0.3177
23.6000,236.00,-0.3204
23.7000,237.00,-0.3205
23.8000,238.00,-0.3195
23.9000,239.00,-0.3203
24.0000,240.00,-0.3197
24.1000,241.00,-0.3217
24.2000,242.00,-0.3222
24.3000,243.00,-0.3212
24.4000,244.00,-0.3232
24.5000,245.00,-0.3232
24.6000,246.00,-0.3219
24.7000,247.00,-0.3219
24.8000,248.00,-0.3243
24.9000,249.00,-0.3256
25.0000,250.00,-0.3251
