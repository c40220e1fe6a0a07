Time (min),Temperature (°C),Heat Flow (W/g)
0.0000,0.00,-0.1256
0.2000,1.00,-0.1257
0.4000,2.00,-0.1250
0.6000,3.00,-0.1266
0.8000,4.00,-0.1257
1.0000,5.00,-0.1269
1.2000,6.00,-0.1253
1.4000,7.00,-0.1259
1.6000,8.00,-0.1255
1.8000,9.00,-0.1266
2.0000,10.00,-0.1263
2.2000,11.00,-0.1268
2.4000,12.00,-0.1271
2.6000,13.00,-0.1269
2.8000,14.00,-0.1277
3.0000,15.00,-0.1274
3.2000,16.00,-0.1270
3.4000,17.00,-0.1275
3.6000,18.00,-0.1279
3.8000,19.00,-0.1267
4.0000,20.00,-0.1279
4.2000,21.00,-0.1284
4.4000,22.00,-0.1282
4.6000,23.00,-0.1286
4.8000,24.00,-0.1287
5.0000,25.00,-0.1288
5.2000,26.00,-0.1278
5.4000,27.00,-0.1289
5.6000,28.00,-0.1290
5.8000,29.00,-0.1289
6.0000,30.00,-0.1284
6.2000,31.00,-0.1296
6.4000,32.00,-0.1300
6.6000,33.00,-0.1285
6.8000,34.00,-0.1306
7.0000,35.00,-0.1302
7.2000,36.00,-0.1299
7.4000,37.00,-0.1292
7.6000,38.00,-0.1309
7.8000,39.00,-0.1318
8.0000,40.00,-0.1304
8.2000,41.00,-0.1311
8.4000,42.00,-0.1311
8.6000,43.00,-0.1308
8.8000,44.00,-0.1311
9.0000,45.00,-0.1311
9.2000,46.00,-0.1316
9.4000,47.00,-0.1309
9.6000,48.00,-0.1309
9.8000,49.00,-0.1317
10.0000,50.00,-0.1320
10.2000,51.00,-0.1315
10.4000,52.00,-0.1318
10.6000,53.00,-0.1326
10.8000,54.00,-0.1324
11.0000,55.00,-0.1317
11.2000,56.00,-0.1323
11.4000,57.00,-0.1325
11.6000,58.00,-0.1323
11.8000,59.00,-0.1325
12.0000,60.00,-0.1325
12.2000,61.00,-0.1335
12.4000,62.00,-0.1317
12.6000,63.00,-0.1325
12.8000,64.00,-0.1330
13.0000,65.00,-0.1321
13.2000,66.00,-0.1324
13.4000,67.00,-0.1325
13.6000,68.00,-0.1319
13.8000,69.00,-0.1312
14.0000,70.00,-0.1320
14.2000,71.00,-0.1314
14.4000,72.00,-0.1310
14.6000,73.00,-0.1324
14.8000,74.00,-0.1320
15.0000,75.00,-0.1312
15.2000,76.00,-0.1322
15.4000,77.00,-0.1313
15.6000,78.00,-0.1302
15.8000,79.00,-0.1301
16.0000,80.00,-0.1300
16.2000,81.00,-0.1308
16.4000,82.00,-0.1283
16.6000,83.00,-0.1287
16.8000,84.00,-0.1281
17.0000,85.00,-0.1277
17.2000,86.00,-0.1282
17.4000,87.00,-0.1274
17.6000,88.00,-0.1266
17.8000,89.00,-0.1243
18.0000,90.00,-0.1248
18.2000,91.00,-0.1235
18.4000,92.00,-0.1225
18.6000,93.00,-0.1210
18.8000,94.00,-0.1198
19.0000,95.00,-0.1186
19.2000,96.00,-0.1179
19.4000,97.00,-0.1173
19.6000,98.00,-0.1139
19.8000,99.00,-0.1120
20.0000,100.00,-0.1095
20.2000,101.00,-0.1079
20.4000,102.00,-0.1057
20.6000,103.00,-0.1026
20.8000,104.00,-0.1007
21.0000,105.00,-0.0974
21.2000,106.00,-0.0940
21.4000,107.00,-0.0896
21.6000,108.00,-0.0847
21.8000,109.00,-0.0810
22.0000,110.00,-0.0761
22.2000,111.00,-0.0713
22.4000,112.00,-0.0657
22.6000,113.00,-0.0599
22.8000,114.00,-0.0532
23.0000,115.00,-0.0470
23.2000,116.00,-0.0385
23.4000,117.00,-0.0300
23.6000,118.00,-0.0196
23.8000,119.00,-0.0095
24.0000,120.00,0.0017
24.2000,121.00,0.0138
24.4000,122.00,0.0258
24.6000,123.00,0.0405
24.8000,124.00,0.0562
25.0000,125.00,0.0716
25.2000,126.00,0.0898
25.4000,127.00,0.1082
25.6000,128.00,0.1280
25.8000,129.00,0.1508
26.0000,130.00,0.1738
26.2000,131.00,0.1993
26.4000,132.00,0.2256
26.6000,133.00,0.2541
26.8000,134.00,0.2826
27.0000,135.00,0.3158
27.2000,136.00,0.3478
27.4000,137.00,0.3805
27.6000,138.00,0.4147
27.8000,139.00,0.4503
28.0000,140.00,0.4861
28.2000,141.00,0.5214
28.4000,142.00,0.5563
28.6000,143.00,0.5891
28.8000,144.00,0.6218
29.0000,145.00,0.6533
29.2000,146.00,0.6802
29.4000,147.00,0.7034
29.6000,148.00,0.7239
29.8000,149.00,0.7394
30.0000,150.00,0.7504
30.2000,151.00,0.7571
30.4000,152.00,0.7565
30.6000,153.00,0.7516
30.8000,154.00,0.7400
31.0000,155.00,0.7227
31.2000,156.00,0.7015
31.4000,157.00,0.6768
31.6000,158.00,0.6449
31.8000,159.00,0.6108
32.0000,160.00,0.5753
32.2000,161.00,0.5358
32.4000,162.00,0.4954
32.6000,163.00,0.4549
32.8000,164.00,0.4119
33.0000,165.00,0.3719
33.2000,166.00,0.3309
33.4000,167.00,0.2917
33.6000,168.00,0.2545
33.8000,169.00,0.2198
34.0000,170.00,0.1854
34.2000,171.00,0.1529
34.4000,172.00,0.1238
34.6000,173.00,0.0978
34.8000,174.00,0.0723
35.0000,175.00,0.0481
35.2000,176.00,0.0288
35.4000,177.00,0.0081
35.6000,178.00,-0.0097
35.8000,179.00,-0.0249
36.0000,180.00,-0.0386
36.2000,181.00,-0.0510
36.4000,182.00,-0.0628
36.6000,183.00,-0.0738
36.8000,184.00,-0.0831
37.0000,185.00,-0.0917
37.2000,186.00,-0.0983
37.4000,187.00,-0.1051
37.6000,188.00,-0.1105
37.8000,189.00,-0.1164
38.0000,190.00,-0.1206
38.2000,191.00,-0.1249
38.4000,192.00,-0.1287
38.6000,193.00,-0.1319
38.8000,194.00,-0.1346
39.0000,195.00,-0.1372
39.2000,196.00,-0.1386
39.4000,197.00,-0.1408
39.6000,198.00,-0.1433
39.8000,199.00,-0.1440
40.0000,200.00,-0.1455
40.2000,201.00,-0.1462
40.4000,202.00,-0.1482
40.6000,203.00,-0.1492
40.8000,204.00,-0.1503
41.0000,205.00,-0.1507
41.2000,206.00,-0.1513
41.4000,207.00,-0.1521
41.6000,208.00,-0.1530
41.8000,209.00,-0.1531
42.0000,210.00,-0.1538
42.2000,211.00,-0.1542
42.4000,212.00,-0.1552
42.6000,213.00,-0.1550
42.8000,214.00,-0.1560
43.0000,215.00,-0.1563
43.2000,216.00,-0.1561
43.4000,217.00,-0.1554
43.6000,218.00,-0.1562
43.8000,219.00,-0.1570
44.0000,220.00,-0.1573
44.2000,221.00,-0.1570
44.4000,222.00,-0.1570
44.6000,223.00,-0.1573
44.8000,224.00,-0.1582
45.0000,225.00,-0.1582
45.2000,226.00,-0.1587
45.4000,227.00,-0.1589
45.6000,228.00,-0.1594
45.8000,229.00,-0.1592
46.0000,230.00,-0.1604
46.2000,231.00,-0.1601
46.4000,232.00,-0.1594
46.6000,233.00,-0.1603
46.8000,234.00,-0.1597
47.0000,235.00,-0.1608
47.2000,236.00,-0.1605
47.4000,237.00,-0.1603
47.6000,238.00,-0.1611
47.8000,239.00,-0.1611
48.0000,240.00,-0.1597
48.2000,241.00,-0.1614
48.4000,242.00,-0.1616
48.6000,243.00,-0.1617
48.8000,244.00,-0.1615
49.0000,245.00,-0.1617
49.2000,246.00,-0.1614
49.4000,247.00,-0.1616
49.6000,248.00,-0.1624
49.8000,249.00,-0.1625
50.0000,250.00,-0.1632
