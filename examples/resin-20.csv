Time (min),Temperature (°C),Heat Flow (W/g)
0.0000,0.00,-0.4975
0.0500,1.00,-0.5023
0.1000,2.00,-0.5007
0.1500,3.00,-0.5061
0.2000,4.00,-0.5026
0.2500,5.00,-0.5002
0.3000,6.00,-0.5002
0.3500,7.00,-0.5065
0.4000,8.00,-0.5059
0.4500,9.00,-0.5059
0.5000,10.00,-0.5114
0.5500,11.00,-0.5032
0.6000,12.00,-0.5058
0.6500,13.00,-0.5067
0.7000,14.00,-0.5063
0.7500,15.00,-0.5096
0.8000,16.00,-0.5091
0.8500,17.00,-0.5085
0.9000,18.00,-0.5092
0.9500,19.00,-0.5123
1.0000,20.00,-0.5145
1.0500,21.00,-0.5113
1.1000,22.00,-0.5123
1.1500,23.00,-0.5159
1.2000,24.00,-0.5121
1.2500,25.00,-0.5136
1.3000,26.00,-0.5146
1.3500,27.00,-0.5159
1.4000,28.00,-0.5156
1.4500,29.00,-0.5144
1.5000,30.00,-0.5185
1.5500,31.00,-0.5155
1.6000,32.00,-0.5185
1.6500,33.00,-0.5188
1.7000,34.00,-0.5171
1.7500,35.00,-0.5203
1.8000,36.00,-0.5205
1.8500,37.00,-0.5231
1.9000,38.00,-0.5225
1.9500,39.00,-0.5228
2.0000,40.00,-0.5247
2.0500,41.00,-0.5256
2.1000,42.00,-0.5230
2.1500,43.00,-0.5232
2.2000,44.00,-0.5277
2.2500,45.00,-0.5278
2.3000,46.00,-0.5255
2.3500,47.00,-0.5253
2.4000,48.00,-0.5302
2.4500,49.00,-0.5295
2.5000,50.00,-0.5270
2.5500,51.00,-0.5259
2.6000,52.00,-0.5284
2.6500,53.00,-0.5333
2.7000,54.00,-0.5288
2.7500,55.00,-0.5321
2.8000,56.00,-0.5331
2.8500,57.00,-0.5322
2.9000,58.00,-0.5354
2.9500,59.00,-0.5356
3.0000,60.00,-0.5403
3.0500,61.00,-0.5326
3.1000,62.00,-0.5350
3.1500,63.00,-0.5368
3.2000,64.00,-0.5364
3.2500,65.00,-0.5370
3.3000,66.00,-0.5383
3.3500,67.00,-0.5392
3.4000,68.00,-0.5388
3.4500,69.00,-0.5435
3.5000,70.00,-0.5423
3.5500,71.00,-0.5400
3.6000,72.00,-0.5369
3.6500,73.00,-0.5391
3.7000,74.00,-0.5388
3.7500,75.00,-0.5392
3.8000,76.00,-0.5414
3.8500,77.00,-0.5406
3.9000,78.00,-0.5415
3.9500,79.00,-0.5426
4.0000,80.00,-0.5420
4.0500,81.00,-0.5412
4.1000,82.00,-0.5431
4.1500,83.00,-0.5438
4.2000,84.00,-0.5419
4.2500,85.00,-0.5423
4.3000,86.00,-0.5420
4.3500,87.00,-0.5401
4.4000,88.00,-0.5419
4.4500,89.00,-0.5422
4.5000,90.00,-0.5432
4.5500,91.00,-0.5439
4.6000,92.00,-0.5404
4.6500,93.00,-0.5399
4.7000,94.00,-0.5396
4.7500,95.00,-0.5391
4.8000,96.00,-0.5408
4.8500,97.00,-0.5382
4.9000,98.00,-0.5379
4.9500,99.00,-0.5363
5.0000,100.00,-0.5375
5.0500,101.00,-0.5333
5.1000,102.00,-0.5325
5.1500,103.00,-0.5353
5.2000,104.00,-0.5323
5.2500,105.00,-0.5306
5.3000,106.00,-0.5280
5.3500,107.00,-0.5247
5.4000,108.00,-0.5286
5.4500,109.00,-0.5211
5.5000,110.00,-0.5196
5.5500,111.00,-0.5195
5.6000,112.00,-0.5170
5.6500,113.00,-0.5117
5.7000,114.00,-0.5102
5.7500,115.00,-0.5072
5.8000,116.00,-0.5034
5.8500,117.00,-0.4947
5.9000,118.00,-0.4981
5.9500,119.00,-0.4859
6.0000,120.00,-0.4877
6.0500,121.00,-0.4769
6.1000,122.00,-0.4742
6.1500,123.00,-0.4667
6.2000,124.00,-0.4612
6.2500,125.00,-0.4533
6.3000,126.00,-0.4419
6.3500,127.00,-0.4375
6.4000,128.00,-0.4311
6.4500,129.00,-0.4174
6.5000,130.00,-0.4107
6.5500,131.00,-0.3955
6.6000,132.00,-0.3817
6.6500,133.00,-0.3690
6.7000,134.00,-0.3542
6.7500,135.00,-0.3335
6.8000,136.00,-0.3156
6.8500,137.00,-0.2985
6.9000,138.00,-0.2787
6.9500,139.00,-0.2597
7.0000,140.00,-0.2390
7.0500,141.00,-0.2141
7.1000,142.00,-0.1881
7.1500,143.00,-0.1588
7.2000,144.00,-0.1272
7.2500,145.00,-0.0916
7.3000,146.00,-0.0543
7.3500,147.00,-0.0176
7.4000,148.00,0.0242
7.4500,149.00,0.0658
7.5000,150.00,0.1160
7.5500,151.00,0.1641
7.6000,152.00,0.2200
7.6500,153.00,0.2818
7.7000,154.00,0.3410
7.7500,155.00,0.4058
7.8000,156.00,0.4775
7.8500,157.00,0.5493
7.9000,158.00,0.6293
7.9500,159.00,0.7102
8.0000,160.00,0.8007
8.0500,161.00,0.8899
8.1000,162.00,0.9853
8.1500,163.00,1.0846
8.2000,164.00,1.1866
8.2500,165.00,1.2917
8.3000,166.00,1.3985
8.3500,167.00,1.5069
8.4000,168.00,1.6181
8.4500,169.00,1.7276
8.5000,170.00,1.8371
8.5500,171.00,1.9436
8.6000,172.00,2.0463
8.6500,173.00,2.1407
8.7000,174.00,2.2307
8.7500,175.00,2.3153
8.8000,176.00,2.3883
8.8500,177.00,2.4533
8.9000,178.00,2.5019
8.9500,179.00,2.5418
9.0000,180.00,2.5619
9.0500,181.00,2.5746
9.1000,182.00,2.5667
9.1500,183.00,2.5445
9.2000,184.00,2.5075
9.2500,185.00,2.4572
9.3000,186.00,2.3936
9.3500,187.00,2.3203
9.4000,188.00,2.2299
9.4500,189.00,2.1296
9.5000,190.00,2.0196
9.5500,191.00,1.9058
9.6000,192.00,1.7821
9.6500,193.00,1.6563
9.7000,194.00,1.5307
9.7500,195.00,1.4050
9.8000,196.00,1.2825
9.8500,197.00,1.1484
9.9000,198.00,1.0272
9.9500,199.00,0.9079
10.0000,200.00,0.7928
10.0500,201.00,0.6824
10.1000,202.00,0.5791
10.1500,203.00,0.4787
10.2000,204.00,0.3877
10.2500,205.00,0.2969
10.3000,206.00,0.2171
10.3500,207.00,0.1407
10.4000,208.00,0.0713
10.4500,209.00,0.0083
10.5000,210.00,-0.0543
10.5500,211.00,-0.1077
10.6000,212.00,-0.1592
10.6500,213.00,-0.2039
10.7000,214.00,-0.2453
10.7500,215.00,-0.2851
10.8000,216.00,-0.3174
10.8500,217.00,-0.3528
10.9000,218.00,-0.3762
10.9500,219.00,-0.4080
11.0000,220.00,-0.4286
11.0500,221.00,-0.4492
11.1000,222.00,-0.4670
11.1500,223.00,-0.4874
11.2000,224.00,-0.5017
11.2500,225.00,-0.5165
11.3000,226.00,-0.5287
11.3500,227.00,-0.5407
11.4000,228.00,-0.5516
11.4500,229.00,-0.5613
11.5000,230.00,-0.5679
11.5500,231.00,-0.5772
11.6000,232.00,-0.5853
11.6500,233.00,-0.5934
11.7000,234.00,-0.5982
11.7500,235.00,-0.6045
11.8000,236.00,-0.6046
11.8500,237.00,-0.6086
11.9000,238.00,-0.6169
11.9500,239.00,-0.6183
12.0000,240.00,-0.6194
12.0500,241.00,-0.6250
12.1000,242.00,-0.6286
12.1500,243.00,-0.6328
12.2000,244.00,-0.6331
12.2500,245.00,-0.6339
12.3000,246.00,-0.6354
12.3500,247.00,-0.6363
12.4000,248.00,-0.6387
12.4500,249.00,-0.6392
12.5000,250.00,-0.6394
