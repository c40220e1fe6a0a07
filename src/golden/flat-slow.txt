0 303.15 -1.50013
96 311.15 -1.50025
192 319.15 -1.5005
288 327.15 -1.50094
384 335.15 -1.50176
480 343.15 -1.50322
576 351.15 -1.50583
672 359.15 -1.51052
768 367.15 -1.51905
864 375.15 -1.53487
960 383.15 -1.56487
1056 391.15 -1.6227
1152 399.15 -1.73316
1248 407.15 -1.92874
1344 415.15 -2.20244
1440 423.15 -2.39841
1536 431.15 -2.29393
1632 439.15 -1.98133
1728 447.15 -1.72289
1824 455.15 -1.58896
1920 463.15 -1.53314
2016 471.15 -1.51203
2112 479.15 -1.50435
2208 487.15 -1.50159
2304 495.15 -1.50059
2400 503.15 -1.50022
