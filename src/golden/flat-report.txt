Runs
file      K/min  rows  from K    to K      heat
slow.txt      5    26  303.15  503.15  -399.648
fast.txt     20    28  323.15  539.15  -399.499

Ranking, by the RMS residual of conversion
rank  model  parameters  all runs  5 K/min  20 K/min
   1  Cnm             5    0.0003   0.0004    0.0003
   2  SB              4    0.0032   0.0031    0.0033
   3  Cn              4    0.0036   0.0036    0.0036
   4  Am              3    0.0088   0.0087    0.0089
   5  Fn              3    0.0232   0.0232    0.0233
   6  A2              2    0.0280   0.0283    0.0277
   7  F1              2    0.0289   0.0291    0.0286
   8  F2              2    0.0536   0.0543    0.0530
   9  A3              2    0.0566   0.0567    0.0565

1. Cnm: autocatalytic, Kamal-Sourour, f(a) = (1 + K a^m) (1-a)^n
parameter           value  standard error
E (kJ/mol)        68.0067          0.0277
ln A (A in 1/s)   11.9154          0.0167
n                 1.28569         0.00261
m                0.644135         0.00426
ln K              2.50401          0.0114
prefactor A: 1.496e+05 1/s
correlation of E and ln A: 0.562808

2. SB: autocatalytic, Sestak-Berggren, f(a) = a^m (1-a)^n
parameter           value  standard error
E (kJ/mol)        68.0127           0.262
ln A (A in 1/s)   14.2566          0.0734
n                 1.16129          0.0145
m                0.408486         0.00622
prefactor A: 1.554e+06 1/s
correlation of E and ln A: 0.971878

3. Cn: autocatalytic, f(a) = (1 + K a) (1-a)^n
parameter          value  standard error
E (kJ/mol)       68.0916           0.295
ln A (A in 1/s)  12.5367          0.0959
n                 1.4567          0.0167
ln K             2.23945          0.0448
prefactor A: 2.784e+05 1/s
correlation of E and ln A: 0.977795

4. Am: nucleation-growth, Avrami, f(a) = m (1-a) (-ln(1-a))^(1-1/m)
parameter          value  standard error
E (kJ/mol)       68.0233           0.707
ln A (A in 1/s)  13.5696           0.201
m                1.42928          0.0217
prefactor A: 7.820e+05 1/s
correlation of E and ln A: 0.999424

5. Fn: nth order, f(a) = (1-a)^n
parameter          value  standard error
E (kJ/mol)       73.8861            1.98
ln A (A in 1/s)  14.9509           0.585
n                0.53817          0.0732
prefactor A: 3.112e+06 1/s
correlation of E and ln A: 0.998115

6. A2: nucleation-growth, 2D, f(a) = 2 (1-a) (-ln(1-a))^(1/2)
parameter          value  standard error
E (kJ/mol)       61.1914            1.41
ln A (A in 1/s)  11.6653           0.406
prefactor A: 1.165e+05 1/s
correlation of E and ln A: 0.999166

7. F1: first order, f(a) = 1-a
parameter          value  standard error
E (kJ/mol)       82.1807            2.35
ln A (A in 1/s)  17.5282           0.667
prefactor A: 4.096e+07 1/s
correlation of E and ln A: 0.999141

8. F2: second order, f(a) = (1-a)^2
parameter          value  standard error
E (kJ/mol)       108.995            6.29
ln A (A in 1/s)  25.6308            1.78
prefactor A: 1.353e+11 1/s
correlation of E and ln A: 0.999178

9. A3: nucleation-growth, 3D, f(a) = 3 (1-a) (-ln(1-a))^(2/3)
parameter          value  standard error
E (kJ/mol)       58.0315            2.33
ln A (A in 1/s)  10.8089           0.674
prefactor A: 4.946e+04 1/s
correlation of E and ln A: 0.999211

Residuals, as measured less predicted conversion
K/min  line       K  conversion        Cnm         SB         Cn         Am         Fn         A2         F1         F2         A3
    5     1  303.15    0.000000   0.000000   0.000000   0.000000   0.000000   0.000000   0.000000   0.000000   0.000000   0.000000
    5     2  311.15    0.000014  -0.000026   0.000013  -0.000057   0.000005  -0.000069   0.000014  -0.000028   0.000010   0.000014
    5     3  319.15    0.000073  -0.000048   0.000066  -0.000139   0.000041  -0.000183   0.000071  -0.000066   0.000058   0.000073
    5     4  327.15    0.000215  -0.000063   0.000192  -0.000266   0.000121  -0.000388   0.000205  -0.000133   0.000167   0.000215
    5     5  335.15    0.000508  -0.000066   0.000437  -0.000469   0.000266  -0.000768   0.000476  -0.000277   0.000373   0.000508
    5     6  343.15    0.001075  -0.000051   0.000874  -0.000794   0.000487  -0.001465   0.000976  -0.000592   0.000721   0.001073
    5     7  351.15    0.002131  -0.000011   0.001587  -0.001307   0.000762  -0.002717   0.001844  -0.001256   0.001244   0.002120
    5     8  359.15    0.004063   0.000059   0.002655  -0.002085   0.001003  -0.004879   0.003267  -0.002577   0.001936   0.004016
    5     9  367.15    0.007583   0.000161   0.004088  -0.003189   0.000981  -0.008436   0.005468  -0.005027   0.002676   0.007391
    5    10  375.15    0.014028   0.000278   0.005686  -0.004590   0.000256  -0.013911   0.008634  -0.009215   0.003134   0.013293
    5    11  383.15    0.025976   0.000368   0.006840  -0.006004  -0.001807  -0.021528   0.012761  -0.015621   0.002723   0.023317
    5    12  391.15    0.048474   0.000369   0.006391  -0.006592  -0.005678  -0.030309   0.017379  -0.023752   0.000945   0.039350
    5    13  399.15    0.091183   0.000285   0.003103  -0.004679  -0.010424  -0.036190   0.021196  -0.030176  -0.001054   0.061541
    5    14  407.15    0.170650   0.000361  -0.002311   0.001321  -0.011588  -0.029771   0.021486  -0.025785   0.003047   0.080500
    5    15  415.15    0.306480   0.000803  -0.004872   0.007984  -0.002131   0.000606   0.011740   0.002405   0.026477   0.058927
    5    16  423.15    0.498720   0.000508  -0.000493   0.004045   0.014399   0.048715  -0.021358   0.053091   0.075698  -0.062152
    5    17  431.15    0.701949  -0.000802   0.004127  -0.006172   0.014178   0.070580  -0.075673   0.091251   0.127306  -0.197141
    5    18  439.15    0.855084  -0.000932   0.001679  -0.004458  -0.010399   0.026747  -0.095278   0.081810   0.146114  -0.142823
    5    19  447.15    0.939634  -0.000457  -0.003157   0.002116  -0.026774  -0.038234  -0.057512   0.040066   0.128181  -0.060366
    5    20  455.15    0.977057  -0.000191  -0.004519   0.004699  -0.019389  -0.022943  -0.022929   0.007043   0.095303  -0.022943
    5    21  463.15    0.991691  -0.000059  -0.003238   0.004211  -0.008210  -0.008309  -0.008309  -0.003201   0.064764  -0.008309
    5    22  471.15    0.997085   0.000023  -0.001678   0.002934  -0.002915  -0.002915  -0.002915  -0.002519   0.042122  -0.002915
    5    23  479.15    0.999021   0.000066  -0.000703   0.001838  -0.000979  -0.000979  -0.000979  -0.000969   0.026908  -0.000979
    5    24  487.15    0.999703   0.000078  -0.000238   0.001100  -0.000297  -0.000297  -0.000297  -0.000297   0.017122  -0.000297
    5    25  495.15    0.999934   0.000070  -0.000054   0.000644  -0.000066  -0.000066  -0.000066  -0.000066   0.010932  -0.000066
    5    26  503.15    1.000000   0.000051   0.000002   0.000370   0.000000   0.000000   0.000000   0.000000   0.007027   0.000000
   20     1  323.15    0.000000   0.000000   0.000000   0.000000   0.000000   0.000000   0.000000   0.000000   0.000000   0.000000
   20     2  331.15    0.000017  -0.000034   0.000015  -0.000074   0.000004  -0.000104   0.000017  -0.000059   0.000004   0.000017
   20     3  339.15    0.000083  -0.000065   0.000072  -0.000174   0.000038  -0.000270   0.000079  -0.000149   0.000035   0.000083
   20     4  347.15    0.000231  -0.000088   0.000200  -0.000319   0.000114  -0.000551   0.000220  -0.000311   0.000097   0.000231
   20     5  355.15    0.000521  -0.000102   0.000437  -0.000535   0.000245  -0.001034   0.000491  -0.000616   0.000182   0.000520
   20     6  363.15    0.001050  -0.000102   0.000837  -0.000860   0.000434  -0.001860   0.000969  -0.001198   0.000244   0.001049
   20     7  371.15    0.001982  -0.000084   0.001461  -0.001342   0.000664  -0.003247   0.001770  -0.002286   0.000143   0.001977
   20     8  379.15    0.003592  -0.000045   0.002365  -0.002040   0.000869  -0.005513   0.003060  -0.004247  -0.000449   0.003570
   20     9  387.15    0.006349   0.000012   0.003559  -0.003002   0.000893  -0.009090   0.005064  -0.007645  -0.002219   0.006272
   20    10  395.15    0.011070   0.000072   0.004938  -0.004238   0.000452  -0.014494   0.008070  -0.013260  -0.006474   0.010809
   20    11  403.15    0.019206   0.000102   0.006166  -0.005636  -0.000886  -0.022198   0.012437  -0.022023  -0.015422   0.018368
   20    12  411.15    0.033377   0.000039   0.006564  -0.006831  -0.003590  -0.032269   0.018591  -0.034698  -0.032190   0.030806
   20    13  419.15    0.058310  -0.000190   0.005150  -0.007014  -0.007745  -0.043592   0.027057  -0.051050  -0.059761   0.050743
   20    14  427.15    0.102220  -0.000578   0.001242  -0.004902  -0.012060  -0.052557   0.038472  -0.068206  -0.097455   0.080886
   20    15  435.15    0.177723  -0.000873  -0.004005   0.000309  -0.012652  -0.051943   0.053013  -0.078745  -0.134858   0.120404
   20    16  443.15    0.298413  -0.000637  -0.006386   0.005820  -0.004288  -0.033579   0.067225  -0.071893  -0.149555   0.153901
   20    17  451.15    0.464950  -0.000018  -0.002254   0.004100   0.011316  -0.000335   0.067158  -0.043888  -0.121757   0.135653
   20    18  459.15    0.648585   0.000322   0.004183  -0.004105   0.017888   0.021364   0.032538  -0.010889  -0.060455   0.019824
   20    19  467.15    0.803392   0.000537   0.004973  -0.005616   0.002282   0.001086  -0.026238   0.003270  -0.000867  -0.104684
   20    20  475.15    0.903986   0.000608   0.000448  -0.000128  -0.020091  -0.046276  -0.055592  -0.003023   0.032017  -0.092280
   20    21  483.15    0.957253   0.000443  -0.003319   0.004138  -0.025411  -0.042747  -0.039430  -0.011350   0.039846  -0.042744
   20    22  491.15    0.981978   0.000265  -0.003952   0.005095  -0.016165  -0.018022  -0.017975  -0.011177   0.035062  -0.018022
   20    23  499.15    0.992649   0.000182  -0.002858   0.004296  -0.007285  -0.007351  -0.007351  -0.006524   0.026861  -0.007351
   20    24  507.15    0.997088   0.000159  -0.001596   0.003104  -0.002911  -0.002912  -0.002912  -0.002866   0.019285  -0.002912
   20    25  515.15    0.998900   0.000152  -0.000739   0.002084  -0.001100  -0.001100  -0.001100  -0.001099   0.013428  -0.001100
   20    26  523.15    0.999626   0.000140  -0.000279   0.001350  -0.000374  -0.000374  -0.000374  -0.000374   0.009230  -0.000374
   20    27  531.15    0.999905   0.000119  -0.000071   0.000859  -0.000095  -0.000095  -0.000095  -0.000095   0.006321  -0.000095
   20    28  539.15    1.000000   0.000090   0.000006   0.000538   0.000000   0.000000   0.000000   0.000000   0.004331   0.000000
