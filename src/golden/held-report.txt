Runs
file      K/min  rows  from K    to K    heat
slow.csv      5    44  333.15  513.15  400.02
fast.csv     20    44  333.15  513.15  399.21

Ranking, by the RMS residual of conversion
rank  model  parameters  all runs  5 K/min  20 K/min
   1  Cnm             5    0.0006   0.0006    0.0007
   2  SB              4    0.0031   0.0031    0.0032
   3  Cn              4    0.0038   0.0036    0.0041
   4  Am              3    0.0087   0.0086    0.0088
   5  Fn              3    0.0238   0.0235    0.0242
   6  A2              2    0.0258   0.0258    0.0259
   7  F1              2    0.0296   0.0295    0.0297
   8  F2              2    0.0538   0.0535    0.0541
   9  A3              2    0.0539   0.0532    0.0546

1. Cnm: autocatalytic, Kamal-Sourour, f(a) = (1 + K a^m) (1-a)^n
parameter           value  standard error
E (kJ/mol)        68.1595          0.0416
ln A (A in 1/s)   11.8387          0.0262
n                 1.27254         0.00383
m                0.637447         0.00598
ln K              2.63789          0.0183
prefactor A: 1.385e+05 1/s
correlation of E and ln A: 0.549905

2. SB: autocatalytic, Sestak-Berggren, f(a) = a^m (1-a)^n
parameter           value  standard error
E (kJ/mol)        68.1555           0.202
ln A (A in 1/s)    14.313          0.0564
n                 1.15321           0.011
m                0.419973         0.00469
prefactor A: 1.645e+06 1/s
correlation of E and ln A: 0.972572

3. Cn: autocatalytic, f(a) = (1 + K a) (1-a)^n
parameter          value  standard error
E (kJ/mol)       68.2683           0.246
ln A (A in 1/s)  12.5304          0.0806
n                1.45323          0.0137
ln K              2.3243           0.037
prefactor A: 2.766e+05 1/s
correlation of E and ln A: 0.977672

4. Am: nucleation-growth, Avrami, f(a) = m (1-a) (-ln(1-a))^(1-1/m)
parameter          value  standard error
E (kJ/mol)       68.1889           0.549
ln A (A in 1/s)  13.6163           0.156
m                1.45846          0.0173
prefactor A: 8.194e+05 1/s
correlation of E and ln A: 0.999447

5. Fn: nth order, f(a) = (1-a)^n
parameter           value  standard error
E (kJ/mol)        74.6112             1.6
ln A (A in 1/s)   15.1468           0.475
n                0.519842          0.0602
prefactor A: 3.786e+06 1/s
correlation of E and ln A: 0.998136

6. A2: nucleation-growth, 2D, f(a) = 2 (1-a) (-ln(1-a))^(1/2)
parameter          value  standard error
E (kJ/mol)       61.4332            1.04
ln A (A in 1/s)  11.7278           0.298
prefactor A: 1.240e+05 1/s
correlation of E and ln A: 0.999194

7. F1: first order, f(a) = 1-a
parameter          value  standard error
E (kJ/mol)       83.3078            1.91
ln A (A in 1/s)  17.8469           0.542
prefactor A: 5.634e+07 1/s
correlation of E and ln A: 0.999149

8. F2: second order, f(a) = (1-a)^2
parameter          value  standard error
E (kJ/mol)       110.094            5.02
ln A (A in 1/s)  25.9403            1.42
prefactor A: 1.844e+11 1/s
correlation of E and ln A: 0.999191

9. A3: nucleation-growth, 3D, f(a) = 3 (1-a) (-ln(1-a))^(2/3)
parameter          value  standard error
E (kJ/mol)       57.8056            1.78
ln A (A in 1/s)  10.7348           0.514
prefactor A: 4.593e+04 1/s
correlation of E and ln A: 0.999251

Residuals, as measured less predicted conversion
K/min  line       K  conversion        Cnm         SB         Cn         Am         Fn         A2         F1         F2         A3
    5    21  403.15    0.121269   0.000539   0.000728  -0.002004  -0.011601  -0.036046   0.018566  -0.030412  -0.001360   0.067537
    5    23  413.15    0.261212   0.000215  -0.005248   0.006866  -0.006265  -0.010604   0.012234  -0.008236   0.016307   0.064521
    5    24  418.15    0.368532   0.000221  -0.004557   0.008188   0.003483   0.017851   0.000861   0.019623   0.041045   0.021075
    5    25  423.15    0.496100   0.000350  -0.000666   0.004125   0.014285   0.050435  -0.020269   0.054635   0.076020  -0.063649
    5    26  428.15    0.629294   0.000307   0.003660  -0.002782   0.018355   0.073018  -0.050927   0.085300   0.112870  -0.159551
    5    27  433.15    0.749438  -0.000063   0.004931  -0.006502   0.009962   0.070381  -0.080635   0.098758   0.139939  -0.196006
    5    28  438.15    0.843258  -0.000591   0.002426  -0.004882  -0.007480   0.037763  -0.091505   0.089901   0.149809  -0.152082
    5    29  443.15    0.907830  -0.001063  -0.001598  -0.000901  -0.022918  -0.011175  -0.076660   0.064817   0.143014  -0.092114
   20    26  428.15    0.108214   0.000037   0.001168  -0.003814  -0.011805  -0.054206   0.036165  -0.070934  -0.102651   0.081947
   20    28  438.15    0.214831  -0.000678  -0.005239   0.003227  -0.010568  -0.049276   0.053425  -0.081223  -0.146499   0.129560
   20    30  448.15    0.396746  -0.000730  -0.004800   0.005754   0.005018  -0.015431   0.065628  -0.059766  -0.140258   0.147526
   20    31  453.15    0.511235  -0.000278  -0.000702   0.001597   0.014371   0.006135   0.059533  -0.037983  -0.110225   0.114072
   20    32  458.15    0.628598   0.000251   0.003625  -0.003905   0.018020   0.019440   0.038753  -0.016335  -0.068998   0.041578
   20    33  463.15    0.735872   0.000576   0.005612  -0.006702   0.012022   0.015440   0.005186  -0.001873  -0.027073  -0.047464
   20    34  468.15    0.823439   0.000619   0.004422  -0.005303  -0.001940  -0.007760  -0.029502   0.002307   0.006608  -0.103618
   20    36  478.15    0.932028   0.000418  -0.001652   0.002220  -0.025261  -0.058355  -0.049759  -0.007373   0.038484  -0.067388
