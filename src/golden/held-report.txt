Runs
file      K/min  rows  from K    to K    heat
slow.csv      5    44  333.15  513.15  400.02
fast.csv     20    44  333.15  513.15  399.21

Ranking, by the RMS residual of conversion
rank  model  parameters  all runs  5 K/min  20 K/min
   1  Cnm             5    0.0006   0.0005    0.0007
   2  SB              4    0.0030   0.0029    0.0031
   3  Cn              4    0.0038   0.0036    0.0040
   4  Am              3    0.0087   0.0087    0.0088
   5  Fn              3    0.0238   0.0235    0.0242
   6  A2              2    0.0258   0.0256    0.0260
   7  F1              2    0.0296   0.0295    0.0297
   8  F2              2    0.0538   0.0535    0.0541
   9  A3              2    0.0539   0.0530    0.0548

1. Cnm: autocatalytic, Kamal-Sourour, f(a) = (1 + K a^m) (1-a)^n
parameter          value  standard error
E (kJ/mol)       68.2834          0.0397
ln A (A in 1/s)  11.8594          0.0256
n                1.27285          0.0037
m                0.63517         0.00581
ln K             2.65118          0.0183
prefactor A: 1.414e+05 1/s
correlation of E and ln A: 0.528899

2. SB: autocatalytic, Sestak-Berggren, f(a) = a^m (1-a)^n
parameter           value  standard error
E (kJ/mol)        68.2967           0.194
ln A (A in 1/s)   14.3554          0.0542
n                 1.15605          0.0107
m                0.421344         0.00455
prefactor A: 1.716e+06 1/s
correlation of E and ln A: 0.972015

3. Cn: autocatalytic, f(a) = (1 + K a) (1-a)^n
parameter          value  standard error
E (kJ/mol)       68.3692           0.243
ln A (A in 1/s)   12.558          0.0797
n                1.45362          0.0137
ln K             2.32439           0.037
prefactor A: 2.844e+05 1/s
correlation of E and ln A: 0.977132

4. Am: nucleation-growth, Avrami, f(a) = m (1-a) (-ln(1-a))^(1-1/m)
parameter          value  standard error
E (kJ/mol)       68.3387           0.547
ln A (A in 1/s)  13.6574           0.156
m                 1.4591          0.0175
prefactor A: 8.537e+05 1/s
correlation of E and ln A: 0.999437

5. Fn: nth order, f(a) = (1-a)^n
parameter           value  standard error
E (kJ/mol)        74.6115             1.6
ln A (A in 1/s)   15.1465           0.473
n                0.519599          0.0601
prefactor A: 3.785e+06 1/s
correlation of E and ln A: 0.998125

6. A2: nucleation-growth, 2D, f(a) = 2 (1-a) (-ln(1-a))^(1/2)
parameter          value  standard error
E (kJ/mol)       61.6683            1.02
ln A (A in 1/s)  11.7921           0.294
prefactor A: 1.322e+05 1/s
correlation of E and ln A: 0.999169

7. F1: first order, f(a) = 1-a
parameter          value  standard error
E (kJ/mol)       83.3078            1.91
ln A (A in 1/s)  17.8469           0.542
prefactor A: 5.634e+07 1/s
correlation of E and ln A: 0.999149

8. F2: second order, f(a) = (1-a)^2
parameter          value  standard error
E (kJ/mol)       110.102            5.02
ln A (A in 1/s)  25.9426            1.42
prefactor A: 1.848e+11 1/s
correlation of E and ln A: 0.999191

9. A3: nucleation-growth, 3D, f(a) = 3 (1-a) (-ln(1-a))^(2/3)
parameter          value  standard error
E (kJ/mol)       58.0905            1.74
ln A (A in 1/s)  10.8126           0.504
prefactor A: 4.964e+04 1/s
correlation of E and ln A: 0.999222

Residuals, as measured less predicted conversion
K/min  line       K  conversion        Cnm         SB         Cn         Am         Fn         A2         F1         F2         A3
    5    21  403.15    0.121269   0.000250   0.000303  -0.002179  -0.012027  -0.036064   0.017640  -0.030412  -0.001334   0.066578
    5    23  413.15    0.261212  -0.000021  -0.005423   0.006663  -0.006331  -0.010638   0.011785  -0.008236   0.016342   0.063670
    5    24  418.15    0.368532   0.000087  -0.004610   0.008047   0.003614   0.017804   0.000834   0.019623   0.041080   0.020767
    5    25  423.15    0.496100   0.000364  -0.000628   0.004104   0.014565   0.050371  -0.019875   0.054635   0.076052  -0.063198
    5    26  428.15    0.629294   0.000461   0.003764  -0.002676   0.018692   0.072932  -0.050286   0.085300   0.112896  -0.158710
    5    27  433.15    0.749438   0.000167   0.005090  -0.006332   0.010245   0.070270  -0.080047   0.098758   0.139958  -0.195518
    5    28  438.15    0.843258  -0.000363   0.002632  -0.004717  -0.007324   0.037629  -0.091181   0.089901   0.149820  -0.152007
    5    29  443.15    0.907830  -0.000885  -0.001370  -0.000776  -0.022885  -0.011314  -0.076568   0.064817   0.143019  -0.092113
   20    26  428.15    0.108214   0.000314   0.001556  -0.003678  -0.011573  -0.054166   0.036352  -0.070934  -0.102645   0.082068
   20    28  438.15    0.214831  -0.000430  -0.004811   0.003379  -0.010252  -0.049218   0.053782  -0.081223  -0.146504   0.129917
   20    30  448.15    0.396746  -0.000660  -0.004636   0.005842   0.005235  -0.015355   0.065966  -0.059766  -0.140275   0.148058
   20    31  453.15    0.511235  -0.000324  -0.000753   0.001609   0.014435   0.006215   0.059687  -0.037983  -0.110247   0.114416
   20    32  458.15    0.628598   0.000112   0.003390  -0.003975   0.017878   0.019518   0.038602  -0.016335  -0.069023   0.041434
   20    33  463.15    0.735872   0.000389   0.005286  -0.006826   0.011673   0.015505   0.004706  -0.001873  -0.027098  -0.048140
   20    34  468.15    0.823439   0.000429   0.004115  -0.005442  -0.002427  -0.007720  -0.030164   0.002307   0.006583  -0.104339
   20    36  478.15    0.932028   0.000291  -0.001756   0.002120  -0.025644  -0.058372  -0.050080  -0.007373   0.038464  -0.067419
