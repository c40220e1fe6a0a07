Runs
file      K/min  rows  from K    to K    heat
slow.txt      5    34  333.15  498.15  400.02
fast.txt     20    37  333.15  513.15  399.21

Ranking, by the RMS residual of conversion
rank  model  parameters  all runs  5 K/min  20 K/min
   1  Cnm             5    0.0005   0.0004    0.0006
   2  Cn              4    0.0037   0.0035    0.0038
   3  SB              4    0.0037   0.0037    0.0037
   4  Am              3    0.0095   0.0096    0.0093
   5  Fn              3    0.0259   0.0260    0.0258
   6  A2              2    0.0297   0.0299    0.0294
   7  F1              2    0.0326   0.0331    0.0321
   8  F2              2    0.0599   0.0608    0.0590
   9  A3              2    0.0611   0.0611    0.0610

1. Cnm: autocatalytic, Kamal-Sourour, f(a) = (1 + K a^m) (1-a)^n
parameter          value  standard error
E (kJ/mol)       68.2758          0.0319
ln A (A in 1/s)  12.0327          0.0183
n                1.28262         0.00306
m                0.66729         0.00504
ln K             2.48615           0.012
prefactor A: 1.682e+05 1/s
correlation of E and ln A: 0.577321

2. Cn: autocatalytic, f(a) = (1 + K a) (1-a)^n
parameter          value  standard error
E (kJ/mol)       68.3229           0.236
ln A (A in 1/s)  12.5847          0.0767
n                1.44308          0.0135
ln K             2.26248           0.036
prefactor A: 2.921e+05 1/s
correlation of E and ln A: 0.977099

3. SB: autocatalytic, Sestak-Berggren, f(a) = a^m (1-a)^n
parameter           value  standard error
E (kJ/mol)        68.3101           0.239
ln A (A in 1/s)   14.3456           0.067
n                 1.14882          0.0133
m                0.412685         0.00567
prefactor A: 1.699e+06 1/s
correlation of E and ln A: 0.971656

4. Am: nucleation-growth, Avrami, f(a) = m (1-a) (-ln(1-a))^(1-1/m)
parameter          value  standard error
E (kJ/mol)       68.2992           0.596
ln A (A in 1/s)  13.6515           0.169
m                1.44636          0.0186
prefactor A: 8.487e+05 1/s
correlation of E and ln A: 0.999428

5. Fn: nth order, f(a) = (1-a)^n
parameter          value  standard error
E (kJ/mol)       74.0136            1.74
ln A (A in 1/s)  14.9795           0.515
n                0.51596          0.0649
prefactor A: 3.203e+06 1/s
correlation of E and ln A: 0.998120

6. A2: nucleation-growth, 2D, f(a) = 2 (1-a) (-ln(1-a))^(1/2)
parameter          value  standard error
E (kJ/mol)       61.7296            1.19
ln A (A in 1/s)  11.8203           0.343
prefactor A: 1.360e+05 1/s
correlation of E and ln A: 0.999179

7. F1: first order, f(a) = 1-a
parameter          value  standard error
E (kJ/mol)       82.8701            2.12
ln A (A in 1/s)  17.7255           0.603
prefactor A: 4.990e+07 1/s
correlation of E and ln A: 0.999163

8. F2: second order, f(a) = (1-a)^2
parameter          value  standard error
E (kJ/mol)       109.936            5.62
ln A (A in 1/s)  25.8962            1.59
prefactor A: 1.764e+11 1/s
correlation of E and ln A: 0.999197

9. A3: nucleation-growth, 3D, f(a) = 3 (1-a) (-ln(1-a))^(2/3)
parameter          value  standard error
E (kJ/mol)       58.5249               2
ln A (A in 1/s)  10.9512           0.579
prefactor A: 5.702e+04 1/s
correlation of E and ln A: 0.999224

Residuals, as measured less predicted conversion
K/min  line       K  conversion        Cnm         Cn         SB         Am         Fn         A2         F1         F2         A3
    5    28  403.15    0.121269  -0.000136  -0.002636   0.000292  -0.011885  -0.036812   0.020928  -0.031123  -0.001570   0.070955
    5    30  413.15    0.261212   0.000133   0.005693  -0.005787  -0.007030  -0.012433   0.014584  -0.009668   0.015929   0.070997
    5    31  418.15    0.368532   0.000441   0.007307  -0.004861   0.002679   0.015546   0.002541   0.017951   0.040646   0.027949
    5    32  423.15    0.496100   0.000617   0.003940  -0.000591   0.013681   0.047760  -0.019780   0.052878   0.075659  -0.058741
    5    33  428.15    0.629294   0.000387  -0.002335   0.004082   0.018195   0.070135  -0.051816   0.083652   0.112596  -0.158451
    5    34  433.15    0.749438  -0.000152  -0.005942   0.005486   0.010353   0.067507  -0.082385   0.097415   0.139779  -0.196970
    5    35  438.15    0.843258  -0.000654  -0.004628   0.002867  -0.006677   0.035158  -0.093069   0.088998   0.149759  -0.152443
    5    36  443.15    0.907830  -0.000968  -0.001005  -0.001393  -0.022058  -0.013203  -0.077395   0.064377   0.143052  -0.092126
   20    33  428.15    0.108214  -0.000136  -0.003917   0.001583  -0.011200  -0.053414   0.039274  -0.070774  -0.102703   0.084286
   20    35  438.15    0.214831  -0.000444   0.002674  -0.005226  -0.010554  -0.048493   0.056705  -0.081094  -0.146477   0.133209
   20    37  448.15    0.396746  -0.000266   0.005624  -0.004949   0.004595  -0.014248   0.067380  -0.059293  -0.140063   0.149661
   20    38  453.15    0.511235  -0.000054   0.001985  -0.000808   0.013940   0.007689   0.059671  -0.037208  -0.109949   0.112675
   20    39  458.15    0.628598   0.000093  -0.003174   0.003578   0.017763   0.021428   0.037002  -0.015231  -0.068665   0.035204
   20    40  463.15    0.735872   0.000137  -0.006025   0.005570   0.012076   0.017812   0.001911  -0.000494  -0.026713  -0.056979
   20    41  468.15    0.823439   0.000149  -0.004971   0.004312  -0.001568  -0.005259  -0.033202   0.003818   0.006967  -0.110893
   20    43  478.15    0.932028   0.000341   0.001917  -0.001939  -0.024744  -0.057524  -0.051158  -0.006189   0.038790  -0.067596
