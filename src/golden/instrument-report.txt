Runs
file      K/min  rows  from K    to K    heat
slow.txt      5    34  333.15  498.15  400.02
fast.txt     20    37  333.15  513.15  399.21

Ranking, by the RMS residual of conversion
rank  model  parameters  all runs  5 K/min  20 K/min
   1  Cnm             5    0.0005   0.0004    0.0006
   2  Cn              4    0.0037   0.0035    0.0038
   3  SB              4    0.0038   0.0038    0.0038
   4  Am              3    0.0094   0.0095    0.0093
   5  Fn              3    0.0259   0.0260    0.0258
   6  A2              2    0.0297   0.0302    0.0293
   7  F1              2    0.0326   0.0331    0.0321
   8  F2              2    0.0599   0.0608    0.0590
   9  A3              2    0.0611   0.0614    0.0608

1. Cnm: autocatalytic, Kamal-Sourour, f(a) = (1 + K a^m) (1-a)^n
parameter           value  standard error
E (kJ/mol)        68.1561          0.0351
ln A (A in 1/s)   12.0108          0.0197
n                  1.2824         0.00334
m                0.669631         0.00545
ln K              2.47536          0.0127
prefactor A: 1.645e+05 1/s
correlation of E and ln A: 0.597232

2. Cn: autocatalytic, f(a) = (1 + K a) (1-a)^n
parameter          value  standard error
E (kJ/mol)       68.2227           0.239
ln A (A in 1/s)  12.5575          0.0776
n                1.44265          0.0135
ln K             2.26206           0.036
prefactor A: 2.842e+05 1/s
correlation of E and ln A: 0.977640

3. SB: autocatalytic, Sestak-Berggren, f(a) = a^m (1-a)^n
parameter           value  standard error
E (kJ/mol)        68.1709           0.249
ln A (A in 1/s)   14.3037          0.0696
n                 1.14595          0.0137
m                0.411214         0.00583
prefactor A: 1.629e+06 1/s
correlation of E and ln A: 0.972223

4. Am: nucleation-growth, Avrami, f(a) = m (1-a) (-ln(1-a))^(1-1/m)
parameter          value  standard error
E (kJ/mol)        68.152           0.599
ln A (A in 1/s)  13.6113            0.17
m                1.44559          0.0185
prefactor A: 8.153e+05 1/s
correlation of E and ln A: 0.999439

5. Fn: nth order, f(a) = (1-a)^n
parameter           value  standard error
E (kJ/mol)        74.0112            1.75
ln A (A in 1/s)   14.9792           0.517
n                0.516151          0.0651
prefactor A: 3.202e+06 1/s
correlation of E and ln A: 0.998132

6. A2: nucleation-growth, 2D, f(a) = 2 (1-a) (-ln(1-a))^(1/2)
parameter          value  standard error
E (kJ/mol)       61.5061            1.21
ln A (A in 1/s)  11.7595           0.349
prefactor A: 1.280e+05 1/s
correlation of E and ln A: 0.999204

7. F1: first order, f(a) = 1-a
parameter          value  standard error
E (kJ/mol)       82.8701            2.12
ln A (A in 1/s)  17.7255           0.603
prefactor A: 4.990e+07 1/s
correlation of E and ln A: 0.999163

8. F2: second order, f(a) = (1-a)^2
parameter          value  standard error
E (kJ/mol)       109.928            5.61
ln A (A in 1/s)  25.8938            1.59
prefactor A: 1.760e+11 1/s
correlation of E and ln A: 0.999197

9. A3: nucleation-growth, 3D, f(a) = 3 (1-a) (-ln(1-a))^(2/3)
parameter          value  standard error
E (kJ/mol)       58.2745            2.05
ln A (A in 1/s)  10.8835            0.59
prefactor A: 5.329e+04 1/s
correlation of E and ln A: 0.999252

Residuals, as measured less predicted conversion
K/min  line       K  conversion        Cnm         Cn         SB         Am         Fn         A2         F1         F2         A3
    5    28  403.15    0.121269   0.000132  -0.002469   0.000728  -0.011440  -0.036798   0.021960  -0.031123  -0.001597   0.072011
    5    30  413.15    0.261212   0.000364   0.005886  -0.005608  -0.006952  -0.012401   0.015171  -0.009668   0.015893   0.072148
    5    31  418.15    0.368532   0.000577   0.007441  -0.004804   0.002558   0.015591   0.002692   0.017951   0.040610   0.028629
    5    32  423.15    0.496100   0.000610   0.003959  -0.000624   0.013409   0.047823  -0.020091   0.052878   0.075626  -0.058865
    5    33  428.15    0.629294   0.000241  -0.002438   0.003985   0.017866   0.070221  -0.052427   0.083652   0.112570  -0.159130
    5    34  433.15    0.749438  -0.000374  -0.006110   0.005335   0.010079   0.067618  -0.082985   0.097415   0.139760  -0.197432
    5    35  438.15    0.843258  -0.000874  -0.004792   0.002668  -0.006824   0.035290  -0.093415   0.088998   0.149747  -0.152517
    5    36  443.15    0.907830  -0.001138  -0.001132  -0.001617  -0.022083  -0.013070  -0.077501   0.064377   0.143047  -0.092127
   20    33  428.15    0.108214  -0.000394  -0.004050   0.001201  -0.011420  -0.053455   0.039162  -0.070774  -0.102709   0.084238
   20    35  438.15    0.214831  -0.000677   0.002524  -0.005656  -0.010868  -0.048551   0.056418  -0.081094  -0.146473   0.132958
   20    37  448.15    0.396746  -0.000335   0.005537  -0.005121   0.004369  -0.014321   0.067055  -0.059293  -0.140045   0.149151
   20    38  453.15    0.511235  -0.000015   0.001975  -0.000767   0.013862   0.007613   0.059480  -0.037208  -0.109927   0.112214
   20    39  458.15    0.628598   0.000220  -0.003101   0.003804   0.017888   0.021355   0.037060  -0.015231  -0.068640   0.035052
   20    40  463.15    0.735872   0.000311  -0.005899   0.005890   0.012407   0.017751   0.002257  -0.000494  -0.026688  -0.056708
   20    41  468.15    0.823439   0.000328  -0.004830   0.004615  -0.001095  -0.005297  -0.032682   0.003818   0.006991  -0.110498
   20    43  478.15    0.932028   0.000464   0.002016  -0.001837  -0.024362  -0.057511  -0.050899  -0.006189   0.038810  -0.067580
