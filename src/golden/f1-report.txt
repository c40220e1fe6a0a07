Runs
file      K/min  rows  from K    to K     heat
slow.csv      5    86  353.15  523.15  398.374
fast.csv     10    91  363.15  543.15  398.265

Ranking, by the RMS residual of conversion
rank  model  parameters  all runs  5 K/min  10 K/min
   1  F1              2    0.0000   0.0001    0.0000
   2  Fn              3    0.0000   0.0000    0.0000
   3  Am              3    0.0000   0.0000    0.0000
   4  Cn              4    0.0000   0.0000    0.0000  didn't converge
   5  SB              4    0.0000   0.0000    0.0000
   6  Cnm             5    0.0000   0.0000    0.0000  didn't converge
   7  F2              2    0.0289   0.0291    0.0287
   8  A2              2    0.0453   0.0464    0.0441
   9  A3              2    0.0767   0.0785    0.0749

1. F1: first order, f(a) = 1-a
parameter          value  standard error
E (kJ/mol)       74.9522         0.00215
ln A (A in 1/s)  14.9864        0.000609
prefactor A: 3.225e+06 1/s
correlation of E and ln A: 0.999370

2. Fn: nth order, f(a) = (1-a)^n
parameter          value  standard error
E (kJ/mol)       74.9904        0.000955
ln A (A in 1/s)  14.9979        0.000282
n                1.00131        2.66e-05
prefactor A: 3.262e+06 1/s
correlation of E and ln A: 0.999379

3. Am: nucleation-growth, Avrami, f(a) = m (1-a) (-ln(1-a))^(1-1/m)
parameter           value  standard error
E (kJ/mol)        75.0011         0.00308
ln A (A in 1/s)   15.0001        0.000866
m                0.999272        4.16e-05
prefactor A: 3.269e+06 1/s
correlation of E and ln A: 0.999880

4. Cn: autocatalytic, f(a) = (1 + K a) (1-a)^n
Don't rely on this fit: didn't converge
parameter           value  standard error
E (kJ/mol)        74.9904         0.00123
ln A (A in 1/s)   14.9979        0.000374
n                 1.00131        5.84e-05
ln K             -66.2286        9.28e+24
prefactor A: 3.262e+06 1/s
correlation of E and ln A: 0.998842

5. SB: autocatalytic, Sestak-Berggren, f(a) = a^m (1-a)^n
parameter               value  standard error
E (kJ/mol)            75.0008        0.000671
ln A (A in 1/s)       15.0004         0.00018
n                     1.00115        1.52e-05
m                -0.000275582        1.23e-05
prefactor A: 3.270e+06 1/s
correlation of E and ln A: 0.993985

6. Cnm: autocatalytic, Kamal-Sourour, f(a) = (1 + K a^m) (1-a)^n
Don't rely on this fit: didn't converge
parameter           value  standard error
E (kJ/mol)        74.9904         0.00105
ln A (A in 1/s)   14.9979        0.000312
n                 1.00131        3.57e-05
m                  42.199         1.8e+20
ln K             -49.6519        4.42e+18
prefactor A: 3.262e+06 1/s
correlation of E and ln A: 0.999343

7. F2: second order, f(a) = (1-a)^2
parameter          value  standard error
E (kJ/mol)       109.547            1.89
ln A (A in 1/s)  25.2821           0.535
prefactor A: 9.548e+10 1/s
correlation of E and ln A: 0.999355

8. A2: nucleation-growth, 2D, f(a) = 2 (1-a) (-ln(1-a))^(1/2)
parameter          value  standard error
E (kJ/mol)       44.8876            1.14
ln A (A in 1/s)  6.48286            0.33
prefactor A: 6.538e+02 1/s
correlation of E and ln A: 0.999397

9. A3: nucleation-growth, 3D, f(a) = 3 (1-a) (-ln(1-a))^(2/3)
parameter          value  standard error
E (kJ/mol)       38.4296            1.53
ln A (A in 1/s)  4.64132           0.449
prefactor A: 1.037e+02 1/s
correlation of E and ln A: 0.999455

Residuals, as measured less predicted conversion
K/min  line       K  conversion         F1         Fn         Am         Cn         SB        Cnm         F2         A2         A3
    5    26  401.15    0.101111  -0.000029   0.000014  -0.000032   0.000014   0.000004   0.000014   0.034615   0.019947   0.052168
    5    33  415.15    0.219802  -0.000023   0.000011  -0.000010   0.000011   0.000009   0.000011   0.031527   0.005477   0.042046
    5    37  423.15    0.323281  -0.000016   0.000003   0.000016   0.000003   0.000011   0.000003   0.018122  -0.022804  -0.012873
    5    40  429.15    0.418400  -0.000014  -0.000007   0.000036  -0.000007   0.000010  -0.000007   0.007351  -0.054580  -0.085491
    5    43  435.15    0.525312  -0.000023  -0.000019   0.000048  -0.000019   0.000006  -0.000019   0.002581  -0.089981  -0.168247
    5    45  439.15    0.600150  -0.000038  -0.000027   0.000046  -0.000027   0.000002  -0.000027   0.005148  -0.110389  -0.210449
    5    48  445.15    0.711205  -0.000071  -0.000034   0.000024  -0.000034  -0.000007  -0.000034   0.017913  -0.126378  -0.224661
    5    51  451.15    0.811626  -0.000111  -0.000033  -0.000015  -0.000033  -0.000014  -0.000033   0.036888  -0.116956  -0.177024
    5    55  459.15    0.913411  -0.000141  -0.000019  -0.000066  -0.000019  -0.000015  -0.000019   0.057929  -0.072717  -0.086372
   10    27  413.15    0.102526   0.000000   0.000011  -0.000043   0.000011  -0.000007   0.000011   0.013423   0.052211   0.082544
   10    34  427.15    0.214121   0.000038   0.000011  -0.000029   0.000011  -0.000008   0.000011  -0.015905   0.084109   0.143437
   10    38  435.15    0.309519   0.000072   0.000009  -0.000005   0.000009  -0.000006   0.000009  -0.043997   0.097503   0.172146
   10    42  443.15    0.428616   0.000103   0.000005   0.000023   0.000005  -0.000004   0.000005  -0.066160   0.099014   0.176241
   10    45  449.15    0.530057   0.000114   0.000003   0.000039   0.000003  -0.000002   0.000003  -0.069279   0.088426   0.151191
   10    47  453.15    0.600631   0.000111   0.000003   0.000043   0.000003  -0.000001   0.000003  -0.062880   0.075340   0.119003
   10    50  459.15    0.705387   0.000088   0.000006   0.000034   0.000006   0.000002   0.000006  -0.041974   0.048766   0.053735
   10    53  465.15    0.801139   0.000045   0.000014   0.000008   0.000014   0.000006   0.000014  -0.013433   0.019830  -0.011257
   10    57  473.15    0.901442  -0.000019   0.000027  -0.000034   0.000027   0.000012   0.000027   0.021483  -0.007777  -0.050981
