Runs
file      K/min  rows  from K    to K     heat
slow.csv      5    51  398.15  498.15  398.928
fast.csv     20    57  422.15  534.15  398.627
over.csv is set aside: line 4: the conversion goes above one, by 0.25

Ranking, by the RMS residual of conversion
rank  model  parameters  all runs  5 K/min  20 K/min
   1  SB              4    0.0001   0.0001    0.0000
   2  Cnm             5    0.0001   0.0001    0.0000  didn't converge
   3  Cn              4    0.0057   0.0059    0.0056
   4  Am              3    0.0141   0.0142    0.0141
   5  A2              2    0.0152   0.0153    0.0152
   6  Fn              3    0.0379   0.0386    0.0372
   7  A3              2    0.0451   0.0455    0.0448
   8  F1              2    0.0567   0.0581    0.0554
   9  F2              2    0.0908   0.0918    0.0899

1. SB: autocatalytic, Sestak-Berggren, f(a) = a^m (1-a)^n
parameter           value  standard error
E (kJ/mol)         80.001         0.00236
ln A (A in 1/s)   17.4973        0.000646
n                 1.20068        0.000138
m                0.598865        4.57e-05
prefactor A: 3.972e+07 1/s
correlation of E and ln A: 0.968569

2. Cnm: autocatalytic, Kamal-Sourour, f(a) = (1 + K a^m) (1-a)^n
Don't rely on this fit: didn't converge
parameter           value  standard error
E (kJ/mol)         80.001    undetermined
ln A (A in 1/s)  -7.51994    undetermined
n                 1.20068    undetermined
m                0.598865    undetermined
ln K              25.0173    undetermined
prefactor A: 5.422e-04 1/s
correlation of E and ln A: undetermined

3. Cn: autocatalytic, f(a) = (1 + K a) (1-a)^n
parameter          value  standard error
E (kJ/mol)       80.0541           0.248
ln A (A in 1/s)  14.6172          0.0816
n                1.41477           0.014
ln K             3.30056          0.0458
prefactor A: 2.229e+06 1/s
correlation of E and ln A: 0.937629

4. Am: nucleation-growth, Avrami, f(a) = m (1-a) (-ln(1-a))^(1-1/m)
parameter          value  standard error
E (kJ/mol)       80.0707             0.6
ln A (A in 1/s)   16.425           0.165
m                1.88281           0.027
prefactor A: 1.359e+07 1/s
correlation of E and ln A: 0.999566

5. A2: nucleation-growth, 2D, f(a) = 2 (1-a) (-ln(1-a))^(1/2)
parameter          value  standard error
E (kJ/mol)       78.9274           0.538
ln A (A in 1/s)  16.1151           0.149
prefactor A: 9.970e+06 1/s
correlation of E and ln A: 0.999456

6. Fn: nth order, f(a) = (1-a)^n
parameter           value  standard error
E (kJ/mol)        83.9191            1.72
ln A (A in 1/s)   17.0511           0.484
n                0.166159          0.0572
prefactor A: 2.542e+07 1/s
correlation of E and ln A: 0.997839

7. A3: nucleation-growth, 3D, f(a) = 3 (1-a) (-ln(1-a))^(2/3)
parameter          value  standard error
E (kJ/mol)       73.9396            1.26
ln A (A in 1/s)  14.7777            0.35
prefactor A: 2.617e+06 1/s
correlation of E and ln A: 0.999460

8. F1: first order, f(a) = 1-a
parameter          value  standard error
E (kJ/mol)       100.553            3.38
ln A (A in 1/s)  22.0199           0.923
prefactor A: 3.657e+09 1/s
correlation of E and ln A: 0.999477

9. F2: second order, f(a) = (1-a)^2
parameter          value  standard error
E (kJ/mol)       135.989            7.56
ln A (A in 1/s)  32.2172            2.06
prefactor A: 9.812e+13 1/s
correlation of E and ln A: 0.999438

Residuals, as measured less predicted conversion
K/min  line       K  conversion         SB        Cnm         Cn         Am         A2         Fn         A3         F1         F2
    5    15  424.15    0.128055   0.000031   0.000031  -0.003633  -0.019274  -0.012735  -0.064973   0.038303  -0.068047  -0.039901
    5    17  428.15    0.210617   0.000109   0.000109   0.004652  -0.010795  -0.004987  -0.045348   0.046207  -0.049740  -0.021266
    5    19  432.15    0.325528   0.000144   0.000144   0.009742   0.004343   0.007230  -0.007646   0.038511  -0.010849   0.017673
    5    21  436.15    0.466758   0.000075   0.000075   0.005845   0.019549   0.016877   0.039791  -0.000271   0.043392   0.073702
    5    22  438.15    0.541835   0.000008   0.000008   0.001061   0.023511   0.017268   0.061072  -0.032688   0.071539   0.104122
    5    23  440.15    0.615861  -0.000061  -0.000061  -0.003845   0.023198   0.013222   0.076409  -0.069775   0.096941   0.133029
    5    25  444.15    0.749171  -0.000143  -0.000143  -0.008691   0.008694  -0.007340   0.077335  -0.128983   0.130433   0.177536
    5    26  446.15    0.804327  -0.000143  -0.000143  -0.007798  -0.003265  -0.020571   0.059134  -0.136536   0.135927   0.190314
    5    29  452.15    0.917634  -0.000051  -0.000051   0.000800  -0.031200  -0.042875  -0.059265  -0.081199   0.111719   0.190399
   20    15  448.15    0.109447  -0.000097  -0.000097  -0.004944  -0.019880  -0.009471  -0.075473   0.052953  -0.126624  -0.186281
   20    18  454.15    0.215825  -0.000030  -0.000030   0.005569  -0.009890   0.002608  -0.057427   0.085800  -0.127229  -0.205066
   20    20  458.15    0.318811   0.000018   0.000018   0.009898   0.003527   0.015716  -0.028176   0.101160  -0.106950  -0.188483
   20    22  462.15    0.443400   0.000031   0.000031   0.007069   0.017479   0.027199   0.008876   0.095282  -0.071854  -0.147288
   20    23  464.15    0.510143   0.000022   0.000022   0.003112   0.022083   0.029674   0.026205   0.079732  -0.051363  -0.119853
   20    25  468.15    0.641951  -0.000005  -0.000005  -0.005458   0.021555   0.023504   0.047232   0.022196  -0.012287  -0.060072
   20    26  470.15    0.702745  -0.000011  -0.000011  -0.008025   0.015672   0.014535   0.046604  -0.014459   0.003326  -0.031556
   20    28  474.15    0.806288   0.000005   0.000005  -0.007753  -0.004085  -0.010312   0.016308  -0.076145   0.022307   0.015326
   20    31  480.15    0.909806   0.000059   0.000059  -0.000028  -0.030144  -0.037391  -0.085182  -0.080622   0.022639   0.052819
