Code pair, with the best corrections for low noise, mix 1:1:10
10 positions, 8 independent checks, 2 stored qubits, distance 3

Errors by size
size  patterns  corrected  failed  fails at 1:1:10  fails at 1:1:100  fails at 1:1:1000
   0         1          1       0                0                 0                  0
   1        30         30       0                0                 0                  0
   2       405        225     180      4.44444e-01       4.44444e-01        4.44444e-01
   3      3240        120    3120      9.78588e-01       9.96827e-01        9.99668e-01
   4     17010       2070   14940      9.27972e-01       9.89148e-01        9.98863e-01
   5     61236       4140   57096      9.54404e-01       9.92548e-01        9.99211e-01
   6    153090       4950  148140      9.89832e-01       9.99783e-01        9.99998e-01
   7    262440      16200  246240      9.75605e-01       9.99405e-01        9.99993e-01
   8    295245      23625  271620      9.68387e-01       9.99210e-01        9.99991e-01
   9    196830      12150  184680      9.88956e-01       9.99965e-01        1.00000e+00
  10     59049       2025   57024      9.97651e-01       9.99999e-01        1.00000e+00
 all   1048576      65536  983040                -                 -                  -

Chance of failure at noise rate p, mix 1:1:10
20*p^2 - 3065/72*p^3 - 77345/1152*p^4 + 360553/864*p^5 - 16208125/20736*p^6 + 129939815/165888*p^7 - 7142146115/15925248*p^8 + 274335185/1990656*p^9 - 52519009/2985984*p^10

Chance of failure at noise rate p, mix 1:1:100
20*p^2 - 1785515/44217*p^3 - 418622945/6013512*p^4 + 1785110893/4510134*p^5 - 1391111192875/1955143089*p^6 + 368847259808165/531798920208*p^7 - 170326148697125315/433947918889728*p^8 + 6599122571469785/54243489861216*p^9 - 1304250392961649/81365234791824*p^10

Chance of failure at noise rate p, mix 1:1:1000
20*p^2 - 1678355015/41917167*p^3 - 3917861228945/56001335112*p^4 + 16481105906293/42001001334*p^5 - 1232033920491771625/1757048889305889*p^6 + 3199040618068464576665/4694834632225335408*p^7 - 14517578409166720202537315/37633794411918288630528*p^8 + 565262570546225806695785/4704224301489786078816*p^9 - 112903623301390494816049/7056336452234679118224*p^10

Code rep, with the best corrections for low noise, mix 1:1:10
10 positions, 9 independent checks, 1 stored qubit, distance 1

Errors by size
size  patterns  corrected  failed  fails at 1:1:10  fails at 1:1:100  fails at 1:1:1000
   0         1          1       0                0                 0                  0
   1        30         10      20      9.16667e-01       9.90196e-01        9.99002e-01
   2       405        225     180      1.52778e-01       1.94156e-02        1.99402e-03
   3      3240       1560    1680      7.89352e-01       9.71161e-01        9.97012e-01
   4     17010       8610    8400      2.58873e-01       3.80773e-02        3.98008e-03
   5     61236      28476   32760      7.00971e-01       9.52865e-01        9.95030e-01
   6    153090      59850   93240      3.32722e-01       5.60143e-02        5.95822e-03
   7    262440      76440  186000      6.40074e-01       9.35280e-01        9.93056e-01
   8    295245      58365  236880      3.84978e-01       7.32549e-02        7.92848e-03
   9    196830      24330  172500      5.99425e-01       9.18378e-01        9.91089e-01
  10     59049       4277   54772      4.23722e-01       8.98260e-02        9.89087e-03
 all   1048576     262144  786432                -                 -                  -

Chance of failure at noise rate p, mix 1:1:10
55/6*p - 605/8*p^2 + 6655/18*p^3 - 512435/432*p^4 + 2254721/864*p^5 - 20668235/5184*p^6 + 194871755/46656*p^7 - 133974305/46656*p^8 + 1964956415/1679616*p^9 - 25937424601/120932352*p^10

Chance of failure at noise rate p, mix 1:1:100
505/51*p - 51005/578*p^2 + 20606020/44217*p^3 - 3642114035/2255067*p^4 + 147141407021/38336139*p^5 - 12384401757035/1955143089*p^6 + 2144270704214110/299136892617*p^7 - 27071417640702020/5085327174489*p^8 + 1822808787807268180/778055057696817*p^9 - 110462212541120451001/238084847655226002*p^10

Chance of failure at noise rate p, mix 1:1:1000
5005/501*p - 5010005/55778*p^2 + 20060060020/41917167*p^3 - 35140210140035/21000500667*p^4 + 14070140140070021/3507083611389*p^5 - 11736841900175070035/1757048889305889*p^6 + 20140420700700420140110/2640844480626751167*p^7 - 2520070140175140070020020/441021028264667444889*p^8 + 1681726806876876806726681680/662854605481795169668167*p^9 - 1010045120210252210120045010001/1992540944078276280022510002*p^10

Code ice, with the best corrections for low noise, mix 1:1:10
10 positions, 2 independent checks, 8 stored qubits, distance 2

Errors by size
size  patterns  corrected   failed  fails at 1:1:10  fails at 1:1:100  fails at 1:1:1000
   0         1          1        0                0                 0                  0
   1        30          3       27      9.00000e-01       9.00000e-01        9.00000e-01
   2       405          0      405      1.00000e+00       1.00000e+00        1.00000e+00
   3      3240          0     3240      1.00000e+00       1.00000e+00        1.00000e+00
   4     17010          0    17010      1.00000e+00       1.00000e+00        1.00000e+00
   5     61236          0    61236      1.00000e+00       1.00000e+00        1.00000e+00
   6    153090          0   153090      1.00000e+00       1.00000e+00        1.00000e+00
   7    262440          0   262440      1.00000e+00       1.00000e+00        1.00000e+00
   8    295245          0   295245      1.00000e+00       1.00000e+00        1.00000e+00
   9    196830          3   196827      9.80619e-01       9.16324e-01        9.01782e-01
  10     59049          9    59040      8.06193e-01       1.63245e-01        1.78213e-02
 all   1048576         16  1048560                -                 -                  -

Chance of failure at noise rate p, mix 1:1:10
9*p - 36*p^2 + 84*p^3 - 126*p^4 + 126*p^5 - 84*p^6 + 36*p^7 - 9*p^8 + 693296725/859963392*p^9

Chance of failure at noise rate p, mix 1:1:100
9*p - 36*p^2 + 84*p^3 - 126*p^4 + 126*p^5 - 84*p^6 + 36*p^7 - 9*p^8 + 1912672241395205/11716593810022656*p^9

Chance of failure at noise rate p, mix 1:1:1000
9*p - 36*p^2 + 84*p^3 - 126*p^4 + 126*p^5 - 84*p^6 + 36*p^7 - 9*p^8 + 3024112336672896768384085/169690779003339563435050752*p^9

Code surface, with the best corrections for low noise, mix 1:1:10
10 positions, 9 independent checks, 1 stored qubit, distance 3

Errors by size
size  patterns  corrected  failed  fails at 1:1:10  fails at 1:1:100  fails at 1:1:1000
   0         1          1       0                0                 0                  0
   1        30         30       0                0                 0                  0
   2       405        281     124      3.38580e-01       3.91461e-01        3.99115e-01
   3      3240       1264    1976      5.88609e-01       6.12388e-01        6.16219e-01
   4     17010       4514   12496      5.95121e-01       5.44582e-01        5.38752e-01
   5     61236      14764   46472      5.69529e-01       5.06122e-01        5.00590e-01
   6    153090      36074  117016      5.54784e-01       4.69777e-01        4.62652e-01
   7    262440      64096  198344      5.19444e-01       3.94931e-01        3.84425e-01
   8    295245      77661  217584      6.05346e-01       5.88786e-01        5.98650e-01
   9    196830      51174  145656      8.42416e-01       9.70461e-01        9.96826e-01
  10     59049      12285   46764      9.55135e-01       9.99094e-01        9.99990e-01
 all   1048576     262144  786432                -                 -                  -

Chance of failure at noise rate p, mix 1:1:10
1097/72*p^2 - 44285/864*p^3 + 1185163/20736*p^4 + 2953825/124416*p^5 - 24653225/186624*p^6 + 338063045/2239488*p^7 - 232898561/2985984*p^8 + 90900713/5971968*p^9

Chance of failure at noise rate p, mix 1:1:100
91637/5202*p^2 - 2104915/31212*p^3 + 10087934443/108243216*p^4 - 10457965685/5520404016*p^5 - 11441407341395/70385151204*p^6 + 1626173181604175/7179285422808*p^7 - 640062233940233/4786190281872*p^8 + 121569212398605029/4149626974383024*p^9

Chance of failure at noise rate p, mix 1:1:1000
9016037/502002*p^2 - 35077133255/503006004*p^3 + 99187986733243/1008024032016*p^4 - 2815775997858785/505020040040016*p^5 - 10590404997130858595/63253760015012004*p^6 + 15121504409461253728475/63380267535042028008*p^7 - 336160034592324965945987/2352112150744893039408*p^8 + 112115568920723398260449929/3535224562569574238230224*p^9

Code shor, with the best corrections for low noise, mix 1:1:10
10 positions, 9 independent checks, 1 stored qubit, distance 3

Errors by size
size  patterns  corrected  failed  fails at 1:1:10  fails at 1:1:100  fails at 1:1:1000
   0         1          1       0                0                 0                  0
   1        30         30       0                0                 0                  0
   2       405        288     117      5.05556e-01       5.88312e-01        5.98803e-01
   3      3240       1452    1788      4.80498e-01       4.54299e-01        4.50448e-01
   4     17010       5022   11988      5.76984e-01       5.94525e-01        5.99405e-01
   5     61236      14256   46980      5.53633e-01       5.05068e-01        5.00501e-01
   6    153090      34452  118638      4.85023e-01       4.06449e-01        4.00605e-01
   7    262440      64548  197892      5.44637e-01       5.40965e-01        5.48965e-01
   8    295245      79353  215892      5.23405e-01       4.12022e-01        4.01200e-01
   9    196830      51042  145788      7.76895e-01       9.51081e-01        9.94654e-01
  10     59049      11700   47349      9.75923e-01       9.99910e-01        1.00000e+00
 all   1048576     262144  786432                -                 -                  -

Chance of failure at noise rate p, mix 1:1:10
91/4*p^2 - 17905/144*p^3 + 51055/144*p^4 - 124921/192*p^5 + 5503241/6912*p^6 - 77903071/124416*p^7 + 71440387/248832*p^8 - 785947979/13436928*p^9

Chance of failure at noise rate p, mix 1:1:100
7651/289*p^2 - 13908595/88434*p^3 + 364202935/751689*p^4 - 8174446781/8519142*p^5 + 3302503193861/2606857452*p^6 - 428854112226421/398849190156*p^7 + 3609522343075927/6780436232652*p^8 - 364561757534665829/3112220230787268*p^9

Chance of failure at noise rate p, mix 1:1:1000
751501/27889*p^2 - 13540535995/83834334*p^3 + 3514020254485/7000166889*p^4 - 260558131572627/259783971214*p^5 + 3129824503120039061/2342731852407852*p^6 - 4028084140112924764921/3521125974169001556*p^7 + 336009352023343307959327/588028037686223259852*p^8 - 336345361375375335267258329/2651418421927180678672668*p^9

Comparison at noise rate 10/1000, mix 1:1:10
code     stores  fails        if tuned     unprotected  verdict
surface       1  1.47293e-03  1.47293e-03  1.00000e-02  helps
pair          2  1.95680e-03  1.95680e-03  1.99000e-02  helps
shor          1  2.15414e-03  2.15414e-03  1.00000e-02  helps
rep           1  8.44623e-02  8.44623e-02  1.00000e-02  hurts
ice           8  8.64828e-02  8.64828e-02  7.72553e-02  hurts

Comparison at noise rate 20/1000, mix 1:1:10
code     stores  fails        if tuned     unprotected  verdict
surface       1  5.69361e-03  5.69361e-03  2.00000e-02  helps
pair          2  7.64999e-03  7.64999e-03  3.96000e-02  helps
shor          1  8.15997e-03  8.15997e-03  2.00000e-02  helps
rep           1  1.55859e-01  1.55859e-01  2.00000e-02  hurts
ice           8  1.66252e-01  1.66252e-01  1.49237e-01  hurts

Comparison at noise rate 30/1000, mix 1:1:10
code     stores  fails        if tuned     unprotected  verdict
surface       1  1.23754e-02  1.23655e-02  3.00000e-02  helps
pair          2  1.68058e-02  1.68058e-02  5.91000e-02  helps
shor          1  1.73898e-02  1.73898e-02  3.00000e-02  helps
rep           1  2.16020e-01  2.16020e-01  3.00000e-02  hurts
ice           8  2.39769e-01  2.39769e-01  2.16257e-01  hurts

Comparison at noise rate 40/1000, mix 1:1:10
code     stores  fails        if tuned     unprotected  verdict
surface       1  2.12456e-02  2.12116e-02  4.00000e-02  helps
pair          2  2.91433e-02  2.91433e-02  7.84000e-02  helps
shor          1  2.92864e-02  2.92864e-02  4.00000e-02  helps
rep           1  2.66544e-01  2.66544e-01  4.00000e-02  hurts
ice           8  3.07466e-01  3.07466e-01  2.78610e-01  hurts

Comparison at noise rate 50/1000, mix 1:1:10
code     stores  fails        if tuned     unprotected  verdict
surface       1  3.20460e-02  3.19700e-02  5.00000e-02  helps
shor          1  4.33570e-02  4.33570e-02  5.00000e-02  helps
pair          2  4.43780e-02  4.43780e-02  9.75000e-02  helps
rep           1  3.08829e-01  3.08829e-01  5.00000e-02  hurts
ice           8  3.69751e-01  3.69751e-01  3.36580e-01  hurts

Comparison at noise rate 60/1000, mix 1:1:10
code     stores  fails        if tuned     unprotected  verdict
surface       1  4.45322e-02  4.43940e-02  6.00000e-02  helps
shor          1  5.91670e-02  5.91670e-02  6.00000e-02  helps
pair          2  6.22250e-02  6.22250e-02  1.16400e-01  helps
rep           1  3.44091e-01  3.44091e-01  6.00000e-02  hurts
ice           8  4.27005e-01  4.27005e-01  3.90431e-01  hurts

Comparison at noise rate 70/1000, mix 1:1:10
code     stores  fails        if tuned     unprotected  verdict
surface       1  5.84741e-02  5.82516e-02  7.00000e-02  helps
shor          1  7.63342e-02  7.63342e-02  7.00000e-02  hurts
pair          2  8.24023e-02  8.24023e-02  1.35100e-01  helps
rep           1  3.73388e-01  3.73388e-01  7.00000e-02  hurts
ice           8  4.79589e-01  4.79589e-01  4.40418e-01  hurts

Comparison at noise rate 80/1000, mix 1:1:10
code     stores  fails        if tuned     unprotected  verdict
surface       1  7.36554e-02  7.33258e-02  8.00000e-02  helps
shor          1  9.45242e-02  9.45242e-02  8.00000e-02  hurts
pair          2  1.04633e-01  1.04633e-01  1.53600e-01  helps
rep           1  3.97634e-01  3.97634e-01  8.00000e-02  hurts
ice           8  5.27839e-01  5.27839e-01  4.86781e-01  hurts

Comparison at noise rate 90/1000, mix 1:1:10
code     stores  fails        if tuned     unprotected  verdict
surface       1  8.98738e-02  8.94142e-02  9.00000e-02  helps
shor          1  1.13445e-01  1.13445e-01  9.00000e-02  hurts
pair          2  1.28646e-01  1.28646e-01  1.71900e-01  helps
rep           1  4.17618e-01  4.17618e-01  9.00000e-02  hurts
ice           8  5.72070e-01  5.72070e-01  5.29747e-01  hurts

Comparison at noise rate 100/1000, mix 1:1:10
code     stores  fails        if tuned     unprotected  verdict
surface       1  1.06940e-01  1.06324e-01  1.00000e-01  hurts
shor          1  1.32845e-01  1.32845e-01  1.00000e-01  hurts
pair          2  1.54182e-01  1.54182e-01  1.90000e-01  helps
rep           1  4.34019e-01  4.34019e-01  1.00000e-01  hurts
ice           8  6.12580e-01  6.12580e-01  5.69533e-01  hurts

Comparison at noise rate 10/1000, mix 1:1:100
code     stores  fails        if tuned     unprotected  verdict
surface       1  1.69506e-03  1.69489e-03  1.00000e-02  helps
pair          2  1.95896e-03  1.95896e-03  1.99000e-02  helps
shor          1  2.49488e-03  2.49488e-03  1.00000e-02  helps
ice           8  8.64828e-02  8.64828e-02  7.72553e-02  hurts
rep           1  9.06455e-02  9.06455e-02  1.00000e-02  hurts

Comparison at noise rate 20/1000, mix 1:1:100
code     stores  fails        if tuned     unprotected  verdict
surface       1  6.52167e-03  6.52004e-03  2.00000e-02  helps
pair          2  7.66704e-03  4.05981e-03  3.96000e-02  helps
shor          1  9.40594e-03  9.40594e-03  2.00000e-02  helps
rep           1  1.66223e-01  1.66223e-01  2.00000e-02  hurts
ice           8  1.66252e-01  1.66252e-01  1.49237e-01  hurts

Comparison at noise rate 30/1000, mix 1:1:100
code     stores  fails        if tuned     unprotected  verdict
surface       1  1.41086e-02  1.41031e-02  3.00000e-02  helps
pair          2  1.68624e-02  6.34953e-03  5.91000e-02  helps
shor          1  1.99502e-02  1.99502e-02  3.00000e-02  helps
rep           1  2.29002e-01  2.29002e-01  3.00000e-02  hurts
ice           8  2.39769e-01  2.39769e-01  2.16257e-01  hurts

Comparison at noise rate 40/1000, mix 1:1:100
code     stores  fails        if tuned     unprotected  verdict
surface       1  2.41068e-02  2.40940e-02  4.00000e-02  helps
pair          2  2.92751e-02  8.94185e-03  7.84000e-02  helps
shor          1  3.34399e-02  3.34399e-02  4.00000e-02  helps
rep           1  2.80947e-01  2.80947e-01  4.00000e-02  hurts
ice           8  3.07466e-01  3.07466e-01  2.78610e-01  hurts

Comparison at noise rate 50/1000, mix 1:1:100
code     stores  fails        if tuned     unprotected  verdict
surface       1  3.61889e-02  3.61647e-02  5.00000e-02  helps
pair          2  4.46304e-02  1.19250e-02  9.75000e-02  helps
shor          1  4.92729e-02  4.92729e-02  5.00000e-02  helps
rep           1  3.23752e-01  3.23752e-01  5.00000e-02  hurts
ice           8  3.69751e-01  3.69751e-01  3.36580e-01  hurts

Comparison at noise rate 60/1000, mix 1:1:100
code     stores  fails        if tuned     unprotected  verdict
surface       1  5.00491e-02  5.00088e-02  6.00000e-02  helps
pair          2  6.26520e-02  1.53804e-02  1.16400e-01  helps
shor          1  6.69242e-02  6.69242e-02  6.00000e-02  hurts
rep           1  3.58877e-01  3.58877e-01  6.00000e-02  hurts
ice           8  4.27005e-01  4.27005e-01  3.90431e-01  hurts

Comparison at noise rate 70/1000, mix 1:1:100
code     stores  fails        if tuned     unprotected  verdict
surface       1  6.54025e-02  6.53412e-02  7.00000e-02  helps
pair          2  8.30650e-02  1.93822e-02  1.35100e-01  helps
shor          1  8.59379e-02  8.59379e-02  7.00000e-02  hurts
rep           1  3.87571e-01  3.87571e-01  7.00000e-02  hurts
ice           8  4.79589e-01  4.79589e-01  4.40418e-01  hurts

Comparison at noise rate 80/1000, mix 1:1:100
code     stores  fails        if tuned     unprotected  verdict
surface       1  8.19848e-02  8.18971e-02  8.00000e-02  hurts
pair          2  1.05598e-01  2.39978e-02  1.53600e-01  helps
shor          1  1.05920e-01  1.05920e-01  8.00000e-02  hurts
rep           1  4.10903e-01  4.10903e-01  8.00000e-02  hurts
ice           8  5.27839e-01  5.27839e-01  4.86781e-01  hurts

Comparison at noise rate 90/1000, mix 1:1:100
code     stores  fails        if tuned     unprotected  verdict
surface       1  9.95515e-02  9.94322e-02  9.00000e-02  hurts
shor          1  1.26532e-01  1.26532e-01  9.00000e-02  hurts
pair          2  1.29986e-01  2.92876e-02  1.71900e-01  helps
rep           1  4.29783e-01  4.29783e-01  9.00000e-02  hurts
ice           8  5.72070e-01  5.72070e-01  5.29747e-01  hurts

Comparison at noise rate 100/1000, mix 1:1:100
code     stores  fails        if tuned     unprotected  verdict
surface       1  1.17877e-01  1.17721e-01  1.00000e-01  hurts
shor          1  1.47484e-01  1.47484e-01  1.00000e-01  hurts
pair          2  1.55970e-01  3.53048e-02  1.90000e-01  helps
rep           1  4.44982e-01  4.44982e-01  1.00000e-01  hurts
ice           8  6.12580e-01  6.12580e-01  5.69533e-01  hurts

Comparison at noise rate 10/1000, mix 1:1:1000
code     stores  fails        if tuned     unprotected  verdict
surface       1  1.72726e-03  1.72724e-03  1.00000e-02  helps
pair          2  1.95930e-03  2.19162e-04  1.99000e-02  helps
shor          1  2.53802e-03  2.53802e-03  1.00000e-02  helps
ice           8  8.64828e-02  8.64828e-02  7.72553e-02  hurts
rep           1  9.13804e-02  9.13804e-02  1.00000e-02  hurts

Comparison at noise rate 20/1000, mix 1:1:1000
code     stores  fails        if tuned     unprotected  verdict
surface       1  6.64190e-03  6.64170e-03  2.00000e-02  helps
pair          2  7.66970e-03  5.53392e-04  3.96000e-02  helps
shor          1  9.56353e-03  9.56353e-03  2.00000e-02  helps
ice           8  1.66252e-01  1.66252e-01  1.49237e-01  hurts
rep           1  1.67445e-01  1.67445e-01  2.00000e-02  hurts

Comparison at noise rate 30/1000, mix 1:1:1000
code     stores  fails        if tuned     unprotected  verdict
surface       1  1.43608e-02  1.43601e-02  3.00000e-02  helps
pair          2  1.68713e-02  1.11129e-03  5.91000e-02  helps
shor          1  2.02738e-02  2.02738e-02  3.00000e-02  helps
rep           1  2.30521e-01  2.30521e-01  3.00000e-02  hurts
ice           8  2.39769e-01  2.39769e-01  2.16257e-01  hurts

Comparison at noise rate 40/1000, mix 1:1:1000
code     stores  fails        if tuned     unprotected  verdict
surface       1  2.45239e-02  2.45224e-02  4.00000e-02  helps
pair          2  2.92958e-02  1.99443e-03  7.84000e-02  helps
shor          1  3.39645e-02  3.39645e-02  4.00000e-02  helps
rep           1  2.82617e-01  2.82617e-01  4.00000e-02  hurts
ice           8  3.07466e-01  3.07466e-01  2.78610e-01  hurts

Comparison at noise rate 50/1000, mix 1:1:1000
code     stores  fails        if tuned     unprotected  verdict
surface       1  3.67943e-02  3.67916e-02  5.00000e-02  helps
pair          2  4.46700e-02  3.29731e-03  9.75000e-02  helps
shor          1  5.00199e-02  5.00199e-02  5.00000e-02  hurts
rep           1  3.25467e-01  3.25467e-01  5.00000e-02  hurts
ice           8  3.69751e-01  3.69751e-01  3.36580e-01  hurts

Comparison at noise rate 60/1000, mix 1:1:1000
code     stores  fails        if tuned     unprotected  verdict
surface       1  5.08576e-02  5.08531e-02  6.00000e-02  helps
pair          2  6.27190e-02  5.10743e-03  1.16400e-01  helps
shor          1  6.79039e-02  6.79039e-02  6.00000e-02  hurts
rep           1  3.60560e-01  3.60560e-01  6.00000e-02  hurts
ice           8  4.27005e-01  4.27005e-01  3.90431e-01  hurts

Comparison at noise rate 70/1000, mix 1:1:1000
code     stores  fails        if tuned     unprotected  verdict
surface       1  6.64210e-02  6.64143e-02  7.00000e-02  helps
pair          2  8.31690e-02  7.50516e-03  1.35100e-01  helps
shor          1  8.71515e-02  8.71515e-02  7.00000e-02  hurts
rep           1  3.89169e-01  3.89169e-01  7.00000e-02  hurts
ice           8  4.79589e-01  4.79589e-01  4.40418e-01  hurts

Comparison at noise rate 80/1000, mix 1:1:1000
code     stores  fails        if tuned     unprotected  verdict
surface       1  8.32137e-02  8.32041e-02  8.00000e-02  hurts
pair          2  1.05750e-01  1.05638e-02  1.53600e-01  helps
shor          1  1.07362e-01  1.07362e-01  8.00000e-02  hurts
rep           1  4.12383e-01  4.12383e-01  8.00000e-02  hurts
ice           8  5.27839e-01  5.27839e-01  4.86781e-01  hurts

Comparison at noise rate 90/1000, mix 1:1:1000
code     stores  fails        if tuned     unprotected  verdict
surface       1  1.00985e-01  1.00972e-01  9.00000e-02  hurts
shor          1  1.28190e-01  1.28190e-01  9.00000e-02  hurts
pair          2  1.30196e-01  1.43492e-02  1.71900e-01  helps
rep           1  4.31125e-01  4.31125e-01  9.00000e-02  hurts
ice           8  5.72070e-01  5.72070e-01  5.29747e-01  hurts

Comparison at noise rate 100/1000, mix 1:1:1000
code     stores  fails        if tuned     unprotected  verdict
surface       1  1.19506e-01  1.19489e-01  1.00000e-01  hurts
shor          1  1.49342e-01  1.49342e-01  1.00000e-01  hurts
pair          2  1.56251e-01  1.89204e-02  1.90000e-01  helps
rep           1  4.46179e-01  4.46179e-01  1.00000e-01  hurts
ice           8  6.12580e-01  6.12580e-01  5.69533e-01  hurts
