Healthy build fails     17.9838%
Healthy build passes    82.0162%
Expected machine time  673.780 s

Unknown: 1 test with no history, counted above as passing first time.

Stage and test  Flake rate  Retries  Misses bug
unit                              0
  cart                  0%        0    10.0000%
  clock            4.0000%        0    10.0000%
  coupons          unknown        0    10.0000%
browser                           0
  login           15.0000%        1    19.0000%
  search           8.0000%        0    10.0000%
  checkout         5.0000%        0    10.0000%
