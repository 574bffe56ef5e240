                           Today    Planned
Healthy build fails     17.9838%    4.3849%
Healthy build passes    82.0162%   95.6151%
Expected machine time  673.780 s  706.377 s

Unknown: 1 test with no history, counted above as passing first time.

Step  Add a retry to      Retries  Build fails       Time
   1  browser / search          1     11.4225%  682.996 s
   2  browser / checkout        1      6.9937%  703.636 s
   3  browser / login           2      5.1740%  704.608 s
   4  browser / search          2      4.6121%  705.345 s
   5  browser / checkout        2      4.3849%  706.377 s

Stage and test  Flake rate  Retries            Misses bug  Stopped by
unit                              0                        max retries
  cart                  0%        0              10.0000%  never fails
  clock            4.0000%        0              10.0000%  budget
  coupons          unknown        0              10.0000%  no history
browser                           0                        miss limit
  login           15.0000%   1 -> 2  19.0000% -> 27.1000%  miss limit
  search           8.0000%   0 -> 2  10.0000% -> 27.1000%  miss limit
  checkout         5.0000%   0 -> 2  10.0000% -> 27.1000%  miss limit
