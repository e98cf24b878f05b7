Collapse begins at 2.191x normal traffic: web can't keep up.
Recovery begins at the same level, so there's no gap.

At 1x the system is LOSSY: it recovers after a spike, but gives up too many jobs.
0.36% of order jobs are given up, over the limit of 0.25%.
12% of charge jobs are given up, over the limit of 10%.

Healthy state at 1x
  pool  workers   load  mean wait
  web         8  45.6%    6.57 ms

  job     attempts/s  time out  given up
  order         2.12        0%     0.36%
  email        1.993        0%        3%
  charge       2.192        0%       12%
  import           0        0%       50%

States by traffic
  traffic  state    busiest pool    load  mean wait  overloaded
     0.5x  healthy  web            22.8%      <1 ms
       1x  healthy  web            45.6%    6.57 ms
     1.5x  healthy  web            68.4%      75 ms
       2x  healthy  web            91.3%     809 ms
     2.5x  swamped  web           108.1%  unbounded  web
