Collapse begins at 2.068x normal traffic: mail can't keep up.
Recovery begins at the same level, so there's no gap.

At 1x the system is SAFE: it's healthy, and recovers after a spike.

Healthy state at 1x
  pool  workers   load  mean wait
  mail        6  48.3%      28 ms

  job      attempts/s  time out  given up
  receipt         2.2        0%        1%
  digest          0.7        0%        2%

States by traffic
  traffic  state    busiest pool    load  mean wait  overloaded
     0.5x  healthy  mail           24.2%      <1 ms
       1x  healthy  mail           48.3%      28 ms
     1.5x  healthy  mail           72.5%     229 ms
       2x  healthy  mail           96.7%     4.55 s
     2.5x  swamped  mail          120.8%  unbounded  mail
