Collapse begins at 2.325x normal traffic: web can't keep up.
Recovery begins at the same level, so there's no gap.

At 1x the system is SAFE: it's healthy, and recovers after a spike.

Healthy state at 1x
  pool  workers   load  mean wait
  web        10  43.0%    2.48 ms

  job     attempts/s  time out  given up
  render         4.3    0.249%    0.249%

States by traffic
  traffic  state    busiest pool    load  mean wait  overloaded
     0.5x  healthy  web            21.5%      <1 ms
       1x  healthy  web            43.0%    2.48 ms
     1.5x  healthy  web            64.5%    41.6 ms
       2x  healthy  web            86.0%     397 ms
     2.5x  swamped  web           107.5%  unbounded  web
