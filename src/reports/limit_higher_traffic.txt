Collapse begins at 2.325x normal traffic: web can't keep up.
Recovery begins at the same level, so there's no gap.

At 2.2x the system is LOSSY: it recovers after a spike, but gives up too many jobs.
6.73% of render jobs are given up, over the limit of 1%.

Healthy state at 2.2x
  pool  workers   load  mean wait
  web        10  94.6%      1.5 s

  job     attempts/s  time out  given up
  render        9.46     6.73%     6.73%

States by traffic
  traffic  state    busiest pool    load  mean wait  overloaded
     0.5x  healthy  web            21.5%      <1 ms
       1x  healthy  web            43.0%    2.48 ms
     1.5x  healthy  web            64.5%    41.6 ms
       2x  healthy  web            86.0%     397 ms
     2.5x  swamped  web           107.5%  unbounded  web
