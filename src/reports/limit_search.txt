Collapse begins at 1.333x normal traffic: web can't keep up.
Recovery begins at the same level, so there's no gap.

At 1x the system is LOSSY: it recovers after a spike, but gives up too many jobs.
67.6% of search jobs are given up, over the limit of 5%.

Healthy state at 1x
  pool  workers   load  mean wait
  web         4  66.2%     275 ms

  job     attempts/s  time out  given up
  search       2.647     87.7%     67.6%

States by traffic
  traffic  state    busiest pool    load  mean wait  overloaded
     0.2x  healthy  web            12.4%      <1 ms
     0.4x  healthy  web            25.0%    6.77 ms
     0.6x  healthy  web            37.8%    30.6 ms
     0.8x  healthy  web            51.3%    95.7 ms
       1x  healthy  web            66.2%     275 ms
     1.2x  healthy  web            84.1%     1.06 s
     1.4x  swamped  web           105.0%  unbounded  web
