Collapse begins at 1.289x normal traffic: web can't keep up.
Recovery begins below 0.8196x. Until then, web can't keep up.

At 1x the system is AT RISK: it's healthy, but may not recover after a spike.
0.276% of charge jobs are given up, over the limit of 0.1%.

Retry limits that close the gap
  None were found within your bounds.

Retry limits that make 1x safe
  None were found within your bounds.

Worker counts that make 1x safe
  None were found within your bounds.

Retry limits and worker counts that make 1x safe together
  None were found within your bounds.

Healthy state at 1x
  pool  workers   load  mean wait
  web        10  64.2%    40.3 ms

  job     attempts/s  time out  given up
  charge       6.421     5.26%    0.276%

Swamped state at 1x: web can't keep up
  pool  workers    load  mean wait
  web        10  122.0%  unbounded

  job     attempts/s  time out  given up
  charge        12.2      100%      100%

States by traffic
  traffic  state    busiest pool    load  mean wait  overloaded
     0.2x  healthy  web            12.8%      <1 ms
     0.4x  healthy  web            25.6%      <1 ms
     0.6x  healthy  web            38.4%    1.09 ms
     0.8x  healthy  web            51.3%    8.58 ms
       1x  healthy  web            64.2%    40.3 ms
       1x  swamped  web           122.0%  unbounded  web
     1.2x  healthy  web            77.9%     165 ms
     1.2x  swamped  web           146.4%  unbounded  web
     1.4x  swamped  web           170.8%  unbounded  web
