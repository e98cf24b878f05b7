Collapse begins at 1.725x normal traffic: web can't keep up.
Recovery begins below 0.1851x. Until then, web can't keep up.

At 1x the system is AT RISK: it's healthy, but may not recover after a spike.

Retry limits that close the gap
  None were found within your bounds.

Retry limits that make 1x safe
  None were found within your bounds.

Worker counts that make 1x safe
  None were found within your bounds.

Retry limits and worker counts that make 1x safe together
  setting        now  suggested
  order retries    9          3
  web workers      4          9
  Then collapse begins at 4.019x, and recovery below 1.041x.

Healthy state at 1x
  pool  workers   load  mean wait
  web         4  54.0%     117 ms

  job    attempts/s  time out  given up
  order        2.16    <0.01%    <0.01%

Swamped state at 1x: web can't keep up
  pool  workers    load  mean wait
  web         4  540.0%  unbounded

  job    attempts/s  time out  given up
  order        21.6      100%      100%

States by traffic
  traffic  state    busiest pool    load  mean wait  overloaded
     0.2x  healthy  web            10.8%      <1 ms
     0.2x  swamped  web           108.0%  unbounded  web
     0.4x  healthy  web            21.6%    3.98 ms
     0.4x  swamped  web           216.0%  unbounded  web
     0.6x  healthy  web            32.4%    17.5 ms
     0.6x  swamped  web           324.0%  unbounded  web
     0.8x  healthy  web            43.2%    50.2 ms
     0.8x  swamped  web           432.0%  unbounded  web
       1x  healthy  web            54.0%     117 ms
       1x  swamped  web           540.0%  unbounded  web
     1.2x  healthy  web            64.8%     250 ms
     1.2x  swamped  web           648.0%  unbounded  web
     1.4x  healthy  web            75.6%     532 ms
     1.4x  swamped  web           756.0%  unbounded  web
     1.6x  healthy  web            86.4%     1.32 s
     1.6x  swamped  web           864.0%  unbounded  web
     1.8x  swamped  web           972.0%  unbounded  web
