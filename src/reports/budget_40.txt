Collapse begins at 1.242x normal traffic: web can't keep up.
Recovery begins below 1.002x. Until then, web (throttled) can't keep up.

At 1x the system is SAFE: it's healthy, and recovers after a spike.

Retry limits that close the gap
  setting         now  suggested
  charge retries    3          0
  Then collapse and recovery both begin at 1.437x.
  At 1x, 5.13% of charge jobs would be given up.

Healthy state at 1x
  pool  workers   load  mean wait
  web        10  73.3%    93.3 ms

  job     attempts/s  time out  given up
  charge       8.149    0.148%    <0.01%

States by traffic
  traffic  state    busiest pool    load  mean wait  overloaded
     0.2x  healthy  web            14.7%      <1 ms
     0.4x  healthy  web            29.3%      <1 ms
     0.6x  healthy  web            44.0%    2.63 ms
     0.8x  healthy  web            58.7%    19.5 ms
       1x  healthy  web            73.3%    93.3 ms
     1.2x  healthy  web            88.3%     474 ms
     1.2x  swamped  web           116.9%  unbounded  web
     1.4x  swamped  web           136.4%  unbounded  web
