Collapse begins at 1.242x normal traffic: web can't keep up.
Recovery begins below 0.3593x. Until then, web can't keep up.

At 1x the system is AT RISK: it's healthy, but may not recover after a spike.

Retry limits that close the gap
  setting         now  suggested
  charge retries    3          0
  Then collapse and recovery both begin at 1.437x.
  At 1x, 5.13% of charge jobs would be given up.

Retry limits that make 1x safe
  setting         now  suggested
  charge retries    3          0
  Then collapse and recovery both begin at 1.437x.
  At 1x, 5.13% of charge jobs would be given up.

Worker counts that make 1x safe
  setting      now  suggested
  web workers   10         28
  Then collapse begins at 3.659x, and recovery below 1.006x.

Retry budget that makes 1x safe
  setting               now  suggested
  charge retry budget  none        40%
  Then collapse begins at 1.242x, and recovery below 1.002x.

Healthy state at 1x
  pool  workers   load  mean wait
  web        10  73.3%    93.3 ms

  job     attempts/s  time out  given up
  charge       8.149    0.148%    <0.01%

Swamped state at 1x: web can't keep up
  pool  workers    load  mean wait
  web        10  278.3%  unbounded

  job     attempts/s  time out  given up
  charge       30.92      100%      100%

States by traffic
  traffic  state    busiest pool    load  mean wait  overloaded
     0.2x  healthy  web            14.7%      <1 ms
     0.4x  healthy  web            29.3%      <1 ms
     0.4x  swamped  web           111.3%  unbounded  web
     0.6x  healthy  web            44.0%    2.63 ms
     0.6x  swamped  web           167.0%  unbounded  web
     0.8x  healthy  web            58.7%    19.5 ms
     0.8x  swamped  web           222.6%  unbounded  web
       1x  healthy  web            73.3%    93.3 ms
       1x  swamped  web           278.3%  unbounded  web
     1.2x  healthy  web            88.3%     474 ms
     1.2x  swamped  web           333.9%  unbounded  web
     1.4x  swamped  web           389.6%  unbounded  web
