Collapse begins at 1.242x normal traffic: web can't keep up.
Recovery begins below 0.3593x. Until then, web can't keep up.

At 2x the system is FAILING: no healthy state was found.

Retry limits that close the gap
  setting         now  suggested
  charge retries    3          0
  Then collapse and recovery both begin at 1.437x.
  There would be no healthy state at 2x.

Retry limits that make 2x safe
  None were found within your bounds.

Worker counts that make 2x safe
  None were found within your bounds.

Retry limits and worker counts that make 2x safe together
  None were found within your bounds.

Retry budget that makes 2x safe
  None was found.

Swamped state at 2x: web can't keep up
  pool  workers    load  mean wait
  web        10  556.6%  unbounded

  job     attempts/s  time out  given up
  charge       61.84      100%      100%

States by traffic
  traffic  state    busiest pool    load  mean wait  overloaded
     0.2x  healthy  web            14.7%      <1 ms
     0.4x  healthy  web            29.3%      <1 ms
     0.4x  swamped  web           111.3%  unbounded  web
     0.6x  healthy  web            44.0%    2.63 ms
     0.6x  swamped  web           167.0%  unbounded  web
     0.8x  healthy  web            58.7%    19.5 ms
     0.8x  swamped  web           222.6%  unbounded  web
       1x  healthy  web            73.3%    93.3 ms
       1x  swamped  web           278.3%  unbounded  web
     1.2x  healthy  web            88.3%     474 ms
     1.2x  swamped  web           333.9%  unbounded  web
     1.4x  swamped  web           389.6%  unbounded  web
