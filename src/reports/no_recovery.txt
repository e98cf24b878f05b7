Collapse begins at 0.6995x normal traffic: web can't keep up.
No recovery was found: even at 0.000001x, web can't keep up.

At 0.5x the system is AT RISK: it's healthy, but may not recover after a spike.

Retry limits that close the gap
  setting           now  suggested
  sync retries  1000000          0
  Then collapse and recovery both begin at 0.7352x.

Retry limits that make 0.5x safe
  setting           now  suggested
  sync retries  1000000          0
  Then collapse and recovery both begin at 0.7352x.

Worker counts that make 0.5x safe
  None were found within your bounds.

Healthy state at 0.5x
  pool  workers   load  mean wait
  web         4  68.0%     311 ms

  job   attempts/s  time out  given up
  sync        2.72    <0.01%    <0.01%

Swamped state at 0.5x: web can't keep up
  pool  workers         load  mean wait
  web         4  68000068.0%  unbounded

  job   attempts/s  time out  given up
  sync     2720003      100%      100%

States by traffic
  traffic  state    busiest pool          load  mean wait  overloaded
     0.1x  healthy  web                  13.6%      <1 ms
     0.1x  swamped  web            13600013.6%  unbounded  web
     0.2x  healthy  web                  27.2%    9.26 ms
     0.2x  swamped  web            27200027.2%  unbounded  web
     0.3x  healthy  web                  40.8%    40.6 ms
     0.3x  swamped  web            40800040.8%  unbounded  web
     0.4x  healthy  web                  54.4%     121 ms
     0.4x  swamped  web            54400054.4%  unbounded  web
     0.5x  healthy  web                  68.0%     311 ms
     0.5x  swamped  web            68000068.0%  unbounded  web
     0.6x  healthy  web                  81.6%     850 ms
     0.6x  swamped  web            81600081.6%  unbounded  web
     0.7x  swamped  web            95200095.2%  unbounded  web
     0.8x  swamped  web           108800108.8%  unbounded  web
