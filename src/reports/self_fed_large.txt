Collapse begins at 1.666x normal traffic: web can't keep up.
Recovery never begins: with no traffic, crawl can't keep up.

At 1x the system is AT RISK: it's healthy, but may not recover after a spike.

Retry limits that close the gap
  setting       now  suggested
  page retries    3          2
  Then collapse and recovery both begin at 1.666x.

Retry limits that make 1x safe
  setting       now  suggested
  page retries    3          2
  Then collapse and recovery both begin at 1.666x.

Worker counts that make 1x safe
  None were found within your bounds.

Healthy state at 1x
  pool   workers   load  mean wait
  crawl   700000   0.0%      <1 ms
  web         10  60.0%    25.3 ms

  job    attempts/s  time out  given up
  page     0.001333    <0.01%    <0.01%
  order           6        0%        0%

Swamped state at 1x: crawl can't keep up
  pool   workers    load  mean wait
  crawl   700000  100.0%  unbounded
  web         10   60.0%    25.3 ms

  job    attempts/s  time out  given up
  page     70000000      100%      100%
  order           6        0%        0%

States by traffic
  traffic  state    busiest pool    load  mean wait  overloaded
     0.2x  healthy  web            12.0%      <1 ms
     0.2x  swamped  crawl         100.0%  unbounded  crawl
     0.4x  healthy  web            24.0%      <1 ms
     0.4x  swamped  crawl         100.0%  unbounded  crawl
     0.6x  healthy  web            36.0%      <1 ms
     0.6x  swamped  crawl         100.0%  unbounded  crawl
     0.8x  healthy  web            48.0%    5.43 ms
     0.8x  swamped  crawl         100.0%  unbounded  crawl
       1x  healthy  web            60.0%    25.3 ms
       1x  swamped  crawl         100.0%  unbounded  crawl
     1.2x  healthy  web            72.0%    90.6 ms
     1.2x  swamped  crawl         100.0%  unbounded  crawl
     1.4x  healthy  web            84.0%     315 ms
     1.4x  swamped  crawl         100.0%  unbounded  crawl
     1.6x  healthy  web            96.0%     2.15 s
     1.6x  swamped  crawl         100.0%  unbounded  crawl
     1.8x  swamped  web           108.0%  unbounded  web
     1.8x  swamped  web           108.0%  unbounded  crawl, web
