Collapse begins at 2.242x normal traffic: web can't keep up.
Recovery begins below 0.6172x. Until then, web can't keep up.

At 1x the system is AT RISK: it's healthy, but may not recover after a spike.
2% of email jobs are given up, over the limit of 1%.

Retry limits that close the gap
  setting        now  suggested
  order retries    3          0
  Then collapse and recovery both begin at 2.38x.
  At 1x, 2% of email jobs would be given up.

No change was found that makes 1x safe and keeps every job within its limit.

Retry limits that make 1x safe, apart from jobs given up
  setting        now  suggested
  order retries    3          1
  Then collapse begins at 2.243x, and recovery below 1.219x.
  At 1x, 2% of email jobs would be given up.

Worker counts that make 1x safe, apart from jobs given up
  None were found within your bounds.

Retry budget that makes 1x safe, apart from jobs given up
  setting              now  suggested
  order retry budget  none       100%
  Then collapse begins at 2.242x, and recovery below 1.211x.
  At 1x, 2% of email jobs would be given up.

Healthy state at 1x
  pool  workers   load  mean wait
  web        10  42.0%    2.01 ms

  job    attempts/s  time out  given up
  order           4    <0.01%    <0.01%
  email           2        0%        2%

Swamped state at 1x: web can't keep up
  pool  workers    load  mean wait
  web        10  162.0%  unbounded

  job    attempts/s  time out  given up
  order          16      100%      100%
  email           2        0%        2%

States by traffic
  traffic  state    busiest pool    load  mean wait  overloaded
     0.5x  healthy  web            21.0%      <1 ms
       1x  healthy  web            42.0%    2.01 ms
       1x  swamped  web           162.0%  unbounded  web
     1.5x  healthy  web            63.0%    33.9 ms
     1.5x  swamped  web           243.0%  unbounded  web
       2x  healthy  web            84.0%     302 ms
       2x  swamped  web           324.0%  unbounded  web
     2.5x  swamped  web           405.0%  unbounded  web
