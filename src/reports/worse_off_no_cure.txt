Collapse begins at 1.595x normal traffic: web can't keep up.
Recovery begins below 1x. Until then, web (throttled) can't keep up.

At 1x the system is AT RISK: it's healthy, but may not recover after a spike.
2% of email jobs are given up, over the limit of 1%.
After a spike, 0.408% of charge jobs may be given up.

Retry limits that close the gap
  setting         now  suggested
  charge retries    5          0
  Then collapse and recovery both begin at 1.652x.
  At 1x, 2% of email jobs would be given up.

Retry limits that make 1x safe
  None were found within your bounds.

Worker counts that make 1x safe
  None were found within your bounds.

Retry limits and worker counts that make 1x safe together
  None were found within your bounds.

Retry budget that makes 1x safe
  None was found.

Healthy state at 1x
  pool  workers   load  mean wait
  web        20  60.5%    3.28 ms
  mail        4  15.0%      <1 ms

  job     attempts/s  time out  given up
  charge          12    <0.01%    <0.01%
  search           1        0%        0%
  email            2        0%        2%

States by traffic
  traffic  state    busiest pool    load  mean wait  overloaded
     0.2x  healthy  web            12.1%      <1 ms
     0.4x  healthy  web            24.2%      <1 ms
     0.6x  healthy  web            36.3%      <1 ms
     0.8x  healthy  web            48.4%      <1 ms
       1x  healthy  web            60.5%    3.28 ms
     1.2x  healthy  web            72.6%    22.7 ms
     1.2x  swamped  web           119.4%  unbounded  web
     1.4x  healthy  web            84.7%     122 ms
     1.4x  swamped  web           139.3%  unbounded  web
     1.6x  swamped  web           159.2%  unbounded  web
