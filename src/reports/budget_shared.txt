Collapse begins at 1.349x normal traffic: main can't keep up.
Recovery begins below 0.3742x. Until then, main can't keep up.

At 1x the system is AT RISK: it's healthy, but may not recover after a spike.

Retry limits that close the gap
  None were found within your bounds.

Retry limits that make 1x safe
  None were found within your bounds.

Worker counts that make 1x safe
  None were found within your bounds.

Retry limits and worker counts that make 1x safe together
  None were found within your bounds.

Retry budget that makes 1x safe
  setting             now  suggested
  sync retry budget  none        59%
  Then collapse begins at 1.349x, and recovery below 1.002x.

Healthy state at 1x
  pool  workers   load  mean wait
  main       12  68.3%    46.3 ms

  job     attempts/s  time out  given up
  sync         5.571   0.0734%    <0.01%
  index        2.102   0.0879%    <0.01%
  backup         0.3        0%        0%

Swamped state at 1x: main can't keep up
  pool  workers    load  mean wait
  main       12  267.2%  unbounded

  job     attempts/s  time out  given up
  sync            27      100%      100%
  index         2.52      100%      100%
  backup         0.3        0%        0%

States by traffic
  traffic  state    busiest pool    load  mean wait  overloaded
     0.2x  healthy  main           13.7%      <1 ms
     0.4x  healthy  main           27.3%      <1 ms
     0.4x  swamped  main          106.9%  unbounded  main
     0.6x  healthy  main           41.0%      <1 ms
     0.6x  swamped  main          160.3%  unbounded  main
     0.8x  healthy  main           54.7%    8.28 ms
     0.8x  swamped  main          213.8%  unbounded  main
       1x  healthy  main           68.3%    46.3 ms
       1x  swamped  main          267.2%  unbounded  main
     1.2x  healthy  main           82.0%     211 ms
     1.2x  swamped  main          320.6%  unbounded  main
     1.4x  swamped  main          374.1%  unbounded  main
