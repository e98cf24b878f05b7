Collapse begins at 6.219x normal traffic: main can't keep up.
Recovery begins below 0.373x. Until then, sync, main can't keep up.

At 1x the system is AT RISK: it's healthy, but may not recover after a spike.
No storm was found at this level, but one lasts at lower traffic.

Retry limits that close the gap
  None were found within your bounds.

Retry limits that make 1x safe
  None were found within your bounds.

Worker counts that make 1x safe
  None were found within your bounds.

Retry limits and worker counts that make 1x safe together
  None were found within your bounds.

Healthy state at 1x
  pool  workers   load  mean wait
  sync       20   0.0%      <1 ms
  main       14  16.0%      <1 ms

  job     attempts/s  time out  given up
  export           1    <0.01%    <0.01%
  import        0.06        0%        0%
  update     0.01837    <0.01%    <0.01%
  resync   0.0001837    <0.01%    <0.01%
  push      0.007347        0%        0%

States by traffic
  traffic  state    busiest pool    load  mean wait  overloaded
       1x  healthy  main           16.0%      <1 ms
       2x  healthy  main           32.0%      <1 ms
       2x  swamped  main          175.0%  unbounded  main
       3x  healthy  main           48.0%    3.11 ms
       3x  swamped  main          262.4%  unbounded  main
       4x  healthy  main           64.0%    38.2 ms
       4x  swamped  main          349.8%  unbounded  main
       5x  healthy  main           80.0%     266 ms
       5x  swamped  main          437.3%  unbounded  main
       6x  healthy  main           96.1%     3.35 s
       6x  swamped  main          524.7%  unbounded  main
       7x  swamped  main          612.1%  unbounded  main
