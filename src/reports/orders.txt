Collapse begins at 1.739x normal traffic: api can't keep up.
Recovery begins at the same level, so there's no gap.

At 1x the system is SAFE: it's healthy, and recovers after a spike.

Healthy state at 1x
  pool  workers   load  mean wait
  api         8  57.5%    37.1 ms
  mail        6  37.6%    2.46 ms

  job      attempts/s  time out  given up
  order          4.18        0%       12%
  receipt       7.524        0%     1.56%

States by traffic
  traffic  state    busiest pool    load  mean wait  overloaded
     0.2x  healthy  api            11.5%      <1 ms
     0.4x  healthy  api            23.0%      <1 ms
     0.6x  healthy  api            34.5%    1.69 ms
     0.8x  healthy  api            46.0%    9.85 ms
       1x  healthy  api            57.5%    37.1 ms
     1.2x  healthy  api            69.0%     113 ms
     1.4x  healthy  api            80.5%     329 ms
     1.6x  healthy  api            92.0%     1.29 s
     1.8x  swamped  api           103.5%  unbounded  api
