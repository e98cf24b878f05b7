Collapse begins at 2.692x normal traffic: batch can't keep up.
Recovery begins at the same level, so there's no gap.

At 0.5x the system is LOSSY: it recovers after a spike, but gives up too many jobs.
>99.9% of export jobs are given up, over the limit of 99.9%.

Healthy state at 0.5x
  pool   workers   load  mean wait
  batch        7  18.6%     146 ms

  job     attempts/s  time out  given up
  export     0.00065    >99.9%    >99.9%

States by traffic
  traffic  state    busiest pool    load  mean wait  overloaded
     0.5x  healthy  batch          18.6%     146 ms
       1x  healthy  batch          37.1%     8.55 s
     1.5x  healthy  batch          55.7%     78.4 s
       2x  healthy  batch          74.3%      416 s
     2.5x  healthy  batch          92.9%     3182 s
       3x  swamped  batch         111.4%  unbounded  batch
