Collapse begins at 1.303x normal traffic: web (throttled) can't keep up.
Recovery begins at the same level, so there's no gap.

At 1.35x the system is FAILING: no healthy state was found.

Retry limits that make 1.35x safe
  None were found within your bounds.

Worker counts that make 1.35x safe
  setting      now  suggested
  web workers   10         11
  Then collapse and recovery both begin at 1.445x.
  At 1.35x, 4.29% of charge jobs would be given up.

Retry budget that makes 1.35x safe
  None was found.

Swamped state at 1.35x: web (throttled) can't keep up
  pool  workers   load  mean wait
  web        10  94.7%      1.4 s

  job     attempts/s  time out  given up
  charge       10.53     5.07%     8.91%

States by traffic
  traffic  state    busiest pool   load  mean wait  overloaded
     0.2x  healthy  web           14.0%      <1 ms
     0.4x  healthy  web           28.1%      <1 ms
     0.6x  healthy  web           42.1%    1.92 ms
     0.8x  healthy  web           56.1%    14.5 ms
       1x  healthy  web           70.2%    67.7 ms
     1.2x  healthy  web           84.2%     290 ms
     1.4x  swamped  web           98.2%      4.8 s  web (throttled)
