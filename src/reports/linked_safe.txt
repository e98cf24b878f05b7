Collapse begins at 11.98x normal traffic: b1, b2, b3 can't keep up.
Recovery begins below 2.612x. Until then, a1, c1 can't keep up.
Not every backlog was tried, so recovery may begin lower.

At 0.5x the system is SAFE: it's healthy, and recovers after a spike.

Retry limits that close the gap
  setting          now  suggested
  first1 retries     3          1
  second1 retries    3          0
  third1 retries     3          1
  audit1 retries     3          2
  first2 retries     3          1
  second2 retries    3          0
  third2 retries     3          1
  audit2 retries     3          2
  first3 retries     3          1
  second3 retries    3          0
  third3 retries     3          1
  audit3 retries     3          2
  Then collapse and recovery both begin at 11.99x.

Healthy state at 0.5x
  pool  workers  load  mean wait
  a1         40  2.5%      <1 ms
  b1         12  4.2%      <1 ms
  c1         36  1.4%      <1 ms
  d1         50  2.0%      <1 ms
  a2         40  2.5%      <1 ms
  b2         12  4.2%      <1 ms
  c2         36  1.4%      <1 ms
  d2         50  2.0%      <1 ms
  a3         40  2.5%      <1 ms
  b3         12  4.2%      <1 ms
  c3         36  1.4%      <1 ms
  d3         50  2.0%      <1 ms

  job      attempts/s  time out  given up
  feed1           0.5        0%        0%
  first1          0.5    <0.01%    <0.01%
  second1         0.5    <0.01%    <0.01%
  third1          0.5    <0.01%    <0.01%
  log1            0.5        0%        0%
  audit1          0.5    <0.01%    <0.01%
  feed2           0.5        0%        0%
  first2          0.5    <0.01%    <0.01%
  second2         0.5    <0.01%    <0.01%
  third2          0.5    <0.01%    <0.01%
  log2         0.5005        0%        0%
  audit2          0.5    <0.01%    <0.01%
  feed3           0.5        0%        0%
  first3          0.5    <0.01%    <0.01%
  second3         0.5    <0.01%    <0.01%
  third3          0.5    <0.01%    <0.01%
  log3         0.5005        0%        0%
  audit3          0.5    <0.01%    <0.01%

States by traffic
  traffic  state    busiest pool     load  mean wait  overloaded
       2x  healthy  b1              16.7%      <1 ms
       2x  unsure
       4x  healthy  b1              33.3%      <1 ms
       4x  swamped  b1             410.3%  unbounded  a1, b1, c1
       4x  swamped  d1             296.0%  unbounded  a1, b1, c1, d1, a2, b2, c2, d2, a3, b3, c3, d3
       4x  swamped  b1             133.3%  unbounded  b1
       4x  swamped  b2             133.3%  unbounded  b2
       4x  swamped  b3             133.3%  unbounded  b3
       6x  healthy  b1              50.0%    3.75 ms
       6x  swamped  b1             533.3%  unbounded  a1, b1, c1
       6x  swamped  d1             300.0%  unbounded  a1, b1, c1, d1, a2, b2, c2, d2, a3, b3, c3, d3
       6x  swamped  b1             200.0%  unbounded  b1
       6x  swamped  b2             200.0%  unbounded  b2
       6x  swamped  b3             200.0%  unbounded  b3
       8x  healthy  b1              66.7%      35 ms
       8x  swamped  b1             627.5%  unbounded  a1, b1, c1
       8x  swamped  d1             304.0%  unbounded  a1, b1, c1, d1, a2, b2, c2, d2, a3, b3, c3, d3
       8x  swamped  b1             969.7%  unbounded  a1, b1
       8x  swamped  b1             266.7%  unbounded  b1
       8x  swamped  b2             969.5%  unbounded  a2, b2
       8x  swamped  b2             266.7%  unbounded  b2
       8x  swamped  b2             627.4%  unbounded  a2, b2, c2
       8x  swamped  b3             969.5%  unbounded  a3, b3
       8x  swamped  b3             266.7%  unbounded  b3
       8x  swamped  b3             627.4%  unbounded  a3, b3, c3
      10x  healthy  b1              83.3%     225 ms
      10x  swamped  b1             701.8%  unbounded  a1, b1, c1
      10x  swamped  b1             353.5%  unbounded  a1, b1, c1, d1, a2, b2, c2, d2, a3, b3, c3, d3
      10x  swamped  b1            1025.6%  unbounded  a1, b1
      10x  swamped  b1             333.3%  unbounded  b1
      10x  swamped  d1             100.0%  unbounded  d1
      10x  swamped  b2            1025.4%  unbounded  a2, b2
      10x  swamped  b2             333.3%  unbounded  b2
      10x  swamped  b2             701.7%  unbounded  a2, b2, c2
      10x  swamped  d2             100.0%  unbounded  d2
      10x  swamped  b3            1025.4%  unbounded  a3, b3
      10x  swamped  b3             333.3%  unbounded  b3
      10x  swamped  b3             701.7%  unbounded  a3, b3, c3
      10x  swamped  d3             100.0%  unbounded  d3
      12x  swamped  b1             400.0%  unbounded  b1, b2, b3
      12x  swamped  b1             761.9%  unbounded  a1, b1, c1, b2, b3
      12x  swamped  b1             399.2%  unbounded  a1, b1, c1, d1, a2, b2, c2, d2, a3, b3, c3, d3
      12x  swamped  b1            1066.7%  unbounded  a1, b1, b2, b3
      12x  swamped  b2             400.0%  unbounded  d1, b2, b3
      12x  swamped  b2            1066.5%  unbounded  b1, a2, b2, b3
      12x  swamped  b2             761.8%  unbounded  b1, a2, b2, c2, b3
      12x  swamped  b1             400.0%  unbounded  b1, d2, b3
      12x  swamped  b3            1066.5%  unbounded  b1, b2, a3, b3
      12x  swamped  b3             761.8%  unbounded  b1, b2, a3, b3, c3
      12x  swamped  b1             400.0%  unbounded  b1, b2, d3
      14x  swamped  b1             466.7%  unbounded  b1, b2, b3
      14x  swamped  b2             466.7%  unbounded  a1, b1, c1, d1, b2, b3
      14x  swamped  b1             439.8%  unbounded  a1, b1, c1, d1, a2, b2, c2, d2, a3, b3, c3, d3
      14x  swamped  b1            1098.0%  unbounded  a1, b1, b2, b3
      14x  swamped  b2             466.7%  unbounded  d1, b2, b3
      14x  swamped  b2            1097.8%  unbounded  b1, a2, b2, b3
      14x  swamped  b1             466.7%  unbounded  b1, a2, b2, c2, d2, b3
      14x  swamped  b1             466.7%  unbounded  b1, d2, b3
      14x  swamped  b3            1097.8%  unbounded  b1, b2, a3, b3
      14x  swamped  b1             466.7%  unbounded  b1, b2, a3, b3, c3, d3
      14x  swamped  b1             466.7%  unbounded  b1, b2, d3
