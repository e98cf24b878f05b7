Collapse begins at 11.98x normal traffic: b1, b2, b3 can't keep up.
Recovery begins below 2.612x. Until then, a1, c1 can't keep up.
Not every backlog was tried, so recovery may begin lower.

At 1.5x the system is UNSURE: it's healthy, but not every backlog was tried.

Retry limits that close the gap
  None were found within your bounds.

Retry limits that make 1.5x safe
  None were found within your bounds.

Worker counts that make 1.5x safe
  None were found within your bounds.

Retry limits and worker counts that make 1.5x safe together
  None were found within your bounds.

Healthy state at 1.5x
  pool  workers   load  mean wait
  a1         40   7.5%      <1 ms
  b1         12  12.5%      <1 ms
  c1         36   4.2%      <1 ms
  d1         50   6.0%      <1 ms
  a2         40   7.5%      <1 ms
  b2         12  12.5%      <1 ms
  c2         36   4.2%      <1 ms
  d2         50   6.0%      <1 ms
  a3         40   7.5%      <1 ms
  b3         12  12.5%      <1 ms
  c3         36   4.2%      <1 ms
  d3         50   6.0%      <1 ms

  job      attempts/s  time out  given up
  feed1           1.5        0%        0%
  first1          1.5    <0.01%    <0.01%
  second1         1.5    <0.01%    <0.01%
  third1          1.5    <0.01%    <0.01%
  log1            1.5        0%        0%
  audit1          1.5    <0.01%    <0.01%
  feed2           1.5        0%        0%
  first2          1.5    <0.01%    <0.01%
  second2         1.5    <0.01%    <0.01%
  third2          1.5    <0.01%    <0.01%
  log2          1.501        0%        0%
  audit2          1.5    <0.01%    <0.01%
  feed3           1.5        0%        0%
  first3          1.5    <0.01%    <0.01%
  second3         1.5    <0.01%    <0.01%
  third3          1.5    <0.01%    <0.01%
  log3          1.501        0%        0%
  audit3          1.5    <0.01%    <0.01%

States by traffic
  traffic  state    busiest pool     load  mean wait  overloaded
       2x  healthy  b1              16.7%      <1 ms
       2x  unsure
       4x  healthy  b1              33.3%      <1 ms
       4x  swamped  b1             410.3%  unbounded  a1, b1, c1
       4x  swamped  d1             296.0%  unbounded  a1, b1, c1, d1, a2, b2, c2, d2, a3, b3, c3, d3
       4x  swamped  b1             133.3%  unbounded  b1
       4x  swamped  b2             133.3%  unbounded  b2
       4x  swamped  b3             133.3%  unbounded  b3
       6x  healthy  b1              50.0%    3.75 ms
       6x  swamped  b1             533.3%  unbounded  a1, b1, c1
       6x  swamped  d1             300.0%  unbounded  a1, b1, c1, d1, a2, b2, c2, d2, a3, b3, c3, d3
       6x  swamped  b1             200.0%  unbounded  b1
       6x  swamped  b2             200.0%  unbounded  b2
       6x  swamped  b3             200.0%  unbounded  b3
       8x  healthy  b1              66.7%      35 ms
       8x  swamped  b1             627.5%  unbounded  a1, b1, c1
       8x  swamped  d1             304.0%  unbounded  a1, b1, c1, d1, a2, b2, c2, d2, a3, b3, c3, d3
       8x  swamped  b1             969.7%  unbounded  a1, b1
       8x  swamped  b1             266.7%  unbounded  b1
       8x  swamped  b2             969.5%  unbounded  a2, b2
       8x  swamped  b2             266.7%  unbounded  b2
       8x  swamped  b2             627.4%  unbounded  a2, b2, c2
       8x  swamped  b3             969.5%  unbounded  a3, b3
       8x  swamped  b3             266.7%  unbounded  b3
       8x  swamped  b3             627.4%  unbounded  a3, b3, c3
      10x  healthy  b1              83.3%     225 ms
      10x  swamped  b1             701.8%  unbounded  a1, b1, c1
      10x  swamped  b1             353.5%  unbounded  a1, b1, c1, d1, a2, b2, c2, d2, a3, b3, c3, d3
      10x  swamped  b1            1025.6%  unbounded  a1, b1
      10x  swamped  b1             333.3%  unbounded  b1
      10x  swamped  d1             100.0%  unbounded  d1
      10x  swamped  b2            1025.4%  unbounded  a2, b2
      10x  swamped  b2             333.3%  unbounded  b2
      10x  swamped  b2             701.7%  unbounded  a2, b2, c2
      10x  swamped  d2             100.0%  unbounded  d2
      10x  swamped  b3            1025.4%  unbounded  a3, b3
      10x  swamped  b3             333.3%  unbounded  b3
      10x  swamped  b3             701.7%  unbounded  a3, b3, c3
      10x  swamped  d3             100.0%  unbounded  d3
      12x  swamped  b1             400.0%  unbounded  b1, b2, b3
      12x  swamped  b1             761.9%  unbounded  a1, b1, c1, b2, b3
      12x  swamped  b1             399.2%  unbounded  a1, b1, c1, d1, a2, b2, c2, d2, a3, b3, c3, d3
      12x  swamped  b1            1066.7%  unbounded  a1, b1, b2, b3
      12x  swamped  b2             400.0%  unbounded  d1, b2, b3
      12x  swamped  b2            1066.5%  unbounded  b1, a2, b2, b3
      12x  swamped  b2             761.8%  unbounded  b1, a2, b2, c2, b3
      12x  swamped  b1             400.0%  unbounded  b1, d2, b3
      12x  swamped  b3            1066.5%  unbounded  b1, b2, a3, b3
      12x  swamped  b3             761.8%  unbounded  b1, b2, a3, b3, c3
      12x  swamped  b1             400.0%  unbounded  b1, b2, d3
      14x  swamped  b1             466.7%  unbounded  b1, b2, b3
      14x  swamped  b2             466.7%  unbounded  a1, b1, c1, d1, b2, b3
      14x  swamped  b1             439.8%  unbounded  a1, b1, c1, d1, a2, b2, c2, d2, a3, b3, c3, d3
      14x  swamped  b1            1098.0%  unbounded  a1, b1, b2, b3
      14x  swamped  b2             466.7%  unbounded  d1, b2, b3
      14x  swamped  b2            1097.8%  unbounded  b1, a2, b2, b3
      14x  swamped  b1             466.7%  unbounded  b1, a2, b2, c2, d2, b3
      14x  swamped  b1             466.7%  unbounded  b1, d2, b3
      14x  swamped  b3            1097.8%  unbounded  b1, b2, a3, b3
      14x  swamped  b1             466.7%  unbounded  b1, b2, a3, b3, c3, d3
      14x  swamped  b1             466.7%  unbounded  b1, b2, d3
