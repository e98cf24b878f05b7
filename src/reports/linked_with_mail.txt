Collapse begins at 11.98x normal traffic: b1, b2, b3 can't keep up.
Recovery begins below 0.4999x. Until then, mail can't keep up.

At 0.8x the system is AT RISK: it's healthy, but may not recover after a spike.

Retry limits that close the gap
  None were found within your bounds.

Retry limits that make 0.8x safe
  setting       now  suggested
  send retries   25          0
  Then collapse begins at 11.98x, and recovery below 2.612x.
  Not every backlog was tried, so recovery may begin lower.

Worker counts that make 0.8x safe
  None were found within your bounds.

Healthy state at 0.8x
  pool  workers  load  mean wait
  a1         40  4.0%      <1 ms
  b1         12  6.7%      <1 ms
  c1         36  2.2%      <1 ms
  d1         50  3.2%      <1 ms
  a2         40  4.0%      <1 ms
  b2         12  6.7%      <1 ms
  c2         36  2.2%      <1 ms
  d2         50  3.2%      <1 ms
  a3         40  4.0%      <1 ms
  b3         12  6.7%      <1 ms
  c3         36  2.2%      <1 ms
  d3         50  3.2%      <1 ms
  mail       13  6.2%      <1 ms

  job      attempts/s  time out  given up
  feed1           0.8        0%        0%
  first1          0.8    <0.01%    <0.01%
  second1         0.8    <0.01%    <0.01%
  third1          0.8    <0.01%    <0.01%
  log1            0.8        0%        0%
  audit1          0.8    <0.01%    <0.01%
  feed2           0.8        0%        0%
  first2          0.8    <0.01%    <0.01%
  second2         0.8    <0.01%    <0.01%
  third2          0.8    <0.01%    <0.01%
  log2         0.8008        0%        0%
  audit2          0.8    <0.01%    <0.01%
  feed3           0.8        0%        0%
  first3          0.8    <0.01%    <0.01%
  second3         0.8    <0.01%    <0.01%
  third3          0.8    <0.01%    <0.01%
  log3         0.8008        0%        0%
  audit3          0.8    <0.01%    <0.01%
  send            0.8    <0.01%    <0.01%

Swamped state at 0.8x: mail can't keep up
  pool  workers    load  mean wait
  a1         40    4.0%      <1 ms
  b1         12    6.7%      <1 ms
  c1         36    2.2%      <1 ms
  d1         50    3.2%      <1 ms
  a2         40    4.0%      <1 ms
  b2         12    6.7%      <1 ms
  c2         36    2.2%      <1 ms
  d2         50    3.2%      <1 ms
  a3         40    4.0%      <1 ms
  b3         12    6.7%      <1 ms
  c3         36    2.2%      <1 ms
  d3         50    3.2%      <1 ms
  mail       13  160.0%  unbounded

  job      attempts/s  time out  given up
  feed1           0.8        0%        0%
  first1          0.8    <0.01%    <0.01%
  second1         0.8    <0.01%    <0.01%
  third1          0.8    <0.01%    <0.01%
  log1            0.8        0%        0%
  audit1          0.8    <0.01%    <0.01%
  feed2           0.8        0%        0%
  first2          0.8    <0.01%    <0.01%
  second2         0.8    <0.01%    <0.01%
  third2          0.8    <0.01%    <0.01%
  log2         0.8008        0%        0%
  audit2          0.8    <0.01%    <0.01%
  feed3           0.8        0%        0%
  first3          0.8    <0.01%    <0.01%
  second3         0.8    <0.01%    <0.01%
  third3          0.8    <0.01%    <0.01%
  log3         0.8008        0%        0%
  audit3          0.8    <0.01%    <0.01%
  send           20.8      100%      100%

States by traffic
  traffic  state    busiest pool     load  mean wait  overloaded
       2x  healthy  b1              16.7%      <1 ms
       2x  swamped  mail           400.0%  unbounded  mail
       4x  healthy  b1              33.3%      <1 ms
       4x  swamped  mail           800.0%  unbounded  mail
       4x  swamped  mail           800.0%  unbounded  a1, b1, c1, d1, a2, b2, c2, d2, a3, b3, c3, d3, mail
       4x  swamped  b1             133.3%  unbounded  b1
       4x  swamped  b2             133.3%  unbounded  b2
       4x  swamped  b3             133.3%  unbounded  b3
       6x  healthy  b1              50.0%    3.75 ms
       6x  swamped  mail          1200.0%  unbounded  mail
       6x  swamped  mail          1200.0%  unbounded  a1, b1, c1, d1, a2, b2, c2, d2, a3, b3, c3, d3, mail
       6x  swamped  b1             200.0%  unbounded  b1
       6x  swamped  b2             200.0%  unbounded  b2
       6x  swamped  b3             200.0%  unbounded  b3
       8x  healthy  b1              66.7%      35 ms
       8x  swamped  mail          1600.0%  unbounded  mail
       8x  swamped  mail          1600.0%  unbounded  a1, b1, c1, d1, a2, b2, c2, d2, a3, b3, c3, d3, mail
       8x  swamped  b1             969.7%  unbounded  a1, b1
       8x  swamped  b1             266.7%  unbounded  b1
       8x  swamped  b1             627.5%  unbounded  a1, b1, c1
       8x  swamped  b2             969.5%  unbounded  a2, b2
       8x  swamped  b2             266.7%  unbounded  b2
       8x  swamped  b2             627.4%  unbounded  a2, b2, c2
       8x  swamped  b3             969.5%  unbounded  a3, b3
       8x  swamped  b3             266.7%  unbounded  b3
       8x  swamped  b3             627.4%  unbounded  a3, b3, c3
      10x  healthy  b1              83.3%     225 ms
      10x  swamped  mail          2000.0%  unbounded  mail
      10x  swamped  mail          2000.0%  unbounded  a1, b1, c1, d1, a2, b2, c2, d2, a3, b3, c3, d3, mail
      10x  swamped  b1            1025.6%  unbounded  a1, b1
      10x  swamped  b1             333.3%  unbounded  b1
      10x  swamped  b1             701.8%  unbounded  a1, b1, c1
      10x  swamped  d1             100.0%  unbounded  d1
      10x  swamped  b2            1025.4%  unbounded  a2, b2
      10x  swamped  b2             333.3%  unbounded  b2
      10x  swamped  b2             701.7%  unbounded  a2, b2, c2
      10x  swamped  d2             100.0%  unbounded  d2
      10x  swamped  b3            1025.4%  unbounded  a3, b3
      10x  swamped  b3             333.3%  unbounded  b3
      10x  swamped  b3             701.7%  unbounded  a3, b3, c3
      10x  swamped  d3             100.0%  unbounded  d3
      12x  swamped  b1             400.0%  unbounded  b1, b2, b3
      12x  swamped  mail          2400.0%  unbounded  b1, b2, b3, mail
      12x  swamped  mail          2400.0%  unbounded  a1, b1, c1, d1, a2, b2, c2, d2, a3, b3, c3, d3, mail
      12x  swamped  b1            1066.7%  unbounded  a1, b1, b2, b3
      12x  swamped  b1             761.9%  unbounded  a1, b1, c1, b2, b3
      12x  swamped  b2             400.0%  unbounded  d1, b2, b3
      12x  swamped  b2            1066.5%  unbounded  b1, a2, b2, b3
      12x  swamped  b2             761.8%  unbounded  b1, a2, b2, c2, b3
      12x  swamped  b1             400.0%  unbounded  b1, d2, b3
      12x  swamped  b3            1066.5%  unbounded  b1, b2, a3, b3
      12x  swamped  b3             761.8%  unbounded  b1, b2, a3, b3, c3
      12x  swamped  b1             400.0%  unbounded  b1, b2, d3
      14x  swamped  mail          2800.0%  unbounded  b1, b2, b3, mail
      14x  swamped  mail          2800.0%  unbounded  a1, b1, c1, d1, a2, b2, c2, d2, a3, b3, c3, d3, mail
      14x  swamped  mail          2800.0%  unbounded  a1, b1, b2, b3, mail
      14x  swamped  mail          2800.0%  unbounded  a1, b1, c1, d1, b2, b3, mail
      14x  swamped  mail          2800.0%  unbounded  d1, b2, b3, mail
      14x  swamped  mail          2800.0%  unbounded  b1, a2, b2, b3, mail
      14x  swamped  mail          2800.0%  unbounded  b1, a2, b2, c2, d2, b3, mail
      14x  swamped  mail          2800.0%  unbounded  b1, d2, b3, mail
      14x  swamped  mail          2800.0%  unbounded  b1, b2, a3, b3, mail
      14x  swamped  mail          2800.0%  unbounded  b1, b2, a3, b3, c3, d3, mail
      14x  swamped  mail          2800.0%  unbounded  b1, b2, d3, mail
