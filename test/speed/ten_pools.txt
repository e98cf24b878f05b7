Collapse begins at 1.958x normal traffic: parse can't keep up.
Recovery never begins: with no traffic, crawl, parse can't keep up.

At 1x the system is AT RISK: it's healthy, but may not recover after a spike.

Retry limits that close the gap
  setting        now  suggested
  page retries     3          1
  parse retries   10          0
  Then collapse and recovery both begin at 2.499x.
  At 1x, 4.99% of parse jobs would be given up.

Retry limits that make 1x safe
  setting        now  suggested
  page retries     3          2
  parse retries   10          1
  Then collapse begins at 1.983x, and recovery below 1.26x.
  At 1x, 0.249% of parse jobs would be given up.

Worker counts that make 1x safe
  None were found within your bounds.

Healthy state at 1x
  pool   workers   load  mean wait
  crawl      120  12.3%      <1 ms
  parse       10  41.8%       1 ms
  web1        10  40.0%    1.47 ms
  web2        10  40.0%    1.47 ms
  web3        10  40.0%    1.47 ms
  web4        10  40.0%    1.47 ms
  web5        10  40.0%    1.47 ms
  web6        10  40.0%    1.47 ms
  web7        10  40.0%    1.47 ms
  web8        10  40.0%    1.47 ms

  job     attempts/s  time out  given up
  page         9.333    <0.01%    <0.01%
  parse         8.35     4.99%    <0.01%
  save         10.86        0%        0%
  order1           4        0%        0%
  order2           4        0%        0%
  order3           4        0%        0%
  order4           4        0%        0%
  order5           4        0%        0%
  order6           4        0%        0%
  order7           4        0%        0%
  order8           4        0%        0%

Swamped state at 1x: crawl, parse can't keep up
  pool   workers     load  mean wait
  crawl      120   125.5%  unbounded
  parse       10  5125.9%  unbounded
  web1        10    40.0%    1.47 ms
  web2        10    40.0%    1.47 ms
  web3        10    40.0%    1.47 ms
  web4        10    40.0%    1.47 ms
  web5        10    40.0%    1.47 ms
  web6        10    40.0%    1.47 ms
  web7        10    40.0%    1.47 ms
  web8        10    40.0%    1.47 ms

  job     attempts/s  time out  given up
  page         137.6      100%      100%
  parse         1025      100%      100%
  save            26        0%        0%
  order1           4        0%        0%
  order2           4        0%        0%
  order3           4        0%        0%
  order4           4        0%        0%
  order5           4        0%        0%
  order6           4        0%        0%
  order7           4        0%        0%
  order8           4        0%        0%

Swamped state at 1x: parse can't keep up
  pool   workers    load  mean wait
  crawl      120   18.6%      <1 ms
  parse       10  436.3%  unbounded
  web1        10   40.0%    1.47 ms
  web2        10   40.0%    1.47 ms
  web3        10   40.0%    1.47 ms
  web4        10   40.0%    1.47 ms
  web5        10   40.0%    1.47 ms
  web6        10   40.0%    1.47 ms
  web7        10   40.0%    1.47 ms
  web8        10   40.0%    1.47 ms

  job     attempts/s  time out  given up
  page         9.333    <0.01%    <0.01%
  parse        87.27      100%      100%
  save            26        0%        0%
  order1           4        0%        0%
  order2           4        0%        0%
  order3           4        0%        0%
  order4           4        0%        0%
  order5           4        0%        0%
  order6           4        0%        0%
  order7           4        0%        0%
  order8           4        0%        0%

States by traffic
  traffic  state    busiest pool     load  mean wait  overloaded
     0.2x  healthy  parse            8.3%      <1 ms
     0.2x  swamped  parse         5032.3%  unbounded  crawl, parse
     0.4x  healthy  parse           16.7%      <1 ms
     0.4x  swamped  parse         5059.2%  unbounded  crawl, parse
     0.4x  swamped  parse          174.5%  unbounded  parse
     0.6x  healthy  parse           25.0%      <1 ms
     0.6x  swamped  parse         5083.6%  unbounded  crawl, parse
     0.6x  swamped  parse          261.8%  unbounded  parse
     0.8x  healthy  parse           33.4%      <1 ms
     0.8x  swamped  parse         5105.7%  unbounded  crawl, parse
     0.8x  swamped  parse          349.1%  unbounded  parse
       1x  healthy  parse           41.8%       1 ms
       1x  swamped  parse         5125.9%  unbounded  crawl, parse
       1x  swamped  parse          436.3%  unbounded  parse
     1.2x  healthy  parse           50.1%    3.67 ms
     1.2x  swamped  parse         5144.4%  unbounded  crawl, parse
     1.2x  swamped  parse          523.6%  unbounded  parse
     1.4x  healthy  parse           58.5%    10.7 ms
     1.4x  swamped  parse         5161.5%  unbounded  crawl, parse
     1.4x  swamped  parse          610.9%  unbounded  parse
     1.6x  healthy  parse           67.1%    27.3 ms
     1.6x  swamped  parse         5177.3%  unbounded  crawl, parse
     1.6x  swamped  parse          698.1%  unbounded  parse
     1.8x  healthy  parse           76.1%    68.3 ms
     1.8x  swamped  parse         5192.0%  unbounded  crawl, parse
     1.8x  swamped  parse          785.4%  unbounded  parse
       2x  swamped  parse          872.7%  unbounded  parse
       2x  swamped  parse         5205.6%  unbounded  crawl, parse
