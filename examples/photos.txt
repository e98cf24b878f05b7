Collapse begins at 2.174x normal traffic: media can't keep up.
Recovery begins below 0.2469x. Until then, media can't keep up.

At 1x the system is AT RISK: it's healthy, but may not recover after a spike.

Retry limits that close the gap
  setting            now  suggested
  upload retries       2          0
  thumbnail retries    3          0
  notify retries       5          1
  Then collapse and recovery both begin at 2.222x.

Retry limits that make 1x safe
  setting            now  suggested
  upload retries       2          1
  thumbnail retries    3          0
  notify retries       5          4
  Then collapse begins at 2.202x, and recovery below 1.111x.

Worker counts that make 1x safe
  setting        now  suggested
  media workers   20         82
  mail workers     4          5
  Then collapse begins at 4.676x, and recovery below 1.012x.

Healthy state at 1x
  pool   workers   load  mean wait
  media       20  45.0%      <1 ms
  mail         4  25.0%    7.07 ms

  job        attempts/s  time out  given up
  upload              3    <0.01%    <0.01%
  thumbnail          12    <0.01%    <0.01%
  notify            1.5    <0.01%    <0.01%
  digest            0.2        0%        0%

Swamped state at 1x: media can't keep up
  pool   workers    load  mean wait
  media       20  213.6%  unbounded
  mail         4   31.1%    13.8 ms

  job        attempts/s  time out  given up
  upload              9      100%      100%
  thumbnail       67.43      100%      100%
  notify          2.107    <0.01%    <0.01%
  digest            0.2        0%        0%

Swamped state at 1x: media, mail can't keep up
  pool   workers    load  mean wait
  media       20  213.6%  unbounded
  mail         4  136.4%  unbounded

  job        attempts/s  time out  given up
  upload              9      100%      100%
  thumbnail       67.43      100%      100%
  notify          12.64      100%      100%
  digest            0.2        0%        0%

Swamped state at 1x: mail can't keep up
  pool   workers    load  mean wait
  media       20   45.0%      <1 ms
  mail         4  100.0%  unbounded

  job        attempts/s  time out  given up
  upload              3    <0.01%    <0.01%
  thumbnail          12    <0.01%    <0.01%
  notify              9      100%      100%
  digest            0.2        0%        0%

States by traffic
  traffic  state    busiest pool    load  mean wait  overloaded
     0.5x  healthy  media          22.5%      <1 ms
     0.5x  swamped  media         145.9%  unbounded  media
       1x  healthy  media          45.0%      <1 ms
       1x  swamped  media         213.6%  unbounded  media
       1x  swamped  media         213.6%  unbounded  media, mail
       1x  swamped  mail          100.0%  unbounded  mail
     1.5x  healthy  media          67.5%     7.1 ms
     1.5x  swamped  media         268.6%  unbounded  media
     1.5x  swamped  media         268.6%  unbounded  media, mail
     1.5x  swamped  mail          150.0%  unbounded  mail
       2x  healthy  media          90.0%     184 ms
       2x  swamped  media         317.1%  unbounded  media
       2x  swamped  media         317.1%  unbounded  media, mail
       2x  swamped  mail          200.0%  unbounded  mail
     2.5x  swamped  media         361.5%  unbounded  media
     2.5x  swamped  media         361.5%  unbounded  media, mail
