No healthy state was found, even at 0.000001x normal traffic.

At 1x the system is FAILING: no healthy state was found.

Retry limits that close the gap
  None were found within your bounds.

Retry limits that make 1x safe
  None were found within your bounds.

Worker counts that make 1x safe
  None were found within your bounds.

Retry limits and worker counts that make 1x safe together
  None were found within your bounds.

Swamped state at 1x: crawl can't keep up
  pool   workers    load  mean wait
  crawl        8  212.5%  unbounded

  job   attempts/s  time out  given up
  page          17        0%        0%
