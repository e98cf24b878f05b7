# Notes

## Open questions about the spec
There are none.

## Rules that must always hold
1. If a healthy and a swamped state are both found at one traffic level, I see both.
2. An overloaded pool is never given a finite waiting time.
3. Every worker count and retry limit that's suggested to me is a whole number within my bounds.
4. Every state that I'm shown is steady: its waits cause just the retries that cause those waits,
   and each job's retries are within its budget.
5. I'm not told that my system recovers at a traffic level where it stays swamped, unless the search
   was cut short. A recovery level from such a search always comes with its warning.
6. If I apply a suggestion and run the command again, it does what was promised, even if its search
   gave up. That includes a suggested budget. One that makes a level safe gives SAFE, not LOSSY.
   If its title ends ", apart from jobs given up", it gives SAFE once my limits are left out.
7. A mistake in my description is pointed out, and never guessed at.
8. I'm never told SAFE, LOSSY or UNSURE at a level that's inside the gap, or where a spike leaves a
   pool throttled, or is found to leave a job worse off. Nor am I told SAFE where the search was cut
   short, or where a job is over its limit.
9. A job's limit never changes my system's states or its thresholds.
10. Adding a pool that nothing links to never turns AT RISK into SAFE.

## Other rules
These add to what SPEC.md and README.md say.

### The description
- Workers and retries go up to 1,000,000. Times are 0.000001 to 1,000,000,000 seconds. Rates and
  spawn counts are 0, or 0.000000001 to 1,000,000,000. `--traffic` is 0.000001 to 1,000,000.
- `retries` and `retry_budget_percent` are written without a point. `fail_percent`,
  `retry_budget_percent` and `max_given_up_percent` may not be null.
- Unknown fields, repeated or unknown names, and a system with no traffic are refused.
- A job that's listed twice in one job's spawns gets both counts.

### States
- A load of 99.9999% or more counts as overload, so rounding can't give a full pool a finite wait.
  Attempts still fail in an overloaded pool.
- A throttled pool is one that isn't overloaded. In its test, "if nothing waited", the job keeps its
  budget, and its attempts still fail, and still time out when their own work outlasts the timeout.
- A job with no rate that no running job spawns never runs, even after a spike, and even if a batch
  of them would keep itself going.
- Jobs that spawn 99.999999% or more of their own attempts count as replacing themselves. They're
  shown as overloading a pool or as a load that never settles, and never as healthy. That counts the
  retries that make up for failed attempts. If they only replace themselves while every attempt
  times out, a backlog of them fills a pool of any size, at any traffic.
- If the load never settles from some start, the report says so, and that level isn't safe. That
  includes a load that's still swinging as widely after a long time.
- Among pools that spawns link, backlogs are tried in every group of up to 8 at risk. With 9 to 11
  at risk, groups have up to three pools, and with more, two. Any spawn links two pools, even
  through pools that aren't at risk.

### Thresholds
- The thresholds are the whole system's, and it never recovers at a higher level than any unlinked
  part would if it were described alone. A pool's own gap above the system's collapse isn't counted.
  Collapse begins where the healthy state is first throttled, even if it's healthy again higher up.
- Thresholds are found to about 0.001%. A gap under 0.1% of the collapse level counts as closed, and
  both thresholds are then given as its lower end. They're less exact if a job goes around a loop of
  spawns over 100,000 times. At ten million they're 0.1% off, and a narrow gap may not be real.
- No threshold is looked for below 0.000001x. If a storm lasts there, no recovery is found. It's
  only said never to begin if the storm goes on when traffic is then cut off. With no recovery, no
  level is safe.
- The recovery warning goes by the pools at risk where every spike cleared, which is just under the
  last storm. It also comes, indented, straight after a suggestion's "Then" line, just when the
  report on the changed system would have it. It's left out where no recovery is found.

### The verdict
- The 0.1% above recovery, and the percentage point that makes a job worse off, are measured before
  anything is rounded. Being above recovery doesn't change a level's rows in "States by traffic".
- A spell of higher traffic counts as a spike that can leave a job worse off. A job that never runs
  isn't worse off. The lines for those that are come even if a swamped state is found too.

### Suggestions
- A suggestion never raises a retry limit or lowers a worker count, except to bring it within its
  bounds. The present values may be outside their bounds. Only changed settings are listed.
- Retries are cut evenly across jobs first, and what's left over goes to the jobs listed earlier.
  To make a level safe, a job keeps as many of its retries as its `max_given_up_percent` needs.
- Worker counts are searched for from every pool's upper bound, and then with one pool at a time
  held at its present count, at twice that, and so on. Changing other settings than the suggested
  ones might need less.
- The search for a smaller change gives up by a count of the solver's arithmetic. Above 22 jobs and
  pools, its allowance grows with the square of their number. Before giving up, it may start again
  with every pool's raise scaled down together. The search for the first settings that meet the
  goal, and the last full check, are never cut off.
- If a level is AT RISK only because a spike takes a job over its limit, and no change keeps every
  limit, each section that would make it safe says that nothing was found. None is given "apart from
  jobs given up", since without limits the level is SAFE already.
- The share given up that's printed under a suggestion is the highest of any job that runs. It's
  left out if it's under 0.01%.

### Printing
- States with the same overloaded pools and the same throttled pools are shown once.
- A job's "time out" counts only timeouts, and not failures.
- Swamped pools, and jobs that are over their limits, are named in the order they were described.
- A job's limit and a traffic level that was examined are printed in full. A threshold is cut to
  four digits, or to a whole number if that's longer.
