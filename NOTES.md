# Notes

## Open questions about the spec
There are none.

## Rules that must always hold
1. If a healthy and a swamped state are both found at one traffic level, I see both.
2. An overloaded pool is never given a finite waiting time.
3. Every worker count and retry limit that's suggested to me is a whole number within my bounds.
4. Every state that I'm shown is steady: its waits cause just the retries that cause those waits,
   and each job's retries are within its budget.
5. I'm not told that my system recovers at a traffic level where it stays swamped, unless the search
   was cut short. A recovery level from such a search always comes with its warning.
6. If I apply a suggestion and run the command again, it does what was promised, even if its search
   gave up. That includes a suggested budget. One that makes a level safe gives SAFE, not LOSSY.
   If its title ends ", apart from jobs given up", it gives SAFE once my limits are left out.
7. A mistake in my description is pointed out, and never guessed at.
8. I'm never told SAFE, LOSSY or UNSURE at a level that's inside the gap, or where a spike leaves a
   pool throttled, or is found to leave a job worse off. Nor am I told SAFE where the search was cut
   short, or where a job is over its limit.
9. A job's limit never changes my system's states or its thresholds.
10. Adding a pool that nothing links to never turns AT RISK into SAFE.

## Other rules
- An attempt that times out is retried, but it stays in the queue, runs, and spawns its children
  unless it also fails.
- An attempt fails with its job's `fail_percent`, whether or not it times out, and in an overloaded
  pool too. It takes its usual work time and spawns nothing. Failing, timing out or both cause one
  retry, within the one retry limit.
- A job's retries per second are at most `retry_budget_percent` of its first attempts per second,
  from outside and from spawns. The budget is spent if the retry limit alone would allow more.
- A job is given up if none of its attempts both worked and finished in time, as when its retry is
  refused. "time out" counts only timeouts.
- A job is over its limit if it runs, and its "given up" in the healthy state that's shown, as
  printed, is above its `max_given_up_percent`. `<0.01%` is within every limit, and `>99.9%` is over
  every one.
- A level that would be SAFE is LOSSY if a job is over its limit. Its report has just the sections
  that the SAFE one would have had. Each such job gets a line, in the order of the jobs, under a
  verdict of LOSSY, UNSURE or AT RISK. Only the lines for jobs that are worse off come after those.
  Its limit is printed in full.
- The percentage point that makes a job worse off is measured before the shares are rounded. A job
  that never runs isn't worse off. A spell of higher traffic counts as a spike. The lines for such
  jobs come even if a swamped state is found too.
- A timeout runs from joining the queue to the end of the work.
- A pool is throttled if it isn't overloaded, but a job that runs in it has a spent budget, and a
  share given up that's at least one percentage point above what it would be if nothing waited. It
  keeps its real load and wait, and is named as `web (throttled)`, in the order of the pools.
- "If nothing waited", the job keeps its budget, and its attempts still fail, and still time out
  when their own work outlasts the timeout.
- A state is swamped if it's steady and at least one pool is overloaded or throttled. A pool is at
  risk if a storm could leave it either way.
- A load that swings forever counts as a storm when the solver meets it. So does one that's still
  swinging as widely after a long time. Some are missed, and recovery is then put too high.
- If a level is AT RISK only because a spike takes a job over its limit, and no change keeps every
  limit, each section that would make it safe says that nothing was found. None is given "apart from
  jobs given up", since without limits the level is SAFE already.
- Suggested worker counts make the chosen level safe.
- Retry limits that close the gap take no notice of `max_given_up_percent`.
- A spike can't start a job that no traffic reaches. A job with no rate that no running job spawns
  never runs, even if a batch of them would keep itself going.
- A load of 99.9999% or more counts as overload, so rounding can't give a full pool a finite wait.
- Thresholds are found to about 0.001%. A gap under 0.1% of the collapse level counts as closed, and
  both thresholds are then given as its lower end. They're less exact if a job goes around a loop of
  spawns over 100,000 times. At ten million they're 0.1% off, and a narrow gap may not be real.
- A traffic level that was examined is printed in full. A threshold is cut to four digits, or to a
  whole number if that's longer.
- Only a job with no timeout is shown as timing out 0% of the time, and only one in an overloaded
  pool as 100%. Only a job that can neither fail nor time out has 0% given up.
- Jobs that spawn 99.999999% or more of their own attempts count as replacing themselves. They're
  shown as overloading a pool or as a load that never settles, and never as healthy. That counts the
  retries that make up for failed attempts. If they only replace themselves while every attempt
  times out, a backlog of them fills a pool of any size, at any traffic.
- Among pools that spawns link, backlogs are tried in every group of up to 8 at risk. With 9 to 11
  at risk, groups have up to three pools, and with more, two. Any spawn links two pools, even
  through pools that aren't at risk.
- The recovery warning goes by the pools at risk where every spike cleared, which is just under the
  last storm. It also comes, indented, straight after a suggestion's "Then" line, just when the
  report on the changed system would have it. It's left out where no recovery is found.
- The thresholds are the whole system's: the lowest level with any swamped state, and the end of the
  healthy one. A pool's own gap above the system's collapse isn't counted. Collapse begins where the
  healthy state is first throttled, even if it's healthy again at higher traffic.
- Each part of a system that no spawns link to the rest is searched as if it were described alone,
  and the whole never recovers at a higher level than any part.
- No threshold is looked for below 0.000001x. If a storm lasts there, no recovery is found. It's
  only said never to begin if the storm goes on when traffic is then cut off. With no recovery, no
  level is safe.
- A level that's more than 0.1% above the recovery level is never SAFE, LOSSY or UNSURE. That's
  measured from the level that was found, before it's rounded down. It doesn't change "States by
  traffic".
- States with the same overloaded pools and the same throttled pools are shown once.
- If the load never settles from some start, the report says so, and that level isn't safe.
- A suggestion never raises a retry limit or lowers a worker count, except to bring it within its
  bounds. The present values may be outside their bounds. Only changed settings are listed.
- A suggestion's cost is the highest share given up of any job that runs, if that's 0.01% or more.
- Retries are cut evenly across jobs first, and what's left over goes to the jobs listed earlier.
  To make a level safe, a job keeps as many of its retries as its `max_given_up_percent` needs.
- Unless its search gave up, no change to a retry limit or a worker count can be cut by one and
  still meet its goal, though changing other settings might need less. Worker counts are searched
  for from every pool's upper bound, and then with one pool at a time held at its present count, at
  twice that, and so on.
- The search for a smaller change gives up by a count of the solver's arithmetic, and never by the
  clock. Above 22 jobs and pools, its allowance grows with the square of their number. Before
  giving up, it may start again with every pool's raise scaled down together. The search for the
  first settings that meet the goal, and the last full check, are never cut off.
- Retry limits and worker counts are changed together only if neither is enough alone.
- A budget is suggested last, where the level is neither SAFE nor LOSSY and some job has a budget or
  a `fail_percent` above 0. It's the highest whole percent from 1 to 100 that makes the level SAFE,
  for every job with retries above 0, except that a job with a lower budget keeps its own. Its
  search never gives up. The other suggestions leave budgets as they were described.
- `fail_percent` is 0 to 99. `retry_budget_percent` is a whole number from 1 to 1000, written
  without a point, as `retries` is. Neither may be null.
- `max_given_up_percent` is 0.01 to 99.9, and may be a fraction, but not null.
- Workers and retries go up to 1,000,000. Times are 0.000001 to 1,000,000,000 seconds. Rates and
  spawn counts are 0, or 0.000000001 to 1,000,000,000. `--traffic` is 0.000001 to 1,000,000.
- A job that's listed twice in one job's spawns gets both counts.
- Unknown fields, repeated or unknown names, and a system with no traffic are refused.
