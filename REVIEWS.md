# Reviews
Bugs 1 to 4 below have been fixed, and so has the limit that hid every cure. README.md says what can
still be missed.

## 2027-01-07, at 6bf9cef
Two bugs were found. In both, the verdict is SAFE for a system that doesn't recover from a spike.

### What was tried
"The model" is a separate one, written from README.md's words.
- 5,000 generated systems of up to three pools, against the model: healthy figures, storms at 1x and
  below recovery, each suggestion applied, and other settings where none was found. Nothing wrong.
- 20,000 systems whose jobs spawn each other heavily, just below recovery. One had a steady storm
  there (bug 1), and one a load that swings.
- 3,000 one-pool systems with a budget and a limit. In 23, a suggestion led to bug 2.
- 9,000 systems with values out to the ends of their ranges. No panic, and none took over 10 s.
- Ten pools with 50 jobs took 2 to 32 s, and twenty with 200 took 38 to 146 s, four runs at a time.
- The 23 given cases, limits at their edges, nulls, repeated fields, odd names, a file cut short, a
  link, a folder, a full disk, and the report piped back in. Nothing wrong.

### Bug 1: SAFE, with no warning, where a steady storm lasts

    {"pools": [{"name": "p0", "workers": 20}, {"name": "p1", "workers": 12},
               {"name": "p2", "workers": 12}],
     "jobs": [
      {"name": "j0", "pool": "p0", "work_seconds": 0.8, "per_second": 0.06,
       "spawns": [{"job": "j4"}, {"job": "j1", "count": 1.5}]},
      {"name": "j1", "pool": "p1", "work_seconds": 0.1, "retries": 5, "timeout_seconds": 3,
       "spawns": [{"job": "j2", "count": 2.1}]},
      {"name": "j2", "pool": "p2", "work_seconds": 0.7, "retries": 20, "timeout_seconds": 70,
       "spawns": [{"job": "j5", "count": 1.7}]},
      {"name": "j3", "pool": "p0", "work_seconds": 0.2, "spawns": [{"job": "j0", "count": 0.12}]},
      {"name": "j4", "pool": "p1", "work_seconds": 4.4, "spawns": [{"job": "j3", "count": 0.12}]},
      {"name": "j5", "pool": "p2", "work_seconds": 0.12, "retries": 20, "timeout_seconds": 1,
       "retry_budget_percent": 100,
       "spawns": [{"job": "j3", "count": 0.013}, {"job": "j4", "count": 0.086}]}]}

**Right answer:** AT RISK at 1x, with a swamped state shown (NOTES.md, rule 5). These attempts per
second, for j0 to j5, are steady at 1x: 0.14083, 0.41526, 18.313, 0.67358, 2.5626 and 41.873. They
load p1 to 94.3% and p2 to 148.7%, and every j2 and j5 is given up. The model settles there from a
backlog in p2 alone or in every pool, moving 1% of the way in each round. It's the storm that the
program itself shows with `--traffic 1.21`. It's still steady at 0.7x. At 0.01x it swings, with p2
between 122% and 163%, so it hasn't cleared even there.

**The program** shows only the healthy state at 1x, and says:

    Recovery begins below 1.208x. Until then, p2 can't keep up.

    At 1x the system is SAFE: it's healthy, and recovers after a spike.

README.md admits that a state can be missed. But this one is steady, it follows from a backlog that
the search says it tries, and the recovery level is over 100 times too high.

### Bug 2: SAFE where a spike leaves a job far over its limit for good

    {"pools": [{"name": "web", "workers": 20}],
     "jobs": [
      {"name": "charge", "pool": "web", "per_second": 12, "work_seconds": 1, "timeout_seconds": 10,
       "retries": 5, "retry_budget_percent": 65},
      {"name": "search", "pool": "web", "per_second": 1, "work_seconds": 0.1, "timeout_seconds": 5,
       "max_given_up_percent": 10}]}

**Right answer:** not SAFE. The ticket says "I'm never told SAFE at a level where a job is over its
limit" (NOTES.md, rule 12). After a spike at 1x, charge stays at its budget of 19.8 attempts a
second. The pool stays at 99.5% load with a wait of nearly 10 s, and **59.5% of searches are given
up, against a limit of 10%**. That state is steady. Charge loses only 0.41% in it, so the pool isn't
throttled, and it's a second healthy state. With `--traffic 1.0001` the program shows it, as
throttled, with 60.1% of searches given up.

**The program** says "At 1x the system is SAFE: it's healthy, and recovers after a spike." It shows
one state, with a load of 60.5% and `<0.01%` of searches given up.

NOTES.md judges limits only in the healthy state "that's shown", but the ticket's owner wouldn't
call this safe. It was only seen within about 0.5% of the recovery level, but suggestions lead
there: change the budget above to 100, and "Retry budget that makes 1x safe" suggests this 65%, with
no line about jobs given up. At 64% the system does recover.

### Known gaps that could hurt, for the owner to decide
- **A limit that can't be met hides every cure for a storm.** Take 10 workers, a job with 4 a
  second, 1 s of work, a timeout of 10 s and 3 retries, and another with 1 a second, 0.1 s of work,
  `fail_percent` 2 and a limit of 1. It's AT RISK, and all four "make 1x safe" sections find
  nothing. Three of them blame "your bounds", though none were given. Without the limit, it suggests
  1 retry, 17 workers or a budget of 100%. This is the open question in NOTES.md.
- **Closing the gap can break a limit, and the report doesn't say so.** Take 10 workers, and a job
  with 1 a second, 1 s of work, a timeout of 10 s, 3 retries, `fail_percent` 5 and a limit of 1.
  It's SAFE, and the one suggestion is 0 retries. That says that 5% would be given up, but not that
  this is over the limit.
- **A load that swings can be called SAFE.** Bug 1's system at 0.5x is one: in the model, p2 swings
  between 139% and 148% and never clears.
- **A narrow range of throttling can be missed.** Take `samples.diluted`, with its last job's timeout
  at 88.9 s. With `--traffic 0.815` the report says "Collapse begins at 1.107x" and "there's no gap",
  and then that 0.815x is FAILING. At 1x it says SAFE. It took fine tuning to hit this.

## 2027-01-07, second review, at 7c9047c
Two more bugs were found. Both showed where a job's spawn count for itself, times its most attempts,
is exactly 1. Round numbers give that: 0.25 with 3 retries, or 0.5 with 1. Bugs 1 and 2 are still
open, since no code has changed.

### What was tried
- 2,300 generated systems, each reordered, put in other units of time and traffic, described twice,
  and described beside an unrelated one. The thresholds and verdicts agreed. In 19, describing it
  twice lost a suggestion (see the gap below).
- 1,900 systems with limits, tight `max_workers`, pools of thousands and up to 1,000,000 retries,
  against a new separate model, 1% to each side of both thresholds. It differed in two, where it was
  too slow to reach a storm that checks out by hand. Running at each printed threshold, the rows of
  "States by traffic", and 25 other settings for each of 1,153 "None were found": nothing wrong.
- 6,000 systems with a job whose storm feeds itself, so that no worker count can cure it. In 6, a
  worker count was suggested all the same (bug 3).
- One added job that requeues itself 90% to 100% of the time. At 99.9%, ten pools with 50 jobs took
  19 to 35 s, up from 2 to 5. At 99%, twenty with 200 took 340 s, up from 107. Other runs shared the
  machine.
- Odd `--traffic` values, a byte order mark, UTF-16, CRLF, the same file twice, deep nesting, and
  numbers that overflow or are written oddly. Nothing wrong.

### Bug 3: a worker count is said to cure a storm that no worker count can, and is then called SAFE

    {"pools": [{"name": "crawl", "workers": 20}, {"name": "web", "workers": 10}],
     "jobs": [
      {"name": "page", "pool": "crawl", "per_second": 0.001, "work_seconds": 0.01,
       "timeout_seconds": 30, "retries": 3, "spawns": [{"job": "page", "count": 0.25}]},
      {"name": "order", "pool": "web", "per_second": 6, "work_seconds": 1}]}

**Right answer:** no worker count is suggested, and the system is AT RISK with any number of crawl
workers (NOTES.md, rules 5 and 6). In a backlog every attempt times out, so each run adds 0.25 jobs
of 4 attempts each. That replaces the attempt that ran, and new jobs come on top, so the backlog
never shrinks. The storm is steady at the pool's capacity plus 0.004 attempts a second.

**The program** suggests this:

    Worker counts that make 1x safe
      setting        now  suggested
      crawl workers   20     687162
      Then collapse and recovery both begin at 1.666x.

With 687162 workers it says "there's no gap" and "At 1x the system is SAFE", with no warning. Then
take out web and order, which nothing links to crawl, and the same pool gets "Recovery never begins"
and AT RISK.

It was also seen with ordinary rates, such as 1.5 a second with 0.5 s of work. The false count was
always in the hundreds of thousands, so few would act on it, and none was suggested where
`max_workers` was at most 100 times the workers.

### Bug 4: two minutes for a report on 11 jobs, where 0.3 s would do

    {"pools": [{"name": "crawl", "workers": 120}, {"name": "parse", "workers": 10},
               {"name": "web1", "workers": 10}],
     "jobs": [
      {"name": "page", "pool": "crawl", "per_second": 7, "work_seconds": 1, "timeout_seconds": 30,
       "retries": 3, "spawns": [{"job": "page", "count": 0.25}, {"job": "parse", "count": 0.85}]},
      {"name": "parse", "pool": "parse", "work_seconds": 0.5, "timeout_seconds": 1.5, "retries": 10,
       "spawns": [{"job": "save", "count": 1.3}]},
      {"name": "save", "pool": "crawl", "work_seconds": 0.5},
      {"name": "order1", "pool": "web1", "per_second": 4, "work_seconds": 1}]}

Repeat web1 and order1 as web2 to web8 and order2 to order8, which makes ten pools and 11 jobs.

**Right answer:** a report within seconds. README.md gives "a second or two" for ten pools with 50
jobs, and the web pools have no timeouts, retries or links. With page's own count at 0.24 it takes
0.3 s, and at 0.26 it takes 0.1 s.

**The program** took 111 s with the machine to itself, and printed nothing until then. Its verdict,
AT RISK, is right. With one web pool it took 14 s, and with three, 46 s. A generated system of ten
pools and 50 jobs with a loop like this took 201 s, against 2 to 4 s at 0.24 or 0.26.

### A known gap that could hurt, for the owner to decide
**With two loops of pools, "None were found within your bounds" can hide a cure of two workers.**

    {"pools": [{"name": "plan", "workers": 1}, {"name": "run", "workers": 4}],
     "jobs": [
      {"name": "plan", "pool": "plan", "per_second": 0.08, "work_seconds": 5,
       "spawns": [{"job": "run", "count": 1.5}]},
      {"name": "run", "pool": "run", "work_seconds": 5, "timeout_seconds": 500, "retries": 2,
       "spawns": [{"job": "plan", "count": 0.25}]}]}

For this, it suggests 5 run workers. Add a copy under other names, with no link between them, and it
finds no worker counts and blames "your bounds", though none were given. Yet 5 workers in each run
pool is SAFE. NOTES.md says that only one pool at a time is held small, so this looks deliberate.
