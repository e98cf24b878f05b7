# Reviews

## 2027-01-07, at 6bf9cef
Two bugs were found. In both, the verdict is SAFE for a system that doesn't recover from a spike.

### What was tried
"The model" is a separate one, written from README.md's words.
- 5,000 generated systems of up to three pools, against the model: healthy figures, storms at 1x and
  below recovery, each suggestion applied, and other settings where none was found. Nothing wrong.
- 20,000 systems whose jobs spawn each other heavily, just below recovery. One had a steady storm
  there (bug 1), and one a load that swings.
- 3,000 one-pool systems with a budget and a limit. In 23, a suggestion led to bug 2.
- 9,000 systems with values out to the ends of their ranges. No panic, and none took over 10 s.
- Ten pools with 50 jobs took 2 to 32 s, and twenty with 200 took 38 to 146 s, four runs at a time.
- The 23 given cases, limits at their edges, nulls, repeated fields, odd names, a file cut short, a
  link, a folder, a full disk, and the report piped back in. Nothing wrong.

### Bug 1: SAFE, with no warning, where a steady storm lasts

    {"pools": [{"name": "p0", "workers": 20}, {"name": "p1", "workers": 12},
               {"name": "p2", "workers": 12}],
     "jobs": [
      {"name": "j0", "pool": "p0", "work_seconds": 0.8, "per_second": 0.06,
       "spawns": [{"job": "j4"}, {"job": "j1", "count": 1.5}]},
      {"name": "j1", "pool": "p1", "work_seconds": 0.1, "retries": 5, "timeout_seconds": 3,
       "spawns": [{"job": "j2", "count": 2.1}]},
      {"name": "j2", "pool": "p2", "work_seconds": 0.7, "retries": 20, "timeout_seconds": 70,
       "spawns": [{"job": "j5", "count": 1.7}]},
      {"name": "j3", "pool": "p0", "work_seconds": 0.2, "spawns": [{"job": "j0", "count": 0.12}]},
      {"name": "j4", "pool": "p1", "work_seconds": 4.4, "spawns": [{"job": "j3", "count": 0.12}]},
      {"name": "j5", "pool": "p2", "work_seconds": 0.12, "retries": 20, "timeout_seconds": 1,
       "retry_budget_percent": 100,
       "spawns": [{"job": "j3", "count": 0.013}, {"job": "j4", "count": 0.086}]}]}

**Right answer:** AT RISK at 1x, with a swamped state shown (NOTES.md, rule 5). These attempts per
second, for j0 to j5, are steady at 1x: 0.14083, 0.41526, 18.313, 0.67358, 2.5626 and 41.873. They
load p1 to 94.3% and p2 to 148.7%, and every j2 and j5 is given up. The model settles there from a
backlog in p2 alone or in every pool, moving 1% of the way in each round. It's the storm that the
program itself shows with `--traffic 1.21`. It's still steady at 0.7x. At 0.01x it swings, with p2
between 122% and 163%, so it hasn't cleared even there.

**The program** shows only the healthy state at 1x, and says:

    Recovery begins below 1.208x. Until then, p2 can't keep up.

    At 1x the system is SAFE: it's healthy, and recovers after a spike.

README.md admits that a state can be missed. But this one is steady, it follows from a backlog that
the search says it tries, and the recovery level is over 100 times too high.

### Bug 2: SAFE where a spike leaves a job far over its limit for good

    {"pools": [{"name": "web", "workers": 20}],
     "jobs": [
      {"name": "charge", "pool": "web", "per_second": 12, "work_seconds": 1, "timeout_seconds": 10,
       "retries": 5, "retry_budget_percent": 65},
      {"name": "search", "pool": "web", "per_second": 1, "work_seconds": 0.1, "timeout_seconds": 5,
       "max_given_up_percent": 10}]}

**Right answer:** not SAFE. The ticket says "I'm never told SAFE at a level where a job is over its
limit" (NOTES.md, rule 12). After a spike at 1x, charge stays at its budget of 19.8 attempts a
second. The pool stays at 99.5% load with a wait of nearly 10 s, and **59.5% of searches are given
up, against a limit of 10%**. That state is steady. Charge loses only 0.41% in it, so the pool isn't
throttled, and it's a second healthy state. With `--traffic 1.0001` the program shows it, as
throttled, with 60.1% of searches given up.

**The program** says "At 1x the system is SAFE: it's healthy, and recovers after a spike." It shows
one state, with a load of 60.5% and `<0.01%` of searches given up.

NOTES.md judges limits only in the healthy state "that's shown", but the ticket's owner wouldn't
call this safe. It was only seen within about 0.5% of the recovery level, but suggestions lead
there: change the budget above to 100, and "Retry budget that makes 1x safe" suggests this 65%, with
no line about jobs given up. At 64% the system does recover.

### Known gaps that could hurt, for the owner to decide
- **A limit that can't be met hides every cure for a storm.** Take 10 workers, a job with 4 a
  second, 1 s of work, a timeout of 10 s and 3 retries, and another with 1 a second, 0.1 s of work,
  `fail_percent` 2 and a limit of 1. It's AT RISK, and all four "make 1x safe" sections find
  nothing. Three of them blame "your bounds", though none were given. Without the limit, it suggests
  1 retry, 17 workers or a budget of 100%. This is the open question in NOTES.md.
- **Closing the gap can break a limit, and the report doesn't say so.** Take 10 workers, and a job
  with 1 a second, 1 s of work, a timeout of 10 s, 3 retries, `fail_percent` 5 and a limit of 1.
  It's SAFE, and the one suggestion is 0 retries. That says that 5% would be given up, but not that
  this is over the limit.
- **A load that swings can be called SAFE.** Bug 1's system at 0.5x is one: in the model, p2 swings
  between 139% and 148% and never clears.
- **A narrow range of throttling can be missed.** Take `samples.diluted`, with its last job's timeout
  at 88.9 s. With `--traffic 0.815` the report says "Collapse begins at 1.107x" and "there's no gap",
  and then that 0.815x is FAILING. At 1x it says SAFE. It took fine tuning to hit this.
