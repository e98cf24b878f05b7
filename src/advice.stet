// Suggests retry limits, worker counts and budgets that meet a goal, and stay near the present
// ones.
import ./goals { Goal }
import ./levels
import ./losses
import ./model { Bounds, BudgetPercent, Job, Pool, System }
import ./queueing { Wait }
import ./search { Dial }
import ./steady
import ./sweep { Thresholds }

// What a suggestion may change.
pub table Lever | moves_retries: Bool | moves_workers: Bool {
  retries       | true                | false
  workers       | false               | true
  both          | true                | true
}

// The system with the suggested settings, and its thresholds. `gave_up` means that a smaller change
// may also do.
pub data Suggestion { changed: System, thresholds: Thresholds, gave_up: Bool }

// Returns none if the search finds no settings that meet the goal. Tests pass `most_effort`, to
// make an easy search give up.
pub fn suggest(system: System, goal: Goal, lever: Lever, most_effort: Int? = none) -> Suggestion? {
  // Each setting that the lever covers is within the user's bounds, and the others are unchanged.
  claim if result is some(Suggestion { changed, .. }) {
    changed.jobs.size == system.jobs.size and every at, job in system.jobs {
      if lever.moves_retries {
        job.bounds.low <= changed.jobs[at].retries <= job.bounds.high
      } else {
        changed.jobs[at].retries == job.retries
      }
    }
  }

  claim if result is some(Suggestion { changed, .. }) {
    changed.pools.size == system.pools.size and every at, pool in system.pools {
      if lever.moves_workers {
        pool.bounds.low <= changed.pools[at].workers <= pool.bounds.high
      } else {
        changed.pools[at].workers == pool.workers
      }
    }
  }

  // Nothing else changes, so it's the system that the user gets by applying the suggestion.
  claim if result is some(Suggestion { changed, .. }) { differs_only_in_settings(system, changed) }

  // The analysis that a new report would make of that system meets the goal.
  claim if result is some(Suggestion { changed, .. }) {
    match goal {
      :close_the_gap => sweep.thresholds(changed).value is :no_gap(_)
      :be_safe_at(traffic) => levels.at(changed, sweep.thresholds(changed).value, traffic).is_safe()
    }
  }

  // A system that's made safe at some traffic has its recovery level there too, or above.
  claim if result is some(Suggestion { changed, .. }) and goal is :be_safe_at(traffic) {
    not (traffic > sweep.thresholds(changed).value.recovery() * 1.001)
  }

  claim if result is some(found) {
    identical(found.thresholds, sweep.thresholds(found.changed).value)
  }

  dials = dials_of(system, lever)
  for proposed in starts(system, dials) {
    start = match goal {
      :be_safe_at(traffic) if lever.moves_retries and system.has_limit() =>
        with_needed_retries(system, dials, proposed, traffic)
      else => proposed
    }

    if not goal.is_met(with_settings(system, start)).value { continue }

    found = search.closest(
      dials,
      start,
      most_effort else effort_allowed(system),
      tried => goal.seems_met(with_settings(system, tried)),
      tried => goal.is_met(with_settings(system, tried)),
    )

    changed = with_settings(system, found.values)
    thresholds = sweep.thresholds(changed).value
    if not goal.is_met_given(changed, thresholds) { panic("the search's answer passed this check") }
    return Suggestion { changed, thresholds, gave_up: found.gave_up }
  }

  none
}

// Finds the highest budget that makes an unsafe level safe. Every percent is tried in turn, since
// a budget can also be too low, and throttle a pool that was healthy.
pub fn suggest_budget(system: System, traffic: F64) -> Suggestion? {
  // It's one budget from 1 to 100 that does the job, and no higher one does.
  claim if result is not none {
    any percent in 1..=100 {
      identical(result, try_budget(system, traffic, percent))
        and every higher in percent + 1..=100 { try_budget(system, traffic, higher) is none }
    }
  }

  claim if result is none {
    every percent in 1..=100 { try_budget(system, traffic, percent) is none }
  }

  for percent in reverse 1..=100 {
    if try_budget(system, traffic, percent) is some(found) { return found }
  }

  none
}

fn try_budget(system: System, traffic: F64, percent: BudgetPercent) -> Suggestion? {
  // The analysis that a new report would make of the changed system calls the level safe.
  claim if result is some(Suggestion { changed, thresholds, .. }) {
    identical(changed, with_budget(system, percent))
      and identical(thresholds, sweep.thresholds(changed).value)
      and levels.at(changed, sweep.thresholds(changed).value, traffic).is_safe()
  }

  // A budget is only passed over if it changes nothing, or that analysis wouldn't.
  claim if result is none and with_budget(system, percent) != system {
    if sweep.thresholds(with_budget(system, percent)) returns thresholds {
      if levels.at(with_budget(system, percent), thresholds.value, traffic) returns level {
        not level.is_safe()
      }
    }
  }

  changed = with_budget(system, percent)
  if changed == system or not goals.could_be_safe(changed, traffic) { return none }

  thresholds = sweep.thresholds(changed).value
  if not Goal.be_safe_at(traffic).is_met_given(changed, thresholds) { return none }
  Suggestion { changed, thresholds, gave_up: false }
}

fn with_budget(system: System, percent: BudgetPercent) -> System {
  // Each job that retries gets the lower of this budget and its own, and nothing else changes.
  claim identical(result.pools, system.pools) and result.jobs.size == system.jobs.size
  claim every at, job in system.jobs {
    lower = min(percent, job.retry_budget_percent else percent)
    identical(
      result.jobs[at],
      if job.retries > 0 { Job { ..job, retry_budget_percent: lower } } else { job },
    )
  }

  jobs = system.jobs.map(job => {
    has_lower = job.retry_budget_percent is some(own) and own < percent
    if job.retries == 0 or has_lower { job } else { Job { ..job, retry_budget_percent: percent } }
  })

  System { ..system, jobs }
}

// Each stage of a small system's search gets about a second. A large system has more settings to
// try, and each check is slower, so it gets a few times what such a search ordinarily takes.
fn effort_allowed(system: System) -> Int {
  settings = system.jobs.size + system.pools.size
  max(500_000_000, 1_000_000 * settings * settings)
}

spec fn differs_only_in_settings(before: System, after: System) -> Bool {
  after.jobs.size == before.jobs.size
    and after.pools.size == before.pools.size
    and (every at, job in before.jobs {
      identical(after.jobs[at], Job { ..job, retries: after.jobs[at].retries })
    })
    and (every at, pool in before.pools {
      identical(after.pools[at], Pool { ..pool, workers: after.pools[at].workers })
    })
}

// Settings are listed as each job's retry limit, and then each pool's worker count.
fn dials_of(system: System, lever: Lever) -> List<Dial> {
  system.jobs.map(job => dial(job.retries, job.bounds, lever.moves_retries))
    + system.pools.map(pool => dial(pool.workers, pool.bounds, lever.moves_workers))
}

fn dial(present: Int, bounds: Bounds, can_move: Bool) -> Dial {
  if can_move {
    Dial { bounds, wanted: bounds.nearest(present) }
  } else {
    Dial { bounds: Bounds { low: present, high: present }, wanted: present }
  }
}

fn with_settings(system: System, values: [Int]) -> System {
  System {
    jobs: List.filled_by(system.jobs.size, at => Job { ..system.jobs[at], retries: values[at] }),
    pools: List.filled_by(system.pools.size, at => Pool {
      ..system.pools[at],
      workers: values[system.jobs.size + at],
    }),
  }
}

// The settings to search from, with the best first.
fn starts(system: System, dials: [Dial]) -> List<List<Int>> {
  claim every start in result { search.is_within(dials, start) }

  // Starting from one cap for every job shares the retries out evenly.
  var found = List<List<Int>>()
  for cap in reverse retry_caps(system) { found.push_unique(capped(system, dials, cap)) }

  // In a loop of pools, more workers also spawn more work. Then one pool has to stay small, so that
  // the others can keep up with it even when it runs flat out.
  for at in system.jobs.size..dials.size {
    var workers = dials[at].wanted
    while 0 < workers < dials[at].bounds.high {
      invariant workers >= dials[at].bounds.low

      var start = capped(system, dials, 0)
      start[at] = workers
      found.push(start)
      workers *= 2
    }
  }

  found
}

// No more retries than the cap and as many workers as possible, as far as the dials allow.
fn capped(system: System, dials: [Dial], cap: Int) -> List<Int> {
  claim search.is_within(dials, result)

  List.filled_by(dials.size, at => {
    bounds = dials[at].bounds
    if at < system.jobs.size { bounds.nearest(min(dials[at].wanted, cap)) } else { bounds.high }
  })
}

// A cap can put a job over its limit, so this gives it back as many of its retries as it needs.
// Those lengthen the waits, and then some job may need more.
fn with_needed_retries(
  system: System,
  dials: [Dial],
  take values: List<Int>,
  traffic: F64,
) -> List<Int> {
  proved require search.is_within(dials, values)

  claim search.is_within(dials, result)

  loop {
    invariant search.is_within(dials, values)

    tried = with_settings(system, values)
    state = steady.after_spike(tried, traffic, :nowhere).value else return values
    if state.is_swamped() { return values }

    before = copy values
    for at, job in take tried.jobs {
      wait = state.queues[job.pool].wait
      values[at] = needed_retries(job, wait, dials[at].wanted)
    }

    if values == before { return values }
  }
}

// The fewest retries, from the job's own up to `most`, that keep it within its limit. If none do,
// it's the most.
fn needed_retries(take job: Job, wait: Wait, most: Int) -> Int {
  claim old job.retries <= result <= max(old job.retries, most)

  var low: Int = job.retries, high = most
  while low < high {
    job.retries = low + (high - low) / 2
    if losses.is_over_limit(job, wait) { low = job.retries + 1 } else { high = job.retries }
  }

  low
}

// The caps that are worth trying, from the lowest that the bounds allow to one that cuts nothing.
fn retry_caps(system: System) -> List<Int> {
  lowest = system.jobs.map(job => job.bounds.low).min() else panic("a system has a job")
  highest =
    system.jobs.map(job => job.bounds.nearest(job.retries)).max() else panic("a system has a job")
  var caps = [lowest] + [1, 2, 3, 5, 10, 20, 50, 100].filter(cap => lowest < cap < highest)
  caps.push_unique(highest)
  caps
}
