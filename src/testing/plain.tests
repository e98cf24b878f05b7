// A slow model for the tests to judge the program by. It follows README.md's words with textbook
// formulas, and calls none of the program's code.
import random
import ../model { Job, System }

pub fn load(system: System, attempts: [F64], pool: Int, power: Int = 1) -> F64 {
  var sum = 0.0
  for position, job in system.jobs {
    if job.pool == pool { sum += attempts[position] * job.work_seconds.powi(power) }
  }

  sum
}

pub fn is_overloaded(system: System, attempts: [F64], pool: Int) -> Bool {
  load(system, attempts, pool) >= F64(system.pools[pool].workers)
}

fn timeout_chance(system: System, attempts: [F64], job: Job) -> F64 {
  timeout = job.timeout_seconds else return 0.0
  if is_overloaded(system, attempts, job.pool) { return 1.0 }
  workers = system.pools[job.pool].workers
  offered = load(system, attempts, job.pool)
  serve = 1.0 / job.work_seconds
  if offered == 0.0 { return (-serve * timeout).exp() }

  var term = 1.0, below = 0.0
  for count in 1..=workers {
    below += term
    term *= offered / F64(count)
  }

  busy = term / (1.0 - offered / F64(workers))
  waiting = busy / (below + busy)
  drain = (F64(workers) - offered) * offered / load(system, attempts, job.pool, 2)
  both = if drain == serve {
    (1.0 + serve * timeout) * (-serve * timeout).exp()
  } else {
    (drain * (-serve * timeout).exp() - serve * (-drain * timeout).exp()) / (drain - serve)
  }

  (1.0 - waiting) * (-serve * timeout).exp() + waiting * both
}

// The first attempts per second at each job, from outside and from spawns.
pub fn first_attempts(system: System, traffic: F64, attempts: [F64]) -> List<F64> {
  var new_jobs = system.jobs.map(job => traffic * job.per_second)
  for position, parent in system.jobs {
    workers = F64(system.pools[parent.pool].workers)
    runs = attempts[position] / max(1.0, load(system, attempts, parent.pool) / workers)
    failures = runs * parent.fail_percent / 100.0
    for spawn in parent.spawns { new_jobs[spawn.job] += (runs - failures) * spawn.count }
  }

  new_jobs
}

// The attempts per second that these ones cause. In a steady state, they're the same. Every attempt
// that has a timeout times out in the backlogged pools, whatever their load.
fn caused(system: System, traffic: F64, attempts: [F64], backlogged: [Int] = []) -> List<F64> {
  new_jobs = first_attempts(system, traffic, attempts)
  List.filled_by(system.jobs.size, position => {
    job = system.jobs[position]
    is_stuck = backlogged.has(job.pool) and job.timeout_seconds is not none
    chance = if is_stuck { 1.0 } else { timeout_chance(system, attempts, job) }
    new_jobs[position] * fate(job, chance).attempts
  })
}

// What becomes of one job, on average.
pub data Fate { attempts: F64, given_up: F64, is_budget_spent: Bool }

// Follows a job from attempt to attempt, where each one times out with the chance `late`. A budget
// goes to the earliest retries.
fn fate(job: Job, late: F64) -> Fate {
  success = (1.0 - late) * (1.0 - job.fail_percent / 100.0)
  var so_far = Fate { attempts: 1.0, given_up: 0.0, is_budget_spent: false }
  var budget_left =
    job.retry_budget_percent.map(percent => F64(percent) / 100.0) else F64.infinity()
  var waiting_to_retry = 1.0 - success
  for _ in 0..job.retries {
    retried = min(waiting_to_retry, budget_left)
    if retried < waiting_to_retry { so_far.is_budget_spent = true }
    budget_left -= retried
    so_far.attempts += retried
    so_far.given_up += waiting_to_retry - retried
    waiting_to_retry = retried * (1.0 - success)
  }

  Fate { ..so_far, given_up: so_far.given_up + waiting_to_retry }
}

pub fn fate_under(system: System, attempts: [F64], job: Job) -> Fate {
  fate(job, timeout_chance(system, attempts, job))
}

pub fn is_throttled(system: System, attempts: [F64], pool: Int) -> Bool {
  if is_overloaded(system, attempts, pool) { return false }
  for position, job in system.jobs {
    if job.pool != pool or attempts[position] == 0.0 { continue }
    now = fate_under(system, attempts, job)
    in_empty_pool = fate_under(system, List.filled(attempts.size, 0.0), job)
    if now.is_budget_spent and 100.0 * now.given_up >= 100.0 * in_empty_pool.given_up + 1.0 {
      return true
    }
  }

  false
}

// Checks that these attempts cause themselves.
pub fn expect_steady(system: System, traffic: F64, attempts: [F64]) {
  for position, expected in caused(system, traffic, attempts) {
    expect (attempts[position] - expected).abs() <= 1e-7 * expected
  }
}

// Moves the attempts in short steps toward those that they cause, and returns whether they came to
// rest.
fn drift(
  system: System,
  traffic: F64,
  edit attempts: [F64],
  backlogged: [Int] = [],
  steps: Int = 4,  // Each goes one part in this many of the way.
) -> Bool {
  for _ in 0..250 * steps {
    var is_at_rest = true
    for position, target in caused(system, traffic, attempts, backlogged) {
      change = target - attempts[position]
      if not (change.abs() <= 1e-6 * target) { is_at_rest = false }
      attempts[position] += change / F64(steps)
    }

    if is_at_rest { return true }
  }

  false
}

fn pools_where(system: System, is_wanted: fn(Int) -> Bool) -> List<Int> {
  List.filled_by(system.pools.size, pool => pool).filter(pool => is_wanted(pool))
}

// A backlog in every combination of pools, and some random rates for the jobs that ever run.
fn starts(system: System, traffic: F64) -> List<List<F64>> {
  var found = List<List<F64>>()
  for combination in 0..(1 << system.pools.size) {
    var attempts = List.filled(system.jobs.size, 0.0)
    backlogged = pools_where(system, pool => ((combination >> pool) & 1) == 1)
    _ = drift(system, traffic, edit attempts, backlogged)
    found.push(attempts)
  }

  var rng = random.new(1)
  for _ in 0..4 {
    var attempts = copy found[0]
    for position, job in system.jobs {
      capacity = F64(system.pools[job.pool].workers) / job.work_seconds
      if attempts[position] > 0.0 {
        attempts[position] = capacity * (rng.float() * 8.0 - 5.0).exp()
      }
    }

    found.push(attempts)
  }

  found
}

// Each job's share given up wherever a backlog in some combination of pools comes to rest. The
// first combination has no pools.
pub fn shares_after_spikes(system: System, traffic: F64) -> List<List<F64>> {
  starts(system, traffic)[..1 << system.pools.size].filter_map(start => {
    var attempts = copy start
    if not drift(system, traffic, edit attempts) { return none }
    system.jobs.map(job => fate_under(system, attempts, job).given_up)
  })
}

// Whether a backlog in some combination of pools comes to rest with a pool overloaded, in steps so
// short that they can't shake the rates out of a storm.
pub fn settles_overloaded(system: System, traffic: F64) -> Bool {
  starts(system, traffic)[..1 << system.pools.size].any(start => {
    var attempts = copy start
    drift(system, traffic, edit attempts, steps: 100)
      and not pools_where(system, pool => is_overloaded(system, attempts, pool)).is_empty()
  })
}

// Whether these attempts still overload a pool long after all traffic has stopped.
pub fn outlasts_traffic(system: System, take attempts: List<F64>) -> Bool {
  _ = drift(system, 0.0, edit attempts)
  not pools_where(system, pool => is_overloaded(system, attempts, pool)).is_empty()
}

// The overloaded or throttled pools of each steady swamped state that some start leads to.
pub fn lasting_storms(system: System, traffic: F64) -> List<List<Size>> {
  var storms = List<List<Size>>()
  for start in starts(system, traffic) {
    var attempts = copy start
    if not drift(system, traffic, edit attempts) { continue }
    swamped = pools_where(system, pool => {
      is_overloaded(system, attempts, pool) or is_throttled(system, attempts, pool)
    })

    if not swamped.is_empty() { storms.push_unique(swamped.map(pool => Size(pool))) }
  }

  storms
}

pub fn lasting_storm(system: System, traffic: F64) -> List<Size>? {
  lasting_storms(system, traffic).first()
}
