// Makes random systems for tests. A seed always gives the same one.
import random
import ../model { Bounds, Job, Pool, Spawn, System }
import ./builders { job, one_pool, pool }

// A number between the two, with each order of magnitude as likely.
fn spread(edit rng: random.Rng, low: F64, high: F64) -> F64 { low * (high / low).pow(rng.float()) }

// Up to three pools and five jobs, with spawns in any direction and bounds that may exclude the
// present values.
pub fn generated(seed: u32) -> System {
  var rng = random.new(u64(seed))
  pool_count = rng.between(1, 3)
  job_count = rng.between(1, 5)

  var pools = List<Pool>(), jobs = List<Job>()
  for position in 0..pool_count {
    low = rng.between(1, 6)
    bounds = Bounds { low, high: low + rng.below(80) }
    pools.push(Pool { name: "p{position}", workers: rng.between(1, 30), bounds })
  }

  for position in 0..job_count {
    var spawns = List<Spawn>()
    for child in 0..job_count {
      most = if child > position { 3.0 } else { 0.2 }
      if rng.chance(0.25) {
        spawns.push(Spawn { job: child, count: most * (0.01 + rng.float()) })
      }
    }

    work_seconds = (rng.float() * 4.0 - 3.0).exp()
    timeout_seconds = work_seconds * (rng.float() * 5.0).exp()
    low = rng.below(3) / 2
    jobs.push(Job {
      name: "j{position}",
      pool: rng.below(pool_count),
      per_second: if position == 0 or rng.chance(0.5) { 0.01 + rng.float() * 4.0 } else { 0.0 },
      work_seconds,
      timeout_seconds: if rng.chance(0.85) { timeout_seconds } else { none },
      retries: rng.below(6),
      bounds: Bounds { low, high: low + rng.below(6) },
      spawns,
    })
  }

  System { pools, jobs }
}

// Two to four pools whose jobs spawn each other heavily, so that one pool's storm often feeds or
// starves another's.
pub fn tangled(seed: u32) -> System {
  var rng = random.new(u64(seed))
  pool_count = rng.between(2, 4)
  job_count = rng.between(pool_count, 8)

  var pools = List<Pool>(), jobs = List<Job>()
  for position in 0..pool_count { pools.push(pool("p{position}", rng.between(1, 30))) }

  for position in 0..job_count {
    var spawns = List<Spawn>()
    for child in 0..job_count {
      if child > position and rng.chance(0.35) {
        spawns.push(Spawn { job: child, count: spread(edit rng, 0.2, 8.0) })
      } else if rng.chance(0.05) {
        spawns.push(Spawn { job: child, count: spread(edit rng, 0.005, 0.3) })
      }
    }

    work_seconds = spread(edit rng, 0.05, 5.0)
    timeout_seconds = work_seconds * spread(edit rng, 3.0, 300.0)
    jobs.push(Job {
      name: "j{position}",
      pool: rng.below(pool_count),
      per_second: if position == 0 or rng.chance(0.4) { spread(edit rng, 0.02, 3.0) } else { 0.0 },
      work_seconds,
      timeout_seconds: if rng.chance(0.75) { timeout_seconds } else { none },
      retries: [0, 1, 2, 3, 5, 10, 25][rng.below(7)],
      bounds: Bounds { low: 0, high: model.most_retries },
      spawns,
    })
  }

  System { pools, jobs }
}

// A generated or tangled system in which most jobs fail now and then, and half have a budget.
pub fn flaky(seed: u32) -> System {
  var rng = random.new(u64(seed) + (1 << 32))
  var system = if rng.chance(0.5) { tangled(seed) } else { generated(seed) }
  for edit each in system.jobs {
    if rng.chance(0.6) { each.fail_percent = spread(edit rng, 0.1, 98.0) }
    if rng.chance(0.5) {
      each.retry_budget_percent = rng.between(1, [10, 100, 1000][rng.below(3)])
    }
  }

  system
}

// A generated or flaky system in which half of the jobs have a limit on their share given up.
pub fn limited(seed: u32) -> System {
  var rng = random.new(u64(seed) + (2 << 32))
  var system = if rng.chance(0.5) { flaky(seed) } else { generated(seed) }
  for edit each in system.jobs {
    if rng.chance(0.5) { each.max_given_up_percent = spread(edit rng, 0.01, 99.0) }
  }

  system
}

// Two or three pools with a job each, which spawn each other in a loop that dies out unless retries
// keep it going.
pub fn ring(seed: u32) -> System {
  var rng = random.new(u64(seed))
  size = rng.between(2, 3)

  var pools = List<Pool>(), jobs = List<Job>()
  for position in 0..size {
    bounds = Bounds { low: 1, high: builders.worker_cap }
    pools.push(Pool { name: "p{position}", workers: rng.between(1, 20), bounds })

    count = if position == 0 { spread(edit rng, 0.1, 0.8) } else { 1.0 }
    work_seconds = spread(edit rng, 0.1, 2.0)
    jobs.push(Job {
      ..job(if position == 0 { spread(edit rng, 0.1, 5.0) } else { 0.0 }, none, 0),
      name: "j{position}",
      pool: position,
      work_seconds,
      timeout_seconds: work_seconds * spread(edit rng, 10.0, 300.0),
      retries: [0, 0, 1, 3, 5][rng.below(5)],
      spawns: [Spawn { job: (position + 1) % size, count }],
    })
  }

  System { pools, jobs }
}

// A loop of one to three jobs that exactly replaces itself while the first pool has a backlog, at
// any scale. The loop may pass through a pool that always has room, and may feed other jobs.
pub fn self_fed(seed: u32) -> System {
  var rng = random.new(u64(seed))
  size = rng.between(1, 3)
  attempts = [2, 4, 5, 10][rng.below(4)]
  work_seconds = spread(edit rng, 0.001, 10.0)

  var first = Job {
    ..job(spread(edit rng, 1e-6, 1.0), 100.0 * work_seconds, attempts - 1),
    work_seconds,
  }

  if rng.chance(0.3) {
    first.retries = 25
    first.retry_budget_percent = 100 * (attempts - 1)
  }

  var count = 1.0 / F64(attempts)
  if rng.chance(0.3) {
    first.fail_percent = 20.0
    count *= 1.25
  }

  var jobs: List<Job> = [first]
  for position in 1..size {
    jobs[position - 1].spawns.push(Spawn { job: position, count: 2.0 })
    count /= 2.0
    jobs.push(Job { ..job(0.0, none, 0), pool: rng.below(2), work_seconds: work_seconds / 100.0 })
  }

  jobs[size - 1].spawns.push(Spawn { job: 0, count })
  for _ in 0..rng.below(3) {
    jobs[rng.below(size)].spawns.push(Spawn { job: jobs.size, count: spread(edit rng, 0.1, 3.0) })
    jobs.push(Job { ..job(0.0, 30.0, rng.below(4)), pool: 2 * rng.below(2), work_seconds })
  }

  workers = spread(edit rng, 1.0, 1e6).to_int_clamped(1, model.most_workers)
  pools: List<Pool> = [
    pool("a", workers),
    pool("b", model.most_workers),
    pool("c", rng.between(1, 100)),
  ]
  System { pools, jobs }
}

// One pool, where the first job's retries can keep the others waiting, and lose few of its own.
pub fn bystanders(seed: u32) -> System {
  var rng = random.new(u64(seed))
  timeout_seconds = spread(edit rng, 4.0, 12.0)
  var jobs: List<Job> = [
    Job {
      ..job(1.0, timeout_seconds, rng.between(6, 25)),
      retry_budget_percent: rng.between(20, 100),
    },
  ]

  for position in 1..rng.between(2, 4) {
    jobs.push(Job {
      ..job(spread(edit rng, 0.02, 1.0), timeout_seconds * spread(edit rng, 0.3, 10.0), 0),
      name: "j{position}",
      work_seconds: spread(edit rng, 0.05, 0.5),
      max_given_up_percent: if rng.chance(0.5) { spread(edit rng, 0.01, 1.0) } else { none },
    })
  }

  one_pool(rng.between(5, 30), jobs)
}

// The same system with each time, rate and count changed by up to this factor.
pub fn jittered(take system: System, factor: F64, seed: u32) -> System {
  var rng = random.new(u64(seed))
  for edit each in system.jobs {
    each.per_second *= spread(edit rng, 1.0 / factor, factor)
    each.work_seconds *= spread(edit rng, 1.0 / factor, factor)
    if each.timeout_seconds is some(seconds) {
      each.timeout_seconds = seconds * spread(edit rng, 1.0 / factor, factor)
    }

    for edit spawn in each.spawns { spawn.count *= spread(edit rng, 1.0 / factor, factor) }
  }

  system
}
