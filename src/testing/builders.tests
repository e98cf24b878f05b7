// Builds systems for tests, from scratch or out of other systems.
import ../model { Bounds, Job, Pool, Spawn, System }

pub fn pool(name: Str, workers: Int) -> Pool {
  Pool { name, workers, bounds: Bounds { low: 1, high: model.most_workers } }
}

// A job in the first pool that takes a second.
pub fn job(per_second: F64, timeout_seconds: model.Seconds?, retries: Int) -> Job {
  Job {
    name: "job",
    pool: 0,
    per_second,
    work_seconds: 1.0,
    timeout_seconds,
    retries,
    bounds: Bounds { low: 0, high: model.most_retries },
    spawns: [],
  }
}

pub fn one_pool(workers: Int, jobs: [Job]) -> System {
  System { pools: [pool("main", workers)], jobs }
}

// One description of several systems that have nothing to do with each other.
pub fn side_by_side(parts: [System]) -> System {
  var whole = System { pools: [], jobs: [] }
  for part in parts {
    var jobs = copy part.jobs
    for edit each in jobs {
      each.pool += whole.pools.size
      for edit spawn in each.spawns { spawn.job += whole.jobs.size }
    }

    whole.pools.extend(part.pools)
    whole.jobs.append(jobs)
  }

  whole
}

// The same, except that each part's first job now and then spawns the next part's last but one.
// That links all of the pools, and hardly changes their loads.
pub fn linked(parts: [System]) -> System {
  var whole = side_by_side(parts), first = 0
  for position in 1..parts.size {
    next = first + parts[position - 1].jobs.size
    whole.jobs[first].spawns.push(Spawn { job: next + parts[position].jobs.size - 2, count: 0.001 })
    first = next
  }

  whole
}

// The system with bounds that allow no more workers and no fewer retries.
pub fn pinned(take system: System) -> System {
  for edit each in system.pools { each.bounds.high = each.workers }
  for edit each in system.jobs { each.bounds.low = each.retries }
  system
}

// A search through a million workers can take half a minute if the load is slow to settle.
pub const worker_cap = 1000

// The system with bounds that allow no pool more workers than the cap.
pub fn capped(take system: System) -> System {
  for edit each in system.pools { each.bounds.high = min(each.bounds.high, worker_cap) }
  system
}

// The system with no limits on jobs given up. The tests check `System.without_limits` against this,
// so it doesn't call that.
pub fn unlimited(take system: System) -> System {
  for edit each in system.jobs { each.max_given_up_percent = none }
  system
}
