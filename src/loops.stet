// Deals with the loops of spawns whose jobs just about replace themselves. Those pile up until a
// pool is full, but hardly any faster than new jobs arrive, so the solver would take them to be at
// rest.
import graph { Graph }
import ./backlogs { Backlog }
import ./chances
import ./model { Job, System }
import ./queueing { Queue }

// Jobs that spawn this share of their own attempts are taken to replace themselves.
const self_fed_share = 0.99999999

// From this share, they multiply fast enough to fill a pool in a few rounds of the solver.
const brisk_share = 1.01

// The loops of jobs that barely replace themselves for as long as this backlog lasts.
pub fn fed_by(system: System, backlog: Backlog) -> List<List<Size>> {
  attempts_each = system.jobs.map(job => {
    wait = backlog.wait_in(job.pool, queueing.no_wait)
    chances.attempts_per_job(job, chances.share_missed(job, wait))
  })

  barely_self_fed(system, attempts_each)
}

// Jobs that replace themselves never run out of a backlog, so they run as fast as their fullest
// pool allows. This is how many times faster that is for each job than at its present rate. New
// jobs alone would take them there too, but so slowly that they'd seem to settle on the way.
pub fn speedups(system: System, loops: [List<Size>], fullness: fn(Size, Job) -> F64) -> List<F64> {
  var factors = List.filled(system.jobs.size, 1.0)
  for jobs in loops {
    var fullest = 0.0
    for position in jobs {
      fullest = max(fullest, fullness(position, system.jobs[position]))
    }

    if fullest == 0.0 { continue }  // No traffic has reached this loop.
    for position in jobs { factors[position] = max(factors[position], 1.0 / fullest) }
  }

  factors
}

// Whether some running jobs replace themselves without ever leaving a pool that has this backlog.
pub fn never_shrinks(system: System, backlog: Backlog, attempts: [F64]) -> Bool {
  fed_by(system, backlog).any(jobs => {
    pool = system.jobs[jobs[0]].pool
    backlog.covers(pool) and jobs.all(job => system.jobs[job].pool == pool and attempts[job] > 0.0)
  })
}

// Jobs that replace themselves pile up until a pool is full. But once they far outnumber the new
// ones, a round adds so little that the rates seem to have settled. This looks for jobs in pools
// with room whose attempts are all spawned by each other, or are retries of those that failed.
pub fn is_still_growing(system: System, attempts: [F64], queues: [Queue]) -> Bool {
  var suspects = List.filled_by(attempts.size, position => {
    attempts[position] > 0.0 and not queues[system.jobs[position].pool].is_overloaded()
  })

  loop {
    var spawned = List.filled(attempts.size, 0.0)
    for position, job in system.jobs {
      if not suspects[position] { continue }
      worked = attempts[position] * (1.0 - job.fail_chance())
      for spawn in job.spawns { spawned[spawn.job] += worked * spawn.count }
    }

    remaining = List.filled_by(attempts.size, position => {
      job = system.jobs[position]
      suspects[position]
        and spawned[position] * chances.attempts_per_job(job, job.fail_chance())
          >= attempts[position] * self_fed_share
    })

    if remaining == suspects { return suspects.has(true) }
    suspects = remaining
  }
}

// The jobs of each barely self-fed loop, given the mean attempts at each job. A full pool holds
// back the loops that pass through it, but not a smaller one inside them, so each pool's own count
// too.
fn barely_self_fed(system: System, attempts_each: [F64]) -> List<List<Size>> {
  var found = self_fed(system, attempts_each, _ => true)
  for only in Set.of(found.flat_map(jobs => jobs.map(job => system.jobs[job].pool))) {
    for jobs in self_fed(system, attempts_each, pool => pool == only) { found.push_unique(jobs) }
  }

  found.filter(jobs => not spawns_share(system, attempts_each, jobs, brisk_share))
}

fn self_fed(system: System, attempts_each: [F64], has_pool: fn(Size) -> Bool) -> List<List<Size>> {
  spawns = Graph.of(system.jobs, (edges, job) => {
    for spawn in job.spawns {
      if spawn.count > 0.0 and has_pool(job.pool) { edges.add(spawn.job) }
    }
  })

  var loops = Map<Int, List<Size>>()
  for job, cycle in spawns.cycles() {
    if cycle is some(number) { loops.get_or_insert(number, []).push(job) }
  }

  loops.values().filter(jobs => spawns_share(system, attempts_each, jobs, self_fed_share))
}

// Whether these jobs spawn at least this share of their own attempts, in the long run. It takes
// them out one at a time, and credits what each would have spawned to the jobs that spawn it. If
// they do, some job is then left doing so alone.
fn spawns_share(system: System, attempts_each: [F64], jobs: [Size], share: F64) -> Bool {
  // `gains[a][b]` is the number of attempts at job b that come of one attempt at job a.
  var gains = jobs.map(parent => {
    job = system.jobs[parent]
    var row = List.filled(jobs.size, 0.0)
    for spawn in job.spawns {
      child = jobs.find(spawn.job) else continue
      row[child] += (1.0 - job.fail_chance()) * spawn.count * attempts_each[spawn.job]
    }

    row
  })

  while gains.pop() is some(taken) {
    last = gains.size
    if taken[last] >= share { return true }
    for edit row in gains {
      if row[last] == 0.0 { continue }
      passed_on = row[last] / (share - taken[last])
      for child in 0..last { row[child] += passed_on * taken[child] }
    }
  }

  false
}
