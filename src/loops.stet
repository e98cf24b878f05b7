// Finds the loops of spawns whose jobs just about replace themselves. Those pile up until a pool is
// full, but hardly any faster than new jobs arrive.
import graph { Graph }
import ./model { System }

// Jobs that spawn this share of their own attempts are taken to replace themselves.
pub const self_fed_share = 0.99999999

// From this share, they multiply fast enough to fill a pool in a few rounds of the solver.
const brisk_share = 1.01

// The jobs of each such loop, given the mean number of attempts at each job. A full pool holds back
// the loops that pass through it, but not a smaller one inside them, so each pool's own count too.
pub fn barely_self_fed(system: System, attempts_each: [F64]) -> List<List<Size>> {
  var found = self_fed(system, attempts_each, _ => true)
  for only in Set.of(found.flat_map(jobs => jobs.map(job => system.jobs[job].pool))) {
    for jobs in self_fed(system, attempts_each, pool => pool == only) { found.push_unique(jobs) }
  }

  found.filter(jobs => not spawns_share(system, attempts_each, jobs, brisk_share))
}

fn self_fed(system: System, attempts_each: [F64], has_pool: fn(Size) -> Bool) -> List<List<Size>> {
  spawns = Graph.of(system.jobs, (edges, job) => {
    for spawn in job.spawns {
      if spawn.count > 0.0 and has_pool(job.pool) { edges.add(spawn.job) }
    }
  })

  var loops = Map<Int, List<Size>>()
  for job, cycle in spawns.cycles() {
    if cycle is some(number) { loops.get_or_insert(number, []).push(job) }
  }

  loops.values().filter(jobs => spawns_share(system, attempts_each, jobs, self_fed_share))
}

// Whether these jobs spawn at least this share of their own attempts, in the long run. It takes
// them out one at a time, and credits what each would have spawned to the jobs that spawn it. If
// they do, some job is then left doing so alone.
fn spawns_share(system: System, attempts_each: [F64], jobs: [Size], share: F64) -> Bool {
  // `gains[a][b]` is the number of attempts at job b that come of one attempt at job a.
  var gains = jobs.map(parent => {
    job = system.jobs[parent]
    var row = List.filled(jobs.size, 0.0)
    for spawn in job.spawns {
      child = jobs.find(spawn.job) else continue
      row[child] += (1.0 - job.fail_chance()) * spawn.count * attempts_each[spawn.job]
    }

    row
  })

  while gains.pop() is some(taken) {
    last = gains.size
    if taken[last] >= share { return true }
    for edit row in gains {
      if row[last] == 0.0 { continue }
      passed_on = row[last] / (share - taken[last])
      for child in 0..last { row[child] += passed_on * taken[child] }
    }
  }

  false
}
