// Splits a system into the parts that no spawns link, which can't affect each other.
import ./model { Job, Spawn, System }

// A part as a system of its own, and the positions that its pools and jobs have in the whole.
pub data Part { system: System, pools: List<Size>, jobs: List<Size> }

// Sorts some pools by whether spawns link them, in either direction or through any other pools.
pub fn families(system: System, pools: [Size]) -> List<List<Size>> {
  var labels = List.filled_by(system.pools.size, pool => pool)
  for job in system.jobs {
    for spawn in job.spawns {
      (kept, merged) = (labels[job.pool], labels[system.jobs[spawn.job].pool])
      labels = labels.map(label => if label == merged { kept } else { label })
    }
  }

  pools.group_by(pool => labels[pool]).values()
}

// The pools of each part.
fn pieces(system: System) -> List<List<Size>> {
  families(system, List.filled_by(system.pools.size, pool => Size(pool)))
}

pub fn is_one_piece(system: System) -> Bool { pieces(system).size == 1 }

// The parts that have any traffic.
pub fn of(system: System) -> List<Part> {
  pieces(system)
    .map(pools => part(system, pools))
    .filter(each => each.system.jobs.any(job => job.per_second > 0.0))
}

fn part(whole: System, pools: [Size]) -> Part {
  jobs =
    List.filled_by(whole.jobs.size, job => Size(job)).filter(job => pools.has(whole.jobs[job].pool))
  system = System {
    pools: pools.map(pool => whole.pools[pool]),
    jobs: jobs.map(position => {
      job = whole.jobs[position]
      Job {
        ..job,
        pool: pools.find(job.pool) else panic("the part's jobs are those of its pools"),
        spawns: job.spawns.map(spawn => Spawn {
          ..spawn,
          job: jobs.find(spawn.job) else panic("no spawn leaves a part"),
        }),
      }
    }),
  }

  Part { system, pools, jobs }
}
