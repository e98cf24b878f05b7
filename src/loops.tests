import ./model { Spawn }
import ./testing/builders { job, pool }

// Each job is given by its pool, and the jobs that it spawns with their counts.
fn found_in(jobs: [(Size, List<(Size, F64)>)]) -> List<List<Size>> {
  system = System {
    pools: [pool("a", 1), pool("b", 1)],
    jobs: jobs.map(((at, spawns)) => Job {
      ..job(1.0, none, 0),
      pool: at,
      spawns: spawns.map(((child, count)) => Spawn { job: child, count }),
    }),
  }

  barely_self_fed(system, List.filled(jobs.size, 2.0))
}

test "a loop is found if it replaces itself, and doesn't grow fast" {
  (count, is_found) = each((0.499999, false), (0.5, true), (0.504, true), (0.506, false))
  expect found_in([(0, [(0, count)])]).size == if is_found { 1 } else { 0 }
}

test "loops that share jobs add up, and the jobs that they only feed are left out" {
  // Half of job 0's attempts come back through job 1, which loops too, and half through job 2.
  (count, expected): (F64, List<List<Size>>) = each((0.124, []), (0.125, [[0, 1, 2]]))
  expect found_in([
    (0, [(1, 0.25), (2, 1.0), (3, 5.0)]),
    (1, [(1, 0.25), (0, 0.25)]),
    (0, [(0, count)]),
    (1, [(0, 0.0)]),
  ]) == expected
}

test "a pool's own loop is found inside one that grows fast" {
  expect found_in([(0, [(0, 0.5), (1, 1.0)]), (1, [(0, 1.0)])]) == [[0]]
}
