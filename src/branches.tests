import ./description
import ./sweep
import ./testing/generators
import ./testing/samples

test "a storm that's easily knocked out is followed to its end in one go" {
  system = description.parse("""
    \{"pools": [\{"name": "a", "workers": 1}, \{"name": "b", "workers": 2}], "jobs": [
      \{"name": "j0", "pool": "a", "per_second": 0.165, "work_seconds": 0.078,
        "timeout_seconds": 63, "retries": 25,
        "spawns": [\{"job": "j2", "count": 0.297}, \{"job": "j3", "count": 0.212}]},
      \{"name": "j1", "pool": "b", "work_seconds": 2.914, "timeout_seconds": 1.391, "retries": 1,
        "spawns": [\{"job": "j3", "count": 0.731}]},
      \{"name": "j2", "pool": "a", "work_seconds": 0.164, "timeout_seconds": 108, "retries": 25,
        "spawns": [\{"job": "j3", "count": 0.365}, \{"job": "j4", "count": 7.88}]},
      \{"name": "j3", "pool": "a", "work_seconds": 7.775, "timeout_seconds": 1.42, "retries": 25},
      \{"name": "j4", "pool": "b", "work_seconds": 0.313, "timeout_seconds": 63, "retries": 1,
        "spawns": [\{"job": "j1", "count": 0.484}]}
    ]}
    """)

  backlog = each(backlogs.spikes(system))
  state = steady.after_spike(system, 0.02, backlog).value
  if is_healthy(state) { return }
  end = follow_down(system, Point { traffic: 0.02, state }, backlog).value
  expect is_healthy(steady.after_spike(system, end.traffic * 0.999, backlog).value)
}

test "a storm that only survives tiny changes of traffic in long steps is still quick to follow" {
  found = sweep.thresholds(generators.jittered(samples.seesaw(), 1.5, each(274, 390, 3807)))
  expect found.value.recovery() == 0.0 and found.effort < 500_000_000  // That's about a second.
}
