import ./description
import ./model { Job }
import ./testing/builders { job, one_pool, pool }
import ./testing/generators
import ./testing/measures
import ./testing/plain
import ./testing/samples

fn overloaded_at(system: System, traffic: F64) -> List<List<Size>> {
  measures.level_at(system, traffic).states.map(state => state.overloaded_pools())
}

// --- The states at a level ---

test "there's one state on either side of the gap, and two inside it" {
  system = one_pool(8, [job(4.0, 20.0, 3)])
  expect overloaded_at(system, 0.499) == [[]]
  expect overloaded_at(system, 0.5) == [[], [0]]
  expect overloaded_at(system, 2.0) == [[0]]
}

test "pools that can be swamped apart give a state for each" {
  jobs: List<Job> = [job(4.0, 20.0, 3), Job { ..job(4.0, 20.0, 3), pool: 1 }]
  system = System { pools: [pool("a", 8), pool("b", 8)], jobs }
  expect overloaded_at(system, 1.0).sorted() == [[], [0], [0, 1], [1]]
}

test "states that differ only in their throttled pools are each shown" {
  system = builders.side_by_side(List.filled(2, samples.checkout(41)))
  states = measures.level_at(system, 1.0).states
  expect states.all(state => state.overloaded_pools().is_empty())
  expect states.map(state => state.throttled_pools).sorted() == [[], [0], [0, 1], [1]]
}

test "both states are found at both ends of the gap" (seed: u32) {
  system = generators.generated(seed)
  thresholds = sweep.thresholds(system).value

  // A storm that lasts with no traffic needn't last all the way up to collapse.
  if thresholds is not :gap(_, _) or thresholds.recovery() == 0.0 { return }
  level = at(system, thresholds, each(thresholds.recovery(), thresholds.collapse()))
  expect level.has_healthy() and (level.has_swamped() or level.can_swing)
}

test "every state at a level is steady at that level, wherever it started" (seed: u32, level: u8) {
  system = generators.tangled(seed)
  thresholds = sweep.thresholds(system).value
  traffic = measures.usable(thresholds.collapse()) * (F64(level) + 1.0) / 200.0
  for state in at(system, thresholds, traffic).states {
    plain.expect_steady(system, traffic, state.attempts)
  }
}

test "in every state, each job's retries are within its budget" (seed: u32, level: u8) {
  system = generators.flaky(seed)
  thresholds = sweep.thresholds(system).value
  traffic = measures.usable(thresholds.collapse()) * (F64(level) + 1.0) / 200.0
  for state in at(system, thresholds, traffic).states {
    plain.expect_steady(system, traffic, state.attempts)
    for position, first in plain.first_attempts(system, traffic, state.attempts) {
      percent = system.jobs[position].retry_budget_percent else continue
      expect state.attempts[position] - first <= first * (F64(percent) / 100.0 + 1e-8)
    }
  }
}

// --- Storms that are hard to find ---

test "a level isn't safe if a backlog in only some of the pools lasts" {
  system = samples.two_of_three()
  expect overloaded_at(system, 1.49) == [[]]
  expect overloaded_at(system, 2.0) == [[], [0, 1]]

  // The level finds that storm by itself, with no branch to start from.
  expect at(system, :never_healthy, 2.0).has_swamped()
}

test "a storm is shown where a sudden start would tip another pool and starve it" {
  expect plain.lasting_storm(samples.relay(), 1.0) == [1]
  expect overloaded_at(samples.relay(), 1.0) == [[], [1]]
}

test "a storm is shown that long steps would ring out of" {
  system = description.parse("""
    \{"pools": [\{"name": "a", "workers": 97}, \{"name": "b", "workers": 99}], "jobs": [
      \{"name": "j0", "pool": "a", "per_second": 6, "work_seconds": 0.38,
        "timeout_seconds": 160, "retries": 3, "spawns": [\{"job": "j1", "count": 0.42},
          \{"job": "j3", "count": 0.36}, \{"job": "j5", "count": 0.31}]},
      \{"name": "j1", "pool": "b", "per_second": 0.26, "work_seconds": 0.17,
        "timeout_seconds": 7.5, "retries": 1, "spawns": [\{"job": "j4", "count": 7.7}]},
      \{"name": "j2", "pool": "b", "work_seconds": 2.4, "timeout_seconds": 55, "retries": 3},
      \{"name": "j3", "pool": "b", "work_seconds": 0.12, "timeout_seconds": 4.4, "retries": 1,
        "spawns": [\{"job": "j1", "count": 0.019}]},
      \{"name": "j4", "pool": "a", "work_seconds": 0.54, "timeout_seconds": 21, "retries": 2,
        "spawns": [\{"job": "j2", "count": 0.21}]},
      \{"name": "j5", "pool": "b", "work_seconds": 2, "timeout_seconds": 140, "retries": 1,
        "spawns": [\{"job": "j0", "count": 0.009}, \{"job": "j4", "count": 0.022}]}
    ]}
    """)

  expect overloaded_at(system, 1.0) == [[], [0]]
}

test "a storm is shown that only very short steps settle in, and recovery is below it" {
  system = samples.seesaw()
  thresholds = sweep.thresholds(system).value
  expect thresholds.recovery() < 0.8

  (traffic, loads) = each((1.0, "94.3% 148.7%"), (0.8, "94.9% 146.5%"))
  level = at(system, thresholds, traffic)
  expect level.states.map(state => state.overloaded_pools()) == [[], [2]] and not level.can_swing
  expect level.states[1].queues[1..].map(queue => figures.load(queue)).join(" ") == loads
  plain.expect_steady(system, traffic, level.states[1].attempts)
}

// --- Verdicts, against the plain model ---

test "no level inside a gap is called clear where the plain model finds a storm" {
  system = each(samples.fickle().map(((fickle, _)) => fickle) + [samples.relay()])
  thresholds = sweep.thresholds(system).value
  for step in 1..1000 {
    traffic = thresholds.recovery() * F64(1.001).powi(step)
    if at(system, thresholds, traffic).is_clear() {
      expect plain.lasting_storm(system, traffic) is none
    }
  }
}

test "no level is safe where the plain model leaves a pool throttled" (seed: u32, level: u8) {
  // Throttled storms are commonest just above recovery.
  system = generators.flaky(seed)
  thresholds = sweep.thresholds(system).value
  traffic = measures.usable(thresholds.recovery()) * (F64(level) + 30.0) / 256.0
  if at(system, thresholds, traffic).is_safe() {
    expect plain.lasting_storm(system, traffic) is none
  }
}

test "no level seems to recover where a spike costs a job more, by the plain model" (
  seed: u32,
  level: u8,
) {
  // A second healthy state is commonest just under recovery.
  system = generators.bystanders(seed)
  thresholds = sweep.thresholds(system).value
  traffic = thresholds.recovery() * (1.0 - 0.00001 * F64(1.02).powi(Int(level)))
  if not at(system, thresholds, traffic).shows_no_risk() { return }

  // The margins allow for the model's own error, and for a share being rounded when it's printed.
  outcomes = plain.shares_after_spikes(system, traffic)
  for shares in outcomes {
    for position, share in shares {
      (before, after) = (100.0 * outcomes[0][position], 100.0 * share)
      limit = system.jobs[position].max_given_up_percent else 100.0
      expect after < before + 1.01 and not (before < limit * 0.99 and after > limit * 1.01)
    }
  }
}

// --- The levels that are listed ---

test "the levels shown are round, and pass collapse" {
  expect worth_showing(sweep.thresholds(one_pool(6, [job(2.0, none, 0)])).value)
    == [0.5, 1.0, 1.5, 2.0, 2.5, 3.0, 3.5]
  expect worth_showing(sweep.thresholds(one_pool(3, [job(4.0, none, 0)])).value)
    == [0.1, 0.2, 0.3, 0.4, 0.5, 0.6, 0.7, 0.8]
}

test "the levels shown are few, and never step over a gap" (seed: u32) {
  thresholds = sweep.thresholds(generators.generated(seed)).value
  shown = worth_showing(thresholds)
  expect shown.size <= 12
  if thresholds is :gap(_, _) {
    expect shown.any(level => thresholds.recovery() < level < thresholds.collapse())
  }
}
