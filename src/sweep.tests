import ./description
import ./model { Job, Spawn }
import ./testing/builders { job, one_pool, pool }
import ./testing/generators
import ./testing/measures { is_close }
import ./testing/plain
import ./testing/samples

// Checks that the plain model finds a storm at the recovery level, and none just under it.
fn expect_exact_recovery(system: System) {
  recovery = thresholds(system).value.recovery()
  expect plain.lasting_storm(system, recovery * 1.001) is not none
  expect plain.lasting_storm(system, recovery * 0.999) is none
}

// --- Thresholds with exact answers ---

test "with one worker, both thresholds match the curve of traffic against load" {
  retries = each(1, 2, 25)
  timeout = each(5.0, 20.0, 300.0)

  // Each load is steady at one traffic level, and the healthy branch ends at the highest of those.
  var highest = 0.0
  for step in 0..20_000 {
    load = F64(step) / 20_000.0
    chance = (-(1.0 - load) * timeout).exp()
    highest = max(highest, load * (1.0 - chance) / (1.0 - chance.powi(retries + 1)))
  }

  found = thresholds(one_pool(1, [job(1.0, timeout, retries)])).value
  expect is_close(found.collapse(), highest, :threshold)
  expect is_close(found.recovery(), 1.0 / F64(retries + 1), :threshold)
}

test "without retries there's no gap, and collapse begins at capacity" {
  found = thresholds(one_pool(8, [job(2.0, each(none, some(10.0)), 0)])).value
  expect found is :no_gap(_)
  expect is_close(found.collapse(), 4.0, :threshold) and found.recovery() == found.collapse()
}

test "a few retries of a rare job open no gap" {
  expect thresholds(one_pool(8, [job(4.0, none, 0), job(0.01, 5.0, 2)])).value is :no_gap(_)
}

// --- Storms that need just the right backlog ---

test "a storm is found even where another pool's storm would starve it" {
  // When the first pool is swamped, the flood of retries crowds out the job that feeds the second.
  flood = job(1.0, 30.0, 9)
  feeder = Job { ..job(1.0, none, 0), spawns: [Spawn { job: 2, count: 1.0 }] }
  child = Job { ..job(0.0, 30.0, 3), pool: 1 }
  system = System { pools: [pool("a", 10), pool("b", 3)], jobs: [flood, feeder, child] }
  expect is_close(thresholds(system).value.recovery(), 0.75, :threshold)
}

test "a storm is found that needs a backlog in two pools out of three" {
  expect is_close(thresholds(samples.two_of_three()).value.recovery(), 1.5, :threshold)
  expect_exact_recovery(samples.two_of_three())
  expect_exact_recovery(generators.tangled(each(2836, 3145, 3704, 6647, 24253)))
}

test "a storm is found that one more overloaded pool would starve" {
  system = generators.tangled(129900)
  expect plain.lasting_storm(system, 0.11) == [2, 3]
  expect thresholds(system).value.recovery() < 0.11
  expect_exact_recovery(system)
}

// --- Storms that are easily lost ---

test "a storm that's lost on the way down is found again" {
  // Two pools keep each other swamped, but a long step down lets one of them recover.
  expect thresholds(generators.generated(3048345018)).value.recovery() == 0.0
}

test "a storm that lasts only at low traffic is found" {
  expect thresholds(generators.generated(each(2810, 12893, 57775))).value.recovery() == 0.0
}

test "a storm is found that lasts only in a middle range of traffic" {
  (system, traffic) = each(samples.fickle())
  expect plain.lasting_storm(system, traffic) is not none
  expect thresholds(system).value.recovery() < traffic
  expect_exact_recovery(system)
}

test "a storm is found where two pools push back on each other hard" {
  system = description.parse("""
    \{"pools": [\{"name": "a", "workers": 30}, \{"name": "b", "workers": 30}], "jobs": [
      \{"name": "j1", "pool": "a", "per_second": 0.1, "work_seconds": 8.12,
        "spawns": [\{"job": "j2", "count": 4.35}, \{"job": "j3", "count": 3}]},
      \{"name": "j2", "pool": "b", "per_second": 2.427, "work_seconds": 3.905,
        "spawns": [\{"job": "j3", "count": 0.27}]},
      \{"name": "j3", "pool": "b", "per_second": 0.149, "work_seconds": 0.083,
        "timeout_seconds": 1.7, "retries": 2, "spawns": [\{"job": "j4", "count": 7.9}]},
      \{"name": "j4", "pool": "a", "work_seconds": 0.293, "timeout_seconds": 43, "retries": 2}
    ]}
    """)

  found = thresholds(system).value
  expect found.recovery() < 2.5 < found.collapse()
}

test "a storm that's barely overloaded isn't shaken off by the solver's own steps" {
  expect_exact_recovery(generators.tangled(each(2476, 9639, 11843)))
}

// --- Throttled pools ---

test "a storm that a budget holds short of overload isn't recovery" {
  system = samples.checkout(each(20, 41, 100))
  expect_exact_recovery(system)
  expect thresholds(system).value is :gap(recovery, _)
    and recovery.state is some(storm)
    and storm.throttled_pools == [0]
    and storm.queues[0].utilization() < 1.0
}

test "a throttled storm is found that needs a backlog in two pools out of three" {
  var system = samples.two_of_three()
  for at in [1, 2] { system.jobs[at].retry_budget_percent = 299 }
  expect_exact_recovery(system)
}

test "collapse begins where a pool is first throttled, though it's healthy again higher up" {
  system = samples.diluted()
  expect plain.lasting_storm(system, 0.8) == [1] and plain.lasting_storm(system, 1.05) is none
  expect thresholds(system).value is :no_gap(_) and thresholds(system).value.collapse() < 0.6
  expect_exact_recovery(system)
}

test "a throttled pool is looked for below a level where no pool is at risk" {
  system = samples.diluted()
  expect steady.pools_at_risk(system, 1.05).value.is_empty()
  expect find_storm(system, 1.05, :every_level).value is not none
}

// --- Unlinked parts ---

test "a storm is still found when its system is described three times over" {
  system = builders.side_by_side(List.filled(each(1, 3), samples.three_of_four()))
  expect is_close(thresholds(system).value.recovery(), 1.0, :threshold)
}

test "unrelated systems recover when the slowest of them does" (picks: [(Bool, u8); 4]) {
  parts = samples.needing_groups(picks)
  lowest =
    parts.map(part => thresholds(part).value.recovery()).min() else panic("there are four parts")
  expect is_close(thresholds(builders.side_by_side(parts)).value.recovery(), lowest, :threshold)
}

// --- Loops of spawns ---

test "two long loops of spawns don't make a quiet system look broken" {
  // One crawl has 500 pages and the other 1,000, which together keep 1.5 workers busy.
  crawl = Job { ..job(0.01, none, 0), work_seconds: 0.1 }
  system = one_pool(20, [
    Job { ..crawl, spawns: [Spawn { job: 0, count: 0.998 }] },
    Job { ..crawl, spawns: [Spawn { job: 1, count: 0.999 }] },
  ])

  found = thresholds(system).value
  expect found is :no_gap(_) and is_close(found.collapse(), 20.0 / 1.5, :threshold)
}

test "a loop through fifty kinds of job settles at its exact load" {
  steps = List.filled_by(50, step => Job {
    ..job(if step == 0 { 1.0 } else { 0.0 }, none, 0),
    spawns: [Spawn { job: (step + 1) % 50, count: if step == 49 { 0.9 } else { 1.0 } }],
  })

  expect steady.after_spike(one_pool(1000, steps), 1.0, :nowhere).value is some(state)
    and is_close(state.queues[0].load, 500.0, :threshold)
}

test "retries in a loop of spawns can keep a storm going with no traffic" {
  page = Job { ..job(1.0, 30.0, 3), spawns: [Spawn { job: 0, count: 0.5 }] }
  found = thresholds(one_pool(8, [page])).value
  expect found.collapse() > 1.0 and found.recovery() == 0.0
}

test "jobs that replace themselves are never healthy" {
  page = Job { ..job(1.0, none, 0), spawns: [Spawn { job: 0, count: each(1.0, 2.0) }] }
  expect thresholds(one_pool(8, [page])).value is :never_healthy
}

test "jobs that replace themselves are never healthy, however much room there is to grow" {
  // Each round adds so little to a large rate that it looks steady.
  poll = Job { ..job(0.001, none, 0), work_seconds: each(0.01, 1e-6) }
  jobs: List<Job> = each(
    [Job { ..poll, spawns: [Spawn { job: 0, count: 1.0 }] }],
    [
      Job { ..poll, spawns: [Spawn { job: 1, count: 4.0 }] },
      Job { ..poll, spawns: [Spawn { job: 0, count: 0.25 }] },
    ],
  )

  system = one_pool(100, jobs)
  expect thresholds(system).value is :never_healthy
  expect not is_healthy(steady.after_spike(system, 1.0, :nowhere).value)
}

test "jobs that can fail only replace themselves if retries make up for the failures" {
  poll = Job {
    ..job(0.001, none, 25),
    work_seconds: each(0.01, 1e-6),
    fail_percent: 10.0,
    spawns: [Spawn { job: 0, count: 1.0 }],
  }

  expect thresholds(one_pool(100, [poll])).value is :never_healthy
  expect not is_healthy(steady.after_spike(one_pool(100, [poll]), 1.0, :nowhere).value)

  // With no retries, a chain ends at its first failure, which is ten jobs in.
  found = thresholds(one_pool(100, [Job { ..poll, retries: 0 }])).value
  expect is_close(found.collapse(), 100.0 / (0.01 * poll.work_seconds), :threshold)
}

test "a backlog that replaces itself doesn't clear while another pool swings" {
  expect thresholds(samples.crowded_crawl(847 + 250 * each(0..16))).value.recovery() == 0.0
}

// --- Generated systems ---

test "no spike outlasts recovery, and nothing is healthy past collapse" (seed: u32, share: u8) {
  system = generators.generated(seed)
  found = thresholds(system).value
  expect found.recovery() <= found.collapse()

  factor = 0.998 * (F64(share) + 1.0) / 256.0
  for backlog in backlogs.spikes(system) + [:nowhere] {
    if found.recovery() > 0.0 {
      expect is_healthy(steady.after_spike(system, found.recovery() * factor, backlog).value)
    }

    above = max(found.collapse(), least_traffic) / factor
    expect not is_healthy(steady.after_spike(system, above, backlog).value)
  }
}

test "the plain model finds no storm below recovery, from any start" (seed: u32, share: u8) {
  system = generators.tangled(seed)
  recovery = thresholds(system).value.recovery()
  for factor in [0.999, 0.999 * (F64(share) + 1.0) / 256.0] {
    if recovery * factor < least_traffic { continue }
    expect plain.lasting_storm(system, recovery * factor) is none
  }
}

test "very short steps find no storm below recovery, where pools rock back and forth" (
  seed: u32,
  share: u8,
) {
  system = generators.jittered(samples.seesaw(), 1.5, seed)
  traffic = thresholds(system).value.recovery() * 0.99 * (1.0 - F64(share) / 512.0)
  expect traffic < least_traffic or not plain.settles_overloaded(system, traffic)
}
