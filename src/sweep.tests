import ./model { Job, Spawn }
import ./samples { job, one_pool, pool }

fn is_close(a: F64, b: F64) -> Bool { (a - b).abs() <= 3e-5 * b }

test "with one worker, both thresholds match the curve of traffic against load" {
  retries = each(1, 2, 25)
  timeout = each(5.0, 20.0, 300.0)

  // Each load is steady at one traffic level, and the healthy branch ends at the highest of those.
  var highest = 0.0
  for step in 0..20_000 {
    load = F64(step) / 20_000.0
    chance = (-(1.0 - load) * timeout).exp()
    highest = max(highest, load * (1.0 - chance) / (1.0 - chance.powi(retries + 1)))
  }

  found = thresholds(one_pool(1, [job(1.0, timeout, retries)]))
  expect is_close(found.collapse(), highest)
  expect is_close(found.recovery(), 1.0 / F64(retries + 1))
}

test "without retries there's no gap, and collapse begins at capacity" {
  found = thresholds(one_pool(8, [job(2.0, each(none, some(10.0)), 0)]))
  expect found is :no_gap(_)
  expect is_close(found.collapse(), 4.0) and found.recovery() == found.collapse()
}

test "a few retries of a rare job open no gap" {
  expect thresholds(one_pool(8, [job(4.0, none, 0), job(0.01, 5.0, 2)])) is :no_gap(_)
}

test "a storm is found even where another pool's storm would starve it" {
  // When the first pool is swamped, the flood of retries crowds out the job that feeds the second.
  flood = job(1.0, 30.0, 9)
  feeder = Job { ..job(1.0, none, 0), spawns: [Spawn { job: 2, count: 1.0 }] }
  child = Job { ..job(0.0, 30.0, 3), pool: 1 }
  system = System { pools: [pool("a", 10), pool("b", 3)], jobs: [flood, feeder, child] }
  expect is_close(thresholds(system).recovery(), 0.75)
}

test "retries in a loop of spawns can keep a storm going with no traffic" {
  page = Job { ..job(1.0, 30.0, 3), spawns: [Spawn { job: 0, count: 0.5 }] }
  found = thresholds(one_pool(8, [page]))
  expect found.collapse() > 1.0 and found.recovery() == 0.0
}

test "a storm that's lost on the way down is found again" {
  // Two pools keep each other swamped, but a long step down lets one of them recover.
  expect thresholds(samples.generated(3048345018)).recovery() == 0.0
}

test "a storm that lasts only at low traffic is found" {
  expect thresholds(samples.generated(each(2810, 12893, 57775))).recovery() == 0.0
}

test "jobs that replace themselves are never healthy" {
  page = Job { ..job(1.0, none, 0), spawns: [Spawn { job: 0, count: each(1.0, 2.0) }] }
  expect thresholds(one_pool(8, [page])) is :never_healthy
}

test "no spike outlasts recovery, and nothing is healthy past collapse" (seed: u32, share: u8) {
  system = samples.generated(seed)
  found = thresholds(system)
  expect found.recovery() <= found.collapse()

  factor = 0.998 * (F64(share) + 1.0) / 256.0
  for backlog in spikes(system) + [:nowhere] {
    if found.recovery() > 0.0 {
      expect is_healthy(steady.after_spike(system, found.recovery() * factor, backlog))
    }

    above = max(found.collapse(), least_traffic) / factor
    expect not is_healthy(steady.after_spike(system, above, backlog))
  }
}
