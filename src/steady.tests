import ./chances
import ./model { Job, Spawn }
import ./testing/builders { job, one_pool, pool }
import ./testing/generators
import ./testing/measures { is_close }
import ./testing/plain

fn reached(system: System, traffic: F64, backlog: Backlog) -> State {
  after_spike(system, traffic, backlog).value else panic("the system didn't settle")
}

// --- Healthy and swamped states ---

test "one traffic level can have a healthy and a swamped state" {
  system = one_pool(1, [job(0.5, 20.0, 2)])

  healthy = reached(system, 1.0, :nowhere)
  chance = (-(1.0 - healthy.attempts[0]) * 20.0).exp()
  expect not healthy.is_swamped()
  expect is_close(healthy.attempts[0], 0.5 * (1.0 + chance + chance * chance), :rate)

  swamped = reached(system, 1.0, :everywhere)
  expect swamped.is_swamped() and is_close(swamped.attempts[0], 1.5, :rate)
}

test "a backlog clears if the pool can keep up with every retry" {
  expect not reached(one_pool(1, [job(0.33, 20.0, 2)]), 1.0, :everywhere).is_swamped()
}

test "a pool at exactly its capacity is overloaded" {
  expect reached(one_pool(3, [job(3.0, none, 0)]), 1.0, :nowhere).is_swamped()
}

// --- Retries, failures and spawns ---

test "a job with no timeout is never retried" {
  expect is_close(
    reached(one_pool(1, [job(2.0, none, 9)]), 1.0, :everywhere).attempts[0],
    2.0,
    :rate,
  )
}

test "an attempt that both fails and times out causes one retry" {
  system = one_pool(1, [Job { ..job(1.0, 20.0, 2), fail_percent: each(0.1, 30.0, 99.0) }])
  expect is_close(reached(system, 1.0, :everywhere).attempts[0], 3.0, :rate)
}

test "retries stop at the budget or the limit, whichever comes first" {
  parent = Job { ..job(1.0, none, 0), pool: 1, spawns: [Spawn { job: 0, count: 3.0 }] }
  (percent, attempts) = each((1, 5.05), (150, 12.5), (200, 15.0), (1000, 15.0))
  budgeted = Job { ..job(2.0, 20.0, 2), retry_budget_percent: percent }
  system = System { pools: [pool("a", 1), pool("b", 2)], jobs: [budgeted, parent] }
  expect is_close(reached(system, 1.0, :everywhere).attempts[0], attempts, :rate)
}

test "an overloaded pool spawns only as fast as it can run" {
  parent = Job { ..job(10.0, 5.0, 1), spawns: [Spawn { job: 1, count: 3.0 }] }
  child = Job { ..job(0.0, none, 0), pool: 1 }
  system = System { pools: [pool("a", 2), pool("b", 7)], jobs: [parent, child] }
  state = reached(system, 1.0, :nowhere)
  expect is_close(state.attempts[0], 20.0, :rate) and is_close(state.attempts[1], 6.0, :rate)
  expect state.queues.map(queue => queue.is_overloaded()) == [true, false]
}

test "a failed attempt is retried and spawns nothing, in an overloaded pool too" {
  parent = Job { ..job(10.0, none, 2), fail_percent: 50.0, spawns: [Spawn { job: 1, count: 3.0 }] }
  child = Job { ..job(0.0, none, 0), pool: 1 }
  (workers, children) = each((20, 26.25), (2, 3.0))
  system = System { pools: [pool("a", workers), pool("b", 50)], jobs: [parent, child] }
  state = reached(system, 1.0, :nowhere)
  expect is_close(state.attempts[0], 17.5, :rate) and is_close(state.attempts[1], children, :rate)
}

// --- Loops of spawns ---

test "a job may spawn itself" {
  page = Job { ..job(1.0, none, 0), spawns: [Spawn { job: 0, count: 0.99 }] }
  expect is_close(reached(one_pool(200, [page]), 1.0, :nowhere).attempts[0], 100.0, :rate)
}

test "a loop of ten thousand spawns settles" {
  page = Job { ..job(0.01, none, 0), spawns: [Spawn { job: 0, count: 0.9999 }] }
  expect (reached(one_pool(200, [page]), 1.0, :nowhere).attempts[0] - 100.0).abs() < 0.001
}

test "a backlog that exactly replaces itself never clears, and that's quick to find" (
  seed: u32,
  scale: u8,
) {
  system = generators.self_fed(seed)
  traffic = F64(10).powi(-(Int(scale) % 7))
  spike = after_spike(system, traffic, :in_pools([0]))
  at_risk = pools_at_risk(system, traffic)
  expect spike.value is some(storm) and storm.queues[0].is_overloaded() and at_risk.value.has(0)

  // That's a few milliseconds.
  expect spike.effort + at_risk.effort < 1_000_000
}

// --- Throttled pools ---

// Whether one worker with this load is throttled by a job that's too rare to add to it.
fn is_throttled_by(rare: Job, load: F64) -> Bool {
  reached(one_pool(1, [job(load, none, 0), rare]), 1.0, :nowhere).throttled_pools == [0]
}

test "a pool is throttled from one more point given up, by a running job with a spent budget" {
  // It times out with a chance of e^(-10 * (1 - load)), and each point of that gives up 0.88 more.
  rare = Job { ..job(1e-9, 10.0, 4), fail_percent: 20.0, retry_budget_percent: 10 }
  edge = 1.0 + (0.01 / 0.88 + F64(-10).exp()).ln() / 10.0
  expect is_throttled_by(rare, edge + 1e-6) and not is_throttled_by(rare, edge - 1e-6)

  expect is_throttled_by(rare, 0.99) and not is_throttled_by(rare, 1.0)
  expect not is_throttled_by(Job { ..rare, per_second: 0.0 }, 0.99)
  expect not is_throttled_by(Job { ..rare, retries: 0 }, 0.99)
  expect not is_throttled_by(Job { ..rare, retry_budget_percent: 400 }, 0.99)
}

test "jobs that are lost to failures or to their own slow work don't throttle a pool" {
  rare = Job { ..job(1e-9, each(none, some(0.5)), 4), fail_percent: 50.0, retry_budget_percent: 10 }
  expect not is_throttled_by(rare, 0.01)
}

// --- Against the plain model ---

test "every state that's reached is steady by a plain model" (seed: u32, level: u8, spike: Bool) {
  system = generators.generated(seed)
  traffic = 0.02 * (F64(level) + 1.0)
  state = after_spike(system, traffic, if spike { :everywhere } else { :nowhere }).value else return
  plain.expect_steady(system, traffic, state.attempts)

  for position, queue in state.queues {
    expect is_close(queue.load, plain.load(system, state.attempts, position), :rate)
    expect queue.is_overloaded() == plain.is_overloaded(system, state.attempts, position)
  }
}

test "the plain model agrees about what becomes of flaky jobs" (seed: u32, level: u8, spike: Bool) {
  system = generators.flaky(seed)
  traffic = 0.02 * (F64(level) + 1.0)
  state = after_spike(system, traffic, if spike { :everywhere } else { :nowhere }).value else return
  plain.expect_steady(system, traffic, state.attempts)

  for kind in system.jobs {
    given_up = chances.of_giving_up(kind, state.queues[kind.pool].wait).share()
    expect (given_up - plain.fate_under(system, state.attempts, kind).given_up).abs() < 1e-7
  }

  for position in 0..system.pools.size {
    expect state.throttled_pools.has(position)
      == plain.is_throttled(system, state.attempts, position)
  }
}

test "no pool is throttled or overloaded that isn't at risk at that traffic" (
  seed: u32,
  share: u8,
) {
  system = generators.flaky(seed)
  traffic = measures.collapse_of(system) * (F64(share) + 250.0) / 512.0
  at_risk = pools_at_risk(system, traffic).value
  storm = plain.lasting_storm(system, traffic) else return
  expect storm.all(pool => at_risk.has(pool))
}

test "no pool is overloaded that isn't at risk, at that traffic or below" (
  seed: u32,
  level: u8,
  share: u8,
) {
  system = generators.tangled(seed)
  top = 0.02 * (F64(level) + 1.0)
  at_risk = pools_at_risk(system, top).value
  storm = plain.lasting_storm(system, top * (F64(share) + 1.0) / 256.0) else return
  expect storm.all(pool => at_risk.has(pool))
}

test "a backlog in just the pools of a lasting storm leads to that storm" {
  var missed = List<Int>()
  for seed in 0..2000 {
    system = generators.tangled(u32(seed))
    traffic = F64(10).pow(F64(seed * 37 % 256) / 85.0 - 2.0)
    for storm in plain.lasting_storms(system, traffic) {
      state = after_spike(system, traffic, :in_pools(storm)).value
      if state.map(found => found.overloaded_pools()) != storm { missed.push_unique(seed) }
    }
  }

  // That system's storm also needs a flood of one job that spawns itself, so only the sweep finds
  // it.
  expect missed == [195]
}
