// Solves the feedback at one traffic level: attempts make waits, waits make timeouts, and timeouts
// make attempts. It goes around that loop until the rates stop changing, which finds the stable
// state that the starting point leads to.
import ./backlogs { Backlog }
import ./chances
import ./effort { Metered }
import ./fixed_point { Pace }
import ./loops
import ./model { System }
import ./queueing { Queue, Wait }
import ./states { State }

// What one trip around the loop takes for each job and each pool, besides Erlang's formula.
const effort_per_part = 25

// There are so many larger groups of pools that checking their backlogs too would slow reports
// down.
const largest_checked_group = 3

// The solver's steps can knock out an overload that would really last.
pub type Clearing =
  | unchecked  // If they clear one, that's believed.
  | checked    // It only clears if it does so on the rates' true path too.

// Returns the state that the system reaches from an earlier one, or none if it doesn't settle.
pub fn continue_from(
  system: System,
  traffic: F64,
  earlier: State,
  clearing: Clearing = :unchecked,
  pace: Pace = :hasty,
) -> Metered<State?> {
  var effort = 0
  value = settle(system, traffic, earlier.attempts, edit effort, clearing, pace)
  Metered { value, effort }
}

// This stands for zero, where rates that are dying away would shrink forever and never settle.
const no_traffic = 1e-100

// Returns the state that's left of a storm with no traffic at all, or none if it doesn't settle.
pub fn after_traffic_stops(system: System, storm: State) -> State? {
  state = try continue_from(system, no_traffic, storm).value
  state.ignoring_rates_under(system, no_traffic.sqrt())  // Those jobs have died away.
}

// Returns the state that the system reaches after a spike, or none if it doesn't settle. With no
// backlog, that's the state that it reaches from idle.
pub fn after_spike(system: System, traffic: F64, backlog: Backlog) -> State? {
  // A spike that leaves a pool throttled never counts as having cleared.
  claim if result is some(state) and not state.is_swamped() { states.is_unthrottled(system, state) }

  metered_after_spike(system, traffic, backlog).value
}

pub fn metered_after_spike(
  system: System,
  traffic: F64,
  backlog: Backlog,
  clearing: Clearing = :checked,
) -> Metered<State?> {
  var attempts = List.filled(system.jobs.size, 0.0), effort = 0

  // These only make a starting point, which needn't be steady. The rates overshoot on their way up,
  // so at first the other pools are spared, or that could leave them with a backlog too.
  if backlog is :in_pools(_) {
    _ = iterate(system, traffic, backlog, edit attempts, edit effort, :spare_others)
  }

  // If they swing, they may be left in a dip, which would seem to clear a backlog that never can.
  var is_endless = false
  if backlog is not :nowhere and not iterate(system, traffic, backlog, edit attempts, edit effort) {
    is_endless = never_shrinks(system, backlog, attempts)
  }

  is_large_group = backlog is :in_pools(pools) and pools.size > largest_checked_group
  value = settle(
    system,
    traffic,
    attempts,
    edit effort,
    if is_large_group { :unchecked } else { clearing },
    :hasty,
  )
  if is_endless and value is some(state) and not state.is_swamped() {
    return Metered { value: none, effort }
  }

  Metered { value, effort }
}

// Whether some running jobs replace themselves without ever leaving a pool that has this backlog.
fn never_shrinks(system: System, backlog: Backlog, attempts: [F64]) -> Bool {
  loops_fed_by(system, backlog).any(jobs => {
    pool = system.jobs[jobs[0]].pool
    backlog.covers(pool) and jobs.all(job => system.jobs[job].pool == pool and attempts[job] > 0.0)
  })
}

fn settle(
  system: System,
  traffic: F64,
  start: [F64],
  edit effort: Int,
  clearing: Clearing,
  pace: Pace,
) -> State? {
  claim if result is some(state) and not state.is_swamped() { states.is_unthrottled(system, state) }

  state = try come_to_rest(system, traffic, start, edit effort, pace)
  if clearing is :unchecked or state.is_swamped() or not is_crowded(system, start) { return state }

  // A check that changes nothing isn't counted, so that it doesn't make a search give up sooner.
  var extra = 0
  traced = trace_to_rest(system, traffic, start, edit extra)
  if not (traced is some(other) and not other.is_swamped()) { effort += extra }
  traced
}

// In an overloaded pool, more of one job means less of another. That can rock the rates back and
// forth, and long steps then throw them out of a storm that would last. So this keeps to their true
// path until nothing is crowded out or on the rise, from where they can only fall.
fn trace_to_rest(
  system: System,
  traffic: F64,
  take attempts: List<F64>,
  edit effort: Int,
) -> State? {
  claim if result is some(state) and not state.is_swamped() { states.is_unthrottled(system, state) }

  ending = fixed_point.trace(
    edit attempts,
    rates => attempts_caused(system, traffic, :nowhere, :fair_share, rates).charge(edit effort),
    (rates, caused) => not is_crowded(system, rates) and not is_any_rising(rates, caused),
  )

  if ending is :swinging { return none }
  come_to_rest(
    system,
    traffic,
    attempts,
    edit effort,
    if ending is :creeping { :gentle } else { :hasty },
  )
}

// Whether some pool has more attempts than it can run.
fn is_crowded(system: System, attempts: [F64]) -> Bool {
  var spare = system.pools.map(pool => F64(pool.workers))
  for position, job in system.jobs { spare[job.pool] -= attempts[position] * job.work_seconds }
  spare.any(workers => workers < 0.0)
}

// A rate that comes to rest from below never quite stops rising, so a rise of 1% doesn't count.
fn is_any_rising(attempts: [F64], caused: [F64]) -> Bool {
  for position, rate in caused {
    if rate > attempts[position] * 1.01 { return true }
  }

  false
}

fn come_to_rest(
  system: System,
  traffic: F64,
  take attempts: List<F64>,
  edit effort: Int,
  pace: Pace,
) -> State? {
  claim if result is some(state) and not state.is_swamped() { states.is_unthrottled(system, state) }

  if not iterate(system, traffic, :nowhere, edit attempts, edit effort, :fair_share, pace) {
    return none
  }

  queues = queues_under(system, attempts)
  if is_still_growing(system, attempts, queues) { return none }
  State.new(system, attempts, queues)
}

// Jobs that replace themselves pile up until a pool is full. But once they far outnumber the new
// ones, a round adds so little that the rates seem to have settled. This looks for jobs in pools
// with room whose attempts are all spawned by each other, or are retries of those that failed.
fn is_still_growing(system: System, attempts: [F64], queues: [Queue]) -> Bool {
  var suspects = List.filled_by(attempts.size, position => {
    attempts[position] > 0.0 and not queues[system.jobs[position].pool].is_overloaded()
  })

  loop {
    var spawned = List.filled(attempts.size, 0.0)
    for position, job in system.jobs {
      if not suspects[position] { continue }
      worked = attempts[position] * (1.0 - job.fail_chance())
      for spawn in job.spawns { spawned[spawn.job] += worked * spawn.count }
    }

    remaining = List.filled_by(attempts.size, position => {
      job = system.jobs[position]
      suspects[position]
        and spawned[position] * chances.attempts_per_job(job, job.fail_chance())
          >= attempts[position] * loops.self_fed_share
    })

    if remaining == suspects { return suspects.has(true) }
    suspects = remaining
  }
}

// The pools that a storm could overload at this traffic or below, or throttle at this traffic. It's
// worked out as if no job were ever crowded out by another, since less traffic or a smaller backlog
// then never adds work.
pub fn pools_at_risk(system: System, traffic: F64) -> List<Size> {
  metered_pools_at_risk(system, traffic).value
}

pub fn metered_pools_at_risk(system: System, traffic: F64) -> Metered<List<Size>> {
  var attempts = List.filled(system.jobs.size, 0.0), effort = 0
  for backlog in [Backlog.everywhere, :nowhere] {
    // The rates come down from above, so they're high enough even if they don't settle.
    _ = iterate(system, traffic, backlog, edit attempts, edit effort, :uncrowded)
  }

  queues = queues_under(system, attempts)
  Metered { value: states.swamped_pools(system, attempts, queues), effort }
}

// How the pools serve their attempts.
type Service =
  | fair_share    // An overloaded pool runs each job's share of them, which is what happens.
  | uncrowded     // It runs as many as it could if the job had the pool to itself.
  | spare_others  // It runs each job's share, but nothing waits in a pool without a backlog.

// Returns whether the rates settled.
fn iterate(
  system: System,
  traffic: F64,
  backlog: Backlog,
  edit attempts: [F64],
  edit effort: Int,
  service: Service = :fair_share,
  pace: Pace = :hasty,
) -> Bool {
  self_fed = loops_fed_by(system, backlog)
  fixed_point.settle(
    edit attempts,
    rates => attempts_caused(system, traffic, backlog, service, rates, self_fed)
      .charge(edit effort),
    pace,
  )
}

// The loops of jobs that barely replace themselves for as long as this backlog lasts.
fn loops_fed_by(system: System, backlog: Backlog) -> List<List<Size>> {
  if backlog is :nowhere { return [] }
  attempts_each = system.jobs.map(job => {
    wait: Wait = if backlog.covers(job.pool) { :unbounded } else { queueing.no_wait }
    chances.attempts_per_job(job, chances.share_missed(job, wait))
  })

  loops.barely_self_fed(system, attempts_each)
}

// One trip around the feedback loop.
fn attempts_caused(
  system: System,
  traffic: F64,
  backlog: Backlog,
  service: Service,
  attempts: [F64],
  self_fed: [List<Size>] = [],
) -> Metered<List<F64>> {
  queues = queues_under(system, attempts)
  speedups = if self_fed.is_empty() {
    []
  } else {
    flat_out(system, service, attempts, queues, self_fed)
  }

  var rates = system.jobs.map(job => traffic * job.per_second)

  // An attempt that timed out still runs and spawns, but a pool can't run more than its capacity.
  for position, job in system.jobs {
    var runs = match service {
      :fair_share | :spare_others => attempts[position] * queues[job.pool].served_share()
      :uncrowded => min(attempts[position], queues[job.pool].workers / job.work_seconds)
    }

    if not self_fed.is_empty() { runs *= speedups[position] }
    worked = runs * (1.0 - job.fail_chance())
    for spawn in job.spawns { rates[spawn.job] += worked * spawn.count }
  }

  for position, job in system.jobs {
    wait: Wait = if backlog.covers(job.pool) {
      :unbounded
    } else if service is :spare_others {
      queueing.no_wait
    } else {
      queues[job.pool].wait
    }

    rates[position] *= chances.attempts_per_job(job, chances.share_missed(job, wait))
  }

  parts = system.jobs.size + system.pools.size
  Metered { value: rates, effort: effort_per_part * parts + queues.sum(queue => queue.effort) }
}

// Jobs that replace themselves never run out of a backlog, so they run as fast as their fullest
// pool allows. This is how many times faster that is for each job than at these rates. New jobs
// alone would take them there too, but so slowly that they'd seem to settle on the way.
fn flat_out(
  system: System,
  service: Service,
  attempts: [F64],
  queues: [Queue],
  self_fed: [List<Size>],
) -> List<F64> {
  var speedups = List.filled(attempts.size, 1.0)
  for jobs in self_fed {
    var fullest = 0.0
    for position in jobs {
      job = system.jobs[position]
      load = match service {
        :fair_share | :spare_others => queues[job.pool].load
        :uncrowded => attempts[position] * job.work_seconds
      }

      fullest = max(fullest, load / queues[job.pool].workers)
    }

    if fullest == 0.0 { continue }  // No traffic has reached this loop.
    for position in jobs { speedups[position] = max(speedups[position], 1.0 / fullest) }
  }

  speedups
}

fn queues_under(system: System, attempts: [F64]) -> List<Queue> {
  var loads = List.filled(system.pools.size, 0.0), weighted = List.filled(system.pools.size, 0.0)
  for position, job in system.jobs {
    load = attempts[position] * job.work_seconds
    loads[job.pool] += load
    weighted[job.pool] += load * job.work_seconds
  }

  List.filled_by(system.pools.size, pool => {
    work_seconds = if loads[pool] == 0.0 { 0.0 } else { weighted[pool] / loads[pool] }
    Queue.new(F64(system.pools[pool].workers), loads[pool], work_seconds)
  })
}
