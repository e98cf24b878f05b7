// Moves the jobs' rates around the feedback loop: attempts make waits, waits make timeouts, and
// timeouts make attempts. The rates here needn't be steady.
import ./backlogs { Backlog }
import ./chances
import ./effort { Metered }
import ./fixed_point { Ending, Pace }
import ./loops
import ./model { Job, System }
import ./queueing { Queue, Wait }

// What one trip around the loop takes for each job and each pool, besides Erlang's formula.
const effort_per_job_or_pool = 25

// How an overloaded pool serves its attempts.
pub type Service =
  | fair_share  // It runs each job's share of them, which is what happens.
  | uncrowded   // It runs as many as it could if the job had the pool to itself.

// How many of a job's attempts are run each second.
fn Service.runs(self, job: Job, attempts: F64, queue: Queue) -> F64 {
  match self {
    :fair_share => attempts * queue.served_share()
    :uncrowded => min(attempts, queue.workers / job.work_seconds)
  }
}

// How full a job finds its pool, where 1 is the pool's capacity.
fn Service.fullness(self, job: Job, attempts: F64, queue: Queue) -> F64 {
  match self {
    :fair_share => queue.utilization()
    :uncrowded => attempts * job.work_seconds / queue.workers
  }
}

// Whether attempts wait in the pools that a backlog doesn't cover.
pub type OtherPools = queued | spared

// Moves the rates with no backlog anywhere, and returns whether they settled.
pub fn move_freely(
  system: System,
  traffic: F64,
  edit attempts: [F64],
  service: Service,
  pace: Pace,
) -> Metered<Bool> {
  var effort = 0
  value = fixed_point.settle(
    edit attempts,
    rates => caused_freely(system, traffic, rates, service).charge(edit effort),
    pace,
  )
  Metered { value, effort }
}

// Moves the rates as if the backlog never drained, and returns whether they settled.
pub fn move_under_backlog(
  system: System,
  traffic: F64,
  edit attempts: [F64],
  service: Service,
  backlog: Backlog,
  others: OtherPools = :queued,
) -> Metered<Bool> {
  self_fed = loops.fed_by(system, backlog)
  var effort = 0
  value = fixed_point.settle(edit attempts, rates => {
    queues = queues_under(system, rates)
    speedups = loops.speedups(
      system,
      self_fed,
      (at, job) => service.fullness(job, rates[at], queues[job.pool]),
    )
    attempts_caused(
      system,
      traffic,
      queues,
      (at, job) => service.runs(job, rates[at], queues[job.pool]) * speedups[at],
      pool => backlog.wait_in(
        pool,
        if others is :spared { queueing.no_wait } else { queues[pool].wait },
      ),
    ).charge(edit effort)
  })

  Metered { value, effort }
}

// In an overloaded pool, more of one job means less of another. That can rock the rates back and
// forth, and long steps then throw them out of a storm that would last. So this keeps to their true
// path until nothing is crowded out or on the rise, from where they can only fall.
pub fn move_along_true_path(system: System, traffic: F64, edit attempts: [F64]) -> Metered<Ending> {
  var effort = 0
  value = fixed_point.trace(
    edit attempts,
    rates => caused_freely(system, traffic, rates, :fair_share).charge(edit effort),
    (rates, caused) => not is_crowded(system, rates) and not is_any_rising(rates, caused),
  )

  Metered { value, effort }
}

// Whether some pool has more attempts than it can run.
pub fn is_crowded(system: System, attempts: [F64]) -> Bool {
  var spare = system.pools.map(pool => F64(pool.workers))
  for position, job in system.jobs { spare[job.pool] -= attempts[position] * job.work_seconds }
  spare.any(workers => workers < 0.0)
}

// A rate that comes to rest from below never quite stops rising, so a rise of 1% doesn't count.
fn is_any_rising(attempts: [F64], caused: [F64]) -> Bool {
  for position, rate in caused {
    if rate > attempts[position] * 1.01 { return true }
  }

  false
}

fn caused_freely(
  system: System,
  traffic: F64,
  attempts: [F64],
  service: Service,
) -> Metered<List<F64>> {
  queues = queues_under(system, attempts)
  attempts_caused(
    system,
    traffic,
    queues,
    (at, job) => service.runs(job, attempts[at], queues[job.pool]),
    pool => queues[pool].wait,
  )
}

// One trip around the loop, given how often each job is run and the wait in each pool.
fn attempts_caused(
  system: System,
  traffic: F64,
  queues: [Queue],
  runs_of: fn(Size, Job) -> F64,
  wait_in: fn(Size) -> Wait,
) -> Metered<List<F64>> {
  var rates = system.jobs.map(job => traffic * job.per_second)

  // An attempt that timed out still runs and spawns.
  for position, job in system.jobs {
    worked = runs_of(position, job) * (1.0 - job.fail_chance())
    for spawn in job.spawns { rates[spawn.job] += worked * spawn.count }
  }

  for position, job in system.jobs {
    rates[position] *= chances.attempts_per_job(job, chances.share_missed(job, wait_in(job.pool)))
  }

  overhead = effort_per_job_or_pool * (system.jobs.size + system.pools.size)
  Metered { value: rates, effort: overhead + queues.sum(queue => queue.effort) }
}

pub fn queues_under(system: System, attempts: [F64]) -> List<Queue> {
  var loads = List.filled(system.pools.size, 0.0), weighted = List.filled(system.pools.size, 0.0)
  for position, job in system.jobs {
    load = attempts[position] * job.work_seconds
    loads[job.pool] += load
    weighted[job.pool] += load * job.work_seconds
  }

  List.filled_by(system.pools.size, pool => {
    work_seconds = if loads[pool] == 0.0 { 0.0 } else { weighted[pool] / loads[pool] }
    Queue.new(F64(system.pools[pool].workers), loads[pool], work_seconds)
  })
}
