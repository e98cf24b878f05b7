// A steady state of a system, and what makes one healthy or swamped.
import ./chances
import ./model { Job, System }
import ./parts { Part }
import ./queueing { Queue }

// A spent budget throttles its pool once waiting adds this much to the job's share given up.
const throttling_loss = 0.01

// Its rates are always steady. Either they settled in steady.stet, or `with_part` joined those of
// two states.
pub type State {
  pub readonly attempts: List<F64>,  // Attempts per second, for each job.
  pub readonly queues: List<Queue>,  // One for each pool.
  pub readonly throttled_pools: List<Size>,
}

// The rates must have settled, so package.stet lets only steady.stet call this.
pub fn State.new(system: System, take attempts: List<F64>, take queues: List<Queue>) -> State {
  claim if not result.is_swamped() { is_unthrottled(system, result) }

  throttled_pools = throttled(system, attempts, queues)
  State { attempts, queues, throttled_pools }
}

pub fn State.is_swamped(self) -> Bool {
  @queues.any(queue => queue.is_overloaded()) or not @throttled_pools.is_empty()
}

// A system that never settles hasn't recovered, so that isn't healthy either.
pub fn is_healthy(outcome: State?) -> Bool { outcome is some(state) and not state.is_swamped() }

pub fn State.overloaded_pools(self) -> List<Size> { overloaded(@queues) }

// The pools that these rates overload or throttle, whether or not they're steady.
pub fn swamped_pools(system: System, attempts: [F64], queues: [Queue]) -> List<Size> {
  (overloaded(queues) + throttled(system, attempts, queues)).sorted()
}

fn overloaded(queues: [Queue]) -> List<Size> {
  claim result.is_empty() == not queues.any(queue => queue.is_overloaded())

  var pools = List<Size>()
  for pool, queue in queues {
    if queue.is_overloaded() { pools.push(pool) }
  }

  pools
}

// The pools where a budget holds a storm short of overload, at the cost of losing jobs for good.
fn throttled(system: System, attempts: [F64], queues: [Queue]) -> List<Size> {
  require attempts.size == system.jobs.size, system.jobs.all(job => job.pool < queues.size)

  // A pool is listed just when one of its running jobs throttles it.
  claim every position, job in system.jobs {
    if attempts[position] > 0.0 and throttles(job, queues[job.pool]) { result.has(job.pool) }
  }

  claim every pool in result {
    any position, job in system.jobs {
      job.pool == pool and attempts[position] > 0.0 and throttles(job, queues[pool])
    }
  }

  var pools = List<Size>()
  for position, job in system.jobs {
    if attempts[position] > 0.0 and throttles(job, queues[job.pool]) { pools.push_unique(job.pool) }
  }

  pools.sorted()
}

// Whether no running job throttles its pool, going by the state's own rates and waits.
pub spec fn is_unthrottled(system: System, state: State) -> Bool {
  every position, job in system.jobs {
    not (position < state.attempts.size
      and job.pool < state.queues.size
      and state.attempts[position] > 0.0
      and throttles(job, state.queues[job.pool]))
  }
}

// Whether this job throttles its pool, if it runs.
pub fn throttles(job: Job, queue: Queue) -> Bool {
  // An overloaded pool isn't called throttled, and nor is one without a budget.
  claim if result {
    job.retry_budget_percent is not none and queue.wait is :finite(_, _)
  }

  if job.retry_budget_percent is none or queue.is_overloaded() { return false }
  miss = chances.share_missed(job, queue.wait)
  chances.is_budget_spent(job, miss)
    and chances.share_given_up(job, miss)
        - chances.share_given_up(job, chances.share_missed(job, queueing.no_wait))
      >= throttling_loss
}

// The outcome for a whole system, if one part has its own and the others stay as they are. That's
// steady too, since the parts can't affect each other.
pub fn with_part(whole: State?, part: Part, own: State?) -> State? {
  var state = copy try whole
  inner = try own
  for position, job in part.jobs { state.attempts[job] = inner.attempts[position] }
  for position, pool in part.pools { state.queues[pool] = inner.queues[position] }

  others = state.throttled_pools.filter(pool => not part.pools.has(pool))
  state.throttled_pools = (others + inner.throttled_pools.map(pool => part.pools[pool])).sorted()
  state
}

// The same state, if jobs under this rate count as not running, and so throttle nothing.
pub fn State.ignoring_rates_under(self, system: System, least: F64) -> State {
  running = @attempts.map(rate => if rate < least { 0.0 } else { rate })
  State { ..self, throttled_pools: throttled(system, running, @queues) }
}
