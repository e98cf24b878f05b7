// The queue formulas for one pool: how long attempts wait, and how often they time out.
//
// They are exact for a first-come, first-served pool with random arrivals and one exponential work
// time (M/M/c). A mix of work times uses the usual M/G/c approximation, which keeps the chance of
// waiting and scales the length of the wait.
import ./effort { Metered }

// Rounding can leave a load that's exactly at capacity just under it, where it would get an
// enormous but finite wait. So a load counts as overload from this share of capacity.
const overload_share = 0.999999

pub type Wait = finite(chance: F64, seconds_if_waiting: F64) | unbounded

pub const no_wait: Wait = :finite(0.0, 0.0)

// A pool under a steady load. The load is the number of workers that its attempts would keep busy.
pub type Queue {
  pub readonly workers: F64,
  pub readonly load: F64,
  pub readonly wait: Wait,
  pub readonly effort: Int,  // What it took to work out the wait.
}
  // An overloaded pool is never given a finite waiting time.
  claim if @load >= @workers { @wait is :unbounded }

// `work_seconds` is the mean work time of the attempts that a busy worker is found running.
pub fn Queue.new(workers: F64, load: F64, work_seconds: F64) -> Queue {
  require 1.0 <= workers <= 1e9

  claim identical(result.workers, workers) and identical(result.load, load)
  claim (result.wait is :finite(_, _)) == (load < workers * overload_share)

  var effort = 0
  wait: Wait = if load < workers * overload_share {
    :finite(chance_of_waiting(workers, load).charge(edit effort), work_seconds / (workers - load))
  } else {
    :unbounded
  }

  Queue { workers, load, wait, effort }
}

pub fn Queue.is_overloaded(self) -> Bool { @wait is :unbounded }

pub fn Queue.utilization(self) -> F64 { @load / @workers }

// The share of arriving attempts that the pool has the capacity to run.
pub fn Queue.served_share(self) -> F64 {
  if @load > @workers { @workers / @load } else { 1.0 }
}

// Erlang's C formula. It sums the reciprocal of the B formula from its last term and stops once
// the rest can't matter, so a large pool takes about sqrt(workers) steps and nothing overflows.
fn chance_of_waiting(workers: F64, load: F64) -> Metered<F64> {
  // The largest term is at least e^(spare^2 / 2 workers), so here the sum would pass 1e30 anyway.
  spare = workers - load
  if load == 0.0 or spare * spare > 140.0 * workers { return Metered { value: 0.0, effort: 0 } }

  var sum = 1.0, term = 1.0, factor = workers, effort = 0
  while factor > 0.0 and term > sum * 1e-17 {
    term *= factor / load
    sum += term
    factor -= 1.0
    effort += 1
    if sum > 1e30 { return Metered { value: 0.0, effort } }
  }

  Metered { value: workers / (sum * spare + load), effort }
}

// The chance that an attempt's wait and its own work together outlast the timeout.
pub fn Wait.timeout_chance(self, work_seconds: F64, timeout_seconds: F64) -> F64 {
  :finite(chance, seconds_if_waiting) = self else return 1.0

  // The timeout, counted in mean work times and in mean waits.
  works = timeout_seconds / work_seconds
  slow_work = (-works).exp()
  if chance == 0.0 { return slow_work }
  waits = timeout_seconds / seconds_if_waiting

  // The textbook form divides by `works - waits`, and loses its digits when they're close.
  apart = (works - waits).abs()
  spread = if apart == 0.0 { 1.0 } else { -(-apart).expm1() / apart }
  late_from_waiting = chance * works * (-min(works, waits)).exp() * spread
  min(slow_work + late_from_waiting, 1.0)  // Rounding can take the sum just past 1.
}

// The mean number of attempts at one job, if each misses with chance p: 1 + p + ... + p^retries.
pub fn mean_attempts(miss_chance: F64, retries: Int) -> F64 {
  if retries == 0 or miss_chance == 0.0 { return 1.0 }
  most = F64(retries) + 1.0
  if miss_chance == 1.0 { return most }

  // The textbook form is much faster, but loses its digits as the chance nears 1.
  if miss_chance < 0.9 {
    return (1.0 - miss_chance.powi(retries + 1)) / (1.0 - miss_chance)
  }

  (most * miss_chance.ln()).expm1() / (miss_chance - 1.0)
}
