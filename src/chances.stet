// What becomes of one job, given the wait in its pool. The solver works with shares, which are
// plain numbers. The report is given a Chance, which also knows what's impossible or certain.
import ./model { Job }
import ./queueing { Wait }

fn share_timed_out(job: Job, wait: Wait) -> F64 {
  timeout_seconds = job.timeout_seconds else return 0.0
  wait.timeout_chance(job.work_seconds, timeout_seconds)
}

// An attempt misses if it fails, times out or does both.
pub fn share_missed(job: Job, wait: Wait) -> F64 {
  late = share_timed_out(job, wait)
  late + (1.0 - late) * job.fail_chance()
}

// The mean number of attempts at a job, if each misses with this chance.
pub fn attempts_per_job(job: Job, miss: F64) -> F64 {
  // A job's retries are within its budget.
  claim if job.retry_budget_percent is some(percent) { not (result > 1.0 + F64(percent) / 100.0) }

  unbudgeted = queueing.mean_attempts(miss, job.retries)
  percent = job.retry_budget_percent else return unbudgeted
  min(unbudgeted, 1.0 + F64(percent) / 100.0)
}

// Whether the retry limit alone would allow more retries than the budget does.
pub fn is_budget_spent(job: Job, miss: F64) -> Bool {
  attempts_per_job(job, miss) < queueing.mean_attempts(miss, job.retries)
}

pub fn share_given_up(job: Job, miss: F64) -> F64 {
  // Whichever retries are refused, each attempt that doesn't miss finishes one job.
  if is_budget_spent(job, miss) { return 1.0 - attempts_per_job(job, miss) * (1.0 - miss) }
  miss.powi(job.retries + 1)
}

// The share of a possible event can round to 0 or 1, so it can't tell these cases apart.
pub type Chance = impossible | possible(F64) | certain

pub fn Chance.share(self) -> F64 {
  match self {
    :impossible => 0.0
    :possible(share) => share
    :certain => 1.0
  }
}

// The chance that one attempt times out.
pub fn of_timeout(job: Job, wait: Wait) -> Chance {
  // Only a job with no timeout is sure to finish in time, and only an overload is sure to stop it.
  claim (result is :impossible) == (job.timeout_seconds is none)
  claim (result is :certain) == (job.timeout_seconds is not none and wait is :unbounded)

  if job.timeout_seconds is none { return :impossible }
  if wait is :unbounded { return :certain }
  :possible(share_timed_out(job, wait))
}

// The chance that none of a job's attempts both works and finishes in time.
pub fn of_giving_up(job: Job, wait: Wait) -> Chance {
  // Only a job that can neither fail nor time out is never given up, and only an overload is sure
  // to stop one.
  claim (result is :impossible) == (job.timeout_seconds is none and job.fail_percent == 0.0)
  claim (result is :certain) == (job.timeout_seconds is not none and wait is :unbounded)

  match of_timeout(job, wait) {
    :impossible if job.fail_percent == 0.0 => :impossible
    :certain => :certain
    else => :possible(share_given_up(job, share_missed(job, wait)))
  }
}
