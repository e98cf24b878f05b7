// The job system that the rest of the program studies. Pools and jobs refer to each other by their
// positions in the system's lists.

// These ranges are far wider than any real system needs. They keep every rate and load finite.
pub const most_workers = 1_000_000
pub const most_retries = 1_000_000

pub type Workers = Int where 1 <= it <= most_workers
pub type Retries = Int where 0 <= it <= most_retries
pub type Seconds = F64 where 1e-6 <= it <= 1e9, "must be 0.000001 to 1000000000"

pub type Amount = F64
  where it == 0.0 or 1e-9 <= it <= 1e9, "must be 0, or 0.000000001 to 1000000000"

pub type FailPercent = F64 where 0.0 <= it <= 99.0, "must be 0 to 99"
pub type BudgetPercent = Int where 1 <= it <= 1000
pub type GivenUpPercent = F64 where 0.01 <= it <= 99.9, "must be 0.01 to 99.9"

// The values that the user would accept in a suggestion.
pub data Bounds { low: Int, high: Int } where low <= high

pub fn Bounds.nearest(self, value: Int) -> Int { value.clamp(@low, @high) }

pub data Pool { name: Text, workers: Workers, bounds: Bounds }

// Each run of the parent adds `count` of this job, on average.
pub data Spawn { job: Size, count: Amount }

pub data Job {
  name: Text,
  pool: Size,
  per_second: Amount,  // New jobs from outside the system, at normal traffic.
  work_seconds: Seconds,
  timeout_seconds: Seconds?,
  fail_percent: FailPercent = 0.0,
  retries: Retries,
  retry_budget_percent: BudgetPercent? = none,  // The most retries for every 100 first attempts.
  max_given_up_percent: GivenUpPercent? = none,
  bounds: Bounds,
  spawns: List<Spawn>,
}

pub fn Job.fail_chance(self) -> F64 { @fail_percent / 100.0 }

pub data System { pools: List<Pool>, jobs: List<Job> }

pub fn System.has_budget(self) -> Bool { @jobs.any(job => job.retry_budget_percent is not none) }

pub fn System.has_limit(self) -> Bool { @jobs.any(job => job.max_given_up_percent is not none) }

pub fn System.without_limits(self) -> System {
  System { ..self, jobs: @jobs.map(job => Job { ..job, max_given_up_percent: none }) }
}
