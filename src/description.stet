// Reads the engineer's JSON description of a system, and refuses one that has a mistake.
import json { Json }
import ./model {
  Amount, Bounds, BudgetPercent, FailPercent, GivenUpPercent, Job, Pool, Retries, Seconds, Spawn,
  System, Workers,
}

pub data Mistake { message: Text }

// Names are printed in the report, so they mustn't be able to disturb a terminal.
type Name = Text
  where not it.is_blank(), "can't be blank",
    not it.char_list().any(c => c < ' ' or c.is_unsafe_to_print()), "can't hold control characters"

data Description is Json { pools: List<PoolEntry>, jobs: List<JobEntry> }

data PoolEntry {
  name: Name,
  workers: Workers,
  min_workers: Workers = 1,
  max_workers: Workers = model.most_workers,
} where min_workers <= max_workers, "min_workers is above max_workers"

data JobEntry {
  name: Name,
  pool: Name,
  per_second: Amount = 0.0,
  work_seconds: Seconds,
  timeout_seconds: Seconds?,
  fail_percent: FailPercent = 0.0,
  retries: Retries = 0,
  min_retries: Retries = 0,
  max_retries: Retries = model.most_retries,
  retry_budget_percent: BudgetPercent??,   // The inner none is a null, which is refused.
  max_given_up_percent: GivenUpPercent??,  // So is this one's.
  spawns: List<SpawnEntry> = [],
} where min_retries <= max_retries, "min_retries is above max_retries"

data SpawnEntry { job: Name, count: Amount = 1.0 }

pub fn parse(source: [u8]) -> System {
  description = json.decode_strict<Description>(source) catch e { fail located(e, source) }
  pool_positions = positions("pools", description.pools.map(entry => entry.name))
  job_positions = positions("jobs", description.jobs.map(entry => entry.name))

  var jobs = List<Job>()
  for entry in description.jobs { jobs.push(entry.resolve(pool_positions, job_positions)) }
  if jobs.all(job => job.per_second == 0.0) {
    fail Mistake { message: "there's no traffic: give at least one job a per_second above 0" }
  }

  System { pools: description.pools.map(entry => entry.resolve()), jobs }
}

fn located(e: json.Error, source: [u8]) -> Mistake {
  // Some of the library's reasons give their own line.
  if e.offset is some(offset) and not "{e.reason}".contains("line ") {
    Mistake { message: "line {source[..offset].count(byte => byte == '\n') + 1}: {e}" }
  } else {
    Mistake { message: "{e}" }
  }
}

fn positions(kind: Str, names: [Name]) -> Map<Text, Size> {
  var found = Map<Text, Size>()
  for position, name in names {
    if found.has(name) { fail Mistake { message: "two {kind} are named \"{name}\"" } }
    found[name] = position
  }

  found
}

fn PoolEntry.resolve(self) -> Pool {
  Pool { name: @name, workers: @workers, bounds: Bounds { low: @min_workers, high: @max_workers } }
}

fn JobEntry.resolve(self, pools: Map<Text, Size>, jobs: Map<Text, Size>) -> Job {
  pool = pools.get(@pool)
    else fail Mistake { message: "job \"{@name}\" runs in \"{@pool}\", which isn't a pool" }

  if @retry_budget_percent is some(none) {
    fail Mistake { message: "job \"{@name}\" has a retry_budget_percent that's null" }
  }

  if @max_given_up_percent is some(none) {
    fail Mistake { message: "job \"{@name}\" has a max_given_up_percent that's null" }
  }

  var spawns = List<Spawn>()
  for entry in @spawns {
    job = jobs.get(entry.job)
      else fail Mistake { message: "job \"{@name}\" spawns \"{entry.job}\", which isn't a job" }
    spawns.push(Spawn { job, count: entry.count })
  }

  Job {
    name: @name,
    pool,
    per_second: @per_second,
    work_seconds: @work_seconds,
    timeout_seconds: @timeout_seconds,
    fail_percent: @fail_percent,
    retries: @retries,
    retry_budget_percent: @retry_budget_percent else none,
    max_given_up_percent: @max_given_up_percent else none,
    bounds: Bounds { low: @min_retries, high: @max_retries },
    spawns,
  }
}
