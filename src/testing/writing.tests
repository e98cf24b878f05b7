// Writes a system's description in JSON, as a user would.
import ../model { Job, System }

// The system as the command reads it.
pub fn described(system: System) -> Text {
  pools = system.pools.map(each => object([
    ("name", "\"{each.name}\""),
    ("workers", "{each.workers}"),
    ("min_workers", "{each.bounds.low}"),
    ("max_workers", "{each.bounds.high}"),
  ]))

  jobs = system.jobs.map(each => described_job(system, each))
  object([("pools", "[{pools.join(", ")}]"), ("jobs", "[{jobs.join(", ")}]")])
}

fn described_job(system: System, kind: Job) -> Text {
  spawns = kind.spawns.map(spawn => {
    object([("job", "\"{system.jobs[spawn.job].name}\""), ("count", "{spawn.count}")])
  })

  var fields: List<(Text, Text)> = [
    ("name", "\"{kind.name}\""),
    ("pool", "\"{system.pools[kind.pool].name}\""),
    ("per_second", "{kind.per_second}"),
    ("work_seconds", "{kind.work_seconds}"),
    ("retries", "{kind.retries}"),
    ("min_retries", "{kind.bounds.low}"),
    ("max_retries", "{kind.bounds.high}"),
    ("spawns", "[{spawns.join(", ")}]"),
  ]

  if kind.timeout_seconds is some(seconds) { fields.push(("timeout_seconds", "{seconds}")) }
  if kind.fail_percent > 0.0 { fields.push(("fail_percent", "{kind.fail_percent}")) }
  if kind.retry_budget_percent is some(percent) {
    fields.push(("retry_budget_percent", "{percent}"))
  }

  if kind.max_given_up_percent is some(percent) {
    fields.push(("max_given_up_percent", "{percent}"))
  }

  object(fields)
}

fn object(fields: [(Text, Text)]) -> Text {
  "\{{fields.map(((name, value)) => "\"{name}\": {value}").join(", ")}}"
}
