// These tests run the real main on a simulated machine.
import server/scenarios { CommandResult, run_command, start_command }
import ./model { Bounds, Job, Spawn, System }
import ./testing/builders { job, one_pool, pool }
import ./testing/generators
import ./testing/measures
import ./testing/reading
import ./testing/samples
import ./testing/writing

const photos: [u8] = embed "../examples/photos.json"
const photos_report: [u8] = embed "../examples/photos.txt"
const reports = embed "reports/"

fn with_tool(scene: fn()) {
  scenarios.run(main, autostart: false, files: [("photos.json", photos.utf8_lossy())], scene)
}

// This file's helpers know only what a user does: the description and the printed report.
fn report_on(described: System, traffic: F64) -> Text {
  outcome = run_command("- --traffic {traffic}", input: writing.described(described))
  expect outcome.exit_code == 0
  outcome.stdout
}

fn expect_report(described: System, traffic: F64, name: Str) {
  (_, expected) = reports.first_where(file => file.0 == name) else panic("no report is {name}")
  with_tool(() => {
    expect report_on(described, traffic) == expected.utf8_lossy()
  })
}

// --- The command line and exit codes ---

test "the example gets its report, from a file or standard input" with scenarios {
  with_tool(() => {
    expected = CommandResult { stdout: photos_report.utf8_lossy() }
    expect run_command("photos.json") == expected
    expect run_command("-", input: photos) == expected
  })
}

test "the verdict depends on the traffic that's asked about" with scenarios {
  with_tool(() => {
    expect run_command("photos.json -t 0.2").stdout.contains("At 0.2x the system is SAFE")
    expect run_command("photos.json --traffic 3").stdout.contains("At 3x the system is FAILING")
  })
}

test "a wrong command line or a missing file exits with 2" with scenarios {
  with_tool(() => {
    expect run_command("x")
      == CommandResult { exit_code: 2, stderr: "retrystorm: \"x\": no such file or folder\n" }
    for arguments in ["", "photos.json -t 0", "photos.json -t nan", "photos.json -t inf"] {
      outcome = run_command(arguments)
      expect outcome.exit_code == 2 and outcome.stdout == ""
    }
  })
}

test "a traffic level of 0 exits with 2, and names the option" with scenarios {
  with_tool(() => {
    outcome = run_command("photos.json --traffic 0")
    expect outcome.exit_code == 2 and outcome.stdout == "" and outcome.stderr.contains("traffic")
  })
}

test "a mistake in the description exits with 1" with scenarios {
  with_tool(() => {
    expect run_command("-", input: photos.replace("digest", "upload"))
      == CommandResult { exit_code: 1, stderr: "retrystorm: two jobs are named \"upload\"\n" }
  })
}

test "a spawn of an unknown job exits with 1, and names it" with scenarios {
  with_tool(() => {
    outcome = run_command("-", input: photos.replace(`"job": "notify"`, `"job": "reciept"`))
    expect outcome.exit_code == 1 and outcome.stdout == "" and outcome.stderr.contains("reciept")
  })
}

test "a wrong fail_percent or budget exits with 1, and names the field" with scenarios {
  (field, right, wrong) = each(("fail_percent", "5", "100"), ("retry_budget_percent", "40", "12.5"))
  input =
    writing.described(samples.checkout(40)).replace("{field}\": {right}", "{field}\": {wrong}")
  with_tool(() => {
    outcome = run_command("-", input: input)
    expect outcome.exit_code == 1 and outcome.stdout == "" and outcome.stderr.contains(field)
  })
}

test "a limit of 0% or 100% exits with 1, and names the field" with scenarios {
  input = writing.described(samples.render(1.0))
    .replace(`"max_given_up_percent": 1`, `"max_given_up_percent": ` + each("0", "100"))
  with_tool(() => {
    outcome = run_command("-", input: input)
    expect outcome.exit_code == 1 and outcome.stdout == ""
    expect outcome.stderr.contains("max_given_up_percent")
  })
}

test "a reader that goes away ends the tool with 141" with scenarios {
  with_tool(() => {
    process = start_command("photos.json")
    process.close_output()
    expect process.wait_for_exit(1m) == 141
  })
}

// --- Reports on thresholds, and on the cures for a storm ---

test "a level inside the gap is AT RISK, even if no storm is found there" with scenarios {
  expect_report(builders.pinned(samples.dips()), 1.0, "dips_above.txt")
}

test "no lower storm is mentioned at a level with its own, or below recovery" with scenarios {
  (traffic, name) = each((0.5, "dips_swamped.txt"), (0.3, "dips_below.txt"))
  expect_report(builders.pinned(samples.dips()), traffic, name)
}

test "a system that's never healthy has its swamped state shown, and no cure" with scenarios {
  page = Job { ..job(1.0, none, 0), name: "page", spawns: [Spawn { job: 0, count: 2.0 }] }
  expect_report(System { pools: [pool("crawl", 8)], jobs: [page] }, 1.0, "never_healthy.txt")
}

test "a storm that lasts at the least traffic is cured by fewer retries" with scenarios {
  sync = Job { ..job(5.44, 30.0, 1_000_000), name: "sync" }
  var described = System { pools: [pool("web", 4)], jobs: [sync] }
  described.pools[0].bounds.high = 4
  expect_report(described, 0.5, "no_recovery.txt")
}

test "no worker count cures a storm that exactly replaces itself" with scenarios {
  (workers, name) = each((20, "self_fed.txt"), (700_000, "self_fed_large.txt"))
  expect_report(samples.endless_crawl(workers), 1.0, name)
}

test "retry limits and worker counts are suggested together, within both bounds" with scenarios {
  var order = Job { ..job(2.16, 20.0, 9), name: "order" }
  order.bounds.low = 3
  var described = System { pools: [pool("web", 4)], jobs: [order] }
  described.pools[0].bounds.high = 10
  expect_report(described, 1.0, "both_settings.txt")
}

// --- Reports from a search that was cut short ---

test "twelve linked pools at risk make a healthy level UNSURE" with scenarios {
  expect_report(builders.pinned(builders.linked(samples.three_copies())), 1.5, "linked_unsure.txt")
}

test "a level with few pools at risk is SAFE, though recovery has a warning" with scenarios {
  expect_report(builders.linked(samples.three_copies()), 0.5, "linked_safe.txt")
}

test "twelve pools at risk get no warning if they aren't all linked" with scenarios {
  expect_report(builders.pinned(builders.side_by_side(samples.three_copies())), 0.9, "unlinked.txt")
}

test "a suggestion has the warning that the changed system's report would have" with scenarios {
  send = Job { ..job(1.0, 1000.0, 25), name: "send" }
  mail = System { pools: [pool("mail", 13)], jobs: [send] }
  var whole =
    builders.pinned(builders.side_by_side([builders.linked(samples.three_copies()), mail]))
  whole.jobs[whole.jobs.size - 1].bounds = Bounds { low: 0, high: 0 }
  expect_report(whole, 0.8, "linked_with_mail.txt")
}

// --- Reports on failures, budgets and throttled pools ---

test "failures and a spent budget give jobs up, with no timeouts" with scenarios {
  order = Job {
    ..job(3.8, none, 4),
    name: "order",
    work_seconds: 1.1,
    fail_percent: 20.0,
    retry_budget_percent: 10,
    spawns: [Spawn { job: 1, count: 2.0 }],
  }

  receipt = Job {
    ..job(0.0, none, 1),
    name: "receipt",
    pool: 1,
    work_seconds: 0.3,
    fail_percent: 12.5,
  }

  shop = System { pools: [pool("api", 8), pool("mail", 6)], jobs: [order, receipt] }
  expect_report(shop, 1.0, "orders.txt")
}

test "a budget makes a level SAFE, though a throttled storm lasts just above it" with scenarios {
  expect_report(samples.checkout(40), 1.0, "budget_40.txt")
}

test "a throttled state is shown with its real load and wait" with scenarios {
  expect_report(samples.checkout(41), 1.0, "budget_41.txt")
}

test "a level whose only state is throttled is FAILING, and more workers cure it" with scenarios {
  var described = samples.checkout(1)
  described.jobs[0].per_second = 7.72
  described.jobs[0].bounds.low = 3
  described.pools[0].bounds.high = 30
  expect_report(described, 1.35, "throttled_collapse.txt")
}

test "a budget is suggested for a job that can fail" with scenarios {
  expect_report(samples.checkout(none), 1.0, "budget_none.txt")
}

test "a job with a lower budget or no retries is left out of the suggested budget" with scenarios {
  jobs: List<Job> = [
    Job { ..job(5.4, 8.0, 4), name: "sync", work_seconds: 1.1, fail_percent: 3.0 },
    Job { ..job(2.1, 5.0, 2), name: "index", work_seconds: 0.7, retry_budget_percent: 20 },
    Job { ..job(0.3, none, 0), name: "backup", work_seconds: 2.0 },
  ]

  expect_report(builders.pinned(one_pool(12, jobs)), 1.0, "budget_shared.txt")
}

test "the report says when no budget will do" with scenarios {
  var described = samples.checkout(none)
  described.pools[0].bounds.high = 10
  expect_report(described, 2.0, "budget_not_found.txt")
}

// --- Reports on jobs that are over their limits or worse off ---

// A job with no timeout or retries, which fails and has a limit.
fn failing(name: Str, fail_percent: F64, limit: model.GivenUpPercent) -> Job {
  Job { ..job(0.0, none, 0), name, fail_percent, max_given_up_percent: limit }
}

test "a system that recovers, but gives up too many jobs, is LOSSY" with scenarios {
  search = Job { ..job(1.0, 0.2, 2), name: "search", max_given_up_percent: 5.0 }
  expect_report(System { pools: [pool("web", 4)], jobs: [search] }, 1.0, "limit_search.txt")
}

test "a share that's printed as its limit is within it" with scenarios {
  jobs: List<Job> = [
    Job { ..failing("receipt", 10.0, 1.0), per_second: 2.0, retries: 1 },
    Job { ..failing("digest", 2.004, 2.0), per_second: 0.7 },
  ]

  expect_report(System { pools: [pool("mail", 6)], jobs }, 1.0, "limit_as_printed.txt")
}

test "a share that's printed as >99.9% is over the highest limit" with scenarios {
  export = Job {
    ..job(0.0013, 1.0, 0),
    name: "export",
    work_seconds: 2000.0,
    max_given_up_percent: 99.9,
  }

  expect_report(System { pools: [pool("batch", 7)], jobs: [export] }, 0.5, "limit_highest.txt")
}

test "each job that runs and is over its limit has a line" with scenarios {
  spawns: List<Spawn> = [Spawn { job: 2, count: 1.0 }, Spawn { job: 1, count: 1.0 }]
  jobs: List<Job> = [
    Job { ..failing("order", 6.0, 0.25), per_second: 2.0, work_seconds: 0.5, retries: 1, spawns },
    Job { ..failing("email", 3.0, 5.0), work_seconds: 0.2 },
    Job { ..failing("charge", 20.0, 10.0), retries: 4, retry_budget_percent: 10 },
    Job { ..failing("import", 50.0, 1.0), work_seconds: 2.0 },
  ]

  expect_report(System { pools: [pool("web", 8)], jobs }, 1.0, "limit_two_jobs.txt")
}

test "a limit is judged at the traffic that's asked about" with scenarios {
  (traffic, name) = each((1.0, "limit_within.txt"), (2.2, "limit_higher_traffic.txt"))
  expect_report(samples.render(1.0), traffic, name)
}

test "a level that's AT RISK stays so, and names the job that's over its limit" with scenarios {
  charge = Job { ..job(6.1, 3.0, 1), name: "charge", max_given_up_percent: 0.1 }
  described = builders.pinned(System { pools: [pool("web", 10)], jobs: [charge] })
  expect_report(described, 1.0, "limit_at_risk.txt")
}

test "a level is AT RISK if a spike leaves jobs worse off, and each has a line" with scenarios {
  (limited, limit, name) = each((1, 10.0, "worse_off.txt"), (0, 0.25, "worse_off_two_jobs.txt"))
  var described = samples.shop(65)
  described.jobs[limited].max_given_up_percent = limit
  expect_report(described, 1.0, name)
}

test "no budget is suggested with which a spike leaves a job worse off" with scenarios {
  expect_report(samples.shop(100), 1.0, "worse_off_budget.txt")
}

// Emails are over their limit whatever is changed, and orders have a storm.
fn with_unmet_limit(max_workers: Int) -> System {
  order = Job { ..job(4.0, 10.0, 3), name: "order" }
  email = Job { ..failing("email", 2.0, 1.0), per_second: 2.0, work_seconds: 0.1 }
  var web = pool("web", 10)
  web.bounds.high = max_workers
  System { pools: [web], jobs: [order, email] }
}

test "a limit that can't be met doesn't hide what would end the storm" with scenarios {
  (max_workers, name) = each((1_000_000, "unmet_limit.txt"), (12, "unmet_limit_bounded.txt"))
  expect_report(with_unmet_limit(max_workers), 1.0, name)
}

test "nothing is suggested if only a limit puts a level AT RISK, and no change keeps every limit"
    with scenarios {
  var described = samples.shop(65)
  described.jobs[0].max_given_up_percent = 0.25
  described.jobs[1].timeout_seconds = none
  described.pools.push(pool("mail", 4))
  described.jobs.push(Job {
    ..failing("email", 2.0, 1.0),
    pool: 1,
    per_second: 2.0,
    work_seconds: 0.3,
  })

  for edit each in described.pools { each.bounds.high = each.workers }
  expect_report(described, 1.0, "worse_off_no_cure.txt")
}

// --- Applying the suggestions ---

// Makes the changes in a suggestion's rows, each of which has to be a change within the bounds.
fn applied(take changed: System, suggestion: Str) -> System {
  for line in suggestion.lines() {
    if line.words().list() is [name, "retry", "budget", now, suggested] {
      edit job = changed.jobs.first_where(each => each.name == name) else panic("no job is {name}")
      value = suggested.strip_suffix("%")?.to_int() else panic("{suggested} isn't a whole percent")
      expect now == (job.retry_budget_percent.map(own => "{own}%") else "none")
      expect job.retries > 0 and 1 <= value <= 100 and value < (job.retry_budget_percent else 101)
      job.retry_budget_percent = value
      continue
    }

    [name, kind, now, suggested] = line.words().list() else continue
    value = suggested.to_int() else panic("{suggested} isn't a whole number")
    expect suggested != now

    if kind == "retries" {
      edit job = changed.jobs.first_where(each => each.name == name) else panic("no job is {name}")
      expect now == "{job.retries}" and job.bounds.low <= value <= job.bounds.high
      job.retries = value
    } else {
      edit pool =
        changed.pools.first_where(each => each.name == name) else panic("no pool is {name}")
      expect kind == "workers"
      expect now == "{pool.workers}" and pool.bounds.low <= value <= pool.bounds.high
      pool.workers = value
    }
  }

  changed
}

const recovery_warning = "Not every backlog was tried, so recovery may begin lower."

// The "Then" line that would have foretold this report.
fn then_line_for(printed: Str) -> Text {
  match reading.headline(printed) {
    :never_healthy => "never healthy"
    :no_recovery(collapse) => "  Then collapse begins at {collapse}, and no recovery is found."
    :no_gap(both) => "  Then collapse and recovery both begin at {both}."
    :gap(recovery, collapse) =>
      "  Then collapse begins at {collapse}, and recovery below {recovery}."
  }
}

fn percent(share: Str) -> F64 {
  if share == "<0.01%" { return 0.0 }
  share.trim_prefix(">").trim_suffix("%").to_float() else panic("{share} isn't a percentage")
}

fn expect_cost_was_told(notes: [Text], printed: Str, traffic: F64) {
  at = "{traffic.without_exponent()}x"
  rows = reading.healthy_jobs(printed) else {
    expect notes == ["  There would be no healthy state at {at}."]
    return
  }

  running = rows.filter(row => row.is_running)
  worst = running.map(row => percent(row.given_up)).max() else panic("a system has a job")
  if worst == 0.0 {
    expect notes.is_empty()
    return
  }

  expect running.any(row => {
    percent(row.given_up) == worst
      and notes == ["  At {at}, {row.given_up} of {row.name} jobs would be given up."]
  })
}

// Applies each suggestion, runs the command again, and returns how many suggestions there were.
fn expect_promises_kept(described: System, traffic: F64) -> Int {
  var count = 0
  for section in report_on(described, traffic).split_text("\n\n") {
    if not section.contains("  suggested\n") { continue }
    count += 1
    var changed = applied(described, section)
    if section.lines()[0].ends_with(", apart from jobs given up") {
      changed = builders.unlimited(changed)
    }

    printed = report_on(changed, traffic)
    (_, some(ending)) =
      section.cut_text("\n{then_line_for(printed)}") else panic("the thresholds weren't foretold")
    var notes = ending.lines().filter(line => not line.is_empty()).map(line => Text(line))
    if printed.lines()[2] == recovery_warning {
      expect notes.first() == "  {recovery_warning}"
      notes.remove(0)
    }

    if notes.last() == "  A smaller change may also do." { _ = notes.pop() }
    expect_cost_was_told(notes, printed, traffic)

    if section.starts_with("Retry limits that close the gap\n") {
      expect printed.contains("so there's no gap.")
    } else {
      verb = if section.starts_with("Retry budget") { "makes" } else { "make" }
      expect section.contains(" that {verb} {traffic.without_exponent()}x safe")
      expect printed.contains("At {traffic.without_exponent()}x the system is SAFE")
    }
  }

  count
}

test "each kind of suggestion does what it says when it's applied" with scenarios {
  with_tool(() => {
    expect expect_promises_kept(samples.photos(), 1.0) == 3
    expect expect_promises_kept(samples.photos(), 3.0) == 2
    expect expect_promises_kept(samples.checkout(41), 1.0) == 4
    expect expect_promises_kept(samples.shop(65), 1.0) == 4
    expect expect_promises_kept(with_unmet_limit(100), 1.0) == 4
    expect expect_promises_kept(one_pool(1, [job(0.5, 6.0, 3)]), 0.66666) == 3
    expect expect_promises_kept(samples.needs_both(), 1.0) == 1
  })
}

test "each suggestion for a level with no storm of its own makes it SAFE" with scenarios {
  with_tool(() => {
    expect expect_promises_kept(samples.dips(), 1.0) == 3
    expect expect_promises_kept(builders.linked(samples.three_copies()), 1.5) == 3
  })
}

test "a suggestion whose search gave up says so, and still does what it says" with scenarios {
  set_time_limit(120s)  // The search has to use up its effort.

  described = builders.capped(generators.tangled(13386))
  with_tool(() => {
    expect report_on(described, 3.58).contains("given up.\n  A smaller change may also do.\n\n")
    expect expect_promises_kept(described, 3.58) == 3
  })
}

test "suggestions for generated systems do what they say" (seed: u32, is_tangled: Bool, level: u8)
    with scenarios {
  described =
    builders.capped(if is_tangled { generators.tangled(seed) } else { generators.generated(seed) })

  with_tool(() => {
    _ = expect_promises_kept(described, F64(Int(level) + 1) / 50.0)
  })
}

test "suggestions for systems with failures and budgets do what they say" (seed: u32, level: u8)
    with scenarios {
  described = builders.capped(generators.flaky(seed))

  // A budget is only found below or near collapse.
  collapse = measures.collapse_of(described)
  with_tool(() => {
    _ = expect_promises_kept(described, collapse * (F64(level) + 100.0) / 300.0)
  })
}

test "suggestions for systems with limits do what they say, and never leave them LOSSY" (
  seed: u32,
  level: u8,
) with scenarios {
  described = builders.capped(generators.limited(seed))

  collapse = measures.collapse_of(described)
  with_tool(() => {
    _ = expect_promises_kept(described, collapse * (F64(level) + 100.0) / 300.0)
  })
}
