// Writes the report. Each section is a text that ends with a newline.
import unicode { Align }
import ./advice { Suggestion }
import ./branches { Collapse }
import ./chances
import ./cures { Cures, Kind, Way }
import ./figures
import ./levels { Level }
import ./losses { Loss, Setback }
import ./model { Job, System }
import ./states { State }
import ./steady
import ./sweep { Thresholds }

pub fn write(system: System, traffic: F64) -> Text {
  // Each state that's found at the level that was asked about has its section in the report.
  claim every state in levels.at(system, sweep.thresholds(system).value, traffic).states {
    result.contains(details(system, traffic, state))
  }

  // So do the verdict on that level, and the table of states at other levels.
  claim result.contains(verdict(levels.at(system, sweep.thresholds(system).value, traffic)))
  claim if not levels.listed(system, sweep.thresholds(system).value).is_empty() {
    result.contains(overview(system, levels.listed(system, sweep.thresholds(system).value)))
  }

  // The thresholds are given with any warning about them.
  claim result.contains(summary(system, sweep.thresholds(system).value))

  thresholds = sweep.thresholds(system).value
  level = levels.at(system, thresholds, traffic)

  var sections: List<Text> = [summary(system, thresholds), verdict(level)]
  if cures.for_gap(system, thresholds) is some(way) {
    sections.push(way_section(system, traffic, way))
  }

  if cures.for_level(system, thresholds, level) is some(found) {
    sections.append(cure_sections(system, traffic, found))
  }

  for state in level.states { sections.push(details(system, traffic, state)) }

  shown = levels.listed(system, thresholds)
  if not shown.is_empty() { sections.push(overview(system, shown)) }

  prove every state in level.states { sections.has(details(system, traffic, state)) }
  joined(sections)
}

fn joined(sections: [Text]) -> Text {
  claim every section in sections { result.contains(section) }

  proof join_keeps_each(sections, "\n")
  sections.join("\n")
}

proof fn join_keeps_each(parts: [[u8]], separator: [u8]) {
  claim every part in parts { parts.join(separator).contains(part) }

  if parts.size > 1 {
    join_keeps_each(parts[..parts.size - 1], separator)
    prove appears_at(
      parts.join(separator),
      parts[parts.size - 1],
      parts.join(separator).size - parts[parts.size - 1].size,
    )
  }
}

const recovery_warning = "Not every backlog was tried, so recovery may begin lower.\n"

fn summary(system: System, thresholds: Thresholds) -> Text {
  // A recovery level from a search that was cut short comes with its warning.
  claim if sweep.is_recovery_unsure(system, thresholds) { result.ends_with(recovery_warning) }

  lines = threshold_lines(system, thresholds)
  if sweep.is_recovery_unsure(system, thresholds) { lines + recovery_warning } else { lines }
}

fn threshold_lines(system: System, thresholds: Thresholds) -> Text {
  match thresholds {
    :never_healthy =>
      "No healthy state was found, even at {figures.traffic(branches.least_traffic)} "
        + "normal traffic.\n"
    :no_gap(collapse) => collapse_line(system, thresholds, collapse)
      + "Recovery begins at the same level, so there's no gap.\n"
    :gap(recovery, collapse) => collapse_line(system, thresholds, collapse)
      + if thresholds.recovery() == 0.0 {
        no_recovery_line(system, recovery.state)
      } else {
        "Recovery begins below {recovery_figure(thresholds)}. "
          + "Until then, {trouble(system, recovery.state)}.\n"
      }
  }
}

// A storm that lasts at the least traffic may still clear once traffic is stopped altogether.
fn no_recovery_line(system: System, storm: State?) -> Text {
  if storm is some(state)
      and steady.after_traffic_stops(system, state) is some(unfed)
      and unfed.is_swamped() {
    return "Recovery never begins: with no traffic, {trouble(system, unfed)}.\n"
  }

  "No recovery was found: even at {figures.traffic(branches.least_traffic)}, "
    + "{trouble(system, storm)}.\n"
}

fn recovery_figure(thresholds: Thresholds) -> Text { figures.threshold(thresholds.cleared()) }

// With no gap, one figure stands for both thresholds.
fn collapse_figure(thresholds: Thresholds) -> Text {
  if thresholds is :no_gap(_) { return recovery_figure(thresholds) }
  figures.threshold(thresholds.collapse())
}

fn collapse_line(system: System, thresholds: Thresholds, collapse: Collapse) -> Text {
  "Collapse begins at {collapse_figure(thresholds)} normal traffic: "
    + "{trouble(system, collapse.beyond)}.\n"
}

fn trouble(system: System, outcome: State?) -> Text {
  state = outcome else return "the load never settles"
  "{swamped_names(system, state)} can't keep up"
}

fn swamped_names(system: System, state: State) -> Text {
  var names = List<Text>()
  for position, pool in system.pools {
    if state.queues[position].is_overloaded() { names.push(pool.name) }
    if state.throttled_pools.has(position) { names.push("{pool.name} (throttled)") }
  }

  names.join(", ")
}

fn finding(level: Level) -> Str {
  // A level is called safe just when it has states, none is swamped, every start settled, no
  // backlog was left out, no storm lasts at lower traffic, and no job is worse off or over its
  // limit.
  claim result.starts_with("SAFE")
    == (not level.states.is_empty()
      and not level.can_swing
      and not level.is_cut_short
      and not level.is_above_recovery
      and level.worse_off.is_empty()
      and level.over_limit.is_empty()
      and every state in level.states { not state.is_swamped() })

  // It's called lossy just when only a job that's over its limit keeps it from being safe.
  claim result.starts_with("LOSSY") == (level.recovers() and not level.over_limit.is_empty())

  // It's called unsure just when only the backlogs that were left out keep it from recovering.
  claim result.starts_with("UNSURE") == (level.shows_no_risk() and level.is_cut_short)

  // A healthy level where a spike leaves a job worse off is always at risk.
  claim if level.has_healthy() and not level.worse_off.is_empty() { result.starts_with("AT RISK") }

  if not level.has_healthy() {
    "FAILING: no healthy state was found"
  } else if not level.shows_no_risk() {
    "AT RISK: it's healthy, but may not recover after a spike"
  } else if level.is_cut_short {
    "UNSURE: it's healthy, but not every backlog was tried"
  } else if not level.over_limit.is_empty() {
    "LOSSY: it recovers after a spike, but gives up too many jobs"
  } else {
    "SAFE: it's healthy, and recovers after a spike"
  }
}

fn verdict(level: Level) -> Text {
  claim result.starts_with("At {figures.traffic(level.traffic)} the system is {finding(level)}")

  // It ends with a line for each job that's over its limit, and then each that's worse off.
  claim result.ends_with(job_lines(level))

  var text = "At {figures.traffic(level.traffic)} the system is {finding(level)}.\n"
  if level.can_swing { text += "From some starts, the load never settles.\n" }
  if level.is_clear() and level.is_above_recovery {
    text += "No storm was found at this level, but one lasts at lower traffic.\n"
  }

  text + job_lines(level)
}

fn job_lines(level: Level) -> Text {
  level.over_limit.map(loss => loss_line(loss)).join("")
    + level.worse_off.map(setback => setback_line(setback)).join("")
}

fn loss_line(loss: Loss) -> Text {
  "{figures.chance(loss.given_up)} of {loss.name} jobs are given up, "
    + "over the limit of {loss.limit.without_exponent()}%.\n"
}

fn setback_line(setback: Setback) -> Text {
  "After a spike, {figures.chance(setback.given_up)} of {setback.name} jobs may be given up.\n"
}

fn label(state: State) -> Str {
  if state.is_swamped() { "swamped" } else { "healthy" }
}

fn details(system: System, traffic: F64, state: State) -> Text {
  claim result.starts_with(
    if state.is_swamped() { "Swamped state at " } else { "Healthy state at " }
  )

  var pools: List<List<Text>> = [["pool", "workers", "load", "mean wait"]]
  for position, pool in system.pools {
    queue = state.queues[position]
    pools.push([pool.name, "{pool.workers}", figures.load(queue), figures.mean_wait(queue)])
  }

  var jobs: List<List<Text>> = [["job", "attempts/s", "time out", "given up"]]
  for position, job in system.jobs {
    wait = state.queues[job.pool].wait
    jobs.push([
      job.name,
      figures.significant(state.attempts[position], 4),
      figures.chance(chances.of_timeout(job, wait)),
      figures.chance(chances.of_giving_up(job, wait)),
    ])
  }

  title = if state.is_swamped() {
    "Swamped state at {figures.traffic(traffic)}: {trouble(system, state)}"
  } else {
    "Healthy state at {figures.traffic(traffic)}"
  }

  alignments: List<Align> = [:left, :right, :right, :right]
  "{title}\n{indented_table(pools, alignments)}\n{indented_table(jobs, alignments)}"
}

fn overview(system: System, shown: [Level]) -> Text {
  claim result.ends_with(indented_table(overview_table(system, shown), overview_alignments))

  "States by traffic\n" + indented_table(overview_table(system, shown), overview_alignments)
}

const overview_alignments: List<Align> = [:right, :left, :left, :right, :right, :left]

fn overview_table(system: System, shown: [Level]) -> List<List<Text>> {
  // No level's rows are left out.
  claim every level in shown {
    every row in overview_rows(system, level) { result.has(row) }
  }

  var rows: List<List<Text>> = [
    ["traffic", "state", "busiest pool", "load", "mean wait", "overloaded"],
  ]
  for level in shown { rows.append(overview_rows(system, level)) }
  rows
}

fn overview_rows(system: System, level: Level) -> List<List<Text>> {
  // Every state that was found has a row, which says whether it's healthy or swamped.
  claim every position, state in level.states {
    position < result.size
      and result[position].size > 1
      and result[position][1] == if state.is_swamped() { "swamped" } else { "healthy" }
  }

  var rows = level.states.map(state => overview_row(system, level.traffic, state))
  if level.can_swing { rows.push([figures.traffic(level.traffic), "never settles"]) }
  if level.is_clear() and level.is_cut_short {
    rows.push([figures.traffic(level.traffic), "unsure"])
  }

  rows
}

fn overview_row(system: System, traffic: F64, state: State) -> List<Text> {
  busiest = state.queues.find_max_by(queue => queue.utilization()) else panic("a job has a pool")
  [
    figures.traffic(traffic),
    label(state),
    system.pools[busiest].name,
    figures.load(state.queues[busiest]),
    figures.mean_wait(state.queues[busiest]),
    swamped_names(system, state),
  ]
}

fn cure_sections(system: System, traffic: F64, found: Cures) -> List<Text> {
  if not found.leaves_out_limits {
    return found.ways.map(way => way_section(system, traffic, way))
  }

  notice = "No change was found that makes {figures.traffic(traffic)} safe "
    + "and keeps every job within its limit.\n"
  [notice] + found.ways.map(way => way_section(system, traffic, way, ", apart from jobs given up"))
}

const gave_up_line = "  A smaller change may also do.\n"

fn way_section(system: System, traffic: F64, way: Way, title_ending: Str = "") -> Text {
  // A suggestion whose search gave up ends by saying so.
  claim if way.suggested is some(found) and found.gave_up { result.ends_with(gave_up_line) }

  title = way_title(way.kind, figures.traffic(traffic)) + title_ending
  Suggestion { changed, thresholds, gave_up } =
    way.suggested else return "{title}\n{none_found_line(way.kind)}"

  level = levels.at(changed, thresholds, traffic)
  text = "{title}\n{changes(system, changed)}{outlook(changed, thresholds)}{cost(changed, level)}"
  if gave_up { text + gave_up_line } else { text }
}

fn way_title(kind: Kind, at: Str) -> Text {
  match kind {
    :retries_for_gap => "Retry limits that close the gap"
    :retries => "Retry limits that make {at} safe"
    :workers => "Worker counts that make {at} safe"
    :retries_and_workers => "Retry limits and worker counts that make {at} safe together"
    :budget => "Retry budget that makes {at} safe"
  }
}

// The user gives no bounds for a budget.
fn none_found_line(kind: Kind) -> Str {
  if kind is :budget { "  None was found.\n" } else { "  None were found within your bounds.\n" }
}

// The table of the settings that differ.
fn changes(system: System, changed: System) -> Text {
  var rows: List<List<Text>> = [["setting", "now", "suggested"]]
  for position, job in system.jobs {
    after = changed.jobs[position]
    if after.retries != job.retries {
      rows.push(["{job.name} retries", "{job.retries}", "{after.retries}"])
    }

    if after.retry_budget_percent != job.retry_budget_percent {
      rows.push(["{job.name} retry budget", budget_figure(job), budget_figure(after)])
    }
  }

  for position, pool in system.pools {
    workers = changed.pools[position].workers
    if workers != pool.workers {
      rows.push(["{pool.name} workers", "{pool.workers}", "{workers}"])
    }
  }

  indented_table(rows, [:left, :right, :right])
}

fn budget_figure(job: Job) -> Text {
  percent = job.retry_budget_percent else return "none"
  "{percent}%"
}

fn outlook(changed: System, thresholds: Thresholds) -> Text {
  // It has the warning whenever a report on the changed system would.
  claim if sweep.is_recovery_unsure(changed, thresholds) { result.ends_with(recovery_warning) }

  line = then_line(thresholds)
  if sweep.is_recovery_unsure(changed, thresholds) { "{line}  {recovery_warning}" } else { line }
}

fn then_line(thresholds: Thresholds) -> Text {
  collapse = collapse_figure(thresholds)
  if thresholds is :no_gap(_) {
    return "  Then collapse and recovery both begin at {collapse}.\n"
  }

  if thresholds.recovery() == 0.0 {
    return "  Then collapse begins at {collapse}, and no recovery is found.\n"
  }

  "  Then collapse begins at {collapse}, and recovery below {recovery_figure(thresholds)}.\n"
}

// Fewer retries mean that more jobs are given up, so this names the worst case if it's noticeable.
fn cost(system: System, level: Level) -> Text {
  at = figures.traffic(level.traffic)
  healthy = level.healthy() else return "  There would be no healthy state at {at}.\n"

  given_up = system.jobs.map(job => chances.of_giving_up(job, healthy.queues[job.pool].wait))
  running = List.filled_by(system.jobs.size, job => job).filter(job => healthy.attempts[job] > 0.0)
  worst = running.max_by(job => given_up[job].share()) else panic("a system has traffic")
  if given_up[worst].share() < figures.least_chance { return "" }
  share = figures.chance(given_up[worst])
  "  At {at}, {share} of {system.jobs[worst].name} jobs would be given up.\n"
}

fn indented_table(rows: [List<Text>], alignments: [Align]) -> Text {
  unicode.format_table(rows, alignments).lines().map(line => "  {line.trim_end()}\n").join("")
}
