// Writes the report. Each section is a text that ends with a newline.
import unicode { Align }
import ./figures
import ./levels { Level }
import ./model { System }
import ./steady { State }
import ./sweep { Thresholds }

pub fn write(system: System, traffic: F64) -> Text {
  thresholds = sweep.thresholds(system)
  level = levels.at(system, thresholds, traffic)

  var sections: List<Text> = [summary(system, thresholds), verdict(level)]
  for state in level.states { sections.push(details(system, level.traffic, state)) }

  shown = levels.worth_showing(thresholds).map(each => levels.at(system, thresholds, each))
  if not shown.is_empty() { sections.push(overview(system, shown)) }

  sections.join("\n")
}

fn summary(system: System, thresholds: Thresholds) -> Text {
  match thresholds {
    :never_healthy => "No healthy state was found, even at {figures.traffic(sweep.least_traffic)} "
      + "normal traffic.\n"
    :no_gap(collapse) =>
      collapse_line(system, collapse) + "Recovery begins at the same level, so there's no gap.\n"
    :gap(recovery, collapse) => collapse_line(system, collapse)
      + if thresholds.recovery() == 0.0 {
        "Recovery never begins: with no traffic, {trouble(system, recovery.last.state)}.\n"
      } else {
        "Recovery begins below {figures.traffic(recovery.last.traffic)}. "
          + "Until then, {trouble(system, recovery.last.state)}.\n"
      }
  }
}

fn collapse_line(system: System, collapse: sweep.End) -> Text {
  "Collapse begins at {figures.traffic(collapse.last.traffic)} normal traffic: "
    + "{trouble(system, collapse.beyond)}.\n"
}

fn trouble(system: System, outcome: State?) -> Text {
  state = outcome else return "the load never settles"
  "{overloaded_names(system, state)} can't keep up"
}

fn overloaded_names(system: System, state: State) -> Text {
  state.overloaded_pools().map(pool => system.pools[pool].name).join(", ")
}

fn verdict(level: Level) -> Text {
  finding = match (level.has_healthy(), level.has_swamped() or level.can_swing) {
    (true, false) => "the system is SAFE: it's healthy, and recovers after a spike"
    (true, true) => "the system is AT RISK: it's healthy, but may not recover after a spike"
    (false, _) => "the system is FAILING: no healthy state was found"
  }

  line = "At {figures.traffic(level.traffic)} {finding}.\n"
  if level.can_swing { line + "From some starts, the load never settles.\n" } else { line }
}

fn label(state: State) -> Str {
  if state.is_swamped() { "swamped" } else { "healthy" }
}

fn details(system: System, traffic: F64, state: State) -> Text {
  var pools: List<List<Text>> = [["pool", "workers", "load", "mean wait"]]
  for position, pool in system.pools {
    queue = state.queues[position]
    pools.push([pool.name, "{pool.workers}", figures.load(queue), figures.mean_wait(queue)])
  }

  var jobs: List<List<Text>> = [["job", "attempts/s", "time out", "given up"]]
  for position, job in system.jobs {
    wait = state.queues[job.pool].wait
    jobs.push([
      job.name,
      figures.significant(state.attempts[position], 4),
      figures.chance(steady.timeout_chance(job, wait)),
      figures.chance(steady.give_up_chance(job, wait)),
    ])
  }

  title = if state.is_swamped() {
    "Swamped state at {figures.traffic(traffic)}: {trouble(system, state)}"
  } else {
    "Healthy state at {figures.traffic(traffic)}"
  }

  alignments: List<Align> = [:left, :right, :right, :right]
  "{title}\n{indented_table(pools, alignments)}\n{indented_table(jobs, alignments)}"
}

fn overview(system: System, shown: [Level]) -> Text {
  var rows: List<List<Text>> = [
    ["traffic", "state", "busiest pool", "load", "mean wait", "overloaded"],
  ]
  for level in shown { rows.append(overview_rows(system, level)) }
  "States by traffic\n" + indented_table(rows, [:right, :left, :left, :right, :right, :left])
}

fn overview_rows(system: System, level: Level) -> List<List<Text>> {
  // Every state that was found has a row, which says whether it's healthy or swamped.
  claim every position, state in level.states {
    position < result.size
      and result[position].size > 1
      and result[position][1] == if state.is_swamped() { "swamped" } else { "healthy" }
  }

  var rows = level.states.map(state => overview_row(system, level.traffic, state))
  if level.can_swing { rows.push([figures.traffic(level.traffic), "never settles"]) }
  rows
}

fn overview_row(system: System, traffic: F64, state: State) -> List<Text> {
  busiest = state.queues.find_max_by(queue => queue.utilization()) else panic("a job has a pool")
  [
    figures.traffic(traffic),
    label(state),
    system.pools[busiest].name,
    figures.load(state.queues[busiest]),
    figures.mean_wait(state.queues[busiest]),
    overloaded_names(system, state),
  ]
}

fn indented_table(rows: [List<Text>], alignments: [Align]) -> Text {
  unicode.format_table(rows, alignments).lines().map(line => "  {line.trim_end()}\n").join("")
}
