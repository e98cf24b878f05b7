import random
import ./model { Spawn }
import ./testing/builders { job, one_pool, pool }
import ./testing/generators
import ./testing/measures
import ./testing/plain
import ./testing/reading
import ./testing/samples

fn first_lines(system: System, traffic: F64, count: Size) -> List<Text> {
  write(system, traffic).lines().first_items(count).map(line => Text(line))
}

fn printed_recovery(system: System) -> F64? {
  reading.headline(summary(system, sweep.thresholds(system).value)).recovery()
}

fn verdict_on(system: System, traffic: F64) -> Text { verdict(measures.level_at(system, traffic)) }

// --- The thresholds ---

test "a system with no gap says so" {
  expect first_lines(one_pool(8, [job(2.0, 10.0, 0)]), 1.0, 4) == [
    "Collapse begins at 3.999x normal traffic: main can't keep up.",
    "Recovery begins at the same level, so there's no gap.",
    "",
    "At 1x the system is SAFE: it's healthy, and recovers after a spike.",
  ]
}

test "a recovery level of two thirds is rounded down, and the level asked about isn't rounded" {
  system = one_pool(2, [job(1.0, 30.0, 2)])
  expect printed_recovery(system) == 0.6666
  expect first_lines(system, 0.66666, 4)[3].starts_with("At 0.66666x the system is SAFE")
  expect first_lines(system, 0.66668, 4)[3].starts_with("At 0.66668x the system is AT RISK")
}

test "a gap that's too narrow to report is given by its lower end" {
  // The pool is full at 1x, or at 0.9995x once the rare job uses its retry.
  system = one_pool(1000, [job(999.5, none, 0), job(0.5, 1e6, 1)])
  expect first_lines(system, 1.0, 2)[1] == "Recovery begins at the same level, so there's no gap."
  expect printed_recovery(system) == 0.9994
}

test "at the printed recovery level, the report and the plain model agree that it's safe" (
  seed: u32,
  is_tangled: Bool,
) {
  system = if is_tangled { generators.tangled(seed) } else { generators.generated(seed) }
  recovery = printed_recovery(system) else return
  expect verdict(measures.level_at(system, recovery)).contains("SAFE")
  expect plain.lasting_storm(system, recovery) is none
}

test "a system that's never healthy is given no thresholds" {
  page = Job { ..job(1.0, none, 0), spawns: [Spawn { job: 0, count: 2.0 }] }
  expect first_lines(one_pool(8, [page]), 1.0, 3) == [
    "No healthy state was found, even at 0.000001x normal traffic.",
    "",
    "At 1x the system is FAILING: no healthy state was found.",
  ]
}

test "a tight budget makes a pool collapse by being throttled, before it's full" {
  expect first_lines(samples.checkout(1), 1.35, 4) == [
    "Collapse begins at 1.302x normal traffic: web (throttled) can't keep up.",
    "Recovery begins at the same level, so there's no gap.",
    "",
    "At 1.35x the system is FAILING: no healthy state was found.",
  ]
}

// --- Storms that outlast the least traffic ---

test "a storm that needs no traffic is given no recovery level" {
  page = Job { ..job(1.0, 30.0, 3), spawns: [Spawn { job: 0, count: 0.5 }] }
  expect first_lines(one_pool(8, [page]), 1.0, 2)[1]
    == "Recovery never begins: with no traffic, main can't keep up."
  expect then_line(sweep.thresholds(one_pool(8, [page])).value)
    .ends_with("and no recovery is found.\n")
}

test "a storm that needs a trickle of traffic isn't said to last with none" {
  // A million retries of five millionths of a job a second are more than four workers can run.
  system = one_pool(4, [job(5.0, 30.0, 1_000_000)])
  expect first_lines(system, 0.5, 2)[1]
    == "No recovery was found: even at 0.000001x, main can't keep up."
  expect then_line(sweep.thresholds(system).value).ends_with("and no recovery is found.\n")
}

test "a storm lasts with no traffic while other jobs die away" {
  system = generators.generated(1438775031)
  expect first_lines(system, 1.0, 2)[1]
    == "Recovery never begins: with no traffic, p2 can't keep up."
}

test "a job that stops with the traffic doesn't throttle a pool without it" {
  // The pages' storm feeds itself, and keeps the second pool 90% busy with logs.
  spawns: List<Spawn> = [Spawn { job: 0, count: 0.5 }, Spawn { job: 1, count: 0.9 }]
  budgeted = Job { ..job(0.01, 10.0, 3), pool: 1, retry_budget_percent: 10 }
  var system = System {
    pools: [pool("a", 1), pool("b", 1)],
    jobs: [Job { ..job(0.1, 30.0, 3), spawns }, Job { ..job(0.0, none, 0), pool: 1 }, budgeted],
  }

  expect first_lines(system, 1.0, 2)[1]
    == "Recovery never begins: with no traffic, a can't keep up."
  system.jobs[0].spawns.push(Spawn { job: 2, count: 0.001 })
  expect first_lines(system, 1.0, 2)[1]
    == "Recovery never begins: with no traffic, a, b (throttled) can't keep up."
}

test "the report says that a storm lasts with no traffic only if it does" (seed: u32, scale: u8) {
  // Higher rates bring the least traffic that's examined into the gap.
  var system = generators.generated(seed)
  for edit each in system.jobs { each.per_second *= F64(10).powi(Int(scale) % 8) }

  thresholds = sweep.thresholds(system).value
  :gap(recovery, _) = thresholds else return
  storm = recovery.state else return
  if summary(system, thresholds).contains("with no traffic") {
    expect plain.outlasts_traffic(system, storm.attempts)
  }
}

// --- The warning that backlogs were left out ---

test "a storm among many linked pools is either found or warned of" (
  picks: [(Bool, u8); 4],
  has_fourth: Bool,
  level: u8,
) {
  parts = samples.needing_groups(picks[..if has_fourth { 4 } else { 3 }])

  // The plain model is too slow for the whole, so it judges each part alone.
  system = builders.linked(parts)
  thresholds = sweep.thresholds(system).value
  traffic = 0.5 + F64(level) / 100.0
  if verdict(levels.at(system, thresholds, traffic)).contains("SAFE") {
    expect parts.all(part => plain.lasting_storm(part, traffic * 0.99) is none)
  }

  if not summary(system, thresholds).contains("recovery may begin lower") {
    expect printed_recovery(system) is some(recovery)
      and parts.all(part => plain.lasting_storm(part, recovery * 0.99) is none)
  }
}

test "the recovery warning comes even with no gap, but not if there's no recovery" {
  // An unrelated pool collapses at 1.5x, before any storm is found in the linked ones.
  many = builders.linked(samples.three_copies())
  no_gap = builders.side_by_side([many, one_pool(3, [job(2.0, none, 0)])])
  expect first_lines(no_gap, 0.5, 3)[1..] == [
    "Recovery begins at the same level, so there's no gap.",
    "Not every backlog was tried, so recovery may begin lower.",
  ]

  page = Job { ..job(1.0, 30.0, 3), spawns: [Spawn { job: 0, count: 0.5 }] }
  endless = builders.linked(List.filled(9, one_pool(8, [page, job(0.0, none, 0)])))
  thresholds = sweep.thresholds(endless).value
  expect summary(endless, thresholds).ends_with(" can't keep up.\n")
  expect outlook(endless, thresholds).ends_with("and no recovery is found.\n")
}

// --- The verdict above recovery ---

// Asks about levels from below recovery to past collapse.
fn expect_no_comfort_inside_gap(system: System) {
  thresholds = sweep.thresholds(system).value
  recovery = printed_recovery(system) else 0.0
  low = max(recovery * 0.99, branches.least_traffic)
  for step in 0..=50 {
    traffic = low * (max(thresholds.collapse() * 1.01, low) / low).pow(F64(step) / 50.0)
    said = verdict(levels.at(system, thresholds, traffic))

    // The printed level is rounded down, by up to a further 0.1%.
    if said.contains("SAFE") or said.contains("UNSURE") { expect traffic <= recovery * 1.0021 }
    if said.contains("one lasts at lower traffic") {
      expect said.contains("AT RISK") and traffic > recovery * 1.001
    }
  }
}

test "no level above the printed recovery level is SAFE or UNSURE" (seed: u32) {
  expect_no_comfort_inside_gap(generators.tangled(seed))
}

test "no level above recovery is SAFE or UNSURE, even if storms come and go as traffic rises" {
  (system, _) = each(samples.fickle())
  expect_no_comfort_inside_gap(system)
}

test "a clear level is AT RISK from 0.1% above recovery, or if there's no recovery" {
  // The thresholds are another system's, which recovers at 0.5x or never.
  quiet = one_pool(100, [job(1.0, none, 0)])
  half = sweep.thresholds(one_pool(8, [job(4.0, 20.0, 3)])).value
  expect finding(levels.at(quiet, half, 0.50049)).starts_with("SAFE")
  expect finding(levels.at(quiet, half, 0.50051)).starts_with("AT RISK")
  expect finding(levels.at(quiet, :never_healthy, 0.001)).starts_with("AT RISK")
}

test "a level inside the gap is AT RISK and not UNSURE, but keeps its row in the table" {
  system = builders.side_by_side([builders.linked(samples.three_copies()), samples.dips()])
  level = measures.level_at(system, 1.1)
  expect verdict(level)
    == "At 1.1x the system is AT RISK: it's healthy, but may not recover after a spike.\n"
      + "No storm was found at this level, but one lasts at lower traffic.\n"
  expect overview_rows(system, level).map(row => row[1]) == ["healthy", "unsure"]
}

// --- Unrelated pools ---

test "an unrelated pool doesn't hide a narrow range of throttling" {
  system = samples.barely_diluted(88.85)
  expect verdict_on(system, 0.9).contains("AT RISK")
  expect verdict_on(builders.side_by_side([system, samples.full_at(0.92826)]), 0.9)
    .contains("AT RISK")
}

test "adding an unrelated pool never makes a level seem to recover, nor raises recovery" (
  seed: u32,
  kind: u8,
  level: u8,
) {
  set_time_limit(120s)

  // Whether these storms are found depends most on where the search happens to look.
  var rng = random.new(u64(seed))
  fickle = samples.fickle()
  var system = match kind % 4 {
    0 | 1 => samples.barely_diluted(88.85 + 0.06 * rng.float())
    2 => fickle[rng.below(fickle.size)].0
    else => generators.flaky(seed)
  }

  var before = sweep.thresholds(system).value
  traffic = measures.usable(before.recovery()) * (1.2 - F64(level) / 500.0)
  var full = measures.usable(before.recovery()) * 1.4
  for _ in 0..8 {
    full *= 0.85 + 0.15 * rng.float()
    larger = builders.side_by_side([system, samples.full_at(full)])
    after = sweep.thresholds(larger).value
    expect after.recovery() <= before.recovery() * 1.0001
    if levels.at(larger, after, traffic).shows_no_risk() {
      expect levels.at(system, before, traffic).shows_no_risk()
    }

    (system, before) = (larger, after)
  }
}

// --- The lines under the verdict ---

const lossy_part_line = "3% of job jobs are given up, over the limit of 2.34567%.\n"

const searches_line = "After a spike, 59.5% of search jobs may be given up.\n"

test "a load that swings is reported, and isn't shown as a state" {
  // The second pool's retries flood the first, which starves the second until it recovers.
  jobs: List<Job> = [
    Job { ..job(1.0, none, 0), spawns: [Spawn { job: 1, count: 11.0 }] },
    Job { ..job(0.0, none, 0), pool: 1 },
    Job { ..job(0.1, 100.0, 50), pool: 1, spawns: [Spawn { job: 3, count: 20.0 }] },
    job(0.0, none, 0),
  ]
  system = System { pools: [pool("a", 10), pool("b", 10)], jobs }
  level = levels.at(system, :never_healthy, 1.0)
  expect verdict(level)
    == "At 1x the system is FAILING: no healthy state was found.\n"
      + "From some starts, the load never settles.\n"
  expect overview_rows(system, level) == [["1x", "never settles"]]
}

test "a job that's over its limit is named last under UNSURE or AT RISK" {
  unsure = builders.side_by_side([builders.linked(samples.three_copies()), samples.lossy_part()])
  expect verdict_on(unsure, 1.5)
    == "At 1.5x the system is UNSURE: it's healthy, but not every backlog was tried.\n"
      + lossy_part_line

  dips = builders.side_by_side([samples.dips(), samples.lossy_part()])
  level = measures.level_at(dips, 1.0)
  at_risk = "At 1x the system is AT RISK: it's healthy, but may not recover after a spike.\n"
  expect verdict(level)
    == at_risk
      + "No storm was found at this level, but one lasts at lower traffic.\n"
      + lossy_part_line
  expect verdict(Level { ..level, can_swing: true })
    == at_risk + "From some starts, the load never settles.\n" + lossy_part_line
}

test "a job that's worse off is named last, at a level that would be LOSSY, UNSURE or AT RISK" {
  at_risk = "At 1x the system is AT RISK: it's healthy, but may not recover after a spike.\n"
  var linked = builders.linked(samples.three_copies())
  for edit each in linked.jobs { each.per_second *= 1.5 }
  (other, lines) = each(
    (samples.lossy_part(), lossy_part_line),
    (linked, ""),
    (one_pool(8, [job(4.0, 20.0, 3)]), ""),
    (samples.dips(), "No storm was found at this level, but one lasts at lower traffic.\n"),
  )

  expect verdict_on(builders.side_by_side([other, samples.shop(65)]), 1.0)
    == at_risk + lines + searches_line
}

test "a job that never runs isn't worse off, and nor is one that was over its limit anyway" {
  var system = samples.shop(65)
  system.jobs.push(Job { ..system.jobs[1], name: "unused", per_second: 0.0 })
  system.jobs.push(Job { ..samples.lossy_part().jobs[0], per_second: 1e-9, timeout_seconds: 60.0 })
  expect verdict_on(system, 1.0).ends_with("a spike.\n" + lossy_part_line + searches_line)
}

test "a FAILING level has no job over its limit" {
  expect verdict_on(samples.lossy_part(), 200.0)
    == "At 200x the system is FAILING: no healthy state was found.\n"
}

// --- What limits change ---

// All of a report but its verdict, and the suggestions that have to keep to the limits.
fn unaffected_sections(printed: Str) -> List<Text> {
  printed.split_text("\n\n").filter_map(section => {
    title = section.lines()[0]
    if title.starts_with("At ") or title.contains("x safe") { none } else { Text(section) }
  })
}

// The lines that are due under the verdict, going by the table of the healthy state in a report.
fn lines_due(system: System, printed: Str) -> Text {
  rows = reading.healthy_jobs(printed) else return ""
  var due = ""
  for position, each in system.jobs {
    limit = each.max_given_up_percent else continue
    share = rows[position].given_up
    is_over =
      share == ">99.9%" or (share.trim_suffix("%").to_float() is some(shown) and shown > limit)
    if rows[position].is_running and is_over {
      due += "{share} of {each.name} jobs are given up, over the limit of {limit}%.\n"
    }
  }

  due
}

fn expect_limits_only_change_verdict(system: System, traffic: F64) {
  unlimited = builders.unlimited(system)
  (printed, before) = (write(system, traffic), write(unlimited, traffic))
  expect unaffected_sections(printed) == unaffected_sections(before)

  // A spike that takes a job over its limit leaves it worse off, so limits can add to those jobs.
  found = measures.level_at(unlimited, traffic)
  worse_off = measures.level_at(system, traffic).worse_off
  expect found.worse_off.all(setback => worse_off.has(setback))
  for setback in worse_off {
    expect found.worse_off.has(setback)
      or system.jobs.first_where(each => each.name == setback.name)?.max_given_up_percent
          is some(limit)
        and figures.is_printed_above(setback.given_up, limit)
  }

  due = lines_due(system, before)
  last = worse_off.map(setback => setback_line(setback)).join("")
  var expected = verdict(Level { ..found, worse_off }).trim_suffix(last) + due + last
  if not due.is_empty() {
    expected = expected.replace(
      "SAFE: it's healthy, and recovers after a spike",
      "LOSSY: it recovers after a spike, but gives up too many jobs",
    )
  }

  expect printed.contains("\n\n{expected}\n")
  expect printed.contains("x safe") == (before.contains("x safe") or not worse_off.is_empty())
}

test "a LOSSY report has the SAFE one's sections, even with a gap and a budget" {
  var system = samples.checkout(40)
  system.jobs[0].retries = 2  // With three, it would give up less than any limit.
  safe = write(system, 1.0)
  system.jobs[0].max_given_up_percent = 0.01
  lossy = write(system, 1.0)
  expect lossy.contains("is LOSSY") and lossy.contains("Retry limits that close the gap")
  expect unaffected_sections(lossy) == unaffected_sections(safe) and not lossy.contains("1x safe")
}

test "limits change the verdict as the table says, and no state or threshold" (
  seed: u32,
  level: u8,
) {
  system = builders.capped(generators.limited(seed))
  traffic = measures.collapse_of(system) * (F64(level) + 1.0) / 230.0
  expect_limits_only_change_verdict(system, traffic)
}

test "a limit that a job only goes over after a spike changes no state or threshold" {
  var system = samples.shop(65)
  system.jobs[0].max_given_up_percent = 0.25
  system.jobs[1].timeout_seconds = each(none, some(5.0))
  expect_limits_only_change_verdict(system, 1.0)
}

// --- Suggestions ---

test "a suggestion says what it costs, and when it isn't enough" {
  // With one worker that's half busy, an attempt outlasts 6 s with a chance of e^-3.
  system = one_pool(1, [job(0.5, 6.0, 3)])
  expect write(system, 1.0)
    .contains("both begin at 1.999x.\n  At 1x, 4.98% of job jobs would be given up.")
  expect write(system, 3.0)
    .contains("both begin at 1.999x.\n  There would be no healthy state at 3x.")
}

test "a job that never runs doesn't hide what a suggestion costs" {
  unused = Job { ..job(0.0, 1.0, 0), name: "unused" }
  expect write(one_pool(1, [job(0.5, 6.0, 3), unused]), 1.0)
    .contains("both begin at 1.999x.\n  At 1x, 4.98% of job jobs would be given up.")
}

test "a suggestion whose search gave up ends by saying so" {
  system = one_pool(1, [job(0.5, 6.0, 3)])
  way = Way {
    kind: :retries_for_gap,
    suggested: advice.suggest(system, :close_the_gap, :retries, 0),
  }

  expect way_section(system, 1.0, way)
    .ends_with("of job jobs would be given up.\n  A smaller change may also do.\n")
}

test "every suggestion that's printed is a whole number within its bounds" (seed: u32) {
  system = generators.generated(seed)
  for line in write(system, 1.0).lines() {
    [name, "retries" | "workers", _, suggested] = line.words().list() else continue
    bounds = system.jobs.first_where(each => each.name == name)?.bounds
      else system.pools.first_where(each => each.name == name)?.bounds
    expect bounds is some(allowed)
      and suggested.to_int() is some(value)
      and allowed.low <= value <= allowed.high
  }
}

// --- States and their figures ---

test "the report shows each state, and no finite wait beside an overload" (seed: u32, level: u8) {
  system = generators.generated(seed)
  traffic = 0.02 * (F64(level) + 1.0)
  lines = write(system, traffic).lines().map(line => Text(line))

  states = measures.level_at(system, traffic).states
  swamped = states.count(state => state.is_swamped())
  expect lines.count(line => line.starts_with("Swamped state")) == swamped
  expect lines.count(line => line.starts_with("Healthy state")) == states.size - swamped

  // A pool's rows are the only ones with a wait, which comes after the load.
  for line in lines {
    words = line.words().list()
    wait = words.find_where(word => word == "ms" or word == "s") else continue
    load = words[wait - 2].trim_prefix(">").trim_suffix("%").to_float()
    expect load is some(percent) and percent < 100.0
  }
}

test "throttled and overloaded pools are named together, in the order they were described" {
  system = builders.side_by_side([samples.checkout(41), one_pool(1, [job(2.0, none, 0)])])
  storm = steady.after_spike(system, 1.0, :everywhere).value else panic("the storm settles")
  expect trouble(system, storm) == "web (throttled), main can't keep up"
  expect overview_row(system, 1.0, storm).last() == "web (throttled), main"
}

// The job's chances of timing out and of being given up, in each state.
fn printed_chances(system: System) -> List<Text> {
  write(system, 1.0).lines().filter_map(line => {
    ["job", _, timed_out, given_up] = line.words().list() else return none
    if given_up.ends_with("%") { "{timed_out} {given_up}" } else { none }
  })
}

test "a chance that's too small for a float isn't shown as impossible" {
  rare = Job { ..job(20.0, each(30.0, 3000.0), 25), work_seconds: 0.5 }
  expect printed_chances(one_pool(25, [rare])) == ["<0.01% <0.01%", "100% 100%"]
  expect printed_chances(one_pool(25, [job(20.0, none, 25)])) == ["0% 0%"]
}

test "a chance that rounds to 1 isn't shown as certain" {
  hopeless = Job { ..job(1e-9, 1e-6, 0), work_seconds: 0.999e9 }
  expect printed_chances(one_pool(1, [hopeless])) == [">99.9% >99.9%"]
}

test "failures count toward jobs given up, but not toward timeouts" {
  flaky = Job { ..job(1.0, none, 1), fail_percent: 20.0 }
  expect printed_chances(one_pool(each(1, 25), [flaky])) == ["0% 4%"]
  expect printed_chances(one_pool(25, [Job { ..flaky, fail_percent: 5e-324 }])) == ["0% <0.01%"]

  // With one worker that's half busy, an attempt outlasts 6 s with a chance of e^-3.
  expect printed_chances(one_pool(1, [Job { ..job(0.5, 6.0, 0), fail_percent: 20.0 }]))
    == ["4.98% 24%"]
}
