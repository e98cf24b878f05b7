import ./testing/builders { job, one_pool }
import ./testing/generators
import ./testing/measures
import ./testing/plain
import ./testing/samples

fn suggested(system: System, goal: Goal, lever: Lever) -> System? {
  suggest(system, goal, lever)?.changed
}

fn retries(system: System, goal: Goal, lever: Lever) -> List<Int>? {
  suggested(system, goal, lever).map(changed => changed.jobs.map(each => Int(each.retries)))
}

fn workers(system: System, lever: Lever) -> Int? {
  suggested(system, :be_safe_at(1.0), lever).map(changed => Int(changed.pools[0].workers))
}

fn worker_counts(system: System) -> List<Int>? {
  suggested(system, :be_safe_at(1.0), :workers)
    .map(changed => { changed.pools.map(pool => Int(pool.workers)) })
}

// Judges a system by the analysis that its report is written from, with no quick test.
fn is_reported_to_meet(system: System, goal: Goal) -> Bool {
  thresholds = sweep.thresholds(system).value
  match goal {
    :close_the_gap => thresholds is :no_gap(_)
    :be_safe_at(traffic) => levels.at(system, thresholds, traffic).is_safe()
  }
}

// --- Retry limits ---

test "the gap closes when a busy job stops retrying, and other jobs keep their retries" {
  system = one_pool(8, [job(4.0, 20.0, 3), job(1.0, none, 7), job(0.0001, 20.0, 2)])
  expect retries(system, :close_the_gap, :retries) == [0, 7, 2]
}

test "suggested retry limits close the gap" (seed: u32) {
  changed = suggested(generators.generated(seed), :close_the_gap, :retries) else return
  expect sweep.thresholds(changed).value is :no_gap(_)
}

test "retries are shared out evenly" {
  system = one_pool(9, [job(1.0, 20.0, 25), job(1.0, 20.0, 25)])
  expect retries(system, :be_safe_at(1.0), :retries) == [3, 3]
}

// --- Worker counts ---

test "a pool is safe only if it has room to spare when every retry is used" {
  system = one_pool(8, [job(2.0, 20.0, 25)])
  expect retries(system, :be_safe_at(1.0), :retries) == [2]  // Three would fill the pool exactly.
  expect workers(system, :workers) == 53
}

test "one pool isn't sized for workers that another is never given" {
  var system = samples.crawler()
  system.pools[1].bounds.high = each(4, 10, 1000)
  expect worker_counts(system) == [25, 4]
}

test "worker counts are found when giving every pool its most would feed the storm" {
  expect worker_counts(samples.crawler()) == [25, 4]

  // One parser isn't enough for a healthy state, and two are just full.
  var system = samples.crawler()
  system.pools[1].workers = 1
  expect worker_counts(system) == [21, 3]
}

test "a suggestion isn't safe at just its own level, with a storm below it" {
  system = builders.capped(generators.tangled(each(98, 196, 216)))
  expect suggested(system, :be_safe_at(1.0), :workers) is some(changed)
    and sweep.thresholds(changed).value.recovery() > 0.999
}

test "no worker counts are missed in a loop, anywhere on a grid of them" (seed: u32) {
  system = generators.ring(seed)
  if worker_counts(system) is not none { return }

  var trial = copy system
  for point in 0..Int(5).pow(system.pools.size) {
    for position, pool in system.pools {
      notch = point / Int(5).pow(position) % 5
      trial.pools[position].workers = min(pool.workers * Int(4).pow(notch), pool.bounds.high)
    }

    expect not Goal.be_safe_at(1.0).is_met(trial).value
  }
}

// --- The user's bounds ---

test "nothing is suggested if the bounds rule out every answer" {
  var system = one_pool(8, [Job { ..job(4.0, 20.0, 3), bounds: Bounds { low: 1, high: 3 } }])
  system.pools[0].bounds.high = 8
  expect suggested(system, each(Goal.close_the_gap, Goal.be_safe_at(1.0)), each(Lever.all)) is none
}

test "retry limits and worker counts together can do what neither can alone" {
  system = samples.needs_both()
  expect workers(system, each(Lever.retries, Lever.workers)) is none
  expect workers(system, :both) == 9 and retries(system, :be_safe_at(1.0), :both) == [3]
}

test "a present value outside its bounds isn't suggested" {
  var system = one_pool(100, [Job { ..job(2.0, 20.0, 9), bounds: Bounds { low: 0, high: 4 } }])
  system.pools[0].bounds.high = 50
  expect workers(system, :both) == 50 and retries(system, :be_safe_at(1.0), :both) == [4]
}

test "a suggestion is safe, and none is missed that the bounds' ends give" (
  seed: u32,
  lever: Lever,
) {
  var system = generators.generated(seed)
  if suggested(system, :be_safe_at(1.0), lever) is some(changed) {
    thresholds = sweep.thresholds(changed).value
    expect levels.at(changed, thresholds, 1.0).is_safe() and thresholds.recovery() > 0.999
    return
  }

  for edit each in system.jobs {
    if lever.moves_retries { each.retries = each.bounds.low }
  }

  for edit pool in system.pools {
    if lever.moves_workers { pool.workers = pool.bounds.high }
  }

  expect sweep.thresholds(system).value.recovery() < 1.001
}

// --- Limits on jobs given up ---

test "a job keeps the retries that its limit needs, and the others give up more of theirs" {
  // One in 2^(retries + 1) is given up, and there's room for six retries between the two jobs.
  flaky = Job { ..job(1.0, 1e9, 25), fail_percent: 50.0 }
  (limit, expected) = each((6.25, [3, 3]), (6.24, [2, 4]), (0.782, [0, 6]))
  system = one_pool(9, [job(1.0, 1e9, 25), Job { ..flaky, max_given_up_percent: limit }])
  expect retries(system, :be_safe_at(1.0), :retries) == expected
}

test "no retry limits are suggested if those that end the storm lose too many jobs" {
  system = one_pool(9, [Job { ..job(1.0, 1e9, 25), fail_percent: 50.0, max_given_up_percent: 0.3 }])
  expect retries(system, :be_safe_at(1.0), :retries) is none
  expect workers(system, :workers) == 27

  // Closing the gap promises nothing about the limit.
  expect retries(system, :close_the_gap, :retries) == [0]
}

test "no retry limits are missed in one pool, in any combination that keeps to the limits" (
  picks: [(u8, u8); 3],
  spare: u8,
) {
  jobs = picks.map(((fails_by, limit)) => Job {
    ..job(1.0, 5.0, 4),
    fail_percent: F64(fails_by % 40),
    max_given_up_percent: 0.01 * F64(1.03).powi(Int(limit)),
  })

  var system = one_pool(5 + Int(spare) % 10, jobs)
  if retries(system, :be_safe_at(1.0), :retries) is not none { return }

  for point in 0..125 {
    for at in 0..3 { system.jobs[at].retries = point / Int(5).pow(at) % 5 }
    expect not Goal.be_safe_at(1.0).is_met(system).value
  }
}

test "a limit can take more workers than ending the storm does" {
  // Nine end the storm. Of the jobs, 13.553% are given up with 13 workers, and 13.540% with 14.
  var system = one_pool(6, [job(4.0, 1.0, 1)])
  expect workers(system, :workers) == 9
  system.jobs[0].max_given_up_percent = 13.5
  expect workers(system, :workers) == 14

  // Slow work alone loses e^-2 of the jobs, which no number of workers can mend.
  system.jobs[0].max_given_up_percent = 13.4
  expect workers(system, :workers) is none
}

// --- Smallest changes, and giving up ---

fn expect_no_slack(system: System, goal: Goal, lever: Lever, most_effort: Int) {
  Suggestion { changed, gave_up, .. } = suggest(system, goal, lever, most_effort) else return

  expect is_reported_to_meet(changed, goal)
  if gave_up { return }

  for at, now in system.jobs {
    if changed.jobs[at].retries == now.retries { continue }
    var cut = copy changed
    cut.jobs[at].retries += 1
    expect not is_reported_to_meet(cut, goal)
  }

  for at, now in system.pools {
    if changed.pools[at].workers == now.workers { continue }
    var cut = copy changed
    cut.pools[at].workers -= 1
    expect not is_reported_to_meet(cut, goal)
  }
}

test "a suggestion meets its goal, and can't be cut by one unless its search gave up" (
  seed: u32,
  is_for_gap: Bool,
  lever: Lever,
  doublings: u8,
) {
  system = builders.capped(generators.tangled(seed))
  goal: Goal = if is_for_gap { :close_the_gap } else { :be_safe_at(1.0) }
  expect_no_slack(system, goal, lever, 1000 << (Int(doublings) % 16))
}

test "a suggestion keeps to the limits, and can't be cut by one unless its search gave up" (
  seed: u32,
  lever: Lever,
) {
  var system = generators.limited(seed)
  for edit each in system.jobs { each.bounds = Bounds { low: 0, high: 25 } }
  for edit pool in system.pools { pool.bounds = Bounds { low: 1, high: builders.worker_cap } }
  traffic = measures.collapse_of(system)
  expect_no_slack(system, :be_safe_at(traffic), lever, 30_000_000)
}

test "a search with no effort to spend suggests where it began, and says that it gave up" {
  expect suggest(one_pool(8, [job(2.0, 20.0, 25)]), :be_safe_at(1.0), :retries, 0) is some(found)
    and found.gave_up
    and found.changed.jobs[0].retries == 2
}

test "ordinary systems don't make the search give up" {
  for seed in 0..40 {
    system = generators.tangled(u32(seed))
    expect suggest(system, :close_the_gap, :retries)?.gave_up != true
    expect suggest(system, :be_safe_at(1.0), :both)?.gave_up != true
  }
}

// --- Budgets ---

fn budgets(system: System, traffic: F64) -> List<Int>? {
  suggest_budget(system, traffic)
    .map(found => found.changed.jobs.map(each => each.retry_budget_percent else 0))
}

test "the highest budget that's safe is found, though a lower one isn't" {
  safe = [4, 5, 6, 7, 8].map(
    percent => is_reported_to_meet(samples.checkout(percent), :be_safe_at(1.253))
  )
  expect safe == [true, false, true, true, false]
  expect budgets(samples.checkout(each(none, some(8))), 1.253) == [7]

  // A job keeps a budget that's lower, so from 5% the only way is down.
  expect budgets(samples.checkout(5), 1.253) == [4]
}

test "the budget goes to each job that retries, unless it has a lower one" {
  // With every budget spent, the load is 1 + 1.1 + 2 * (1 + budget), which has to be under 5.
  system = one_pool(5, [
    Job { ..job(1.0, 1e9, 0), retry_budget_percent: 500 },
    Job { ..job(1.0, 1e9, 3), retry_budget_percent: 10 },
    Job { ..job(1.0, 1e9, 3), retry_budget_percent: 200 },
    job(1.0, 1e9, 3),
  ])

  expect budgets(system, 1.0) == [500, 10, 44, 44]
}

test "no budget is suggested if those that end the storm lose too many jobs" {
  // The pool has room for a budget of 49%, with which 1 - 1.49 * 0.5 of the jobs are given up.
  var system = one_pool(3, [Job { ..job(2.0, 1e9, 3), fail_percent: 50.0 }])
  system.jobs[0].max_given_up_percent = 25.5
  expect budgets(system, 1.0) == [49]
  system.jobs[0].max_given_up_percent = 25.4
  expect budgets(system, 1.0) is none
}

test "a budget is from 1 to 100 percent" {
  system = one_pool(1000, [job(1.0, 1e9, 25)])
  expect budgets(system, 100.0) == [100] and budgets(system, 990.0) == [1]
  expect budgets(system, 991.0) is none
}

test "the suggested budget is safe by the plain model, and no higher one is called safe" (
  seed: u32,
  level: u8,
  other: u8,
) {
  system = generators.flaky(seed)
  traffic = measures.collapse_of(system) * (F64(level) + 100.0) / 350.0
  if is_reported_to_meet(system, :be_safe_at(traffic)) { return }

  var highest = 0
  if suggest_budget(system, traffic) is some(found) {
    expect plain.lasting_storm(found.changed, traffic) is none
    highest = List
        .filled_by(100, at => at + 1)
        .last_where(percent => with_budget(system, percent) == found.changed)
      else panic("one budget was given to every job")
  }

  for percent in [highest + 1, highest + 1 + Int(other) % 100] {
    if percent > 100 { continue }
    expect not is_reported_to_meet(with_budget(system, percent), :be_safe_at(traffic))
  }
}
