// Follows the healthy state upward in traffic until it's lost, and the swamped states downward
// until they clear. Traffic is a multiple of the described rates.
import ./backlogs { Backlog }
import ./effort { Metered }
import ./model { System }
import ./parts { Part }
import ./steady { Pace, State }

// Nothing below this level is looked at.
pub const least_traffic = 1e-6

// A threshold is found to within about this share of its value.
const resolution = 1e-5

// A gap that's narrower than this share of the collapse level counts as closed.
const least_gap = 1e-3

// Storms are looked for at this many evenly spaced levels, and at the least traffic.
const search_levels = 20

// A storm is usually followed to its end in under 60 steps. One that the solver's long steps keep
// knocking out can take many thousands, so after this many it's left to checked ones.
const most_hasty_steps = 200

// The state is none if the system doesn't settle.
pub data Point { traffic: F64, state: State? }

// The last point of a branch, and what the system does just past it.
pub data End { last: Point, beyond: State? }

pub type Thresholds = never_healthy | no_gap(collapse: End) | gap(recovery: End, collapse: End)

// A system that never settles hasn't recovered, so that isn't healthy either.
pub fn is_healthy(outcome: State?) -> Bool { outcome is some(state) and not state.is_swamped() }

pub fn thresholds(system: System) -> Thresholds { metered_thresholds(system).value }

pub fn metered_thresholds(system: System) -> Metered<Thresholds> {
  var effort = 0
  alone = parts_alone(system, edit effort)
  value = find_thresholds(system, alone, edit effort)
  Metered { value, effort }
}

// A part of a system, and the thresholds that it has by itself.
data Alone { part: Part, thresholds: Thresholds }

// What a search finds between its thresholds depends on the levels that it tries. So that search is
// left to each part by itself, where adding a pool to the system can't move those levels.
fn parts_alone(system: System, edit effort: Int) -> List<Alone> {
  var found = List<Alone>()
  for part in parts.of(system) {
    thresholds = find_thresholds(part.system, [], edit effort)
    found.push(Alone { part, thresholds })
  }

  found
}

fn levels_to_search(alone: [Alone]) -> Int {
  if alone.is_empty() { search_levels } else { 1 }
}

fn find_thresholds(system: System, alone: [Alone], edit effort: Int) -> Thresholds {
  // Recovery is only announced at a level where a search for storms came back empty, and that's
  // under the recovery level of each part.
  claim if result is :gap(recovery, _) and recovery.last.traffic > least_traffic {
    has_no_storm(system, alone, result.cleared())
  }

  claim if result is :no_gap(_) { has_no_storm(system, alone, result.cleared()) }

  collapse = find_collapse(system, alone, edit effort) else return :never_healthy

  var recovery = follow_a_storm(system, alone, just_under(collapse.last.traffic), edit effort)
    else return :no_gap(collapse)

  // Another storm may outlast the one that was followed, so try every spike again below its end.
  while recovery.last.traffic > least_traffic {
    recovery =
      follow_a_storm(system, alone, just_under(recovery.last.traffic), edit effort) else break
  }

  traffic = recovery.last.traffic
  is_narrow = traffic > closed_gap_floor(collapse) and traffic > least_traffic
  if not is_narrow { return :gap(recovery, collapse) }

  // A gap this narrow is reported as one level, which has to be its lower end.
  state = steady.metered_after_spike(system, traffic, :nowhere).charge(edit effort)
  :no_gap(End { ..collapse, last: Point { traffic, state } })
}

spec fn has_no_storm(system: System, alone: [Alone], traffic: F64) -> Bool {
  (if find_storm(system, traffic, levels_to_search(alone)) returns found { found.value is none })
    and every each in alone { not (each.thresholds.recovery() <= traffic) }
}

// Whether a recovery level was found, by a search that left out some backlogs there.
pub fn is_recovery_unsure(system: System, thresholds: Thresholds) -> Bool {
  thresholds.recovery() > 0.0
    and backlogs.is_cut_short(system, steady.pools_at_risk(system, thresholds.cleared()))
}

// A quick test, which nearly always agrees with whether `thresholds` would be `:no_gap`.
pub fn seems_to_have_no_gap(system: System, edit effort: Int) -> Bool {
  traffic = closed_gap_floor(find_collapse(system, [], edit effort) else return false)
  steady.metered_pools_at_risk(system, traffic).charge(edit effort).is_empty()
    or find_storm(system, traffic, 1).charge(edit effort) is none
}

// This is a quick test too. It looks at this traffic and the least, but not between them.
pub fn seems_safe(system: System, traffic: F64, edit effort: Int) -> Bool {
  at_risk = steady.metered_pools_at_risk(system, traffic).charge(edit effort)
  if at_risk.is_empty() { return true }
  not backlogs.is_cut_short(system, at_risk)
    and find_storm(system, traffic, 1).charge(edit effort) is none
}

// Returns the end of a storm that lasts at this traffic or below.
fn follow_a_storm(system: System, alone: [Alone], top: F64, edit effort: Int) -> End? {
  if find_storm(system, top, levels_to_search(alone)).charge(edit effort)
      is some((start, backlog)) {
    return follow_down(system, start, backlog, edit effort)
  }

  stormy = try alone.first_where(each => each.thresholds.recovery() <= top)
  storm = match stormy.thresholds {
    :never_healthy => Point { traffic: least_traffic, state: none }
    :no_gap(collapse) => Point { ..collapse.last, state: collapse.beyond }
    :gap(recovery, _) => recovery.last
  }

  idle = steady.metered_after_spike(system, storm.traffic, :nowhere).charge(edit effort)
  End {
    last: Point { ..storm, state: steady.with_part(idle, stormy.part, storm.state) },
    beyond: none,
  }
}

// Long steps nearly always find where a storm ends. They're only all checked if it lasts past that.
fn follow_down(system: System, start: Point, backlog: Backlog, edit effort: Int) -> End {
  end = follow(system, start, backlog, edit effort)
  if end.last.traffic <= least_traffic { return end }
  traffic = max(just_under(end.last.traffic), least_traffic)
  state = step_to(system, traffic, end.last.state, backlog, :checked, edit effort)
  if is_healthy(state) { return end }
  follow(system, Point { traffic, state }, backlog, edit effort, pace: :checked)
}

// Looks for a spike that doesn't clear, at this traffic or below. Less traffic nearly always makes
// recovery easier. But new jobs can crowd out the ones that feed a storm, which then lasts only
// when traffic is lower. And a pool can be throttled below a level where it isn't at risk.
fn find_storm(system: System, top: F64, level_count: Int) -> Metered<(Point, Backlog)?> {
  claim if result.value is none {
    every backlog in backlogs.spikes(system) {
      is_healthy(steady.after_spike(system, top, backlog))
    }
  }

  var effort = 0
  var found = first_storm(system, top, backlogs.spikes(system)).charge(edit effort)
  for level in reverse 0..=level_count {
    if found is not none { break }
    traffic = max(top * F64(level) / F64(level_count), least_traffic)
    at_risk = steady.metered_pools_at_risk(system, traffic).charge(edit effort)
    if at_risk.is_empty() and not system.has_budget() { break }
    spikes = [Backlog.everywhere] + backlogs.linked_spikes(system, at_risk)
    found = first_storm(system, traffic, spikes).charge(edit effort)
  }

  Metered { value: found, effort }
}

fn first_storm(system: System, traffic: F64, spikes: [Backlog]) -> Metered<(Point, Backlog)?> {
  claim match result.value {
    some((storm, _)) => not is_healthy(storm.state)
    none => every backlog in spikes { is_healthy(steady.after_spike(system, traffic, backlog)) }
  }

  var effort = 0
  for backlog in spikes {
    state = steady.metered_after_spike(system, traffic, backlog).charge(edit effort)
    if not is_healthy(state) {
      return Metered { value: (Point { traffic, state }, backlog), effort }
    }
  }

  Metered { value: none, effort }
}

// Levels that are past the end of a branch, allowing for how closely that end was found.
fn just_under(traffic: F64) -> F64 { traffic * (1.0 - 4.0 * resolution) }

fn just_over(traffic: F64) -> F64 { traffic * (1.0 + 4.0 * resolution) }

// A storm that ends above this level leaves no gap worth the name.
fn closed_gap_floor(collapse: End) -> F64 { collapse.last.traffic * (1.0 - least_gap) }

fn find_collapse(system: System, alone: [Alone], edit effort: Int) -> End? {
  state = steady.metered_after_spike(system, least_traffic, :nowhere).charge(edit effort)
  if not is_healthy(state) { return none }
  var below = Point { traffic: least_traffic, state }
  end = follow(system, below, :nowhere, edit effort)
  if not system.has_budget() { return end }

  // A flood of short jobs shortens a pool's waits, so a throttled pool can be healthy again at
  // higher traffic, and a long step can pass right over it.
  stops = if alone.is_empty() {
    List.filled_by(
      search_levels - 1,
      level => end.last.traffic * F64(level + 1) / F64(search_levels),
    )
  } else {
    alone
      .map(each => just_over(each.thresholds.collapse()))
      .filter(level => level < end.last.traffic)
      .sorted_by(level => level)
  }

  for traffic in stops {
    stretch = follow(system, below, :nowhere, edit effort, ceiling: traffic)
    if stretch.last.traffic < traffic { return stretch }
    below = stretch.last
  }

  end
}

// Follows a healthy state upward, or any other downward, starting each step from the state before.
// A step that leaves the branch is taken again at half the size, so a long step that overshoots
// doesn't end the branch early. It stops on reaching `ceiling`.
fn follow(
  system: System,
  start: Point,
  backlog: Backlog,
  edit effort: Int,
  ceiling: F64 = F64.infinity(),
  pace: Pace = :hasty,
) -> End {
  is_rising = is_healthy(start.state)
  var end = End { last: start, beyond: none }, step = 1.0, steps = 0
  while step > resolution
      and (if is_rising { end.last.traffic < ceiling } else { end.last.traffic > least_traffic }) {
    traffic = if is_rising {
      min(end.last.traffic * (1.0 + step), ceiling)
    } else {
      max(end.last.traffic / (1.0 + step), least_traffic)
    }

    state = step_to(system, traffic, end.last.state, backlog, pace, edit effort)
    if is_healthy(state) == is_rising {
      end.last = Point { traffic, state }
    } else {
      end.beyond = state
      step /= 2.0
    }

    steps += 1
    if not is_rising and pace is :hasty and steps == most_hasty_steps { break }
  }

  end
}

// A storm hasn't ended while the spike that began it can still bring it back.
fn step_to(
  system: System,
  traffic: F64,
  from: State?,
  backlog: Backlog,
  pace: Pace,
  edit effort: Int,
) -> State? {
  if from is some(earlier) {
    state = steady.continue_from(system, traffic, earlier, pace).charge(edit effort)
    if not (earlier.is_swamped() and is_healthy(state)) { return state }
  }

  steady.metered_after_spike(system, traffic, backlog, pace).charge(edit effort)
}

// Follows the storm that's last to clear upward to this traffic, and returns it if it lasts that
// far.
pub fn last_storm_raised_to(system: System, thresholds: Thresholds, top: F64) -> State? {
  claim if result is some(state) { state.is_swamped() }

  :gap(recovery, _) = thresholds else return none
  var storm = try recovery.last.state, reached = recovery.last.traffic, step = 1.0
  while step > resolution and reached < top {
    traffic = min(reached * (1.0 + step), top)
    outcome = steady.continue_from(system, traffic, storm, :gentle).value
    if outcome is some(state) and state.is_swamped() {
      if traffic == top { return state }
      storm = state
      reached = traffic
      step = min(2.0 * step, 1.0)
    } else {
      step /= 2.0
    }
  }

  none
}

// The highest traffic at which a healthy state was found, or 0 if there's none.
pub fn Thresholds.collapse(self) -> F64 {
  match self {
    :never_healthy => 0.0
    :no_gap(collapse) | :gap(_, collapse) => collapse.last.traffic
  }
}

// The traffic below which no swamped state was found, or 0 if one lasts at the least traffic.
pub fn Thresholds.recovery(self) -> F64 {
  :gap(recovery, _) = self else return @collapse()
  if recovery.last.traffic > least_traffic { recovery.last.traffic } else { 0.0 }
}

// A storm may last a little below `recovery`. This is the level at which every spike cleared.
pub fn Thresholds.cleared(self) -> F64 { just_under(@recovery()) }

// Whether this traffic is above the recovery level, by more than a gap that counts as closed.
pub fn Thresholds.is_above_recovery(self, traffic: F64) -> Bool { traffic > @recovery() * 1.001 }

// The last state of each branch, with the healthy one first.
pub fn Thresholds.end_states(self) -> List<State> {
  ends: List<End> = match self {
    :never_healthy => []
    :no_gap(collapse) => [collapse]
    :gap(recovery, collapse) => [collapse, recovery]
  }

  ends.filter_map(end => end.last.state)
}
