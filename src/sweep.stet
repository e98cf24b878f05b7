// Follows the healthy state upward in traffic until it's lost, and the swamped states downward
// until they clear. Traffic is a multiple of the described rates.
import ./backlogs { Backlog }
import ./branches { Collapse, Point, least_traffic }
import ./effort { Metered }
import ./model { System }
import ./parts { Part }
import ./steady { State, is_healthy }

// A gap that's narrower than this share of the collapse level counts as closed.
const least_gap = 1e-3

// Storms are looked for at this many evenly spaced levels, and at the least traffic.
const search_levels = 20

// `recovery` is the lowest point at which a storm was found.
pub type Thresholds =
  | never_healthy
  | no_gap(collapse: Collapse)
  | gap(recovery: Point, collapse: Collapse)

pub fn thresholds(system: System) -> Thresholds { metered_thresholds(system).value }

pub fn metered_thresholds(system: System) -> Metered<Thresholds> {
  var effort = 0
  alone = parts_alone(system, edit effort)
  value = find_thresholds(system, alone, edit effort)
  Metered { value, effort }
}

// A part of a system, and the thresholds that it has by itself.
data Alone { part: Part, thresholds: Thresholds }

// What a search finds between its thresholds depends on the levels that it tries. So that search is
// left to each part by itself, where adding a pool to the system can't move those levels.
fn parts_alone(system: System, edit effort: Int) -> List<Alone> {
  var found = List<Alone>()
  for part in parts.of(system) {
    thresholds = find_thresholds(part.system, [], edit effort)
    found.push(Alone { part, thresholds })
  }

  found
}

fn levels_to_search(alone: [Alone]) -> Int {
  if alone.is_empty() { search_levels } else { 1 }
}

fn find_thresholds(system: System, alone: [Alone], edit effort: Int) -> Thresholds {
  // Recovery is only announced at a level where a search for storms came back empty, and that's
  // under the recovery level of each part.
  claim if result is :gap(recovery, _) and recovery.traffic > least_traffic {
    has_no_storm(system, alone, result.cleared())
  }

  claim if result is :no_gap(_) { has_no_storm(system, alone, result.cleared()) }

  collapse = find_collapse(system, alone, edit effort) else return :never_healthy

  var recovery = follow_a_storm(
    system,
    alone,
    branches.just_under(collapse.last.traffic),
    edit effort,
  ) else return :no_gap(collapse)

  // Another storm may outlast the one that was followed, so try every spike again below its end.
  while recovery.traffic > least_traffic {
    recovery =
      follow_a_storm(system, alone, branches.just_under(recovery.traffic), edit effort) else break
  }

  traffic = recovery.traffic
  is_narrow = traffic > closed_gap_floor(collapse) and traffic > least_traffic
  if not is_narrow { return :gap(recovery, collapse) }

  // A gap this narrow is reported as one level, which has to be its lower end.
  state = steady.metered_after_spike(system, traffic, :nowhere).charge(edit effort)
  :no_gap(Collapse { ..collapse, last: Point { traffic, state } })
}

spec fn has_no_storm(system: System, alone: [Alone], traffic: F64) -> Bool {
  (if find_storm(system, traffic, levels_to_search(alone)) returns found { found.value is none })
    and every each in alone { not (each.thresholds.recovery() <= traffic) }
}

// Whether a recovery level was found, by a search that left out some backlogs there.
pub fn is_recovery_unsure(system: System, thresholds: Thresholds) -> Bool {
  thresholds.recovery() > 0.0
    and backlogs.is_cut_short(system, steady.pools_at_risk(system, thresholds.cleared()))
}

// A quick test, which nearly always agrees with whether `thresholds` would be `:no_gap`.
pub fn seems_to_have_no_gap(system: System, edit effort: Int) -> Bool {
  traffic = closed_gap_floor(find_collapse(system, [], edit effort) else return false)
  steady.metered_pools_at_risk(system, traffic).charge(edit effort).is_empty()
    or find_storm(system, traffic, 1).charge(edit effort) is none
}

// This is a quick test too. It looks at this traffic and the least, but not between them.
pub fn seems_safe(system: System, traffic: F64, edit effort: Int) -> Bool {
  at_risk = steady.metered_pools_at_risk(system, traffic).charge(edit effort)
  if at_risk.is_empty() { return true }
  not backlogs.is_cut_short(system, at_risk)
    and find_storm(system, traffic, 1).charge(edit effort) is none
}

// Returns the end of a storm that lasts at this traffic or below.
fn follow_a_storm(system: System, alone: [Alone], top: F64, edit effort: Int) -> Point? {
  if find_storm(system, top, levels_to_search(alone)).charge(edit effort)
      is some((start, backlog)) {
    return branches.follow_down(system, start, backlog).charge(edit effort)
  }

  stormy = try alone.first_where(each => each.thresholds.recovery() <= top)
  storm = match stormy.thresholds {
    :never_healthy => Point { traffic: least_traffic, state: none }
    :no_gap(collapse) => Point { ..collapse.last, state: collapse.beyond }
    :gap(recovery, _) => recovery
  }

  idle = steady.metered_after_spike(system, storm.traffic, :nowhere).charge(edit effort)
  Point { ..storm, state: steady.with_part(idle, stormy.part, storm.state) }
}

// Looks for a spike that doesn't clear, at this traffic or below. Less traffic nearly always makes
// recovery easier. But new jobs can crowd out the ones that feed a storm, which then lasts only
// when traffic is lower. And a pool can be throttled below a level where it isn't at risk.
fn find_storm(system: System, top: F64, level_count: Int) -> Metered<(Point, Backlog)?> {
  claim if result.value is none {
    every backlog in backlogs.spikes(system) {
      is_healthy(steady.after_spike(system, top, backlog))
    }
  }

  var effort = 0
  var found = first_storm(system, top, backlogs.spikes(system)).charge(edit effort)
  for level in reverse 0..=level_count {
    if found is not none { break }
    traffic = max(top * F64(level) / F64(level_count), least_traffic)
    at_risk = steady.metered_pools_at_risk(system, traffic).charge(edit effort)
    if at_risk.is_empty() and not system.has_budget() { break }
    spikes = [Backlog.everywhere] + backlogs.linked_spikes(system, at_risk)
    found = first_storm(system, traffic, spikes).charge(edit effort)
  }

  Metered { value: found, effort }
}

fn first_storm(system: System, traffic: F64, spikes: [Backlog]) -> Metered<(Point, Backlog)?> {
  claim match result.value {
    some((storm, _)) => not is_healthy(storm.state)
    none => every backlog in spikes { is_healthy(steady.after_spike(system, traffic, backlog)) }
  }

  var effort = 0
  for backlog in spikes {
    state = steady.metered_after_spike(system, traffic, backlog).charge(edit effort)
    if not is_healthy(state) {
      return Metered { value: (Point { traffic, state }, backlog), effort }
    }
  }

  Metered { value: none, effort }
}

// A storm that ends above this level leaves no gap worth the name.
fn closed_gap_floor(collapse: Collapse) -> F64 { collapse.last.traffic * (1.0 - least_gap) }

fn find_collapse(system: System, alone: [Alone], edit effort: Int) -> Collapse? {
  state = steady.metered_after_spike(system, least_traffic, :nowhere).charge(edit effort)
  if not is_healthy(state) { return none }
  var below = Point { traffic: least_traffic, state }
  :collapsed(end) = branches.follow_up(system, below, F64.infinity()).charge(edit effort)
    else panic("enough traffic fills any pool")
  if not system.has_budget() { return end }

  // A flood of short jobs shortens a pool's waits, so a throttled pool can be healthy again at
  // higher traffic, and a long step can pass right over it.
  stops = if alone.is_empty() {
    List.filled_by(
      search_levels - 1,
      level => end.last.traffic * F64(level + 1) / F64(search_levels),
    )
  } else {
    alone
      .map(each => branches.just_over(each.thresholds.collapse()))
      .filter(level => level < end.last.traffic)
      .sorted_by(level => level)
  }

  for traffic in stops {
    match branches.follow_up(system, below, traffic).charge(edit effort) {
      :collapsed(earlier) => return earlier
      :reached_ceiling(point) => below = point
    }
  }

  end
}

// Follows the storm that's last to clear upward to this traffic, and returns it if it lasts that
// far.
pub fn last_storm_raised_to(system: System, thresholds: Thresholds, top: F64) -> State? {
  claim if result is some(state) { state.is_swamped() }

  :gap(recovery, _) = thresholds else return none
  branches.raise_storm(system, recovery, top)
}

// The highest traffic at which a healthy state was found, or 0 if there's none.
pub fn Thresholds.collapse(self) -> F64 {
  match self {
    :never_healthy => 0.0
    :no_gap(collapse) | :gap(_, collapse) => collapse.last.traffic
  }
}

// The traffic below which no swamped state was found, or 0 if one lasts at the least traffic.
pub fn Thresholds.recovery(self) -> F64 {
  :gap(recovery, _) = self else return @collapse()
  if recovery.traffic > least_traffic { recovery.traffic } else { 0.0 }
}

// A storm may last a little below `recovery`. This is the level at which every spike cleared.
pub fn Thresholds.cleared(self) -> F64 { branches.just_under(@recovery()) }

// Whether this traffic is above the recovery level, by more than a gap that counts as closed.
pub fn Thresholds.is_above_recovery(self, traffic: F64) -> Bool { traffic > @recovery() * 1.001 }

// The last state of each branch, with the healthy one first.
pub fn Thresholds.end_states(self) -> List<State> {
  ends: List<Point> = match self {
    :never_healthy => []
    :no_gap(collapse) => [collapse.last]
    :gap(recovery, collapse) => [collapse.last, recovery]
  }

  ends.filter_map(end => end.state)
}
