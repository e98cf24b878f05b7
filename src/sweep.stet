// Finds the thresholds, by following the healthy state upward in traffic until it's lost, and each
// storm downward until it clears. Traffic is a multiple of the described rates.
import ./backlogs { Backlog }
import ./branches { Collapse, Point, least_traffic }
import ./effort { Metered }
import ./model { System }
import ./parts { Part }
import ./states { State, is_healthy }
import ./steady

// A gap that's narrower than this share of the collapse level counts as closed.
const least_gap = 1e-3

// A range of traffic is searched at this many evenly spaced levels.
const search_levels = 20

// The levels at which storms are looked for, from some traffic down to the least.
pub table Coverage | intervals: Int {
  both_ends        | 1
  every_level      | search_levels
}

// `recovery` is the lowest point at which a storm was found.
pub type Thresholds =
  | never_healthy
  | no_gap(collapse: Collapse)
  | gap(recovery: Point, collapse: Collapse)

// What a search finds between its thresholds depends on the levels that it tries. So where no
// spawns link a system's parts, each is searched alone, and adding a pool can't move its levels.
pub type Plan =
  | as_one_piece                  // The whole is searched at evenly spaced levels.
  | by_parts(List<SearchedPart>)  // The whole goes by what was found in its parts.

// A part of a system, and the thresholds that it has by itself.
data SearchedPart { part: Part, thresholds: Thresholds }

fn Plan.storm_coverage(self) -> Coverage {
  match self {
    :as_one_piece => :every_level
    :by_parts(_) => :both_ends
  }
}

// The levels under `top` at which the healthy state is looked at, from the lowest.
fn Plan.stops_below(self, top: F64) -> List<F64> {
  match self {
    :as_one_piece =>
      List.filled_by(search_levels - 1, level => top * F64(level + 1) / F64(search_levels))
    :by_parts(searched) => searched
      .map(each => branches.just_over(each.thresholds.collapse()))
      .filter(level => level < top)
      .sorted_by(level => level)
  }
}

pub fn thresholds(system: System) -> Metered<Thresholds> {
  if parts.is_one_piece(system) { return find_thresholds(system, :as_one_piece) }

  var searched = List<SearchedPart>(), effort = 0
  for part in parts.of(system) {
    thresholds = find_thresholds(part.system, :as_one_piece).charge(edit effort)
    searched.push(SearchedPart { part, thresholds })
  }

  value = find_thresholds(system, :by_parts(searched)).charge(edit effort)
  Metered { value, effort }
}

fn find_thresholds(system: System, plan: Plan) -> Metered<Thresholds> {
  // Recovery is only announced at a level where a search for storms came back empty, and that's
  // under the recovery level of each part.
  claim if result.value is :gap(recovery, _) and recovery.traffic > least_traffic {
    has_no_storm(system, plan, result.value.cleared())
  }

  claim if result.value is :no_gap(_) { has_no_storm(system, plan, result.value.cleared()) }

  var effort = 0
  collapse = find_collapse(system, plan).charge(edit effort)
    else return Metered { value: :never_healthy, effort }
  var recovery = storm_end_below(system, plan, collapse.last).charge(edit effort)
    else return Metered { value: :no_gap(collapse), effort }

  // Another storm may outlast the one that was followed, so try every spike again below its end.
  while recovery.traffic > least_traffic {
    recovery = storm_end_below(system, plan, recovery).charge(edit effort) else break
  }

  traffic = recovery.traffic
  is_narrow = traffic > closed_gap_floor(collapse) and traffic > least_traffic
  if not is_narrow { return Metered { value: :gap(recovery, collapse), effort } }

  // A gap this narrow is reported as one level, which has to be its lower end.
  state = steady.after_spike(system, traffic, :nowhere).charge(edit effort)
  Metered { value: :no_gap(Collapse { ..collapse, last: Point { traffic, state } }), effort }
}

spec fn has_no_storm(system: System, plan: Plan, traffic: F64) -> Bool {
  (if find_storm(system, traffic, plan.storm_coverage()) returns found { found.value is none })
    and if plan is :by_parts(searched) {
      every each in searched { not (each.thresholds.recovery() <= traffic) }
    }
}

// Returns none if the system isn't healthy even at the least traffic.
pub fn find_collapse(system: System, plan: Plan) -> Metered<Collapse?> {
  var effort = 0
  state = steady.after_spike(system, least_traffic, :nowhere).charge(edit effort)
  if not is_healthy(state) { return Metered { value: none, effort } }

  var below = Point { traffic: least_traffic, state }
  :collapsed(collapse) = branches.follow_up(system, below, F64.infinity()).charge(edit effort)
    else panic("enough traffic fills any pool")
  if not system.has_budget() { return Metered { value: collapse, effort } }

  // A flood of short jobs shortens a pool's waits, so a throttled pool can be healthy again at
  // higher traffic, and a long step can pass right over it.
  for stop in plan.stops_below(collapse.last.traffic) {
    match branches.follow_up(system, below, stop).charge(edit effort) {
      :collapsed(earlier) => return Metered { value: earlier, effort }
      :reached_ceiling(point) => below = point
    }
  }

  Metered { value: collapse, effort }
}

// Returns the last point of some storm that lasts below this point, if one is found.
fn storm_end_below(system: System, plan: Plan, above: Point) -> Metered<Point?> {
  top = branches.just_under(above.traffic)
  var effort = 0, end: Point? = none
  if find_storm(system, top, plan.storm_coverage()).charge(edit effort) is some((start, backlog)) {
    end = branches.follow_down(system, start, backlog).charge(edit effort)
  } else if plan is :by_parts(searched)
      and searched.first_where(each => each.thresholds.recovery() <= top) is some(stormy) {
    end = stormy.last_storm_in(system).charge(edit effort)
  }

  Metered { value: end, effort }
}

// The end of this part's last storm, as a point of the whole, whose other parts start from idle.
fn SearchedPart.last_storm_in(self, whole: System) -> Metered<Point> {
  storm = match @thresholds {
    :never_healthy => Point { traffic: least_traffic, state: none }
    :no_gap(collapse) => Point { ..collapse.last, state: collapse.beyond }
    :gap(recovery, _) => recovery
  }

  idle = steady.after_spike(whole, storm.traffic, :nowhere)
  state = states.with_part(idle.value, @part, storm.state)
  Metered { value: Point { ..storm, state }, effort: idle.effort }
}

// Looks for a spike that doesn't clear, at this traffic or below. Less traffic nearly always makes
// recovery easier. But new jobs can crowd out the ones that feed a storm, which then lasts only
// when traffic is lower. And a pool can be throttled below a level where it isn't at risk.
pub fn find_storm(system: System, top: F64, coverage: Coverage) -> Metered<(Point, Backlog)?> {
  claim if result.value is none {
    every backlog in backlogs.spikes(system) {
      is_healthy(steady.after_spike(system, top, backlog).value)
    }
  }

  var effort = 0
  var found = first_storm(system, top, backlogs.spikes(system)).charge(edit effort)
  for level in reverse 0..=coverage.intervals {
    if found is not none { break }
    traffic = max(top * F64(level) / F64(coverage.intervals), least_traffic)
    at_risk = steady.pools_at_risk(system, traffic).charge(edit effort)
    if at_risk.is_empty() and not system.has_budget() { break }
    spikes = [Backlog.everywhere] + backlogs.linked_spikes(system, at_risk)
    found = first_storm(system, traffic, spikes).charge(edit effort)
  }

  Metered { value: found, effort }
}

fn first_storm(system: System, traffic: F64, spikes: [Backlog]) -> Metered<(Point, Backlog)?> {
  claim match result.value {
    some((storm, _)) => not is_healthy(storm.state)
    none => every backlog in spikes {
      is_healthy(steady.after_spike(system, traffic, backlog).value)
    }
  }

  var effort = 0
  for backlog in spikes {
    state = steady.after_spike(system, traffic, backlog).charge(edit effort)
    if not is_healthy(state) {
      return Metered { value: (Point { traffic, state }, backlog), effort }
    }
  }

  Metered { value: none, effort }
}

// A storm that ends above this level leaves no gap worth the name.
pub fn closed_gap_floor(collapse: Collapse) -> F64 { collapse.last.traffic * (1.0 - least_gap) }

// Whether a recovery level was found, by a search that left out some backlogs there.
pub fn is_recovery_unsure(system: System, thresholds: Thresholds) -> Bool {
  thresholds.recovery() > 0.0
    and backlogs.is_cut_short(system, steady.pools_at_risk(system, thresholds.cleared()).value)
}

// Follows the storm that's last to clear upward to this traffic, and returns it if it lasts that
// far.
pub fn last_storm_raised_to(system: System, thresholds: Thresholds, top: F64) -> State? {
  claim if result is some(state) { state.is_swamped() }

  :gap(recovery, _) = thresholds else return none
  branches.raise_storm(system, recovery, top)
}

// The highest traffic at which a healthy state was found, or 0 if there's none.
pub fn Thresholds.collapse(self) -> F64 {
  match self {
    :never_healthy => 0.0
    :no_gap(collapse) | :gap(_, collapse) => collapse.last.traffic
  }
}

// The traffic below which no swamped state was found, or 0 if one lasts at the least traffic.
pub fn Thresholds.recovery(self) -> F64 {
  :gap(recovery, _) = self else return @collapse()
  if recovery.traffic > least_traffic { recovery.traffic } else { 0.0 }
}

// A storm may last a little below `recovery`. This is the level at which every spike cleared.
pub fn Thresholds.cleared(self) -> F64 { branches.just_under(@recovery()) }

// Whether this traffic is above the recovery level, by more than a gap that counts as closed.
pub fn Thresholds.is_above_recovery(self, traffic: F64) -> Bool { traffic > @recovery() * 1.001 }

// The last state of each branch, with the healthy one first.
pub fn Thresholds.end_states(self) -> List<State> {
  ends: List<Point> = match self {
    :never_healthy => []
    :no_gap(collapse) => [collapse.last]
    :gap(recovery, collapse) => [collapse.last, recovery]
  }

  ends.filter_map(end => end.state)
}
