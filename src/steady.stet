// Finds the stable state that one start leads to at one traffic level, by going around the feedback
// loop until the rates stop changing.
import ./backlogs { Backlog }
import ./effort { Metered }
import ./feedback
import ./fixed_point { Pace }
import ./loops
import ./model { System }
import ./states { State, is_healthy }

// There are so many larger groups of pools that checking their backlogs too would slow reports
// down.
const largest_checked_group = 3

// The solver's steps can knock out an overload that would really last.
pub type Clearing =
  | unchecked  // If they clear one, that's believed.
  | checked    // It only clears if it does so on the rates' true path too.

// Returns the state that the system reaches from an earlier one, or none if it doesn't settle.
pub fn continue_from(
  system: System,
  traffic: F64,
  earlier: State,
  clearing: Clearing = :unchecked,
  pace: Pace = :hasty,
) -> Metered<State?> {
  state_from(system, traffic, earlier.attempts, clearing, pace)
}

// This stands for zero, where rates that are dying away would shrink forever and never settle.
const no_traffic = 1e-100

// Returns the state that's left of a storm with no traffic at all, or none if it doesn't settle.
pub fn after_traffic_stops(system: System, storm: State) -> State? {
  state = try continue_from(system, no_traffic, storm).value
  state.ignoring_rates_under(system, no_traffic.sqrt())  // Those jobs have died away.
}

// Returns the state that the system reaches after a spike, or none if it doesn't settle. With no
// backlog, that's the state that it reaches from idle.
pub fn after_spike(
  system: System,
  traffic: F64,
  backlog: Backlog,
  clearing: Clearing = :checked,
) -> Metered<State?> {
  // A spike that leaves a pool throttled never counts as having cleared.
  claim if result.value is some(state) and not state.is_swamped() {
    states.is_unthrottled(system, state)
  }

  var effort = 0
  peak = build_up(system, traffic, backlog).charge(edit effort)
  is_large_group = backlog is :in_pools(pools) and pools.size > largest_checked_group
  affordable: Clearing = if is_large_group { :unchecked } else { clearing }
  outcome = state_from(system, traffic, peak.attempts, affordable, :hasty).charge(edit effort)
  Metered { value: if is_healthy(outcome) and not peak.can_clear { none } else { outcome }, effort }
}

// The rates as a spike ends, which needn't be steady, and whether its backlog could ever drain.
data Peak { attempts: List<F64>, can_clear: Bool }

fn build_up(system: System, traffic: F64, backlog: Backlog) -> Metered<Peak> {
  var attempts = List.filled(system.jobs.size, 0.0), effort = 0
  if backlog is :nowhere {
    return Metered { value: Peak { attempts, can_clear: true }, effort }
  }

  // The rates overshoot on their way up, so at first the other pools are spared, or that could
  // leave them with a backlog too.
  if backlog is :in_pools(_) {
    _ = feedback.move_under_backlog(system, traffic, edit attempts, :fair_share, backlog, :spared)
      .charge(edit effort)
  }

  // If they swing, they may be left in a dip, which would seem to clear a backlog that never can.
  has_settled = feedback.move_under_backlog(system, traffic, edit attempts, :fair_share, backlog)
    .charge(edit effort)
  can_clear = has_settled or not loops.never_shrinks(system, backlog, attempts)
  Metered { value: Peak { attempts, can_clear }, effort }
}

// The state that these rates lead to. It goes by the solver's steps, and then by the true path if
// there's a cleared overload to check.
fn state_from(
  system: System,
  traffic: F64,
  start: [F64],
  clearing: Clearing,
  pace: Pace,
) -> Metered<State?> {
  claim if result.value is some(state) and not state.is_swamped() {
    states.is_unthrottled(system, state)
  }

  stepped = state_by_steps(system, traffic, start, pace)
  if clearing is :unchecked
      or not is_healthy(stepped.value)
      or not feedback.is_crowded(system, start) {
    return stepped
  }

  // A check that changes nothing isn't counted, so that it doesn't make a search give up sooner.
  var extra = 0
  value = state_by_true_path(system, traffic, start).charge(edit extra)
  effort = if is_healthy(value) { stepped.effort } else { stepped.effort + extra }
  Metered { value, effort }
}

fn state_by_steps(
  system: System,
  traffic: F64,
  take attempts: List<F64>,
  pace: Pace,
) -> Metered<State?> {
  claim if result.value is some(state) and not state.is_swamped() {
    states.is_unthrottled(system, state)
  }

  var effort = 0
  has_settled =
    feedback.move_freely(system, traffic, edit attempts, :fair_share, pace).charge(edit effort)
  if not has_settled { return Metered { value: none, effort } }

  queues = feedback.queues_under(system, attempts)
  if loops.is_still_growing(system, attempts, queues) { return Metered { value: none, effort } }
  Metered { value: State.new(system, attempts, queues), effort }
}

// This only takes the solver's steps once they can't knock a storm out.
fn state_by_true_path(system: System, traffic: F64, take attempts: List<F64>) -> Metered<State?> {
  claim if result.value is some(state) and not state.is_swamped() {
    states.is_unthrottled(system, state)
  }

  var effort = 0
  ending = feedback.move_along_true_path(system, traffic, edit attempts).charge(edit effort)
  if ending is :swinging { return Metered { value: none, effort } }

  pace: Pace = if ending is :creeping { :gentle } else { :hasty }
  value = state_by_steps(system, traffic, attempts, pace).charge(edit effort)
  Metered { value, effort }
}

// The pools that a storm could overload at this traffic or below, or throttle at this traffic. It's
// worked out as if no job were ever crowded out by another, since less traffic or a smaller backlog
// then never adds work.
pub fn pools_at_risk(system: System, traffic: F64) -> Metered<List<Size>> {
  var attempts = List.filled(system.jobs.size, 0.0), effort = 0

  // The rates come down from above, so they're high enough even if they don't settle.
  _ = feedback.move_under_backlog(system, traffic, edit attempts, :uncrowded, :everywhere)
    .charge(edit effort)
  _ = feedback.move_freely(system, traffic, edit attempts, :uncrowded, :hasty).charge(edit effort)

  queues = feedback.queues_under(system, attempts)
  Metered { value: states.swamped_pools(system, attempts, queues), effort }
}
