// Tells whether a system meets a goal: by the analysis that its report would be written from, or by
// a quick test that needs no thresholds. Every quick test is here, and its name says how it can be
// wrong.
// - `could_…` can only be wrong when it says yes, so it never rules out a safe level.
// - `seems_…` is nearly always right, but can be wrong either way. A wrong yes is caught by the
//   full analysis. A wrong no isn't, and can cost a suggestion, or a smaller one.
import ./backlogs
import ./effort { Metered }
import ./levels
import ./losses
import ./model { System }
import ./states { is_healthy }
import ./steady
import ./sweep { Thresholds }

pub type Goal = close_the_gap | be_safe_at(F64)

// Whether a report on this system would say that it meets the goal.
pub fn Goal.is_met(self, system: System) -> Metered<Bool> {
  quick = @seems_met(system)
  if not quick.value { return quick }

  // Searching the level itself isn't metered, since that mostly repeats the quick test.
  var effort = quick.effort
  thresholds = sweep.thresholds(system).charge(edit effort)
  Metered { value: @is_met_given(system, thresholds), effort }
}

pub fn Goal.is_met_given(self, system: System, thresholds: Thresholds) -> Bool {
  match self {
    :close_the_gap => thresholds is :no_gap(_)
    // The first test only saves searching a level that can't be safe.
    :be_safe_at(traffic) =>
      not thresholds.is_above_recovery(traffic) and levels.at(system, thresholds, traffic).is_safe()
  }
}

// Guides the search for retry limits and worker counts.
pub fn Goal.seems_met(self, system: System) -> Metered<Bool> {
  var effort = 0
  value = match self {
    :close_the_gap => seems_to_have_no_gap(system).charge(edit effort)
    :be_safe_at(traffic) => could_keep_limits(system, traffic).charge(edit effort)
      and seems_to_have_no_storm(system, traffic).charge(edit effort)
      and could_spare_jobs(system, traffic)  // It's not metered, since it repeats spikes.
  }

  Metered { value, effort }
}

// It searches the system as one piece, even if it has unlinked parts. It only looks for a storm at
// the least traffic, and at the highest that would leave a gap.
fn seems_to_have_no_gap(system: System) -> Metered<Bool> {
  var effort = 0
  collapse = sweep.find_collapse(system, :as_one_piece).charge(edit effort)
    else return Metered { value: false, effort }
  traffic = sweep.closed_gap_floor(collapse)
  value = steady.pools_at_risk(system, traffic).charge(edit effort).is_empty()
    or sweep.find_storm(system, traffic, :both_ends).charge(edit effort) is none
  Metered { value, effort }
}

// It only looks at this traffic and the least. A search that would be cut short counts as a storm.
fn seems_to_have_no_storm(system: System, traffic: F64) -> Metered<Bool> {
  var effort = 0
  at_risk = steady.pools_at_risk(system, traffic).charge(edit effort)
  value = at_risk.is_empty()
    or (not backlogs.is_cut_short(system, at_risk)
      and sweep.find_storm(system, traffic, :both_ends).charge(edit effort) is none)
  Metered { value, effort }
}

// Screens the budgets. It tries the same spikes as `levels.at`, but no lower traffic.
pub fn could_be_safe(system: System, traffic: F64) -> Bool {
  claim if not result {
    not could_keep_limits(system, traffic).value
      or (any backlog in backlogs.spikes(system) {
        not is_healthy(steady.after_spike(system, traffic, backlog).value)
      })
      or backlogs.is_cut_short(system, steady.pools_at_risk(system, traffic).value)
      or any backlog in backlogs.linked_spikes(
        system,
        steady.pools_at_risk(system, traffic).value,
      ) {
        not is_healthy(steady.after_spike(system, traffic, backlog).value)
      }
  }

  if not could_keep_limits(system, traffic).value { return false }

  clears = backlogs.spikes(system)
    .all(backlog => is_healthy(steady.after_spike(system, traffic, backlog).value))
  if not clears { return false }

  at_risk = steady.pools_at_risk(system, traffic).value
  not backlogs.is_cut_short(system, at_risk)
    and backlogs.linked_spikes(system, at_risk)
      .all(backlog => is_healthy(steady.after_spike(system, traffic, backlog).value))
}

// A safe level's healthy state is the one that's reached from idle. This takes no effort if there
// are no limits.
fn could_keep_limits(system: System, traffic: F64) -> Metered<Bool> {
  if not system.has_limit() { return Metered { value: true, effort: 0 } }

  idle = steady.after_spike(system, traffic, :nowhere)
  value = idle.value is some(state) and losses.over_limit(system, state).is_empty()
  Metered { value, effort: idle.effort }
}

// The quick test of the limits never rules out a safe level.
pub proof fn safe_levels_could_keep_limits(system: System, thresholds: Thresholds, traffic: F64) {
  claim if levels.at(system, thresholds, traffic) returns level and level.is_safe() {
    if could_keep_limits(system, traffic) returns answer { answer.value }
  }
}

// Whether no job is left worse off. It only tries a backlog in every pool.
fn could_spare_jobs(system: System, traffic: F64) -> Bool {
  shown = steady.after_spike(system, traffic, :nowhere).value else return false
  later = steady.after_spike(system, traffic, :everywhere).value
  losses.worse_off(system, shown, [later]).is_empty()
}
