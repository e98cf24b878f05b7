// Gathers every state that can be found at one traffic level.
import ./backlogs { Backlog }
import ./figures
import ./losses { Loss, Setback }
import ./model { System }
import ./states { State, is_healthy }
import ./steady
import ./sweep { Thresholds }

pub data Level {
  traffic: F64,
  states: List<State>,
  can_swing: Bool,                  // Some start never settled.
  is_cut_short: Bool = false,       // Backlogs were tried in some groups of pools, but not in all.
  is_above_recovery: Bool = false,  // A storm lasts at lower traffic, whatever was found here.
  over_limit: List<Loss> = [],      // In the healthy state.
  worse_off: List<Setback> = [],    // In some other healthy state, which a spike leads to.
}

pub fn Level.has_healthy(self) -> Bool { @states.any(state => not state.is_swamped()) }
pub fn Level.has_swamped(self) -> Bool { @states.any(state => state.is_swamped()) }

pub fn Level.healthy(self) -> read State? { @states.first_where(state => not state.is_swamped()) }

// Whether every start came out healthy.
pub fn Level.is_clear(self) -> Bool { @has_healthy() and not @has_swamped() and not @can_swing }

// Whether nothing that was found stands against recovery, as at a SAFE, LOSSY or UNSURE level.
pub fn Level.shows_no_risk(self) -> Bool {
  @is_clear() and not @is_above_recovery and @worse_off.is_empty()
}

pub fn Level.recovers(self) -> Bool { @shows_no_risk() and not @is_cut_short }

pub fn Level.is_safe(self) -> Bool { @recovers() and @over_limit.is_empty() }

// Starts from idle, from the ends of both branches, and from each spike.
pub fn at(system: System, thresholds: Thresholds, traffic: F64) -> Level {
  claim identical(result.traffic, traffic)

  // What idle and each spike lead to is kept.
  claim if is_healthy(steady.after_spike(system, traffic, :nowhere).value) { result.has_healthy() }
  claim every backlog in backlogs.spikes(system) {
    if steady.after_spike(system, traffic, backlog).value is some(state) and state.is_swamped() {
      result.has_swamped()
    }
  }

  // A level is only clear once idle and every spike have settled in a healthy state, and neither of
  // the slower searches has found a storm.
  claim if result.is_clear() {
    is_healthy(steady.after_spike(system, traffic, :nowhere).value)
      and (every backlog in backlogs.spikes(system) {
        is_healthy(steady.after_spike(system, traffic, backlog).value)
      })
      and sweep.last_storm_raised_to(system, thresholds, traffic) is none
      and (every backlog in backlogs.linked_spikes(
        system,
        steady.pools_at_risk(system, traffic).value,
      ) {
        is_healthy(steady.after_spike(system, traffic, backlog).value)
      })
  }

  // A level is never said to recover where a spike leaves a pool throttled.
  claim if result.recovers() {
    every backlog in backlogs.spikes(system) {
      steady.after_spike(system, traffic, backlog).value is some(state)
        and states.is_unthrottled(system, state)
    }
  }

  // A level always shows a risk where a spike that's tried leaves a job worse off.
  claim if result.shows_no_risk() {
    result.healthy() is some(shown)
      and (every backlog in backlogs.spikes(system) {
        steady.after_spike(system, traffic, backlog).value is some(later)
          and losses.spares_every_job(system, shown, later)
      })
      and (every backlog in backlogs.linked_spikes(
        system,
        steady.pools_at_risk(system, traffic).value,
      ) {
        steady.after_spike(system, traffic, backlog).value is some(later)
          and losses.spares_every_job(system, shown, later)
      })
  }

  // A level is never safe where a job is over its limit, in the one healthy state that's shown.
  claim result.states.count(state => not state.is_swamped()) <= 1
  claim if result.is_safe() {
    result.healthy() is some(state) and losses.is_within_limits(system, state)
  }

  // It lists just the jobs that are over their limits in that state, and none if there isn't one.
  claim if result.healthy() is some(state) {
    identical(result.over_limit, losses.over_limit(system, state))
  } else {
    result.over_limit.is_empty()
  }

  // A level is never safe where a job is over its limit in the state that's reached from idle.
  claim if result.is_safe() {
    steady.after_spike(system, traffic, :nowhere).value is some(idle)
      and losses.is_within_limits(system, idle)
  }

  // A level is marked just when it's more than 0.1% above recovery, and then it never recovers.
  claim result.is_above_recovery == (traffic > thresholds.recovery() * 1.001)
  claim if result.recovers() { not (traffic > thresholds.recovery() * 1.001) }

  // A clear level is marked just when some groups of pools weren't tried there.
  claim if result.is_clear() {
    result.is_cut_short
      == backlogs.is_cut_short(system, steady.pools_at_risk(system, traffic).value)
  }

  var outcomes: List<State?> = [steady.after_spike(system, traffic, :nowhere).value]
  for state in thresholds.end_states() {
    outcomes.push(steady.continue_from(system, traffic, state).value)
  }

  spikes = backlogs.spikes(system)
  outcomes.append(spikes.map(backlog => steady.after_spike(system, traffic, backlog).value))

  // These searches are slower, so they're only made if the level would otherwise be clear.
  var is_cut_short = false
  if outcomes.all(found => is_healthy(found)) {
    // One long step from the end of its branch can knock out a storm that short steps keep.
    if sweep.last_storm_raised_to(system, thresholds, traffic) is some(storm) {
      outcomes.push(storm)
    }

    at_risk = steady.pools_at_risk(system, traffic).value
    is_cut_short = backlogs.is_cut_short(system, at_risk)
    outcomes.append(until_a_storm(system, traffic, backlogs.linked_spikes(system, at_risk)))
  }

  is_above_recovery = thresholds.is_above_recovery(traffic)
  level = gather(traffic, outcomes)
  over_limit = if level.healthy() is some(state) { losses.over_limit(system, state) } else { [] }
  prove if level.healthy() is some(state) and over_limit.is_empty() {
    losses.is_within_limits(system, state)
  }

  worse_off = if level.healthy() is some(shown) {
    losses.worse_off(system, shown, outcomes)
  } else {
    []
  }

  Level { ..level, is_cut_short, is_above_recovery, over_limit, worse_off }
}

// What these backlogs lead to, as far as the first that doesn't clear.
fn until_a_storm(system: System, traffic: F64, spikes: [Backlog]) -> List<State?> {
  claim if result.all(found => is_healthy(found)) {
    result.size == spikes.size and every position, backlog in spikes {
      identical(result[position], steady.after_spike(system, traffic, backlog).value)
    }
  }

  var outcomes = List<State?>()
  for backlog in spikes {
    outcome = steady.after_spike(system, traffic, backlog).value
    outcomes.push(outcome)
    if not is_healthy(outcome) { break }
  }

  outcomes
}

// Many starts lead to the same state, which is kept once.
fn gather(traffic: F64, outcomes: [State?]) -> Level {
  // No healthy or swamped state is hidden by one of the other kind, and neither kind is made up.
  claim result.has_healthy()
    == outcomes.any(found => found is some(state) and not state.is_swamped())
  claim result.has_swamped() == outcomes.any(found => found is some(state) and state.is_swamped())
  claim result.can_swing == outcomes.any(found => found is none)
  claim identical(result.traffic, traffic)

  // The first state is kept first, and there's only one healthy state.
  claim if outcomes.size > 0 and outcomes[0] is some(first) {
    result.states.size > 0 and identical(result.states[0], first)
  }

  claim result.states.count(state => not state.is_swamped()) <= 1

  var states = List<State>()
  for outcome in outcomes {
    state = outcome else continue
    if not states.any(kept => is_same(kept, state)) { states.push(state) }
  }

  Level { traffic, states, can_swing: outcomes.any(found => found is none) }
}

fn is_same(a: State, b: State) -> Bool {
  a.is_swamped() == b.is_swamped()
    and a.overloaded_pools() == b.overloaded_pools()
    and a.throttled_pools == b.throttled_pools
}

// The levels for the table of states by traffic.
pub fn listed(system: System, thresholds: Thresholds) -> List<Level> {
  worth_showing(thresholds).map(traffic => at(system, thresholds, traffic))
}

// Round traffic levels from near zero to just past collapse, with at least one inside the gap.
pub fn worth_showing(thresholds: Thresholds) -> List<F64> {
  if thresholds is :never_healthy { return [] }
  (recovery, collapse) = (thresholds.recovery(), thresholds.collapse())

  // Levels are printed in full, so they're made from decimal digits.
  place = (collapse / 10.0).log10().floor().to_int() else panic("collapse is at some traffic")
  step = [1, 2, 5].first_where(size => F64.from_decimal(size * 10, place) >= collapse) else 10
  var traffic = List<F64>()
  while not traffic.any(level => level > collapse * 1.001) {
    traffic.push(F64.from_decimal(step * (traffic.size + 1), place))
  }

  if thresholds is :gap(_, _) and not traffic.any(level => recovery < level < collapse) {
    traffic.push(figures.rounded_down((recovery + collapse) / 2.0, 5))
  }

  traffic.sorted_by(level => level)
}
