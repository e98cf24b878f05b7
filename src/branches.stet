// Follows one state as the traffic changes, starting each step from the state before. The states
// that it passes through are a branch. A step that leaves the branch is taken again at half the
// size, so a long step that overshoots doesn't end the branch early.
import ./backlogs { Backlog }
import ./effort { Metered }
import ./model { System }
import ./states { State, is_healthy }
import ./steady { Clearing }

// Nothing below this level is looked at.
pub const least_traffic = 1e-6

// The end of a branch is found to within about this share of its traffic.
const resolution = 1e-5

// A storm is usually followed to its end in under 60 steps. One that the solver's long steps keep
// knocking out can take many thousands, so after this many it's left to checked ones.
const most_unchecked_steps = 200

// The state is none if the system doesn't settle.
pub data Point { traffic: F64, state: State? }

// The last point of the healthy branch, and what the system does just past it.
pub data Collapse { last: Point, beyond: State? }

// How far the healthy branch was followed.
pub type Climb = collapsed(Collapse) | reached_ceiling(Point)

// Levels that are past the end of a branch, allowing for how closely that end was found.
pub fn just_under(traffic: F64) -> F64 { traffic * (1.0 - 4.0 * resolution) }

pub fn just_over(traffic: F64) -> F64 { traffic * (1.0 + 4.0 * resolution) }

// Follows a healthy state upward.
pub fn follow_up(system: System, start: Point, ceiling: F64) -> Metered<Climb> {
  var last = start, beyond: State? = none, step = 1.0, effort = 0
  while last.traffic < ceiling {
    if step <= resolution {
      return Metered { value: :collapsed(Collapse { last, beyond }), effort }
    }

    traffic = min(last.traffic * (1.0 + step), ceiling)
    earlier = last.state else panic("only healthy states are followed upward")
    state = steady.continue_from(system, traffic, earlier).charge(edit effort)
    if is_healthy(state) {
      last = Point { traffic, state }
    } else {
      beyond = state
      step /= 2.0
    }
  }

  Metered { value: :reached_ceiling(last), effort }
}

// Follows the storm that this backlog began downward, to its last point or the least traffic.
// Unchecked steps nearly always get there. They're only all checked if it lasts past that.
pub fn follow_down(system: System, start: Point, backlog: Backlog) -> Metered<Point> {
  var effort = 0
  var last = descend(system, start, backlog, :unchecked, most_steps: most_unchecked_steps)
    .charge(edit effort)
  if last.traffic > least_traffic {
    below = step_down(system, last, just_under(last.traffic), backlog, :checked).charge(edit effort)
    if not is_healthy(below.state) {
      last = descend(system, below, backlog, :checked).charge(edit effort)
    }
  }

  Metered { value: last, effort }
}

// Returns the lowest point of the storm that was reached. With `most_steps`, that needn't be its
// end.
fn descend(
  system: System,
  start: Point,
  backlog: Backlog,
  clearing: Clearing,
  most_steps: Int? = none,
) -> Metered<Point> {
  var lowest = start, step = 1.0, steps = 0, effort = 0
  while step > resolution and lowest.traffic > least_traffic and steps != most_steps {
    next = step_down(system, lowest, lowest.traffic / (1.0 + step), backlog, clearing)
      .charge(edit effort)
    if is_healthy(next.state) { step /= 2.0 } else { lowest = next }
    steps += 1
  }

  Metered { value: lowest, effort }
}

// A storm hasn't ended while the spike that began it can still bring it back.
fn step_down(
  system: System,
  from: Point,
  to: F64,
  backlog: Backlog,
  clearing: Clearing,
) -> Metered<Point> {
  traffic = max(to, least_traffic)
  var effort = 0
  if from.state is some(storm) {
    state = steady.continue_from(system, traffic, storm, clearing).charge(edit effort)
    if not is_healthy(state) { return Metered { value: Point { traffic, state }, effort } }
  }

  state = steady.after_spike(system, traffic, backlog, clearing).charge(edit effort)
  Metered { value: Point { traffic, state }, effort }
}

// Follows a storm upward to this traffic, and returns it if it lasts that far.
pub fn raise_storm(system: System, start: Point, top: F64) -> State? {
  claim if result is some(state) { state.is_swamped() }

  var storm = try start.state, reached = start.traffic, step = 1.0
  while step > resolution and reached < top {
    traffic = min(reached * (1.0 + step), top)
    outcome = steady.continue_from(system, traffic, storm, pace: :gentle).value
    if outcome is some(state) and state.is_swamped() {
      if traffic == top { return state }
      storm = state
      reached = traffic
      step = min(2.0 * step, 1.0)
    } else {
      step /= 2.0
    }
  }

  none
}
