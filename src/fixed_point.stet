// Finds rates that cause themselves, by moving toward the rates that they cause, round after round.
// That leads to a stable solution, and which one depends on where the rates start.

// The rates have settled when a round changes none by more than this share.
const tolerance = 1e-10

const rounds_per_stretch = 40

// This many doublings make enough rounds for the slowest creep that `tolerance` can tell from rest.
const most_doublings = 37

// With `traced_step`'s correction, this keeps about as close to the true path as plain steps of 1%.
const traced_damping = 0.2

// A trace stops after this many stretches in a row that get no closer to settling.
const most_stalls = 4

// Each round moves only part of the way. Long steps settle most systems quickly, but they can ring
// around a solution that short steps reach. Looking ahead is costly, so it's left until then too.
table Stage | damping: F64 | stretches: Int | looks_ahead: Bool {
  quick     | 0.8          | 50             | false
  careful   | 0.1          | 400            | true
}

pub type Pace =
  | hasty   // Long steps come first. They can ring out of one solution and settle in another.
  | gentle  // Only short steps are taken, which is several times slower.

// Returns whether the rates settled. They may instead swing forever.
pub fn settle(edit rates: [F64], caused_by: fn([F64]) -> List<F64>, pace: Pace = :hasty) -> Bool {
  for stage in Stage.all {
    if pace is :gentle and stage is :quick { continue }

    var earlier: List<F64>? = none
    for _ in 0..stage.stretches {
      start = copy rates
      for _ in 0..rounds_per_stretch {
        // Settled rates aren't moved again. That could unsettle them, and then a later call's long
        // steps could ring away from a solution that only short steps reach.
        caused = caused_by(rates)
        if is_settled(rates, caused) { return true }
        for at, target in caused { rates[at] += stage.damping * (target - rates[at]) }
      }

      moved = List.filled_by(rates.size, at => rates[at] - start[at])
      if stage.looks_ahead and is_within(moved, 0.05, rates) {
        look_ahead(edit rates, stage.damping, caused_by)
        earlier = none
      } else if earlier is some(before) and creep_ratio(rates, before, moved) is some(ratio) {
        leap(edit rates, moved, ratio)
        earlier = none
      } else {
        earlier = moved
      }
    }
  }

  false
}

// Where a trace left the rates.
pub type Ending = arrived | creeping | swinging

// Follows the rates' true path, which is the one that ever shorter steps would take. They've
// arrived once they settle, or once `is_done` says so of them and the rates that they cause.
pub fn trace(
  edit rates: [F64],
  caused_by: fn([F64]) -> List<F64>,
  is_done: fn([F64], [F64]) -> Bool,
) -> Ending {
  // A change takes longer to work its way through more rates.
  rounds = 200 + 10 * rates.size
  var least_unrest = 1.0, stalls = 0
  loop {
    var unrest = 0.0
    for _ in 0..rounds {
      caused = caused_by(rates)
      if is_settled(rates, caused) or is_done(rates, caused) { return :arrived }
      unrest = max(unrest, largest_change(rates, caused))
      traced_step(edit rates, caused, caused_by)
    }

    if unrest < 0.9 * least_unrest {
      least_unrest = unrest
      stalls = 0
    } else {
      stalls += 1
      if stalls == most_stalls {
        return if unrest < 0.01 { :creeping } else { :swinging }
      }
    }
  }
}

// Heun's method, which goes halfway to where two plain steps would land.
fn traced_step(edit rates: [F64], caused: [F64], caused_by: fn([F64]) -> List<F64>) {
  ahead = List.filled_by(rates.size, at => rates[at] + traced_damping * (caused[at] - rates[at]))
  for at, target in caused_by(ahead) {
    rates[at] = (rates[at] + ahead[at] + traced_damping * (target - ahead[at])) / 2.0
  }
}

// As a share of the larger of the two rates.
fn largest_change(rates: [F64], caused: [F64]) -> F64 {
  var largest = 0.0
  for at, target in caused {
    if target == rates[at] { continue }
    largest = max(largest, (target - rates[at]).abs() / max(target, rates[at]))
  }

  largest
}

fn is_settled(rates: [F64], caused: [F64]) -> Bool {
  for at, target in caused {
    if not ((target - rates[at]).abs() <= tolerance * target) { return false }
  }

  true
}

// Near a threshold, or in a long loop of spawns, the rates creep along a straight line. If these
// two moves do, this returns the length of the second as a multiple of the first.
fn creep_ratio(rates: [F64], first: [F64], second: [F64]) -> F64? {
  shares = List.filled_by(rates.size, at => {
    if rates[at] > 0.0 { (first[at] / rates[at], second[at] / rates[at]) } else { (0.0, 0.0) }
  })

  (longest, next) = try shares.max_by(pair => pair.0.abs())
  ratio = next / longest
  is_straight = shares.all(((a, b)) => (b - ratio * a).abs() <= 1e-3 * longest.abs())
  if ratio > 0.5 and is_straight { ratio } else { none }
}

// Skips ahead along a creep, by Aitken's extrapolation. A leap goes just part of the way, and
// changes no rate by more than a quarter, so as not to jump over the nearest solution.
fn leap(edit rates: [F64], moved: [F64], ratio: F64) {
  var length = 0.8 * ratio / (1.0 - ratio).abs()
  for at, distance in moved {
    if distance != 0.0 { length = min(length, 0.25 * rates[at] / distance.abs()) }
  }

  for at, distance in moved { rates[at] += length * distance }
}

// Whether a move changes no rate by more than this share.
fn is_within(move: [F64], share: F64, rates: [F64]) -> Bool {
  for at, distance in move {
    if not (distance.abs() <= share * rates[at]) { return false }
  }

  true
}

// Loops that creep at different speeds don't move along one line. This takes many rounds at once,
// as if the rates' effects on each other stayed as they are now. It doubles the number of rounds
// until that makes no difference, or would change some rate by more than half.
fn look_ahead(edit rates: [F64], damping: F64, caused_by: fn([F64]) -> List<F64>) {
  caused = caused_by(rates)
  var move = List.filled_by(rates.size, at => damping * (caused[at] - rates[at]))

  // `effects[a][b]` is how much a change in rate a has changed rate b by the end of the move.
  var effects = List.filled_by(rates.size, source => {
    var nudged = copy rates, row = List.filled(rates.size, 0.0)
    nudged[source] *= 1.0 + 1e-6
    nudge = nudged[source] - rates[source]
    if nudge == 0.0 { return row }
    for at, target in caused_by(nudged) { row[at] = damping * (target - caused[at]) / nudge }
    row[source] += 1.0 - damping
    row
  })

  for _ in 0..most_doublings {
    further = effect_of(move, effects)
    doubled = List.filled_by(rates.size, at => move[at] + further[at])
    if doubled == move or not is_within(doubled, 0.5, rates) { break }
    move = doubled
    effects = effects.map(row => effect_of(row, effects))
  }

  for at, distance in move { rates[at] += distance }
}

fn effect_of(changes: [F64], effects: [List<F64>]) -> List<F64> {
  var total = List.filled(changes.size, 0.0)
  for source, change in changes {
    if change == 0.0 { continue }
    for at, effect in effects[source] { total[at] += change * effect }
  }

  total
}
