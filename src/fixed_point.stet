// Finds rates that cause themselves, by moving toward the rates that they cause, round after round.
// That leads to a stable solution, and which one depends on where the rates start.

// The rates have settled when a round changes none by more than this share.
const tolerance = 1e-10

const rounds_per_stretch = 40

// Each round moves only part of the way. Long steps settle most systems quickly, but they can ring
// around a solution that short steps reach.
table Stage | damping: F64 | stretches: Int {
  quick     | 0.8          | 50
  careful   | 0.1          | 400
}

// Returns whether the rates settled. They may instead swing forever.
pub fn settle(edit rates: [F64], caused_by: fn([F64]) -> List<F64>) -> Bool {
  for stage in Stage.all {
    var earlier: List<F64>? = none
    for _ in 0..stage.stretches {
      start = copy rates
      for _ in 0..rounds_per_stretch {
        // Settled rates aren't moved again. That could unsettle them, and then a later call's long
        // steps could ring away from a solution that only short steps reach.
        caused = caused_by(rates)
        if is_settled(rates, caused) { return true }
        for at, target in caused { rates[at] += stage.damping * (target - rates[at]) }
      }

      moved = List.filled_by(rates.size, at => rates[at] - start[at])
      if earlier is some(before) and creep_ratio(rates, before, moved) is some(ratio) {
        leap(edit rates, moved, ratio)
        earlier = none
      } else {
        earlier = moved
      }
    }
  }

  false
}

fn is_settled(rates: [F64], caused: [F64]) -> Bool {
  for at, target in caused {
    if not ((target - rates[at]).abs() <= tolerance * target) { return false }
  }

  true
}

// Near a threshold, or in a long loop of spawns, the rates creep along a straight line. If these
// two moves do, this returns the length of the second as a multiple of the first.
fn creep_ratio(rates: [F64], first: [F64], second: [F64]) -> F64? {
  shares = List.filled_by(rates.size, at => {
    if rates[at] > 0.0 { (first[at] / rates[at], second[at] / rates[at]) } else { (0.0, 0.0) }
  })

  (longest, next) = try shares.max_by(pair => pair.0.abs())
  ratio = next / longest
  is_straight = shares.all(((a, b)) => (b - ratio * a).abs() <= 1e-3 * longest.abs())
  if ratio > 0.5 and is_straight { ratio } else { none }
}

// Skips ahead along a creep, by Aitken's extrapolation. A leap goes just part of the way, and
// changes no rate by more than a quarter, so as not to jump over the nearest solution.
fn leap(edit rates: [F64], moved: [F64], ratio: F64) {
  var length = 0.8 * ratio / (1.0 - ratio).abs()
  for at, distance in moved {
    if distance != 0.0 { length = min(length, 0.25 * rates[at] / distance.abs()) }
  }

  for at, distance in moved { rates[at] += length * distance }
}
