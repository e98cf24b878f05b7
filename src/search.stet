// Finds whole-number settings that pass a test and stay close to the ones that the user has.
import ./model { Bounds }

// One setting, and the value inside its bounds that the user would rather keep.
pub data Dial { bounds: Bounds, wanted: Int } where bounds.low <= wanted <= bounds.high

pub spec fn is_within(dials: [Dial], values: [Int]) -> Bool {
  values.size == dials.size
    and every at in 0..dials.size { dials[at].bounds.low <= values[at] <= dials[at].bounds.high }
}

// Starts from values that pass, and moves each of them as far toward its wanted value as still
// passes. Whatever is returned has passed, even if `passes` isn't monotonic.
pub fn relax(dials: [Dial], take values: List<Int>, passes: fn([Int]) -> Bool) -> List<Int> {
  proved require is_within(dials, values)

  claim is_within(dials, result)
  claim if passes(old values) { passes(result) }

  // No change is larger than it has to be: taking back one step of it would fail.
  claim every at in 0..dials.size {
    result[at] == dials[at].wanted
      or not passes(result.with_item_at(at, result[at] + (dials[at].wanted - result[at]).sign()))
  }

  values = relax_in_turn(dials, values, passes)

  // Moving one setting can make room for another that was moved before it.
  while find_slack(dials, values, passes) is some(at) {
    values[at] = dials[at].step_from(values[at])
    values[at] = nearest_passing(values, at, dials[at].wanted, passes)
  }

  values
}

fn Dial.step_from(self, value: Int) -> Int {
  if value < @wanted { value + 1 } else { value - 1 }
}

// Finds a setting that can move a step toward its wanted value.
fn find_slack(dials: [Dial], values: [Int], passes: fn([Int]) -> Bool) -> Size? {
  claim if result is some(at) {
    at < dials.size
      and values[at] != dials[at].wanted
      and passes(values.with_item_at(at, dials[at].step_from(values[at])))
  }

  claim if result is none {
    every at in 0..dials.size {
      values[at] == dials[at].wanted
        or not passes(values.with_item_at(at, dials[at].step_from(values[at])))
    }
  }

  for at, dial in dials {
    if values[at] == dial.wanted { continue }
    var trial = copy values
    trial[at] = dial.step_from(values[at])
    if passes(trial) { return at }
  }

  none
}

fn relax_in_turn(dials: [Dial], take values: List<Int>, passes: fn([Int]) -> Bool) -> List<Int> {
  proved require is_within(dials, values)

  claim is_within(dials, result)
  claim if passes(old values) { passes(result) }

  // The test is slow and most settings needn't change, so restore whole runs of them at a time.
  var at = 0, width = dials.size
  while at < dials.size {
    end = min(at + width, dials.size)
    restored = restore(dials, values, at, end)
    if restored == values or passes(restored) {
      values = restored
      width = 2 * (end - at)
      at = end
    } else if end - at > 1 {
      width = (end - at) / 2
    } else {
      values[at] = nearest_passing(values, at, dials[at].wanted, passes)
      at += 1
    }
  }

  values
}

fn restore(dials: [Dial], values: [Int], from: Int, to: Int) -> List<Int> {
  List.filled_by(values.size, at => if from <= at < to { dials[at].wanted } else { values[at] })
}

// Bisects one setting between its present value, which passes, and one that's taken to fail.
fn nearest_passing(values: [Int], at: Size, failing: Int, passes: fn([Int]) -> Bool) -> Int {
  claim min(values[at], failing) <= result <= max(values[at], failing)
  claim result == values[at] or passes(values.with_item_at(at, result))

  var good = values[at], bad = failing, trial = copy values
  while (good - bad).abs() > 1 {
    invariant values[at] <= good <= bad <= failing or failing <= bad <= good <= values[at]
    invariant trial.size == values.size and trial == values.with_item_at(at, trial[at])

    middle = good + (bad - good) / 2
    trial[at] = middle
    if passes(trial) { good = middle } else { bad = middle }
  }

  good
}
