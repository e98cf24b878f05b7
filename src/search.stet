// Finds whole-number settings that pass a test and stay close to the ones that the user has.
import ./effort { Metered }
import ./model { Bounds }

// One setting, and the value inside its bounds that the user would rather keep.
pub data Dial { bounds: Bounds, wanted: Int } where bounds.low <= wanted <= bounds.high

pub spec fn is_within(dials: [Dial], values: [Int]) -> Bool {
  values.size == dials.size
    and every at in 0..dials.size { dials[at].bounds.low <= values[at] <= dials[at].bounds.high }
}

// No change is larger than it has to be: taking back one step of it would fail.
spec fn has_no_slack(dials: [Dial], values: [Int], check: fn([Int]) -> Metered<Bool>) -> Bool {
  every at in 0..dials.size {
    values[at] == dials[at].wanted
      or not check(
        values.with_item_at(at, values[at] + (dials[at].wanted - values[at]).sign())
      ).value
  }
}

// `gave_up` means that values closer to the wanted ones may pass too.
pub data Found { values: List<Int>, gave_up: Bool }

// Starts from values that pass the full check, and returns closer ones that pass it too. It goes by
// the quick check where it can. Each of its four stages may take `most_effort`.
pub fn closest(
  dials: [Dial],
  take start: List<Int>,
  most_effort: Int,
  quick: fn([Int]) -> Metered<Bool>,
  full: fn([Int]) -> Metered<Bool>,
) -> Found {
  proved require is_within(dials, start)

  claim is_within(dials, result.values)
  claim if full(old start).value { full(result.values).value }
  claim if not result.gave_up {
    has_no_slack(dials, result.values, quick) or has_no_slack(dials, result.values, full)
  }

  var found = relax(dials, start, most_effort, quick)

  // A slow search is often still far above the answer, where each check is slower too.
  if found.gave_up {
    smaller = shrink_together(dials, start, most_effort, full)
    if smaller != start {
      start = smaller
      found = relax(dials, start, most_effort, quick)
    }
  }

  // The quick check can miss a fault that the full one finds.
  if full(found.values).value { found } else { relax(dials, start, most_effort, full) }
}

// Starts from values that pass, and moves each of them as far toward its wanted value as still
// passes, or gives up once the checks have taken `most_effort`. Whatever is returned has passed,
// even if `check` isn't monotonic.
fn relax(
  dials: [Dial],
  take values: List<Int>,
  most_effort: Int,
  check: fn([Int]) -> Metered<Bool>,
) -> Found {
  proved require is_within(dials, values)

  claim is_within(dials, result.values)
  claim if check(old values).value { check(result.values).value }
  claim if not result.gave_up { has_no_slack(dials, result.values, check) }

  var allowance = Allowance { left: most_effort }
  values = relax_in_turn(dials, values, edit allowance, check)

  // Moving one setting can make room for another that was moved before it.
  while find_slack(dials, values, edit allowance, check) is some(at) {
    values[at] = dials[at].step_from(values[at])
    values[at] = nearest_passing(values, at, dials[at].wanted, edit allowance, check)
  }

  Found { values, gave_up: allowance.has_refused }
}

// Raised settings that feed each other only come down a little at a time if they take turns. This
// divides all of the raises by the largest power of two that it finds to pass.
fn shrink_together(
  dials: [Dial],
  values: [Int],
  most_effort: Int,
  check: fn([Int]) -> Metered<Bool>,
) -> List<Int> {
  proved require is_within(dials, values)

  claim is_within(dials, result)
  claim if check(values).value { check(result).value }

  var allowance = Allowance { left: most_effort }
  for halvings in reverse 1..20 {  // Twenty would take back a raise of a million.
    trial = List.filled_by(dials.size, at => dials[at].shrunk(values[at], halvings))
    if trial != values and allowance.passes(trial, check) { return trial }
  }

  values
}

fn Dial.shrunk(self, value: Int, halvings: Int) -> Int {
  claim min(value, @wanted) <= result <= value

  if value > @wanted { @wanted + ((value - @wanted) >> halvings) } else { value }
}

// The effort that one stage of the search may still spend.
type Allowance { left: Int, has_refused: Bool = false }

// Once the allowance is spent, every trial fails unchecked, so the search ends where it stands.
fn Allowance.passes(edit self, trial: [Int], check: fn([Int]) -> Metered<Bool>) -> Bool {
  if @left <= 0 {
    @has_refused = true
    return false
  }

  outcome = check(trial)
  @left -= outcome.effort
  outcome.value
}

fn Dial.step_from(self, value: Int) -> Int {
  if value < @wanted { value + 1 } else { value - 1 }
}

// Finds a setting that can move a step toward its wanted value.
fn find_slack(
  dials: [Dial],
  values: [Int],
  edit allowance: Allowance,
  check: fn([Int]) -> Metered<Bool>,
) -> Size? {
  claim if result is some(at) {
    at < dials.size
      and values[at] != dials[at].wanted
      and check(values.with_item_at(at, dials[at].step_from(values[at]))).value
  }

  claim if result is none and not allowance.has_refused {
    every at in 0..dials.size {
      values[at] == dials[at].wanted
        or not check(values.with_item_at(at, dials[at].step_from(values[at]))).value
    }
  }

  for at, dial in dials {
    if values[at] == dial.wanted { continue }
    var trial = copy values
    trial[at] = dial.step_from(values[at])
    if allowance.passes(trial, check) { return at }
  }

  none
}

fn relax_in_turn(
  dials: [Dial],
  take values: List<Int>,
  edit allowance: Allowance,
  check: fn([Int]) -> Metered<Bool>,
) -> List<Int> {
  proved require is_within(dials, values)

  claim is_within(dials, result)
  claim if check(old values).value { check(result).value }

  // The test is slow and most settings needn't change, so restore whole runs of them at a time.
  var at = 0, width = dials.size
  while at < dials.size {
    end = min(at + width, dials.size)
    restored = restore(dials, values, at, end)
    if restored == values or allowance.passes(restored, check) {
      values = restored
      width = 2 * (end - at)
      at = end
    } else if end - at > 1 {
      width = (end - at) / 2
    } else {
      values[at] = nearest_passing(values, at, dials[at].wanted, edit allowance, check)
      at += 1
    }
  }

  values
}

fn restore(dials: [Dial], values: [Int], from: Int, to: Int) -> List<Int> {
  List.filled_by(values.size, at => if from <= at < to { dials[at].wanted } else { values[at] })
}

// Bisects one setting between its present value, which passes, and one that's taken to fail.
fn nearest_passing(
  values: [Int],
  at: Size,
  failing: Int,
  edit allowance: Allowance,
  check: fn([Int]) -> Metered<Bool>,
) -> Int {
  claim min(values[at], failing) <= result <= max(values[at], failing)
  claim result == values[at] or check(values.with_item_at(at, result)).value

  var good = values[at], bad = failing, trial = copy values
  while (good - bad).abs() > 1 {
    invariant values[at] <= good <= bad <= failing or failing <= bad <= good <= values[at]
    invariant trial.size == values.size and trial == values.with_item_at(at, trial[at])

    middle = good + (bad - good) / 2
    trial[at] = middle
    if allowance.passes(trial, check) { good = middle } else { bad = middle }
  }

  good
}
