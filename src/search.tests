fn dial(low: Int, wanted: Int, high: Int) -> Dial { Dial { bounds: Bounds { low, high }, wanted } }

// With no limit on its effort, the search never gives up.
fn relaxed(dials: [Dial], values: [Int], passes: fn([Int]) -> Bool) -> List<Int> {
  found = relax(dials, values, 1, tried => Metered { value: passes(tried), effort: 0 })
  expect not found.gave_up
  found.values
}

test "settings move up or down to the edge of what passes" {
  dials: List<Dial> = [dial(0, 9, 9), dial(0, 5, 9), dial(1, 4, 1_000_000)]
  expect relaxed(dials, [0, 0, 1_000_000], values => values[0] <= 2 and values[2] >= 37)
    == [2, 5, 37]
}

test "the answer passes, and no setting can move further" (wanted: List<u8>, total: u8) {
  dials = wanted.map(value => dial(0, value, 255))
  found = relaxed(dials, List.filled(dials.size, 0), values => values.sum() <= total)
  expect found.sum() == min(Int(total), wanted.sum(value => Int(value)))
  for at, value in found { expect value <= wanted[at] }
}

test "the answer passes a test that isn't monotonic" (wanted: List<u8>, divisor: u8) {
  dials = wanted.map(value => dial(0, value, 255))
  found =
    relaxed(dials, List.filled(dials.size, 0), values => values.sum() % (Int(divisor) + 1) == 0)
  expect found.sum() % (Int(divisor) + 1) == 0
}

// Each setting can only move a little way past the other, and neither can go below the floor.
fn on_ridge(values: [Int], width: Int, floor: Int) -> Metered<Bool> {
  value = min(values[0], values[1]) >= floor and (values[0] - values[1]).abs() <= width
  Metered { value, effort: 1 }
}

test "the search ends soon, however narrow the way toward the wanted values" (
  width: u8,
  floor: u16,
) {
  dials = List.filled(2, dial(1, 1, 1_000_000))
  var checks = 0
  _ = closest(
    dials,
    [1_000_000, 1_000_000],
    500,
    values => {
      checks += 1
      on_ridge(values, Int(width) + 1, Int(floor) + 2)
    },
    values => on_ridge(values, Int(width) + 1, Int(floor) + 2),
  )

  expect checks <= 1000
}

test "settings that are too slow to come down in turn come down together" {
  found = closest(
    List.filled(2, dial(1, 1, 1_000_000)),
    [1_000_000, 1_000_000],
    1000,
    values => on_ridge(values, 1, 100),
    values => on_ridge(values, 1, 100),
  )

  expect found == Found { values: [100, 100], gave_up: false }
}

test "a search that's stopped anywhere has passed, and says if there may be slack" (
  wanted: [u8; 4],
  total: u8,
  most_effort: u8,
) {
  dials = wanted.map(value => dial(0, value, 255))
  found = relax(dials, [0, 0, 0, 0], Int(most_effort) % 40, values => {
    Metered { value: values.sum() <= total, effort: 1 }
  })

  expect found.values.sum() <= total
  expect found.gave_up or found.values.sum() == min(Int(total), wanted.sum(value => Int(value)))
}
