fn dial(low: Int, wanted: Int, high: Int) -> Dial { Dial { bounds: Bounds { low, high }, wanted } }

test "settings move up or down to the edge of what passes" {
  dials: List<Dial> = [dial(0, 9, 9), dial(0, 5, 9), dial(1, 4, 1_000_000)]
  expect relax(dials, [0, 0, 1_000_000], values => values[0] <= 2 and values[2] >= 37) == [2, 5, 37]
}

test "the answer passes, and no setting can move further" (wanted: List<u8>, budget: u8) {
  dials = wanted.map(value => dial(0, value, 255))
  found = relax(dials, List.filled(dials.size, 0), values => values.sum() <= budget)
  expect found.sum() == min(Int(budget), wanted.sum(value => Int(value)))
  for at, value in found { expect value <= wanted[at] }
}

test "the answer passes a test that isn't monotonic" (wanted: List<u8>, divisor: u8) {
  dials = wanted.map(value => dial(0, value, 255))
  found = relax(dials, List.filled(dials.size, 0), values => values.sum() % (Int(divisor) + 1) == 0)
  expect found.sum() % (Int(divisor) + 1) == 0
}

test "the search ends soon, however narrow the way toward the wanted values" (width: u8) {
  // Each setting can only move a little way past the other.
  dials = List.filled(2, dial(1, 1, 1_000_000))
  var checks = 0
  _ = relax(dials, [1_000_000, 1_000_000], values => {
    checks += 1
    values[0] > 1 and (values[0] - values[1]).abs() <= Int(width) + 1
  })

  expect checks <= 10_000
}
