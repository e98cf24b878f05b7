import ./testing/builders { job, one_pool }

test "every group of a few pools is tried, and only small groups of many" {
  expect group_spikes([4, 7]) == [:in_pools([4]), :in_pools([7]), :in_pools([4, 7])]
  counts = [0, 8, 9, 11, 12, 20].map(size => group_spikes(List.filled_by(size, pool => pool)).size)
  expect counts == [0, 255, 129, 231, 78, 210]
}

test "a search is called cut short just when it leaves out a group of linked pools" {
  // Two rows of linked pools, where the first pool of each isn't at risk.
  (first, second) = (each(1, 8, 9, 10, 13), each(1, 9, 10))
  part = one_pool(1, [job(1.0, none, 0), job(1.0, none, 0)])
  rows = [first, second].map(size => builders.linked(List.filled(size, part)))
  system = builders.side_by_side(rows)
  var at_risk = List<Size>()
  for pool in 1..first + second {
    if pool != first { at_risk.push(pool) }
  }

  every_group = (1 << (first - 1)) - 1 + (1 << (second - 1)) - 1
  expect is_cut_short(system, at_risk) == (linked_spikes(system, at_risk).size < every_group)
  expect is_cut_short(system, at_risk) == (max(first, second) - 1 > 8)
}
