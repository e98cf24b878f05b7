import ./states
import ./steady
import ./testing/builders { job, one_pool }
import ./testing/generators
import ./testing/plain
import ./testing/samples

test "systems that are described side by side come apart again" (seeds: [u32; 3]) {
  systems = seeds.map(seed => generators.ring(seed))
  idle = one_pool(1, [job(0.0, none, 0)])
  expect of(builders.side_by_side([idle] + systems)).map(each => each.system) == systems
  expect is_one_piece(systems[0]) and not is_one_piece(builders.side_by_side([idle, systems[0]]))
}

test "a part's storm is a steady state of the whole" {
  whole = builders.side_by_side([samples.crawler(), samples.checkout(41), samples.crawler()])
  (position, overloaded, throttled): (Int, List<Size>, List<Size>) =
    each((1, [], [2]), (2, [3, 4], []))
  chosen = of(whole)[position]
  storm = steady.after_spike(chosen.system, 1.0, :everywhere).value
  state = states.with_part(steady.after_spike(whole, 1.0, :nowhere).value, chosen, storm)
    else panic("both settle")

  plain.expect_steady(whole, 1.0, state.attempts)
  expect state.overloaded_pools() == overloaded and state.throttled_pools == throttled
}
