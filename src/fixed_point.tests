import random

test "a slow approach settles" {
  gain = each(0.5, 0.999, 0.99999)
  var rates: List<F64> = [0.0, 0.0]
  expect settle(edit rates, now => [1.0 + gain * now[1], now[0]])
  expect (rates[0] * (1.0 - gain) - 1.0).abs() < 1e-4
}

test "any mix of slow loops settles at its exact answer" (seed: u32) {
  // Each rate passes a share of itself on to one other, so the rates form loops of any length.
  var rng = random.new(u64(seed))
  size = rng.between(1, 24)
  var sources = List.filled_by(size, at => at)
  rng.shuffle(edit sources)
  shares = List.filled_by(size, _ => 1.0 - F64(10).pow(-1.0 - 4.0 * rng.float()))
  inputs = List.filled_by(size, _ => 0.01 + rng.float())

  var rates = List.filled(size, each(0.0, 1e9))
  expect settle(edit rates, now => {
    List.filled_by(size, at => inputs[at] + shares[at] * now[sources[at]])
  })

  for first, rate in rates {
    var at = first, one_lap = 0.0, kept = 1.0
    loop {
      one_lap += kept * inputs[at]
      kept *= shares[at]
      at = sources[at]
      if at == first { break }
    }

    expect (rate * (1.0 - kept) / one_lap - 1.0).abs() < 1e-4
  }
}

test "of two solutions that almost touch, the stable one is found" {
  apart = each(1e-1, 1e-2, 1e-3, 1e-4)
  var rates: List<F64> = [0.5]
  expect settle(edit rates, now => [now[0] + (now[0] - 1.0) * (now[0] - 1.0 - apart)])
  expect (rates[0] - 1.0).abs() < apart / 10.0
}

test "a solution that long steps ring around is reached" {
  var rates: List<F64> = [1.01]
  expect settle(edit rates, now => [now[0].powi(-5)])
  expect (rates[0] - 1.0).abs() < 1e-9

  reached = copy rates
  expect settle(edit rates, now => [now[0].powi(-5)])
  expect rates == reached
}

test "rates that circle forever don't settle" {
  var rates: List<F64> = [1.0, 1.0]
  expect not settle(edit rates, now => [
    if now[1] > 2.0 { 1.0 } else { 3.0 },
    if now[0] > 2.0 { 3.0 } else { 1.0 },
  ])
}

// Where a trace ends if two rates circle (1, 1), and each unit of time scales their distance from
// it by e^growth, up to a limit.
fn circling(growth: F64) -> (Ending, List<F64>) {
  var rates: List<F64> = [1.2, 1.0]
  ending = trace(
    edit rates,
    now => {
      (x, y) = (now[0] - 1.0, now[1] - 1.0)
      outward = growth - (x * x + y * y)
      [now[0] + outward * x - 1.5 * y, now[1] + outward * y + 1.5 * x]
    },
    (_, _) => false,
  )

  (ending, rates)
}

test "a trace spirals in to a solution that short steps can't reach, or says that it swings" {
  // Plain steps of 10% add 0.11 to the growth.
  (ending, rates) = circling(-0.02)
  expect ending is :arrived and rates.all(rate => (rate - 1.0).abs() < 1e-9)
  expect circling(0.02).0 is :swinging
}

test "a trace stops where it's told to, and doesn't take a creep for a swing" {
  var rates: List<F64> = [2.0]
  expect trace(edit rates, now => [1e-6 + 0.999999 * now[0]], (_, _) => false) is :creeping
  expect trace(edit rates, _ => [0.0], (now, _) => now[0] < 1.0) is :arrived
    and 0.8 < rates[0] < 1.0
}
