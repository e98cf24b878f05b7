import random
import ./testing/measures { is_close }

// Erlang's C formula by the textbook recurrence.
fn plain_chance_of_waiting(workers: Int, load: F64) -> F64 {
  var blocked = 1.0
  for count in 1..=workers { blocked = load * blocked / (F64(count) + load * blocked) }
  blocked / (1.0 - load / F64(workers) * (1.0 - blocked))
}

test "the chance of waiting matches known values" {
  expect is_close(chance_of_waiting(1.0, 0.8).value, 0.8, :formula)
  expect is_close(chance_of_waiting(2.0, 1.0).value, 1.0 / 3.0, :formula)
  expect is_close(chance_of_waiting(3.0, 2.0).value, 4.0 / 9.0, :formula)
}

test "the chance of waiting matches the recurrence in pools of any size" {
  workers = each(1, 2, 7, 50, 1000, 1_000_000)
  load = F64(workers) * each(0.0, 1e-12, 0.1, 0.5, 0.9, 0.999, 0.99999)
  expect is_close(
    chance_of_waiting(F64(workers), load).value,
    plain_chance_of_waiting(workers, load),
    :formula,
  )
}

test "the sum is only skipped where the chance of waiting is too small to count" {
  workers = each(141, 200, 1000, 30_000, 1_000_000)
  load = F64(workers) - (140.001 * F64(workers)).sqrt()
  expect chance_of_waiting(F64(workers), load).effort == 0
  expect plain_chance_of_waiting(workers, load) < 1e-30
}

test "a load at or over capacity has no finite wait, even if it was rounded down" {
  queue = Queue.new(3.0, each(3.0, 2.9999999999999996, 3.1, 1e30), 1.0)
  expect queue.wait == :unbounded
  expect queue.wait.timeout_chance(1.0, 1e9) == 1.0
}

test "with one worker, the time to finish is exponential" {
  load = each(0.0, 1e-13, 0.3, 0.9, 0.9999)
  timeout = each(0.01, 2.0, 50.0)
  chance = Queue.new(1.0, load, 2.0).wait.timeout_chance(2.0, timeout)
  expect is_close(chance, (-(1.0 - load) * timeout / 2.0).exp(), :formula)
}

test "a wait as long as the work is no special case" {
  load = each(1.0, 1.0 + 1e-13, 1.0 - 1e-13)
  expect is_close(
    Queue.new(2.0, load, 1.0).wait.timeout_chance(1.0, 3.0),
    2.0 * (-3.0).exp(),
    :formula,
  )
}

test "the timeout chance matches a simulated pool" {
  var rng = random.new(1), free_at = List.filled(4, 0.0), now = 0.0, late = 0
  for _ in 0..400_000 {
    now -= (1.0 - rng.float()).ln() / 6.0
    worker = free_at.find_min_by(time => time) else panic("the pool has workers")
    free_at[worker] = max(free_at[worker], now) - (1.0 - rng.float()).ln() * 0.5
    if free_at[worker] - now > 1.5 { late += 1 }
  }

  predicted = Queue.new(4.0, 3.0, 0.5).wait.timeout_chance(0.5, 1.5)
  expect (F64(late) / 400_000.0 - predicted).abs() < 0.005
}

test "the mean number of attempts is the sum of the chances of making each" {
  chance = each(0.0, 1e-300, 0.01, 0.5, 1.0 - 1e-15, 1.0)
  retries = each(0, 1, 3, 25)
  var sum = 0.0
  for retry in 0..=retries { sum += chance.powi(retry) }
  expect is_close(mean_attempts(chance, retries), sum, :formula)
}
