// How numbers are written in the report.
import ./chances { Chance }
import ./queueing { Queue }

// Rounds to some significant digits, but never before the decimal point.
pub fn significant(value: F64, digits: Int) -> Text {
  if value == 0.0 { return "0" }
  magnitude = value.log10().floor().to_int() else panic("the report's numbers are finite")
  places = digits - 1 - magnitude
  if places <= 0 { return value.to_fixed(0) }
  if places > 20 { return "0" }
  value.to_fixed(places).without_trailing_zeros()
}

// Cuts a positive number to some significant digits, but never before the decimal point.
pub fn rounded_down(value: F64, digits: Int) -> F64 {
  (all_digits, last_place) = value.decimal_digits() else panic("the report's numbers are finite")
  var kept = all_digits, place = last_place
  while place < 0 and kept >= Int(10).pow(digits) {
    kept /= 10
    place += 1
  }

  F64.from_decimal(kept, place)
}

// A level that was examined is written in full, since what's true there may not be true nearby.
pub fn traffic(level: F64) -> Text { "{level.without_exponent()}x" }

// A threshold is rounded down, so that it never promises more than was found.
pub fn threshold(level: F64) -> Text { traffic(rounded_down(level, 4)) }

// A smaller chance than this isn't given digits.
pub const least_chance = 0.0001

// Only a certainty is written as 100%, and only an impossibility as 0%.
pub fn chance(odds: Chance) -> Text {
  match odds {
    :impossible => "0%"
    :possible(share) if share < least_chance => "<0.01%"
    :possible(share) if share > 0.999 => ">99.9%"
    :possible(share) => "{significant(share * 100.0, 3)}%"
    :certain => "100%"
  }
}

// This reads the figure back, so that it can't disagree with what the user sees. The percent is
// one from 0.01 to 99.9.
pub fn is_printed_above(odds: Chance, percent: F64) -> Bool {
  printed = chance(odds)
  if printed == "<0.01%" { return false }
  if printed == ">99.9%" { return true }
  (printed.trim_suffix("%").to_float() else panic("any other chance is a number")) > percent
}

// A pool that keeps up is never rounded to 100%, which would look like overload.
pub fn load(queue: Queue) -> Text {
  if not queue.is_overloaded() and queue.utilization() > 0.999 { return ">99.9%" }
  "{(queue.utilization() * 100.0).to_fixed(1)}%"
}

pub fn mean_wait(queue: Queue) -> Text {
  // An overloaded pool is never given a finite waiting time.
  claim if queue.load >= queue.workers { result == "unbounded" }

  :finite(chance_of_waiting, seconds_if_waiting) = queue.wait else return "unbounded"
  seconds = chance_of_waiting * seconds_if_waiting
  if seconds < 0.001 { return "<1 ms" }
  if seconds < 1.0 { return "{significant(seconds * 1000.0, 3)} ms" }
  "{significant(seconds, 3)} s"
}

test "numbers keep their leading digits" {
  expect threshold(0.999992) == "0.9999x" and threshold(0.74074) == "0.7407x"
  expect threshold(1e-6) == "0.000001x" and threshold(120_000.9) == "120000x"
  expect significant(100.0, 4) == "100" and significant(0.999992, 4) == "1"
}

test "a level reads back exactly, and a threshold a little lower at most" (digits: u32, scale: u8) {
  level = (F64(digits) + 1.0) / 3.0 * F64(10).powi(Int(scale) % 30 - 16)
  expect traffic(level).trim_suffix("x").to_float() == level
  expect threshold(level).trim_suffix("x").to_float() is some(shown)
    and level * 0.999 < shown <= level
}

test "rounding never makes a chance look certain" {
  expect chance(:impossible) == "0%" and chance(:certain) == "100%"
  expect [0.0, 1e-9, 0.0001, 0.01234, 0.999, 0.99999, 1.0].map(share => chance(:possible(share)))
    == ["<0.01%", "<0.01%", "0.01%", "1.23%", "99.9%", ">99.9%", ">99.9%"]
}

test "a chance is compared as it's printed" {
  expect not is_printed_above(:possible(each(0.0199, 0.02, 0.02004)), 2.0)
  expect is_printed_above(:possible(0.02006), 2.0) and is_printed_above(:possible(0.01996), 1.999)
  expect not is_printed_above(each(Chance.impossible, :possible(0.0), :possible(0.0001)), 0.01)
  expect not is_printed_above(:possible(0.999), 99.9)
  expect is_printed_above(:possible(0.99901), 99.9) and is_printed_above(:certain, 99.9)
}

test "a load of 100% or more goes with an unbounded wait" {
  queues = [0.0, 0.2, 0.5, 0.9999, 1.0, 2.5].map(busy => Queue.new(1.0, busy, 1.0))
  expect queues.map(queue => "{load(queue)} {mean_wait(queue)}") == [
    "0.0% <1 ms",
    "20.0% 250 ms",
    "50.0% 1 s",
    ">99.9% 9999 s",
    "100.0% unbounded",
    "250.0% unbounded",
  ]
}
