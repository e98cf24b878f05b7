// What tests often ask the program about a system, and how closely they compare its answers.
import ../levels { Level }
import ../model { System }
import ../sweep

// How far each kind of figure may be from the exact one: a share of it, and a little more.
pub table Tolerance | share: F64 | more: F64 {
  formula           | 1e-9       | 1e-25
  rate              | 1e-7       | 0.0
  threshold         | 3e-5       | 0.0
}

pub fn is_close(found: F64, exact: F64, tolerance: Tolerance) -> Bool {
  (found - exact).abs() <= tolerance.share * exact.abs() + tolerance.more
}

// A threshold as a level that a test can scale and examine, even if it's 0 since none was found.
pub fn usable(threshold: F64) -> F64 { max(threshold, 0.001) }

pub fn collapse_of(system: System) -> F64 { usable(sweep.thresholds(system).value.collapse()) }

// The level as a report finds it.
pub fn level_at(system: System, traffic: F64) -> Level {
  levels.at(system, sweep.thresholds(system).value, traffic)
}
