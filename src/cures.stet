// Decides which suggestions a report has, and searches for each of them.
import ./advice { Suggestion }
import ./goals { Goal }
import ./levels { Level }
import ./model { System }
import ./sweep { Thresholds }

// The first closes the gap, and the others make a level safe.
pub type Kind = retries_for_gap | retries | workers | retries_and_workers | budget

// One kind of change that was searched for, and what was found.
pub data Way { kind: Kind, suggested: Suggestion? }

// `leaves_out_limits` means that they only make the level safe apart from jobs given up.
pub data Cures { ways: List<Way>, leaves_out_limits: Bool }

// Returns none if there's no gap to close.
pub fn for_gap(system: System, thresholds: Thresholds) -> Way? {
  if thresholds is :no_gap(_) { return none }
  Way { kind: :retries_for_gap, suggested: advice.suggest(system, :close_the_gap, :retries) }
}

// The ways to make a level safe, or none if it recovers as it is. If the limits on jobs given up
// rule out every way, this gives the ways that there'd be without them.
pub fn for_level(system: System, thresholds: Thresholds, level: Level) -> Cures? {
  if level.recovers() { return none }

  within_limits = Cures { ways: search_ways(system, level.traffic), leaves_out_limits: false }
  if has_any_suggestion(within_limits.ways) or not system.has_limit() { return within_limits }

  // Limits change no threshold. A level that recovers without them would get no cures.
  unlimited = system.without_limits()
  if levels.at(unlimited, thresholds, level.traffic).recovers() { return within_limits }

  ways = search_ways(unlimited, level.traffic)
  if has_any_suggestion(ways) { Cures { ways, leaves_out_limits: true } } else { within_limits }
}

fn has_any_suggestion(ways: [Way]) -> Bool { ways.any(way => way.suggested is not none) }

// Changing both kinds of setting is only offered if neither is enough alone.
fn search_ways(system: System, traffic: F64) -> List<Way> {
  goal: Goal = :be_safe_at(traffic)
  var ways: List<Way> = [
    Way { kind: :retries, suggested: advice.suggest(system, goal, :retries) },
    Way { kind: :workers, suggested: advice.suggest(system, goal, :workers) },
  ]

  if not has_any_suggestion(ways) {
    ways.push(Way { kind: :retries_and_workers, suggested: advice.suggest(system, goal, :both) })
  }

  if system.has_budget() or system.jobs.any(job => job.fail_percent > 0.0) {
    ways.push(Way { kind: :budget, suggested: advice.suggest_budget(system, traffic) })
  }

  ways
}
