// Finds the jobs that are given up more often than their limits allow, or than before a spike.
import ./chances { Chance }
import ./figures
import ./model { GivenUpPercent, Job, System }
import ./queueing { Wait }
import ./states { State }

// A job is worse off once a spike adds this much to its share given up.
const worsening_loss = 0.01

// A job that's over its limit.
pub data Loss { name: Text, given_up: Chance, limit: GivenUpPercent }

// A job that a spike can leave worse off, and the highest share that's then given up.
pub data Setback { name: Text, given_up: Chance }

// Whether a job that runs with this wait is over its limit.
pub fn is_over_limit(job: Job, wait: Wait) -> Bool {
  job.max_given_up_percent is some(limit)
    and figures.is_printed_above(chances.of_giving_up(job, wait), limit)
}

// Whether no running job's share given up, as it's printed for this state, is above its limit.
pub spec fn is_within_limits(system: System, state: State) -> Bool {
  every position, job in system.jobs {
    if job.max_given_up_percent is some(limit)
        and position < state.attempts.size
        and job.pool < state.queues.size
        and state.attempts[position] > 0.0 {
      if chances.of_giving_up(job, state.queues[job.pool].wait) returns given_up {
        if figures.is_printed_above(given_up, limit) returns is_above { not is_above }
      }
    }
  }
}

// In the order that the jobs were described.
pub fn over_limit(system: System, state: State) -> List<Loss> {
  // Some job is listed just when one that runs is over its limit.
  claim result.is_empty() == is_within_limits(system, state)

  var found = List<Loss>()
  for position, job in system.jobs {
    limit = job.max_given_up_percent else continue
    wait = state.queues[job.pool].wait
    if state.attempts[position] > 0.0 and is_over_limit(job, wait) {
      found.push(Loss { name: job.name, given_up: chances.of_giving_up(job, wait), limit })
    }
  }

  found
}

// Whether no running job fares worse in the later state than in the one that's shown.
pub spec fn spares_every_job(system: System, shown: State, later: State) -> Bool {
  every position, job in system.jobs { spares(job, position, shown, later) }
}

spec fn spares(job: Job, position: Int, shown: State, later: State) -> Bool {
  if 0 <= position < later.attempts.size
      and job.pool < shown.queues.size
      and job.pool < later.queues.size
      and later.attempts[position] > 0.0 {
    if is_worse_off(
      job,
      shown.queues[job.pool].wait,
      later.queues[job.pool].wait,
    ) returns is_worse {
      not is_worse
    }
  }
}

// Whether a job that runs is worse off with the later wait than with the one that's shown.
pub fn is_worse_off(job: Job, shown: Wait, later: Wait) -> Bool {
  added = chances.of_giving_up(job, later).share() - chances.of_giving_up(job, shown).share()
  added >= worsening_loss or (is_over_limit(job, later) and not is_over_limit(job, shown))
}

// Compares each healthy outcome with the state that's shown. The jobs are in the order that they
// were described.
pub fn worse_off(system: System, shown: State, outcomes: [State?]) -> List<Setback> {
  // Some job is listed just when a healthy outcome leaves one worse off.
  claim result.is_empty() == every outcome in outcomes {
    if outcome is some(later) and not later.is_swamped() { spares_every_job(system, shown, later) }
  }

  var found = List<Setback>()
  for position, job in system.jobs {
    given_up = worst_share(job, position, shown, outcomes) else continue
    found.push(Setback { name: job.name, given_up })
  }

  found
}

// The job's highest share given up, in the healthy outcomes that leave it worse off.
fn worst_share(job: Job, position: Size, shown: State, outcomes: [State?]) -> Chance? {
  claim (result is none) == every outcome in outcomes {
    if outcome is some(later) and not later.is_swamped() { spares(job, position, shown, later) }
  }

  var shares = List<Chance>()
  for outcome in outcomes {
    later = outcome else continue
    wait = later.queues[job.pool].wait
    if not later.is_swamped()
        and later.attempts[position] > 0.0
        and is_worse_off(job, shown.queues[job.pool].wait, wait) {
      shares.push(chances.of_giving_up(job, wait))
    }
  }

  shares.max_by(given_up => given_up.share())
}
