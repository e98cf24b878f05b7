// Chooses the backlogs that a search for storms starts from.
import ./model { System }
import ./parts
import ./queueing { Wait }

// Backlogs are tried in every group of up to this many linked pools.
const most_linked = 8

// Where a spike has left so long a backlog that every attempt times out.
pub type Backlog = nowhere | in_pools(List<Size>) | everywhere

pub fn Backlog.covers(self, pool: Size) -> Bool {
  match self {
    :nowhere => false
    :in_pools(pools) => pools.has(pool)
    :everywhere => true
  }
}

// The wait in a pool while this backlog lasts, given what it would be otherwise.
pub fn Backlog.wait_in(self, pool: Size, otherwise: Wait) -> Wait {
  if @covers(pool) { :unbounded } else { otherwise }
}

// The spikes to try. One pool's storm can starve another pool and hide that pool's own storm, so
// each pool gets a backlog alone too.
pub fn spikes(system: System) -> List<Backlog> {
  claim result.has(:everywhere)
  claim if system.pools.size > 1 {
    every pool in 0..system.pools.size { result.has(:in_pools([pool])) }
  }

  var backlogs: List<Backlog> = [:everywhere]
  if system.pools.size > 1 {
    for pool in 0..system.pools.size { backlogs.push(:in_pools([pool])) }
  }

  backlogs
}

// Some storms need a backlog in several pools, but not in all. Pools that no spawns link can't
// affect each other, so they needn't be tried together.
pub fn linked_spikes(system: System, pools: [Size]) -> List<Backlog> {
  parts.families(system, pools).flat_map(family => group_spikes(family))
}

// Whether `linked_spikes` leaves out some groups of these pools.
pub fn is_cut_short(system: System, pools: [Size]) -> Bool {
  parts.families(system, pools).any(family => family.size > most_linked)
}

// This lists every group of a few pools. Of more pools, it lists only the small groups, since there
// are too many to try.
fn group_spikes(pools: [Size]) -> List<Backlog> {
  largest = if pools.size <= most_linked { most_linked } else if pools.size <= 11 { 3 } else { 2 }
  var groups: List<List<Size>> = [[]]
  for pool in pools {
    groups += groups.filter(group => group.size < largest).map(group => group + [pool])
  }

  groups[1..].map(group => Backlog.in_pools(group))
}
