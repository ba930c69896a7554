// A race, together with the driving that led to it. A seed and some driving are all that's needed
// to get the same race again, which is how best times and their ghosts work.
import ./ball { Steer }
import ./race { Race }
import ./road { Seed }

// `driving` has the steer that was held in each tick.
pub type Run { pub readonly seed: Seed, pub readonly driving: List<Steer>, pub readonly race: Race }
  claim identical(@race, race_after(@seed, @driving))

pub spec fn race_after(seed: Seed, driving: [Steer]) -> Race {
  last = driving.last() else return Race(seed)
  stepped(race_after(seed, driving[..driving.size - 1]), last)
}

fn stepped(take before: Race, steer: Steer) -> Race {
  var race = before
  race.step(steer)
  race
}

pub fn Run.new(seed: Seed) -> Run {
  claim result.seed == seed and result.driving.is_empty()

  Run { seed, driving: [], race: Race(seed) }
}

pub fn Run.step(edit self, steer: Steer) {
  claim @seed == old @seed and @driving == old @driving + [steer]

  @race.step(steer)
  @driving.push(steer)
}

pub proof fn same_driving_gives_same_road(one: Run, other: Run) {
  require one.seed == other.seed and one.driving == other.driving
  claim identical(one.race, other.race)
}

pub fn replayed(seed: Seed, driving: [Steer]) -> Run {
  claim result.seed == seed and result.driving == driving

  var run = Run(seed)
  for steer in driving { run.step(steer) }
  run
}
