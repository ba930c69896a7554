// A race, together with the driving that led to it. A seed, a setup and some driving are all that's
// needed to get the same race again, which is how best times and their ghosts work.
import ./ball { Steer }
import ./race { Race, Setup }
import ./road { Seed }

// `driving` has the steer that was held in each tick.
pub type Run {
  pub readonly seed: Seed,
  pub readonly setup: Setup,
  pub readonly driving: List<Steer>,
  pub readonly race: Race,
}
  claim identical(@race, race_after(@seed, @setup, @driving))
  claim @race.ticks_allowed == @setup.ticks_allowed and @race.road.remembered == @setup.remembered

pub spec fn race_after(seed: Seed, setup: Setup, driving: [Steer]) -> Race {
  last = driving.last() else return Race(seed, setup: setup)
  stepped(race_after(seed, setup, driving[..driving.size - 1]), last)
}

fn stepped(take before: Race, steer: Steer) -> Race {
  var race = before
  race.step(steer)
  race
}

pub fn Run.new(seed: Seed, setup: Setup = Setup {}) -> Run {
  claim result.seed == seed and result.setup == setup and result.driving.is_empty()

  Run { seed, setup, driving: [], race: Race(seed, setup: setup) }
}

pub fn Run.step(edit self, steer: Steer) {
  claim @seed == old @seed and @setup == old @setup and @driving == old @driving + [steer]

  @race.step(steer)
  @driving.push(steer)
}

pub proof fn same_driving_gives_same_road(one: Run, other: Run) {
  require one.seed == other.seed and one.setup == other.setup and one.driving == other.driving
  claim identical(one.race, other.race)
}

pub fn replayed(seed: Seed, driving: [Steer], setup: Setup = Setup {}) -> Run {
  claim result.seed == seed and result.setup == setup and result.driving == driving

  var run = Run(seed, setup: setup)
  for steer in driving { run.step(steer) }
  run
}
