// A race, together with the driving that led to it. A seed, a setup, some driving and any
// take-backs are all that's needed to get the same race again, which is how best times and their
// ghosts work.
import ./ball { Steer }
import ./race { Race, Setup }
import ./road { Seed }

// `driving` has the steer that was held in each tick, even one that was later taken back. Each of
// `taken_back_at` is how many of those ticks came before a take-back.
pub type Run {
  pub readonly seed: Seed,
  pub readonly setup: Setup,
  pub readonly driving: List<Steer>,
  pub readonly taken_back_at: List<Size> = [],
  pub readonly race: Race,
}
  claim identical(@race, race_with_take_backs(@seed, @setup, @driving, @taken_back_at))
  claim @race.take_backs == @taken_back_at.size
    and every at in @taken_back_at { at <= @driving.size }
  claim @race.ticks_allowed == @setup.ticks_allowed and @race.road.remembered == @setup.remembered

pub spec fn race_after(seed: Seed, setup: Setup, driving: [Steer]) -> Race {
  last = driving.last() else return Race(seed, setup: setup)
  stepped(race_after(seed, setup, driving[..driving.size - 1]), last)
}

spec fn race_with_take_backs(
  seed: Seed,
  setup: Setup,
  driving: [Steer],
  taken_back_at: [Size],
) -> Race {
  at = taken_back_at.last() else return race_after(seed, setup, driving)
  if at >= driving.size {
    taken_back(race_with_take_backs(seed, setup, driving, taken_back_at[..taken_back_at.size - 1]))
  } else {
    last = driving.size - 1
    stepped(race_with_take_backs(seed, setup, driving[..last], taken_back_at), driving[last])
  }
}

fn stepped(take before: Race, steer: Steer) -> Race {
  var race = before
  race.step(steer)
  race
}

fn taken_back(take before: Race) -> Race {
  var race = before
  race.take_back()
  race
}

pub fn Run.new(seed: Seed, setup: Setup = Setup {}) -> Run {
  claim result.seed == seed and result.setup == setup and result.driving.is_empty()
  claim not result.race.is_practice()

  Run { seed, setup, driving: [], race: Race(seed, setup: setup) }
}

pub fn Run.step(edit self, steer: Steer) {
  claim @seed == old @seed and @setup == old @setup and @driving == old @driving + [steer]
  claim @taken_back_at == old @taken_back_at

  @race.step(steer)
  @driving.push(steer)
}

pub fn Run.take_back(edit self) {
  claim @seed == old @seed and @setup == old @setup and @driving == old @driving
  claim identical(@race, taken_back(old @race))

  if not @race.can_take_back() { return }
  @race.take_back()
  @taken_back_at.push(@driving.size)
}

pub proof fn same_driving_gives_same_road(one: Run, other: Run) {
  require one.seed == other.seed and one.setup == other.setup and one.driving == other.driving
  require one.taken_back_at == other.taken_back_at
  claim identical(one.race, other.race)
}

pub fn replayed(seed: Seed, driving: [Steer], setup: Setup = Setup {}) -> Run {
  claim result.seed == seed and result.setup == setup and result.driving == driving
  claim not result.race.is_practice()

  var run = Run(seed, setup: setup)
  for steer in driving { run.step(steer) }
  run
}

// Each of these races is the one before it, a tick later.
spec fn is_driven(races: [Race], steers: [Steer]) -> Bool {
  races.size == steers.size + 1 and every i, steer in steers {
    races[i].ending() is none
      and stepped(races[i], steer) returns _
      and identical(races[i + 1], stepped(races[i], steer))
  }
}

// However a race is driven for three seconds, a take-back leaves the ball and the clock as they
// were. This says so without the trail, which `Race.take_back` and its claims both read.
pub proof fn take_back_undoes_three_seconds(races: [Race], steers: [Steer]) {
  require steers.size == 120 and is_driven(races, steers)
  require races[120].ending() is none and races[120].take_backs < 3

  spec back = taken_back(races[120])
  claim back.ball == races[0].ball and back.ticks == races[0].ticks

  trail_remembers(races, steers, 120)
}

proof fn trail_remembers(races: [Race], steers: [Steer], ticks: Size) {
  require is_driven(races, steers) and 1 <= ticks <= steers.size
  claim races[ticks].ticks == races[0].ticks + ticks
  claim races[ticks].trail[races[0].ticks] == races[0].ball

  if ticks > 1 { trail_remembers(races, steers, ticks - 1) }
}
