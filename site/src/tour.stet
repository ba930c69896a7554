// A tour: three races in a row, each of which starts with what the one before it earned.
import ./ball { Steer, ticks_per_second }
import ./color { Color }
import ./memory
import ./race { Race, Setup, course_rows }
import ./road { Seed, lanes }
import ./run { Run, race_after }

pub table Leg | number: Int | prize: Color {
  first       | 1           | :green
  second      | 2           | :blue
  third       | 3           | :yellow
}

// A later leg has this long, and what the one before it banked.
pub const base_ticks = 40 * ticks_per_second
pub const ticks_per_prize = ticks_per_second / 5

// No leg can win more than this, so a clock needs no cap.
const most_prize_ticks = ticks_per_prize * course_rows * lanes

const last_road = 99_999_999

pub fn Leg.road(self, tour_number: Seed) -> Seed {
  spec counted = tour_number + Int(self)
  claim result == if counted > 99_999_999 { counted - 99_999_999 } else { counted }

  (tour_number - 1 + Int(self)) % last_road + 1
}

pub fn Leg.prize_tiles(self, race: Race) -> Size {
  claim result
    == race.road.urn.count(@prize) - 3 - race.road.remembered.count(bead => bead == @prize)

  race.road.tiles.count(tile => tile.is_touched and tile.color == @prize)
}

pub fn Leg.prize_ticks(self, race: Race) -> Int { ticks_per_prize * @prize_tiles(race) }

// The ticks that this race banks, if it's a finish.
pub fn Leg.banked(self, race: Race) -> Int {
  claim result == bank_of(race, Int(self))
  claim 0 <= result <= race.ticks_allowed + most_prize_ticks

  race.ticks_left() + @prize_ticks(race)
}

// The rule of banking, for claims. It's kept apart from the code above, so that a slip in one can't
// change both. It counts the beads that were dropped, and there are 8 ticks in 0.2 s.
spec fn bank_of(race: Race, leg_index: Int) -> Int {
  prize: Color = if leg_index == 0 { :green } else if leg_index == 1 { :blue } else { :yellow }
  dropped = race.road.urn.count(prize) - 3 - race.road.remembered.count(bead => bead == prize)
  race.ticks_allowed - race.ticks + 8 * dropped
}

// Whether a leg that comes after these finishes should have this setup.
spec fn is_earned(setup: Setup, earlier: [Run]) -> Bool {
  previous =
    earlier.last() else return setup.remembered.is_empty() and setup.ticks_allowed == 60 * 40
  setup.remembered == memory.remembered(previous.race.road.urn)
    and setup.ticks_allowed == 40 * 40 + bank_of(previous.race, earlier.size - 1)
}

// A tour holds only the legs that are behind the player. So a try at the next one leaves no trace,
// unless it's added by `after`.
pub type Tour { pub readonly number: Seed, pub readonly finishes: List<Run> }
  claim @finishes.size <= 3
  claim every i, finish in @finishes {
    finish.race.ending() == :finished
      and finish.race.take_backs == 0
      and finish.seed == Leg.all[i].road(@number)
      and is_earned(finish.setup, @finishes[..i])
      and finish.setup.ticks_allowed <= 60 * 40 + i * (base_ticks + most_prize_ticks)
  }

pub fn Tour.new(number: Seed) -> Tour { Tour { number, finishes: [] } }

// The leg that's to be raced. There's none once the tour is complete.
pub fn Tour.leg(self) -> Leg? { Leg.all.get(@finishes.size) }

// What that leg starts with.
pub fn Tour.setup(self) -> Setup {
  claim is_earned(result, @finishes)
  claim result.ticks_allowed >= base_ticks
  claim every color: Color {
    2 * result.remembered.count(bead => bead == color) <= result.remembered.size
  }

  claim never panics

  previous = @finishes.last() else return Setup {}
  Setup {
    remembered: memory.remembered(previous.race.road.urn),
    ticks_allowed: u32(base_ticks + Leg.all[@finishes.size - 1].banked(previous.race)),
  }
}

// That leg at its start line.
pub fn Tour.next_run(self) -> Run {
  require @finishes.size < 3
  claim result.seed == Leg.all[@finishes.size].road(@number) and result.driving.is_empty()
  claim is_earned(result.setup, @finishes)

  // No leg is taken over, or out of time, before it begins.
  claim result.race.ending() is none

  Run(Leg.all[@finishes.size].road(@number), setup: @setup())
}

// The tour with one more leg behind it, if this attempt finishes the leg that's to be raced.
pub fn Tour.after(self, attempt: Run) -> Tour? {
  claim (result is not none)
    == (@finishes.size < 3
      and attempt.seed == Leg.all[@finishes.size].road(@number)
      and is_earned(attempt.setup, @finishes)
      and attempt.race.ending() == :finished
      and attempt.race.take_backs == 0)
  claim if result is some(next) {
    next.number == @number and identical(next.finishes, @finishes + [attempt])
  }

  leg = try @leg()
  if attempt.seed != leg.road(@number) or attempt.setup != @setup() { return none }
  if attempt.race.ending() != :finished or attempt.race.is_practice() { return none }
  Tour { number: @number, finishes: @finishes + [attempt] }
}

// What the last leg banked, in ticks. Only a complete tour has a score.
pub fn Tour.score(self) -> Int? {
  claim result == if @finishes.size == 3 { some(bank_of(@finishes[2].race, 2)) } else { none }

  Leg.third.banked((try @finishes.get(2)).race)
}

// What a race earns for the next leg, if it's a finish.
pub spec fn earned_by(race: Race, leg_index: Int) -> Setup? {
  if race.ending() != :finished { return none }
  Setup {
    remembered: memory.remembered(race.road.urn),
    ticks_allowed: try u32.of(40 * 40 + bank_of(race, leg_index)),
  }
}

// The score that three legs' driving gives, if it finishes them all.
pub spec fn score_after(number: Seed, first: [Steer], second: [Steer], third: [Steer]) -> Int? {
  one = race_after(Leg.first.road(number), Setup {}, first)
  two = race_after(Leg.second.road(number), try earned_by(one, 0), second)
  three = race_after(Leg.third.road(number), try earned_by(two, 1), third)
  if three.ending() == :finished { bank_of(three, 2) } else { none }
}

pub proof fn score_follows_from_driving(tour: Tour) {
  require tour.finishes.size == 3

  spec legs = tour.finishes
  claim tour.score() == score_after(tour.number, legs[0].driving, legs[1].driving, legs[2].driving)
}

pub proof fn same_driving_gives_same_tour(one: Tour, other: Tour) {
  require one.number == other.number and one.finishes.size == 3 and other.finishes.size == 3
  require every i in 0..3 { one.finishes[i].driving == other.finishes[i].driving }
  claim every i in 0..3 { identical(one.finishes[i].race, other.finishes[i].race) }
  claim one.score() == other.score()
}
