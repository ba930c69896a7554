// Ways to drive a race or a tour, which the tests of the rules and of the page share. The swerves
// are for tour 1779.
import ./ball { Steer }
import ./pilot
import ./race { Race }
import ./road { Seed }
import ./run { Run }
import ./tour { Tour }

// A steer that's held from one tick to another, which are counted from 1.
pub data Swerve { steer: Steer, first: Int, last: Int }

pub const no_swerve = Swerve { steer: :straight, first: 1, last: 0 }
pub const second_leg = Swerve { steer: :left, first: 201, last: 210 }

// These two finish leg 3. The first is quicker, and the second scores more.
pub const quick_third_leg = Swerve { steer: :right, first: 41, last: 50 }
pub const rich_third_leg = Swerve { steer: :right, first: 991, last: 1010 }

// Drives the tour's next leg to its end.
pub fn try_leg(tour: Tour, swerve: Swerve) -> Run {
  var attempt = tour.next_run()
  while attempt.race.ending() is none {
    is_held = swerve.first <= attempt.race.ticks + 1 <= swerve.last
    attempt.step(if is_held { swerve.steer } else { :straight })
  }

  attempt
}

pub fn driven(number: Int, swerves: [Swerve]) -> Tour {
  var tour = Tour(number)
  for swerve in swerves {
    tour = tour.after(try_leg(tour, swerve)) else panic("the leg was lost")
  }

  tour
}

pub fn whole_tour(third_leg: Swerve) -> Tour { driven(1779, [no_swerve, second_leg, third_leg]) }

// A race after this many ticks with no steering.
pub fn unsteered(road: Seed, ticks: Int) -> Race {
  run.replayed(road, List.filled(ticks, :straight)).race
}

// The computer drives this run to its end.
pub fn piloted(take start: Run, style: pilot.Style = :careful) -> Run {
  var attempt = start
  while attempt.race.ending() is none { attempt.step(pilot.steer(attempt.race, style)) }
  attempt
}

// The computer finishes this run, after going back to the start line once.
pub fn practiced(take start: Run) -> Run {
  var attempt = start
  attempt.step(:straight)
  attempt.take_back()
  piloted(attempt)
}

pub fn piloted_tour(number: Int) -> Tour {
  var tour = Tour(number)
  while tour.leg() is not none {
    tour = tour.after(piloted(tour.next_run())) else panic("the computer lost a leg")
  }

  tour
}
