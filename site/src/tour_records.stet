// The highest score on each tour. What's kept is the driving, from which each leg's urn and clock,
// and so the score, are worked out again.
import json { Json }
import ./records { letters_for, steer_for }
import ./road { Seed }
import ./run { race_after }
import ./tour { Leg, Tour, earned_by, score_after, score_follows_from_driving }

// The keys are tours' numbers. Each value has a text for each leg, with a letter for each tick.
pub data TourRecords { drivings: Map<Text, List<Text>> = Map() }
TourRecords is Json

// The score that this tour's saved driving gives, if that finishes all three legs.
spec fn TourRecords.score_on(self, number: Seed) -> Int? {
  saved = try @drivings.get("{number}")
  if saved.size != 3 { return none }
  score_after(
    number,
    saved[0].bytes.map(steer_for),
    saved[1].bytes.map(steer_for),
    saved[2].bytes.map(steer_for),
  )
}

// Saved text could have been written by hand, so it only counts if it really finishes every leg.
pub fn TourRecords.best(self, number: Seed) -> Tour? {
  claim if result is some(best) {
    best.number == number
      and best.finishes.size == 3
      and @drivings.get("{number}") is some(saved)
      and saved.size == 3
      and every i in 0..3 { best.finishes[i].driving == saved[i].bytes.map(steer_for) }
  }

  claim result?.score() == @score_on(number)

  [first, second, third] = try @drivings.get("{number}") else return none
  after_first = try driven_on(Tour(number), first)
  after_second = try driven_on(after_first, second)
  driven_on(after_second, third)
}

// The tour after its next leg, if these letters drive that to the finish.
fn driven_on(tour: Tour, letters: Str) -> Tour? {
  require tour.finishes.size < 3
  spec done = tour.finishes.size
  spec race =
    race_after(Leg.all[done].road(tour.number), tour.setup(), letters.bytes.map(steer_for))
  claim (result is not none) == (race.ending() == :finished)
  claim if result is some(next) {
    next.number == tour.number
      and next.finishes.size == done + 1
      and identical(next.finishes[..done], tour.finishes[..])
      and next.finishes[done].driving == letters.bytes.map(steer_for)
      and identical(next.finishes[done].race, race)
      and identical(earned_by(race, done), some(next.setup()))
  }

  road = Leg.all[tour.finishes.size].road(tour.number)
  tour.after(run.replayed(road, letters.bytes.map(steer_for), setup: tour.setup()))
}

pub fn TourRecords.best_score(self, number: Seed) -> Int? {
  claim result == @score_on(number)

  (try @best(number)).score()
}

// Keeps this tour if it's complete, and it's the first with its number or scores more than the
// best.
pub fn TourRecords.note(edit self, attempt: Tour) {
  spec before = (old self).score_on(attempt.number)
  spec is_record = attempt.score() is some(points) and not (before is some(was) and was >= points)
  claim if is_record {
    @score_on(attempt.number) == attempt.score()
      and @drivings.get("{attempt.number}") is some(saved)
      and every i in 0..3 { saved[i].bytes.map(steer_for) == attempt.finishes[i].driving }
  } else {
    identical(self, old self)
  }

  // No tour loses its best or gets a lower one, and other tours' bests aren't touched at all.
  claim every number: Seed {
    if (old self).score_on(number) is some(was) { @score_on(number) is some(now) and now >= was }
  }

  claim every number: Seed {
    number == attempt.number or @drivings.get("{number}") == (old @drivings).get("{number}")
  }

  score = attempt.score() else return
  proof score_follows_from_driving(attempt)
  if @best_score(attempt.number) is some(best) and best >= score { return }
  @drivings["{attempt.number}"] = attempt.finishes.map(finish => letters_for(finish.driving))
}
