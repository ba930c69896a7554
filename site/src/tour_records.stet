// The highest score on each tour. What's kept is the driving, from which each leg's urn and clock,
// and so the score, are worked out again.
import json { Json }
import ./records { letters_for, steer_for }
import ./road { Seed }
import ./run
import ./tour { Tour }

// The keys are tours' numbers. Each value has a text for each leg, with a letter for each tick.
pub data TourRecords { drivings: Map<Text, List<Text>> = Map() }
TourRecords is Json

// Saved text could have been written by hand, so it only counts if it really finishes every leg.
pub fn TourRecords.best(self, number: Seed) -> Tour? {
  claim if result is some(best) {
    best.number == number
      and best.finishes.size == 3
      and @drivings.get("{number}") is some(saved)
      and saved.size == 3
      and every i in 0..3 { best.finishes[i].driving == saved[i].bytes.map(steer_for) }
  }

  [first, second, third] = try @drivings.get("{number}") else return none
  after_first = try driven_on(Tour(number), first)
  after_second = try driven_on(after_first, second)
  driven_on(after_second, third)
}

// The tour after its next leg, if these letters drive that to the finish.
fn driven_on(tour: Tour, letters: Str) -> Tour? {
  road = (try tour.leg()).road(tour.number)
  tour.after(run.replayed(road, letters.bytes.map(steer_for), setup: tour.setup()))
}

pub fn TourRecords.best_score(self, number: Seed) -> Int? { (try @best(number)).score() }

// Keeps this tour if it's complete, and it's the first with its number or scores more than the
// best.
pub fn TourRecords.note(edit self, attempt: Tour) {
  spec before = (old self).best_score(attempt.number)
  spec is_record = attempt.score() is some(points) and not (before is some(was) and was >= points)
  claim if is_record {
    identical(@best(attempt.number), some(attempt))
  } else {
    identical(self, old self)
  }

  // No tour loses its best or gets a lower one, and other tours' bests aren't touched at all.
  claim every number: Seed {
    if (old self).best_score(number) is some(was) {
      @best_score(number) is some(now) and now >= was
    }
  }

  claim every number: Seed {
    number == attempt.number or @drivings.get("{number}") == (old @drivings).get("{number}")
  }

  score = attempt.score() else return
  if @best_score(attempt.number) is some(best) and best >= score { return }
  @drivings["{attempt.number}"] = attempt.finishes.map(finish => letters_for(finish.driving))
}
