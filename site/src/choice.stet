// What the player has chosen to race.
import ./road { Seed }
import ./run { Run }
import ./tour { Leg, Tour }

// A tour is as it stood before the leg that's being raced, or that has just ended.
pub type Choice = road(Seed) | tour(Tour)

// The number of the road or the tour.
pub fn Choice.number(self) -> Seed {
  match self {
    :road(seed) => seed
    :tour(tour) => tour.number
  }
}

// Another road in place of a road, or another tour, from its first leg, in place of a tour.
pub fn Choice.with_number(self, number: Seed) -> Choice {
  match self {
    :road(_) => :road(number)
    :tour(_) => :tour(Tour(number))
  }
}

// The race or the leg, at its start line.
pub fn Choice.next_run(self) -> Run {
  match self {
    :road(seed) => Run(seed)
    :tour(tour) => tour.next_run()
  }
}
