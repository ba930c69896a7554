// The best finish on each road. What's kept is the driving, from which the race can be run again.
import json { Json }
import ./ball { Steer }
import ./road { Seed }
import ./run { Run }

// The keys are roads' numbers. Each value has a letter for each tick: "l", "s" or "r".
pub data Records { drivings: Map<Text, Text> = Map() }
Records is Json

// Saved text could have been written by hand, so it only counts if it really reaches the finish.
pub fn Records.best(self, seed: Seed) -> Run? {
  claim if result is some(best) { best.seed == seed and best.race.ending() == :finished }

  letters = try @drivings.get("{seed}")
  best = run.replayed(seed, letters.bytes.map(steer_for))
  if best.race.ending() == :finished { best } else { none }
}

// Keeps this run if it's the first finish on its road, or the fastest.
pub fn Records.note(edit self, attempt: Run) {
  if attempt.race.ending() != :finished { return }
  if @best(attempt.seed) is some(best) and best.race.ticks <= attempt.race.ticks { return }
  @drivings["{attempt.seed}"] = attempt.driving.map(steer => steer.name.first_bytes(1)).join("")
}

table steer_for(letter: u8) -> Steer {
  'l'  => :left
  'r'  => :right
  else => :straight
}
