// The best finish on each road. What's kept is the driving, from which the race can be run again.
import json { Json }
import ./ball { Steer }
import ./race { Race, Setup }
import ./road { Seed }
import ./run { Run, race_after }

// The keys are roads' numbers. Each value has a letter for each tick: "l", "s" or "r".
pub data Records { drivings: Map<Text, Text> = Map() }
Records is Json

// The race that this road's saved driving gives, if that reaches the finish.
spec fn Records.finish_on(self, seed: Seed) -> Race? {
  letters = try @drivings.get("{seed}")
  race = race_after(seed, Setup {}, letters.bytes.map(steer_for))
  if race.ending() == :finished { race } else { none }
}

// Saved text could have been written by hand, so it only counts if it really reaches the finish.
pub fn Records.best(self, seed: Seed) -> Run? {
  claim if result is some(best) { best.seed == seed and best.race.ending() == :finished }
  claim identical(result?.race, @finish_on(seed))

  letters = try @drivings.get("{seed}")
  best = run.replayed(seed, letters.bytes.map(steer_for))
  if best.race.ending() == :finished { best } else { none }
}

// Keeps this run if it's the first finish on its road, or the fastest. Practice doesn't count.
pub fn Records.note(edit self, attempt: Run) {
  require attempt.setup == Setup {}
  spec before = (old self).finish_on(attempt.seed)
  spec is_record = attempt.race.ending() == :finished
    and attempt.taken_back_at.is_empty()
    and not (before is some(best) and best.ticks <= attempt.race.ticks)
  claim if is_record {
    identical(@finish_on(attempt.seed), some(attempt.race))
  } else {
    identical(self, old self)
  }

  claim if attempt.race.take_backs > 0 { identical(self, old self) }

  // No road loses its best or gets a slower one, and other roads' bests aren't touched at all.
  claim every seed: Seed {
    if (old self).finish_on(seed) is some(was) {
      @finish_on(seed) is some(now) and now.ticks <= was.ticks
    }
  }

  claim every seed: Seed {
    seed == attempt.seed or @drivings.get("{seed}") == (old @drivings).get("{seed}")
  }

  if attempt.race.ending() != :finished or attempt.race.is_practice() { return }
  if @best(attempt.seed) is some(best) and best.race.ticks <= attempt.race.ticks { return }
  @drivings["{attempt.seed}"] = letters_for(attempt.driving)
}

pub fn letters_for(driving: [Steer]) -> Text {
  claim result.bytes.map(steer_for) == driving

  var letters = ""
  for steer in driving { letters.push(letter_for(steer)) }
  letters
}

table letter_for(steer: Steer) -> u8 {
  :left     => 'l'
  :straight => 's'
  :right    => 'r'
}

pub table steer_for(letter: u8) -> Steer {
  'l'  => :left
  'r'  => :right
  else => :straight
}
