// Where a road's number comes from.
import time
import ./road { Seed }

pub fn parse(text: Str) -> Seed? { Seed.of(try text.trim().parse_digits(10)) }

pub proof fn a_link_opens_its_road(seed: Seed) { claim parse("{seed}") == seed }

// Everyone gets the same road on the same day in UTC, such as road 20270108.
pub fn of_the_day(now: Moment) -> Seed {
  date = time.date(now)
  Int(date.year) * 10_000 + Int(date.month) * 100 + Int(date.day)
}

// A number of five digits at most, which is easy to pass on. It's never the present one.
pub fn another(present: Seed) -> Seed {
  claim result != present

  number = 1 + Random.below(99_998)
  if number >= present { number + 1 } else { number }
}
