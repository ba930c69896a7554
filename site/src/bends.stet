// The shape of the course. It depends on the seed alone, and not on the driving.
import random { Rng }
import ./ball { Bend }
import ./road { Seed }

const opening_straight = 18

// A bend takes this many rows to tighten, and as many to ease off.
const easing_rows = 5

// Tiles use the seed's streams from 0 up, so this one is far beyond theirs.
const stream = 1_000_000

// The bend in each of the first `rows` rows.
pub fn lay_out(seed: Seed, rows: Size) -> List<Bend> {
  claim result.size == rows

  // `below` and `float` stay the same from one release of Stet to the next, and these two may not.
  claim Rng.chance never called and Rng.between never called

  var generator = random.stream(seed, stream)
  var bends = List<Bend>(), side = if generator.float() < 0.5 { 1 } else { -1 }
  bends.grow_by(opening_straight, 0)
  while bends.size < rows {
    length = 16 + generator.below(13)
    sharpest = side * (55 + generator.below(46))
    for row in 0..length {
      bends.push(sharpest * min(min(row + 1, length - row), easing_rows) / easing_rows)
    }

    bends.grow_by(2 + generator.below(11), 0)
    if generator.float() < 0.8 { side = -side }
  }

  bends.truncate(rows)
  bends
}
