import ./urn { Bead }

// Each count has to be 3 or more.
fn urn_of(counts: [Int]) -> Urn {
  var urn = Urn()
  for i, color in Color.all {
    for _ in 3..counts[i] { urn.add(Bead { color }) }
  }

  urn
}

fn counts_remembered(counts: List<Int>) -> List<Int> {
  beads = remembered(urn_of(counts))
  Color.all.map(color => Int(beads.count(bead => bead == color)))
}

test counts_remembered {
  [3, 3, 3, 3]      => [3, 3, 3, 3]
  [110, 25, 71, 36] => [5, 1, 4, 2]
  [70, 50, 50, 70]  => [4, 3, 2, 3]
  [100, 100, 3, 3]  => [6, 6, 0, 0]
  [3, 3, 100, 100]  => [0, 0, 6, 6]
  [30, 10, 10, 10]  => [6, 2, 2, 2]
  [11, 11, 11, 15]  => [3, 3, 3, 3]
  [9, 13, 13, 13]   => [3, 3, 3, 3]
}

test "the next urn has the usual beads, and then the remembered ones in order" {
  urn = Urn(remembered: remembered(urn_of([100, 100, 3, 3])))
  expect Color.all.map(color => urn.count(color)) == [9, 9, 3, 3]
  expect urn.beads[..12] == Urn().beads
  expect urn.beads[12..].map(bead => bead.color.name[..1]).join("") == "rrrrrryyyyyy"
}

// Hands out the beads one at a time, each to the color that's owed the most.
fn dealt(counts: [Int]) -> List<Int> {
  var given = List.filled(4, 0)
  for _ in 0..12 {
    owed = List.filled_by(4, i => 12 * counts[i] - given[i] * counts.sum())
    given[owed.find_where(amount => amount == owed.max()) else panic("no colors")] += 1
  }

  given
}

test "the beads are shared as if they were dealt one at a time" (extra: (u8, u8, u8, u8)) {
  // Small urns have many ties.
  limit = each(4, 256)
  counts = [extra.0, extra.1, extra.2, extra.3].map(beads => 3 + Int(beads) % limit)
  expect counts_remembered(counts) == dealt(counts)
}
