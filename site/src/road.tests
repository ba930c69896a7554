fn road_with(seed: Seed, tiles: Int) -> Road {
  var road = Road(seed)
  for _ in 0..tiles { road.lay_tile() }
  road
}

test "a tile adds one bead, however often it's touched" (seed: Seed, touches: List<u8>) {
  var road = road_with(seed, 16)
  for touch in touches { road.touch(touch % 16) }
  expect road.urn.beads.size == 12 + Set.of(touches.map(touch => touch % 16)).size
}

test "new tiles come up as often as the urn's counts say" {
  var road = road_with(7, 200)
  for (color, extra) in [(Color.red, 17), (Color.green, 9), (Color.blue, 2)] {
    for _ in 0..extra {
      road.touch(
        road.tiles.find_where(tile => tile.color == color and not tile.is_touched)
          else panic("too few tiles")
      )
    }
  }

  expect Color.all.map(color => road.urn.count(color)) == [20, 3, 12, 5]

  // With 250 draws for each bead, 150 is three standard deviations or more.
  for _ in 0..10_000 { road.lay_tile() }
  for color in Color.all {
    drawn = road.tiles[200..].count(tile => tile.color == color)
    expect (drawn - 250 * road.urn.count(color)).abs() < 150
  }
}

test "the seed decides the tiles" {
  expect road_with(7, 50).tiles == road_with(7, 50).tiles
  expect road_with(7, 50).tiles != road_with(8, 50).tiles
}

// Pearson's measure of how far some counts are from all being equal. If they only differ by chance,
// it's close to their number, with a standard deviation of the square root of twice that.
fn expect_even(counts: [Int]) {
  (cells, mean) = (F64(counts.size), F64(counts.sum()) / F64(counts.size))
  measure = counts.sum(count => (F64(count) - mean).powi(2) / mean)
  expect counts.all(count => count > 0) and measure < cells + 4.0 * (2.0 * cells).sqrt()
}

test "every bead is picked as often as any other, from the first urn to a full one" {
  beads = each(12, 13, 64, 257, 400)
  var picks = List.filled(beads, 0)
  for seed in 1..=40 {
    for tile in 0..1200 { picks[pick(seed, tile, beads)] += 1 }
  }

  expect_even(picks)
}

test "a tile's pick says nothing of the next tile's, the next row's or the next road's" {
  (roads_on, tiles_on) = each((0, 1), (0, 5), (1, 0), (1, -1))
  var pairs = List.filled(12 * 12, 0)
  for seed in 1..=20 {
    for tile in 1..1200 {
      pairs[12 * pick(seed, tile, 12) + pick(seed + roads_on, tile + tiles_on, 12)] += 1
    }
  }

  expect_even(pairs)
}
