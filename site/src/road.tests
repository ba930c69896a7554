fn road_with(seed: Seed, tiles: Int) -> Road {
  var road = Road(seed)
  for _ in 0..tiles { road.lay_tile() }
  road
}

test "a tile adds one bead, however often it's touched" (seed: Seed, touches: List<u8>) {
  var road = road_with(seed, 16)
  for touch in touches { road.touch(touch % 16) }
  expect road.urn.beads.size == 12 + Set.of(touches.map(touch => touch % 16)).size
}

test "new tiles come up as often as the urn's counts say" {
  var road = road_with(7, 200)
  for (color, extra) in [(Color.red, 17), (Color.green, 9), (Color.blue, 2)] {
    for _ in 0..extra {
      road.touch(
        road.tiles.find_where(tile => tile.color == color and not tile.is_touched)
          else panic("too few tiles")
      )
    }
  }

  expect Color.all.map(color => road.urn.count(color)) == [20, 3, 12, 5]

  // With 250 draws for each bead, 150 is three standard deviations or more.
  for _ in 0..10_000 { road.lay_tile() }
  for color in Color.all {
    drawn = road.tiles[200..].count(tile => tile.color == color)
    expect (drawn - 250 * road.urn.count(color)).abs() < 150
  }
}

test "the seed decides the tiles" {
  expect road_with(7, 50).tiles == road_with(7, 50).tiles
  expect road_with(7, 50).tiles != road_with(8, 50).tiles
}
