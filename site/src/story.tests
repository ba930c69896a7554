import ./drivings { piloted }
import ./pilot
import ./race { Race }
import ./run { Run }
import ./urn { Urn }

// Follows a tile's ancestors back one at a time.
fn has_ancestor_in(road: Road, tile: Int, from: Int, to: Int) -> Bool {
  parent = road.urn.beads[road.tiles[tile].bead].tile else return false
  from * 5 <= parent < to * 5 or has_ancestor_in(road, parent, from, to)
}

test "a stretch's legacy is the tiles that have an ancestor in it" {
  road = piloted(Run(each(1, 7))).race.road
  for stretch in stretches(road) {
    tiles = List
      .filled_by(1200, i => has_ancestor_in(road, i, stretch.from, stretch.to))
      .count(has => has)
    touched = road.tiles[stretch.from * 5..stretch.to * 5].filter(tile => tile.is_touched)
    found = legacy(road, stretch)
    expect found.tiles == tiles and found.percent == (tiles + 6) / 12
    expect found.beads.sorted_by(color => Int(color))
      == touched.map(tile => tile.color).sorted_by(color => Int(color))
  }
}

test "early choices count for far more than late ones" {
  road = piloted(Run(each(1..=5))).race.road
  expect legacy(road, Stretch { from: 0, to: 20 }).percent >= 30
  expect legacy(road, Stretch { from: 160, to: 180 }).percent <= 5
}

test "the history follows the urn row by row, and the last stretch stops with the ball" {
  var road = Road(7)
  road.extend_to(40)
  first = road.tiles[2].color
  road.touch(2)
  other = road.tiles[105..110].find_where(tile => tile.color != first) else panic("all one color")
  road.touch(105 + other)
  expect stretches(road) == [Stretch { from: 0, to: 20 }, Stretch { from: 20, to: 22 }]

  shares = history(road, first, Stretch { from: 0, to: 20 })
  expect shares.size == 23 and shares[0] == Share { whole: 0.25, traced: 0.0 }
  expect shares[1..22].all(share => share == Share { whole: 4.0 / 13.0, traced: 1.0 / 13.0 })
  expect shares[22] == Share { whole: 4.0 / 14.0, traced: 1.0 / 14.0 }
}

// The history is worked out from the finished road. This watches the urn while the race is run.
test "each ribbon shows the odds that the gauges showed as the ball came to each row" {
  var race = Race(each(1, 7)), seen = List<Urn>()
  style = each(pilot.Style.careful, :greedy)
  while race.ending() is none {
    if race.ball.row() == seen.size { seen.push(race.road.urn) }
    race.step(pilot.steer(race, style))
  }

  seen.push(race.road.urn)
  for color in Color.all {
    shares = history(race.road, color, Stretch { from: 20, to: 40 })
    for row, share in shares {
      expect share.whole == F64(seen[row].count(color)) / F64(seen[row].beads.size)
    }

    // The urn gains nothing in the rows that the ball hopped over at the end.
    expect seen[shares.size - 1..].all(urn => urn == race.road.urn)
  }
}

expect stretches(Road(7)) == [Stretch { from: 0, to: 1 }]

test "remembered beads are in the ribbons from the start line, and descend from no rows" {
  var road = Road(7, remembered: List.filled(8, :red) + List.filled(4, :green))
  road.extend_to(20)
  everything = Stretch { from: 0, to: 20 }
  expect road.tiles.any(tile => tile.bead >= 12)
  expect legacy(road, everything) == Legacy { beads: [], tiles: 0, percent: 0 }
  expect Color.all.map(color => history(road, color, everything)[0])
    == [11.0, 3.0, 7.0, 3.0].map(beads => Share { whole: beads / 24.0, traced: 0.0 })
}
