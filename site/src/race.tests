// Holds each steer for a third of a second, over and over, and checks every tick until the race
// ends.
fn drive(seed: Seed, steers: [Steer], check: fn(Race, Race), setup: Setup = Setup {}) -> Race {
  var race = Race(seed, setup: setup)
  while race.ending() is none {
    before = copy race
    race.step(if steers.is_empty() { :straight } else { steers[race.ticks / 13 % steers.size] })
    check(before, race)
  }

  race
}

test "the urn gets one bead for each tile that the ball has been on" (
  seed: Seed,
  steers: List<Steer>,
  remembered: Memory,
) {
  var visited = Set<Int>()
  race = drive(
    seed,
    steers,
    (before, _) => {
      ball = before.ball
      if ball.motion == :rolling { visited.add(ball.along / 10_000 * 5 + ball.across / 10_000) }
    },
    setup: Setup { remembered },
  )

  var expected = List<(Int?, Color)>()
  for color in remembered { expected.push((none, color)) }
  for tile in visited { expected.push((tile, race.road.tiles[tile].color)) }
  expect race.road.urn.beads[12..].map(bead => (bead.tile.map(tile => Int(tile)), bead.color))
    == expected
}

test "twelve rows show ahead, and they keep their colors" (seed: Seed, steers: List<Steer>) {
  _ = drive(seed, steers, (before, after) => {
    expect after.road.rows() == min(after.ball.row() + 13, 240)
    expect before.road.tiles.map(tile => tile.color)
      == after.road.tiles[..before.road.tiles.size].map(tile => tile.color)
  })
}

test "the sun sets after sixty seconds, and then nothing moves" {
  race = drive(7, [:left], (_, _) => {})
  expect race.ending() == :sunset and race.ticks == 2400

  var later = copy race
  later.step(:right)
  expect later == race
}

test "the sun sets by a race's own clock, whether that's short or long" {
  ticks_allowed = each<u32>(1600, 5000)
  race = drive(7, [:left], (_, _) => {}, setup: Setup { ticks_allowed })
  expect race.ending() == :sunset and race.ticks == ticks_allowed and race.ticks_left() == 0
}

test "remembered beads count toward a takeover" {
  expect Race(7, setup: Setup { remembered: List.filled(6, :blue) }).ending() is none
  expect Race(7, setup: Setup { remembered: List.filled(7, :blue) }).ending() == :taken_over(:blue)
}

expect tiles_to_takeover(Urn(), :red) == 7
