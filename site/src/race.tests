import ./drivings { unsteered }

// Holds each steer for a third of a second, over and over, and checks every tick until the race
// ends.
fn drive(seed: Seed, steers: [Steer], check: fn(Race, Race), setup: Setup = Setup {}) -> Race {
  var race = Race(seed, setup: setup)
  while race.ending() is none {
    before = copy race
    race.step(if steers.is_empty() { :straight } else { steers[race.ticks / 13 % steers.size] })
    check(before, race)
  }

  race
}

test "the urn gets one bead for each tile that the ball has been on" (
  seed: Seed,
  steers: List<Steer>,
  remembered: Memory,
) {
  var visited = Set<Int>()
  race = drive(
    seed,
    steers,
    (before, _) => {
      ball = before.ball
      if ball.motion == :rolling { visited.add(ball.along / 10_000 * 5 + ball.across / 10_000) }
    },
    setup: Setup { remembered },
  )

  var expected = List<(Int?, Color)>()
  for color in remembered { expected.push((none, color)) }
  for tile in visited { expected.push((tile, race.road.tiles[tile].color)) }
  expect race.road.urn.beads[12..].map(bead => (bead.tile.map(tile => Int(tile)), bead.color))
    == expected
}

test "twelve rows show ahead, and they keep their colors" (seed: Seed, steers: List<Steer>) {
  _ = drive(seed, steers, (before, after) => {
    expect after.road.rows() == min(after.ball.row() + 13, 240)
    expect before.road.tiles.map(tile => tile.color)
      == after.road.tiles[..before.road.tiles.size].map(tile => tile.color)
  })
}

test "the sun sets after sixty seconds, and then nothing moves" {
  race = drive(7, [:left], (_, _) => {})
  expect race.ending() == :sunset and race.ticks == 2400

  var later = copy race
  later.step(:right)
  expect later == race
}

test "the sun sets by a race's own clock, whether that's short or long" {
  ticks_allowed = each<u32>(1600, 5000)
  race = drive(7, [:left], (_, _) => {}, setup: Setup { ticks_allowed })
  expect race.ending() == :sunset and race.ticks == ticks_allowed and race.ticks_left() == 0
}

test "remembered beads count toward a takeover" {
  expect Race(7, setup: Setup { remembered: List.filled(6, :blue) }).ending() is none
  expect Race(7, setup: Setup { remembered: List.filled(7, :blue) }).ending() == :taken_over(:blue)
}

expect tiles_to_takeover(Urn(), :red) == 7

// Drives for this many ticks, or to the end of the race.
fn hold(edit race: Race, steer: Steer, ticks: Int) {
  for _ in 0..ticks { race.step(steer) }
}

test "a take-back goes back three seconds on the clock, or to the start" {
  (from, to) = each((0, 0), (1, 0), (119, 0), (120, 0), (121, 1), (800, 680))
  var race = unsteered(36, from)
  race.take_back()
  expect (race.ticks, race.ball) == (to, unsteered(36, to).ball)
  expect race.is_practice() and race.take_backs_left() == 2
}

test "a take-back does nothing once three are used, or the race has ended" {
  var spent = unsteered(36, 800)
  for _ in 0..3 { spent.take_back() }
  expect spent.ticks == 440

  var race = each(spent, unsteered(36, 2400), unsteered(571, 2400), unsteered(7, 2400))
  before = copy race
  race.take_back()
  expect race == before
}

test "the same line after a take-back drops no second beads, and builds the same road" {
  var race = unsteered(36, 800)
  race.take_back()
  hold(edit race, :straight, 120)
  expect race.road == unsteered(36, 800).road
  hold(edit race, :straight, 2400)
  expect race.ending() == :finished and race.ticks == 2273
  expect Color.all.map(color => race.road.urn.count(color)) == [79, 47, 49, 42]
}

test "another line after a take-back adds beads, but changes no tile that was seen" {
  seen = unsteered(36, 800).road
  var race = unsteered(36, 800)
  race.take_back()
  hold(edit race, :left, 20)
  hold(edit race, :straight, 200)
  expect race.road.rows() > seen.rows() and race.ending() is none
  expect race.road.tiles[..seen.tiles.size].map(tile => tile.color)
    == seen.tiles.map(tile => tile.color)
  expect race.road.urn.beads[..seen.urn.beads.size] == seen.urn.beads
  expect race.road.urn.beads[seen.urn.beads.size..].any(bead => (bead.tile else 999) / 5 < 80)
}

test "with no take-back, the line runs through the beads' tiles" (seed: Seed, steers: List<Steer>) {
  race = drive(seed, steers, (_, _) => {})
  expect race.line() == race.road.urn.beads.filter_map(bead => bead.tile)
}

test "the line leaves out a swerve that was taken back, though its beads stay" {
  var race = unsteered(36, 320)
  hold(edit race, :left, 80)
  race.take_back()
  hold(edit race, :straight, 120)
  expect race.line() == unsteered(36, 400).line()
  expect race.road.urn.beads.size > 12 + race.line().size
}

// Each move holds a steer for some ticks, and may then take back.
test "with any take-backs, a race follows a plain record of the ball and its tiles" (
  seed: Seed,
  moves: List<(Steer, u8, Bool)>,
) {
  var race = Race(seed), ball_at = Map<Int, Ball>(), visited = Set<Int>()
  var clock = 0, used = 0, furthest = 0
  for (steer, ticks, takes_back) in moves {
    for _ in 0..ticks {
      if race.ending() is not none { return }
      ball = copy race.ball
      ball_at[clock] = ball
      if ball.motion == :rolling { visited.add(ball.along / 10_000 * 5 + ball.across / 10_000) }
      race.step(steer)
      clock += 1
      furthest = max(furthest, race.ball.row())
    }

    ball_at[clock] = race.ball
    if takes_back {
      if used < 3 and race.ending() is none { (used, clock) = (used + 1, max(clock - 120, 0)) }
      race.take_back()
    }

    expect race.ticks == clock and race.take_backs == used and ball_at.get(clock) == race.ball
    expect race.road.rows() == min(furthest + 13, 240)
    expect race.road.urn.beads.size == 12 + visited.size
  }
}
