// Drives over a road that's all one color.
fn driven(take start: Ball, color: Color, steer: Steer, ticks: Int, bend: Bend = 0) -> Ball {
  var ball = start
  for _ in 0..ticks { ball.advance(steer, ball.contact().map(_ => color), bend) }
  ball
}

const cruising = Ball { speed: 800 }

test "red is the fastest surface, and green the slowest" {
  by_distance = Color.all.sorted_by(color => driven(cruising, color, :straight, 100).along)
  expect by_distance == [:green, :yellow, :blue, :red]
}

test "green answers the steering soonest, and blue latest" {
  by_swerve = Color.all.sorted_by(color => driven(cruising, color, :right, 10).across)
  expect by_swerve == [:blue, :yellow, :red, :green]
}

test "on letting go, the ball slides two lanes on blue and stays in its lane on green" {
  swerving = Ball { across: 5000, speed: 800, drift: 900 }
  expect driven(swerving, :blue, :straight, 60).across / tile_size == 2
  expect driven(swerving, :green, :straight, 60).across / tile_size == 0
}

test "yellow bounces the ball over the next row" {
  var ball = cruising, rows = List<Int>()
  while ball.row() < 7 {
    if ball.contact() is not none { rows.push(ball.row()) }
    ball = driven(ball, :yellow, :straight, 1)
  }

  expect rows == [0, 2, 4, 6]
}

test "a bend throws the ball outward, and further at speed" {
  slow = driven(cruising, :blue, :straight, 20, bend: 100)
  fast = driven(Ball { speed: 1400 }, :blue, :straight, 20, bend: 100)
  expect fast.across < slow.across < 25_000
  expect driven(cruising, :blue, :straight, 20, bend: -100).across > 25_000
}

test "a ball that leaves the road is put back mid-row at a standstill" {
  steer = each(Steer.left, Steer.right)
  var ball = cruising
  while ball.motion == :rolling { ball = driven(ball, :green, steer, 1) }
  expect ball.contact() is none and not (0 <= ball.across < 50_000)
  expect driven(ball, :green, steer, 32) == Ball { across: 25_000, along: ball.along, speed: 0 }
}

test "the ball gets going on any color" {
  for color in Color.all { expect driven(Ball {}, color, :straight, 50).row() >= 1 }
}

expect Ball { across: 49_999, along: 30_000 }.contact() == 19
expect Ball { across: -1 }.contact() is none
