import ../ball { Bend, Steer }

test "a ball that lands just left of the road, steering back, is drawn falling on the left" {
  var ball = Ball {
    across: -2000,
    along: 19_500,
    speed: 800,
    drift: 500,
    motion: :hopping(from: 0),
  }

  for _ in 0..16 { ball.advance(:right, none, 0) }
  expect ball.motion == :falling(15) and tumble(ball) < 0.0
}

test "after any hop off either edge, a ball is drawn falling on the side where it came down" {
  (across, outward) = each((500, -1), (49_500, 1))
  (steer, bend) = (each(Steer.left, Steer.straight, Steer.right), each<Bend>(-100, 0, 100))
  var falls = 0
  for speed in 0..=1600 by 200 {
    for drift in 0..=3000 by 100 {
      var ball = Ball { across, speed, drift: outward * drift }
      ball.advance(steer, :yellow, bend)
      while ball.motion is :hopping(_) { ball.advance(steer, none, bend) }

      side = if ball.across < 0 { -1.0 } else { 1.0 }
      if ball.motion != :rolling { falls += 1 }
      while ball.motion is :falling(ticks) {
        if ticks > 0 { expect tumble(ball).sign() == side }
        ball.advance(steer, none, bend)
      }
    }
  }

  expect falls > 0
}
