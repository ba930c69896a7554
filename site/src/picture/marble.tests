test "a ball that lands just left of the road, steering back, is drawn falling on the left" {
  var ball = Ball {
    across: -2000,
    along: 19_500,
    speed: 800,
    drift: 500,
    motion: :hopping(from: 0),
  }

  for _ in 0..16 { ball.advance(:right, none, 0) }
  expect ball.motion == :falling(15) and tumble(ball) < 0.0
}
