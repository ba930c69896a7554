test "on a straight, the road is centered and narrows with distance" {
  camera = Camera(1080.0, 1000.0, 4.5, List.filled(40, 0))
  expect camera.point(2.5, 4.5) == Point { x: 540.0, y: 840.0 }
  expect camera.point(0.0, 4.5).x.is_near(115.0, 0.001)
  expect camera.point(0.0, 11.5).x.is_near(327.5, 0.001)
}

test "a bend to the right is drawn to the right" {
  camera = Camera(1080.0, 1000.0, 4.5, List.filled(40, 100))
  expect camera.point(2.5, 14.0).x > 700.0
}

test "a ball is drawn between its ticks, but doesn't glide back after a fall" {
  expect place_between(Ball { across: 0 }, Ball { across: 10_000, along: 20_000 }, 0.25)
    == Place { lane: 0.25, row: 0.5 }
  expect place_between(Ball { across: -9000, motion: :falling(31) }, Ball {}, 0.25).lane == 2.5
}
