test "a course starts straight, and then bends without a kink" (seed: Seed) {
  bends = lay_out(seed, 200)
  expect bends[..18].all(bend => bend == 0)
  expect bends.any(bend => bend.abs() >= 55)
  for row in 1..200 { expect (bends[row] - bends[row - 1]).abs() <= 20 }
}

expect lay_out(1, 200) != lay_out(2, 200)
