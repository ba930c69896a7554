import ./pilot

fn piloted(seed: Seed, style: pilot.Style) -> Run {
  var run = Run(seed)
  while run.race.ending() is none { run.step(pilot.steer(run.race, style)) }
  run
}

test "replaying a run's driving gives the same road, urn and time" {
  run = piloted(each(1, 7, 99_999_999), :careful)
  expect replayed(run.seed, run.driving).race == run.race
}

test "other driving on the same seed starts on the same tiles, and then builds another road" {
  careful = piloted(7, :careful).race.road.tiles.map(tile => tile.color)
  idle = replayed(7, List.filled(1000, Steer.straight)).race.road.tiles.map(tile => tile.color)
  expect careful[..65] == idle[..65]
  expect careful[65..300] != idle[65..300]
}

test "a run notes each take-back that it's allowed, and keeps the driving that was taken back" {
  var run = Run(36)
  for _ in 0..4 {
    for _ in 0..200 { run.step(:straight) }
    run.take_back()
  }

  expect run.taken_back_at == [200, 400, 600] and run.driving.size == 800 and run.race.ticks == 440
}
