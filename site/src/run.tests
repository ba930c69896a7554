import ./drivings { piloted, unsteered }

test "replaying a run's driving gives the same road, urn and time" {
  run = piloted(Run(each(1, 7, 99_999_999)))
  expect replayed(run.seed, run.driving).race == run.race
}

test "other driving on the same seed starts on the same tiles, and then builds another road" {
  careful = piloted(Run(7)).race.road.tiles.map(tile => tile.color)
  idle = unsteered(7, 1000).road.tiles.map(tile => tile.color)
  expect careful[..65] == idle[..65]
  expect careful[65..300] != idle[65..300]
}

test "a run notes each take-back that it's allowed, and keeps the driving that was taken back" {
  var run = Run(36)
  for _ in 0..4 {
    for _ in 0..200 { run.step(:straight) }
    run.take_back()
  }

  expect run.taken_back_at == [200, 400, 600] and run.driving.size == 800 and run.race.ticks == 440
}
