// These keep the game's balance: red is worth chasing, but only for a driver who swerves in time.
import ./race { Ending }

// How the races on roads 1 to 20 end for this driver.
fn endings(driver: fn(Race) -> Steer) -> List<Ending?> {
  var all = List<Ending?>()
  for seed in 1..=20 {
    var race = Race(seed)
    while race.ending() is none { race.step(driver(race)) }
    all.push(race.ending())
  }

  all
}

test "a driver who always goes for red is nearly always taken over by it" {
  expect endings(race => steer(race, :greedy)).count(ending => ending == :taken_over(:red)) >= 18
}

test "a driver who swerves off red in time nearly always finishes" {
  expect endings(race => steer(race, :careful)).count(ending => ending == :finished) >= 18
}

test "a driver who never steers hardly ever finishes" {
  expect endings(_ => :straight).count(ending => ending == :finished) <= 2
}
