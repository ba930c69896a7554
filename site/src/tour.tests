import ./drivings {
  driven, no_swerve, piloted, piloted_tour, quick_third_leg, rich_third_leg, second_leg, try_leg,
  whole_tour,
}
import ./wording { seconds }

fn counts(race: Race) -> List<Int> { Color.all.map(color => Int(race.road.urn.count(color))) }

fn first_row(race: Race) -> List<Color> { race.road.tiles[..5].map(tile => tile.color) }

expect Leg.all.map(leg => leg.road(1779)) == [1779, 1780, 1781]
expect Leg.all.map(leg => leg.road(99_999_998)) == [99_999_998, 99_999_999, 1]
expect Leg.all.map(leg => leg.road(99_999_999)) == [99_999_999, 1, 2]

test "leg 1 is an ordinary race, and its finish decides leg 2's urn and clock" {
  expect Tour(1779).next_run() == Run(1779)
  tour = driven(1779, [no_swerve])
  first = tour.finishes[0].race
  expect seconds(first.ticks) == "52.85 s" and counts(first) == [110, 25, 71, 36]
  expect Leg.first.prize_tiles(first) == 68
  expect [first.ticks_left(), Leg.first.prize_ticks(first), Leg.first.banked(first)].map(
    ticks => seconds(ticks)
  ) == ["7.15 s", "13.60 s", "20.75 s"]

  second = tour.next_run().race
  expect tour.leg() == :second and second.road.seed == 1780 and tour.score() is none
  expect counts(second) == [8, 4, 7, 5] and seconds(second.ticks_allowed) == "60.75 s"
  expect first_row(second) == [:red, :red, :red, :yellow, :red]
  expect first_row(Race(1780)) == [:blue, :green, :green, :green, :red]
}

test "a leg that's taken over leads nowhere" {
  tour = driven(1779, [no_swerve])
  lost = try_leg(tour, no_swerve)
  expect lost.race.ending() == :taken_over(:red) and seconds(lost.race.ticks) == "38.55 s"
  expect counts(lost.race)[0] == 92 and lost.race.road.urn.beads.size == 183
  expect tour.after(lost) is none
}

test "remembered beads win no prizes, and leg 3 starts with what leg 2 earned" {
  tour = driven(1779, [no_swerve, second_leg])
  second = tour.finishes[1].race
  expect seconds(second.ticks) == "52.80 s" and counts(second) == [119, 30, 54, 50]
  expect Leg.second.prize_tiles(second) == 45

  third = tour.next_run().race
  expect counts(third) == [9, 4, 6, 5] and seconds(third.ticks_allowed) == "56.95 s"
}

test "the score is what leg 3 banks, so a slower finish can score more" {
  (swerve, time, tiles, score) =
    each((quick_third_leg, "54.55 s", 42, "10.80 s"), (rich_third_leg, "56.30 s", 53, "11.25 s"))
  tour = whole_tour(swerve)
  third = tour.finishes[2]
  expect seconds(third.race.ticks) == time and Leg.third.prize_tiles(third.race) == tiles
  expect tour.score().map(seconds) == score
  expect tour.leg() is none and tour.after(third) is none
}

test "prizes don't put off the sunset of their own leg" {
  tour = driven(60, [no_swerve])
  first = tour.finishes[0].race
  expect seconds(first.ticks) == "56.00 s" and Leg.first.prize_tiles(first) == 41

  lost = try_leg(tour, no_swerve)
  expect lost.race.ending() == :sunset and Leg.second.prize_tiles(lost.race) == 30
  expect seconds(lost.race.ticks_allowed) == "52.20 s" and seconds(lost.race.ticks) == "52.20 s"
  expect tour.after(lost) is none
}

test "a finish on another road, or with another urn or clock, isn't a finish of the leg" {
  tour = driven(1779, [no_swerve])
  earned = tour.setup()
  expect tour.after(piloted(Run(1780, setup: earned))) is not none

  other = piloted(
    each(
      Run(1781, setup: earned),
      Run(1780, setup: Setup { ..earned, remembered: [] }),
      Run(1780, setup: Setup { ..earned, ticks_allowed: earned.ticks_allowed + 1 }),
    )
  )
  expect other.race.ending() == :finished and tour.after(other) is none
}

test "the same tour and driving give the same roads and score" {
  tour = piloted_tour(each(1, 7, 99_999_999))
  var again = Tour(tour.number)
  for finish in tour.finishes {
    var attempt = again.next_run()
    for steer in finish.driving { attempt.step(steer) }
    again = again.after(attempt) else panic("the replay lost a leg")
  }

  expect again == tour and again.score() == tour.score()
}

test "a finish with a take-back doesn't move a tour on" {
  practice = drivings.practiced(Tour(7).next_run())
  expect practice.race.ending() == :finished and Tour(7).after(practice) is none
}
