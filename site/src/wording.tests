import ./drivings { Swerve, piloted, unsteered }
import ./run { Run }
import ./urn { Bead }

fn urn_with(red: Int, green: Int) -> Urn {
  var urn = Urn()
  for _ in 3..red { urn.add(Bead { color: :red }) }
  for _ in 3..green { urn.add(Bead { color: :green }) }
  urn
}

expect warning(urn_with(5, 3)) is none
expect warning(urn_with(6, 3)) == "Swerve! Red takes over in 4 tiles"
expect warning(urn_with(3, 9)) == "Swerve! Green takes over in 1 tile"
expect warning(urn_with(88, 86)) == "Swerve! Red takes over in 5 tiles"
expect warning(urn_with(45, 49)) == "Swerve! Green takes over in 3 tiles"

expect [seconds(0), seconds(2002), seconds(2399)] == ["0.00 s", "50.05 s", "59.97 s"]

test "a stretch is told in plain words, however little happened in it" {
  busy = Legacy { beads: [:blue, :red, :green, :red], tiles: 300, percent: 25 }
  expect choices(Stretch { from: 0, to: 20 }, busy)
    == "In rows 1–20 you touched 2 red, 1 green and 1 blue."
  expect consequence(busy) == "That snowballed into 300 tiles, or 25% of the road."

  last = Legacy { beads: [:red], tiles: 0, percent: 0 }
  expect choices(Stretch { from: 40, to: 41 }, last) == "In row 41 you touched 1 red."
  expect consequence(last) == "No tile of the road came from that."
}

test "a result is set against the best time from before it" {
  race = piloted(Run(7)).race
  expect standing(race, race.ticks + 50) == "A new best, by 1.25 s!"
  expect standing(race, race.ticks) == "Your best is {seconds(race.ticks)}."
  expect standing(Race(7), 2000) == "Your best is 50.00 s."
  expect standing(Race(7), none) == "You haven't finished it yet."
}

// With no steering, this takes 2273 ticks.
fn finish_on_road_36() -> Race { unsteered(36, 2273) }

test "going from 56.85 s to 56.82 s is a gain of 0.03 s" {
  race = finish_on_road_36()
  expect (seconds(2274), headline(race, :finished)) == ("56.85 s", "Finished in 56.82 s")
  expect standing(race, 2274) == "A new best, by 0.03 s!"
}

// The number in a text such as "by 1.25 s!", in hundredths.
fn figure_in(text: Str) -> Int {
  text.bytes.filter(byte => byte.is_digit()).utf8_lossy().to_int() else panic("it has no number")
}

test "a new best's margin is the old time less the new, as they're shown" {
  race = each(finish_on_road_36(), unsteered(60, 2240))
  time = figure_in(headline(race, :finished))
  for best in race.ticks + 1..=2400 {
    expect time + figure_in(standing(race, best)) == figure_in(seconds(best))
  }
}

test tour_standing {
  none, none => "You haven't finished this tour yet."
  none, 432  => "Your best score is 10.80 s."
  0, none    => "Your first finish of this tour. Next time, you race its ghost."
  432, 432   => "Your best score is 10.80 s."
  432, 450   => "Your best score is 11.25 s."
  450, 432   => "A new best, by 0.45 s!"
  434, 433   => "A new best, by 0.03 s!"
}
