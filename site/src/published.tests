// Shared links and saved ghosts need every road to stay as it was first published. These tests pin
// whole races to what that version gave. If one fails, the change would turn a link into another
// road and wipe out people's bests, so don't just copy in the new answers.
import crc
import json
import test_tabs { css }
import ./ball { Ball, Steer }
import ./bends
import ./helpers { open_title }
import ./race { Ending, Race }
import ./records { Records }
import ./road { Seed }

// What the browser saved after a finish on road 7, with a fall at the start.
const saved_best: Str = embed "golden/road-7-best.json"

// The rows that it built, as `rows_of` writes them.
const its_rows: Str = embed "golden/road-7-rows.txt"

// Each row has its tiles' initials, in capitals if they were touched, and then its bend.
fn rows_of(race: Race) -> List<Text> {
  initials = race.road.tiles.map(tile => {
    (if tile.is_touched { tile.color.label } else { tile.color.name }).first_bytes(1)
  })

  List.filled_by(
    race.road.rows(),
    row => "{initials[5 * row..5 * row + 5].join("")} {race.bends[row]}",
  )
}

test "a best that the first version saved builds the same road, in the same time" {
  best = json.decode<Records>(saved_best).best(7) else panic("it no longer finishes")
  rows = rows_of(best.race)
  for row, line in its_rows.lines() { expect (row, rows[row]) == (row, line) }
  expect best.race.ticks == 2052
  expect (best.race.ball.across, best.race.ball.along) == (23_067, 2_400_418)
}

// The other tests here run as native code, and this one runs the JavaScript that people get.
test "the page finds that best where it was saved, and gets the same time" with test_tabs {
  tab = open_title("/?road=7")
  tab.store(:local, "best-runs", saved_best)
  tab.reload()
  expect tab.texts(css(".start .hint")) == ["Your best here is 51.30 s. Its ghost will race you."]
}

// Heads for a new lane every eight rows. It isn't the computer driver, which is free to change.
fn weave(ball: Ball) -> Steer {
  miss =
    [25_000, 45_000, 15_000, 5000, 35_000][ball.along / 80_000 % 5] - (ball.across + 8 * ball.drift)
  if miss > 2000 { :right } else if miss < -2000 { :left } else { :straight }
}

// How the race ends, its ticks, and a checksum of the ball's place in each tick and of every row.
fn woven(seed: Seed) -> (Ending?, Int, u32) {
  var race = Race(seed), checksum: u32 = 0
  while race.ending() is none {
    race.step(weave(race.ball))
    checksum = crc.crc32(checksum, "{race.ball.across},{race.ball.along} ")
  }

  (race.ending(), race.ticks, crc.crc32(checksum, rows_of(race).join(" ")))
}

test woven {
  1          => (:finished, 2262, 1_169_137_030)
  2          => (:sunset, 2400, 3_399_124_653)
  16         => (:taken_over(:blue), 1439, 3_311_627_373)
  19         => (:finished, 1984, 2_323_339_313)
  20_270_108 => (:sunset, 2400, 97_697_190)
  99_999_999 => (:sunset, 2400, 2_763_477_778)
}

// One road has only some ten bends, which a small change to their odds could leave alone.
test "roads 1 to 2000 bend as they always have" {
  var checksum: u32 = 0
  for seed in 1..=2000 {
    checksum = crc.crc32(checksum, bends.lay_out(seed, 240).map(bend => "{bend} ").join(""))
  }

  expect checksum == 2_994_927_128
}
