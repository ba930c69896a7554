// Take-backs on the page. Times are on the race's clock.
import json
import test_tabs { BrowserTab, becomes_true, css, wait }
import ./ball { Steer }
import ./color { Color }
import ./drivings { unsteered }
import ./helpers {
  count_in, expect_ghost_painted, gauges_for, open_countdown, open_race, open_title, race_for,
  steer_shown, wait_for_results, wait_for_verdict,
}
import ./records { Records }
import ./run

with test_tabs

// This finishes road 7 in 51.30 s.
const saved_best: Str = embed "golden/road-7-best.json"

fn expect_racing(tab: BrowserTab, rows: Int, seconds: Int) {
  expect tab.texts(css(".clock > *, .count")) == ["{seconds} s", "{rows} of 240 rows"]
}

fn expect_countdown(tab: BrowserTab, rows: Int, seconds: Int) {
  expect tab.texts(css(".clock > *, .count")) == ["{seconds} s", "{rows} of 240 rows", "3"]
}

fn expect_left(tab: BrowserTab, left: Int) {
  expect tab.texts(css(".take-back small")) == ["{left} left"]
  expect tab.is_disabled("Take back") == (left == 0)
}

fn expect_practice_finish_on_road_36(tab: BrowserTab, used: Str) {
  wait_for_verdict(tab)
  expect tab.texts(css(".gauge small")) == ["79 beads", "47 beads", "49 beads", "42 beads"]
  wait_for_results(tab)
  expect tab.texts(css(".practice, .results h1"))
    == ["Practice, with {used}", "Finished in 56.82 s"]
  expect tab.texts(css(".results .hint")) == ["Road 36. Practice doesn't set a best."]
  expect tab.count(css(".ribbons")) == 1 and tab.stored(:local, "best-runs") is none
}

test "B goes back three seconds and keeps the urn, and the finish is practice, which sets no best" {
  set_time_limit(180s)
  tab = open_race("/?road=36", at: 20s)
  expect_racing(tab, 80, 40)
  tab.press("b")
  expect_countdown(tab, 66, 43)
  expect_left(tab, 2)
  expect tab.texts(css(".gauge")) == gauges_for(unsteered(36, 800))
  expect_practice_finish_on_road_36(tab, "1 take-back")
  tab.reload()
  expect tab.value("Road") == "36" and not tab.has_text(css(".start"), "Your best")
}

test "the race after a practice starts afresh, and can be the first best" {
  set_time_limit(180s)
  tab = open_race("/?road=36", at: 20s)
  tab.press("b")
  wait_for_results(tab)
  tab.click("Race again")
  expect_left(tab, 3)
  wait_for_results(tab)
  expect tab.texts(css(".practice, .results h1")) == ["Finished in 56.82 s"]
  expect tab.is_visible("Road 36. Your first finish here. Next time, you race its ghost.")
  tab.reload()
  expect tab.is_visible("Your best here is 56.82 s. Its ghost will race you.")
}

test "a race has three take-backs, and a fourth does nothing" {
  set_time_limit(180s)
  tab = open_race("/?road=36", at: 20s)
  tab.press("b")
  race_for(tab, 1s)
  tab.press("b")
  expect_countdown(tab, 57, 45)
  race_for(tab, 15s)
  tab.press("b")
  expect_countdown(tab, 107, 33)
  expect_left(tab, 0)
  race_for(tab, 13s)
  tab.press("b")
  expect_racing(tab, unsteered(36, 1600).ball.row(), 20)
  expect_practice_finish_on_road_36(tab, "3 take-backs")
}

test "early on, B goes back to the start line, and holding it uses one take-back" {
  set_time_limit(180s)
  tab = open_race("/?road=36", at: 2s)
  tab.key_down("b")
  expect_countdown(tab, 0, 60)
  count_in(tab)
  for _ in 0..10 {
    wait(500ms)
    tab.key_repeat("b")
  }

  tab.key_up("b")
  expect_racing(tab, unsteered(36, 200).ball.row(), 55)
  expect_practice_finish_on_road_36(tab, "1 take-back")
}

test "a take-back puts a falling ball back on the road" {
  set_time_limit(120s)
  tab = open_race("/?road=36", at: 8s)
  tab.key_down("left")
  wait(2s)
  expect_racing(tab, 34, 50)
  expect tab.is_visible("Off the edge!")
  tab.press("b")
  expect_countdown(tab, 25, 53)
  expect not tab.is_visible("Off the edge!")
}

test "a swerve that's taken back can still lose the race, since its beads stay" {
  set_time_limit(180s)
  tab = open_countdown("/?road=170")
  wait_for_results(tab)
  expect tab.texts(css(".results h1")) == ["Finished in 58.82 s"]

  tab.click("Race again")
  race_for(tab, 8s)
  tab.key_down("right")
  wait(2s)
  tab.key_up("right")
  tab.press("b")
  wait_for_results(tab)
  expect tab.texts(css("hgroup > *, .results .hint")) == [
    "Practice, with 1 take-back",
    "Red took over",
    "It had 43 of the 85 beads after 79 of 240 rows. Swerve off it sooner.",
    "Road 170. Your best is still 58.82 s.",
  ]
}

test "the chart's line doesn't go through a swerve that was taken back" {
  set_time_limit(180s)
  tab = open_race("/?road=36", at: 8s)
  tab.key_down("left")
  wait(2s)
  tab.key_up("left")
  tab.press("b")
  wait_for_results(tab)
  tab.resize(1280, 800)
  wait(500ms)

  var model = unsteered(36, 320)
  for _ in 0..80 { model.step(:left) }
  model.take_back()
  while model.ending() is none { model.step(:straight) }
  expect tab.texts(css(".shares li"))
    == Color.all.map(color => "{color.label} {model.road.urn.percent(color)}%")

  // The swerve reached the left lane, where the line would be white on black.
  box = tab.bounding_box(css(".map"))
  swerved = model.road.urn.beads
    .filter_map(bead => bead.tile)
    .filter(tile => tile % 5 == 0 and tile < 35 * 5)
  expect swerved.size > 0 and not swerved.any(tile => model.line().has(tile))
  for tile in swerved {
    x = (F64(tile / 5) + 0.5) * box.width / F64(model.road.rows())
    pixel = tab.color_at(css(".map"), x, box.height / 10.0)
    expect min(pixel.r, min(pixel.g, pixel.b)) < 120 and max(pixel.r, max(pixel.g, pixel.b)) > 150
  }

  on_line = tab.color_at(css(".map"), 20.0, box.height / 2.0)
  expect min(on_line.r, min(on_line.g, on_line.b)) > 150
}

fn open_road_7_with_ghost() -> BrowserTab {
  tab = open_title("/?road=7")
  tab.store(:local, "best-runs", saved_best)
  tab
}

// The tested claims in game.stet check the ghost's clock after each step of these three tests.
test "the ghost goes back too, and a lost practice leaves the best as it was" {
  set_time_limit(180s)
  tab = open_road_7_with_ghost()
  tab.click("Start the race")
  race_for(tab, 20s)
  expect_racing(tab, 65, 40)
  tab.press("b")
  expect_countdown(tab, 54, 43)
  wait_for_results(tab)
  expect tab.texts(css(".practice, .results h1"))
    == ["Practice, with 1 take-back", "The sun went down"]
  expect tab.has_text(css("hgroup"), "You covered 218 of 240 rows.")
  expect tab.texts(css(".results .hint")) == ["Road 7. Your best is still 51.30 s."]
  expect tab.stored(:local, "best-runs") == saved_best
}

test "a ghost that has finished goes back only if its finish is taken back" {
  set_time_limit(180s)
  tab = open_road_7_with_ghost()
  tab.click("Start the race")
  race_for(tab, 56s)
  for ticks in [2120, 2000] {
    tab.press("b")
    expect_countdown(tab, unsteered(7, ticks).ball.row(), 60 - ticks / 40)
    count_in(tab)
  }
}

test "the ghost is painted where it was three seconds earlier" {
  set_time_limit(120s)
  tab = open_road_7_with_ghost()
  tab.click("Start the race")
  race_for(tab, 14s)
  tab.press("b")
  best = json.decode<Records>(saved_best).best(7) else panic("it doesn't finish")
  (player, ghost) = (unsteered(7, 440), run.replayed(7, best.driving[..440]).race.ball)
  expect 0 < ghost.row() - player.ball.row() < 12
  expect_ghost_painted(tab, player, ghost)
}

test "B does nothing on the title, in a countdown, while paused or after a takeover" {
  set_time_limit(180s)
  tab = open_title("/?road=571")
  tab.press("b")
  expect not tab.is_visible("Take back")
  tab.click("Start the race")
  tab.press("b")
  tab.click("Take back")
  expect_left(tab, 3)
  race_for(tab, 1s)
  tab.press("p")
  tab.press("b")
  expect tab.is_visible("Paused") and tab.is_visible("59 s")
  tab.press("p")
  tab.press("b")
  wait_for_verdict(tab)
  tab.press("b")
  expect tab.texts(css(".verdict, .count")) == ["Red took over"]
  wait_for_results(tab)
  tab.press("b")
  expect tab.texts(css(".practice, .results h1")) == ["Red took over"]
}

test "a tour has no take-backs" {
  set_time_limit(180s)
  tab = open_race("/?tour=1779")
  for _ in 0..5 {
    wait(10s)
    tab.press("b")
    expect tab.is_visible("Pause") and not tab.is_visible("Take back")
  }

  expect_racing(tab, unsteered(1779, 2000).ball.row(), 10)
  wait_for_results(tab)
  expect tab.texts(css(".practice, .results h1")) == ["Finished in 52.85 s"]
}

test "keys still work once the button's last click has disabled it, and R gives three more" {
  set_time_limit(120s)
  tab = open_countdown("/?road=36")
  for left in [2, 1, 0] {
    race_for(tab, 4s)
    tab.click("Take back")
    expect_left(tab, left)
  }

  tab.key_down("left")
  expect steer_shown(tab) == :left
  tab.press("r")
  expect_left(tab, 3)
}

test "holding Enter on the button uses one take-back" {
  set_time_limit(120s)
  tab = open_race("/?road=36", at: 2s)
  tab.focus("Take back")
  tab.key_down("enter")
  race_for(tab, 1s)
  tab.key_repeat("enter")
  expect_left(tab, 2)
}

test "a tap on the button takes back once, and doesn't steer" {
  set_time_limit(180s)
  tab = open_race("/?road=36", phone: (360, 640), at: 20s)
  tab.tap("Take back")
  expect_countdown(tab, 66, 43)
  expect_practice_finish_on_road_36(tab, "1 take-back")
}

test "a finger on the button doesn't steer, and it works while another finger does" {
  set_time_limit(120s)
  held = each(Steer.straight, :left)
  tab = open_race("/?road=36", phone: (360, 640), at: 1s)
  if held == :left { tab.finger_down(css(".wheel"), 40.0, 500.0) }
  tab.finger_down("Take back", 20.0, 20.0, finger: 2)
  expect steer_shown(tab) == held
  tab.finger_up(finger: 2)
  expect_left(tab, 2)
  expect steer_shown(tab) == held
}
