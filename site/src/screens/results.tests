import test_tabs { BrowserTab, css, role, wait }
import ../drivings { Swerve, driven, no_swerve, second_leg }
import ../helpers { color_shown, open_countdown, swerve_in_leg, wait_for_results }
import ../picture/camera { Camera }
import ../wording { seconds }

with test_tabs

fn expect_start(tab: BrowserTab, briefing: Str, beads: [Int], prize: Str) {
  expect tab.texts(css(".briefing > b")) == [briefing]
  expect tab.texts(css(".gauge small")) == beads.map(count => "{count} beads")
  expect tab.texts(css(".prize b")) == ["{prize} prize +0.00 s"]
}

// This ends paused.
fn expect_second_leg_of_1779(tab: BrowserTab) {
  expect_start(tab, "Leg 2 of 3: 60.75 s to sunset", [8, 4, 7, 5], "Blue")
  expect tab.texts(role(:timer)) == ["61 s"]
  tab.click("Pause")
  wait(250ms)
  camera = Camera(480.0, 320.0, 0.0, List.filled(240, 0))
  points = List.filled_by(5, lane => camera.point(F64(lane) + 0.14, 0.55))
  expect points.map(point => color_shown(tab, ".scene", point.x, point.y))
    == [:red, :red, :red, :yellow, :red]
}

test "a finish hands on its beads and time, which a lost try at the next leg doesn't change" {
  set_time_limit(300s)
  tab = open_countdown("/?tour=1779")
  wait_for_results(tab)
  expect tab.texts(css(".leg, .results h1")) == ["Leg 1 of 3, on road 1779", "Finished in 52.85 s"]
  expect tab.is_visible("5 red, 1 yellow, 4 green and 2 blue")
    and tab.count(css(".beads span")) == 12
  expect tab.texts(css(".sum dd")) == ["40.00 s", "+ 7.15 s", "+ 13.60 s", "60.75 s"]
  expect tab.is_visible("68 green tiles") and tab.count(css(".ribbons")) == 1
  expect tab.stored(:local, "best-runs") is none

  tab.click("Go on to leg 2")
  expect_second_leg_of_1779(tab)
  tab.click("Resume")
  wait_for_results(tab)
  expect tab.texts(css(".results h1")) == ["Red took over"]
  expect tab.has_text(css("hgroup"), "It had 92 of the 183 beads")
  expect tab.texts(css("header button")) == ["Race this leg again", "Start the tour over", "Menu"]
  expect tab.count(css(".handover")) == 0

  tab.click("Race this leg again")
  expect_second_leg_of_1779(tab)
  tab.click("Race this leg again")
  swerve_in_leg(tab, second_leg)
  wait_for_results(tab)
  expect tab.texts(css(".results h1")) == ["Finished in 52.80 s"]
    and tab.is_visible("45 blue tiles")
  tab.click("Go on to leg 3")
  expect_start(tab, "Leg 3 of 3: 56.95 s to sunset", [9, 4, 6, 5], "Yellow")

  tab.click("Pause")
  tab.click("Start the tour over")
  expect_start(tab, "Leg 1 of 3: 60.00 s to sunset", [3, 3, 3, 3], "Green")
}

test "a leg that was won can be raced again, and only its latest try counts" {
  set_time_limit(300s)
  tab = open_countdown("/?tour=36")
  swerve_in_leg(tab, Swerve { steer: :left, first: 1931, last: 1940 })
  wait_for_results(tab)
  earlier = tab.texts(css(".sum dd"))

  tab.press("r")
  expect_start(tab, "Leg 1 of 3: 60.00 s to sunset", [3, 3, 3, 3], "Green")
  wait_for_results(tab)
  clock = seconds(driven(36, [no_swerve]).setup().ticks_allowed)
  expect earlier.size == 4 and earlier[3] != clock
  tab.click("Go on to leg 2")
  expect tab.texts(css(".briefing > b")) == ["Leg 2 of 3: {clock} to sunset"]

  // The title offers the same tour, from its first leg.
  tab.click("Pause")
  tab.click("Menu")
  expect tab.value("Tour") == "36"
  tab.click("Start a tour")
  expect_start(tab, "Leg 1 of 3: 60.00 s to sunset", [3, 3, 3, 3], "Green")
}

test "a later leg's sun sets by its own clock, whatever prizes it has won" {
  set_time_limit(300s)
  tab = open_countdown("/?tour=60")
  wait_for_results(tab)
  tab.click("Go on to leg 2")
  expect tab.texts(css(".briefing > b")) == ["Leg 2 of 3: 52.20 s to sunset"]

  // With the countdown, the sun sets after 54 s.
  wait(53_750ms)
  expect tab.texts(role(:timer)) == ["1 s"] and tab.count(css(".verdict")) == 0
  wait(250ms)
  expect tab.texts(role(:timer)) == ["0 s"] and tab.texts(css(".verdict")) == ["The sun went down"]
  expect tab.texts(css(".prize b")) == ["Blue prize +6.00 s"]

  wait_for_results(tab)
  tab.click("Copy a link to it")
  expect (tab.copied() else "").ends_with("/?tour=60")
  tab.press_in("Start the tour over", "enter")
  expect_start(tab, "Leg 1 of 3: 60.00 s to sunset", [3, 3, 3, 3], "Green")
}
