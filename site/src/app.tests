import test_tabs { becomes_true, css, wait }
import ./drivings { unsteered }
import ./helpers { gauges_for, open_countdown, open_race, open_title, wait_for_results }
import ./race { Race }

with test_tabs

test "a race starts after a count of three, and a driver who only falls off meets the sunset" {
  set_time_limit(120s)
  tab = open_countdown("/?road=7")
  for count in ["3", "2", "1"] {
    expect tab.texts(css(".count")) == [count]
    wait(750ms)
  }

  tab.key_down("left")
  expect becomes_true(5s, () => tab.is_visible("Off the edge!"))
  wait_for_results(tab)
  expect tab.is_visible("The sun went down")
  tab.click("Copy a link to it")
  expect (tab.copied() else "").ends_with("/?road=7")
  tab.click("Race again")
  expect tab.texts(css(".count")) == ["3"] and not tab.is_visible("The sun went down")
}

test "P and Escape pause a race, and going on counts down again" {
  key = each("p", "escape")
  tab = open_race("/?road=7")
  tab.press(key)
  expect tab.is_visible("Paused")
  tab.press(key)
  expect not tab.is_visible("Paused") and tab.texts(css(".count")) == ["3"]
}

test "leaving the tab pauses the race" {
  tab = open_race("/?road=7")
  tab.hide()
  tab.show()
  tab.click("Menu")
  expect tab.is_visible("Start the race")
}

test "R starts over with a fresh urn and clock, even from the pause" {
  tab = open_race("/?road=7")
  wait(2s)
  if each(false, true) { tab.press("p") }
  tab.press("r")
  expect tab.texts(css(".gauge")) == gauges_for(Race(7)) and tab.is_visible("60 s")
  expect tab.texts(css(".count")) == ["3"]
}

test "the frame rate has no effect on a race with no steering" {
  set_time_limit(120s)
  tab = open_title("/?road=7", frame_rate: each(5, 50))
  tab.click("Start the race")
  wait(5800ms)
  expect tab.texts(css(".gauge")) == gauges_for(unsteered(7, 160))
}

test "below four frames a second, the race slows down" {
  tab = open_title("/?road=7", frame_rate: 2)
  tab.click("Start the race")

  // These 24 frames count for a quarter of a second each, of which the countdown takes 72 ticks.
  wait(12s)
  expect tab.texts(css(".gauge")) == gauges_for(unsteered(7, 24 * 10 - 72))
    and tab.is_visible("56 s")
}

test "the computer drives behind the title, unless motion is to be reduced" {
  is_reduced = each(false, true)
  tab = open_title("/?road=7")
  tab.set_reduced_motion(is_reduced)
  tab.reload()
  wait(2s)
  expect (tab.texts(css(".gauge")) == gauges_for(Race(7))) == is_reduced
}

test "nothing that's done at random breaks the page" {
  set_time_limit(180s)
  tab = open_title("/?road=7")
  tab.run_random_steps(40)
  expect tab.count(css(".scene")) == 1
}
