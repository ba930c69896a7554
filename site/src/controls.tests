import test_tabs { BrowserTab, css, wait }
import ./helpers { count_in, gauges_for, open_countdown, open_race, steer_shown, wait_for_results }
import ./race { Race }

with test_tabs

// Lets some frames of four ticks pass, and checks that the page has been steered this way
// meanwhile.
fn expect_steering(tab: BrowserTab, edit model: Race, steer: Steer, frames: Int) {
  tab.set_frame_rate(10)
  wait(100ms * frames)
  for _ in 0..4 * frames { model.step(steer) }
  expect tab.texts(css(".gauge")) == gauges_for(model)
  expect steer_shown(tab) == steer
}

test "of two held keys the newer steers, and the older takes over when it's let go" {
  tab = open_race("/?road=7")
  var model = Race(7)
  tab.key_down("a")
  expect_steering(tab, edit model, :left, 4)
  tab.key_down("right")
  expect_steering(tab, edit model, :right, 8)
  tab.key_up("right")
  expect_steering(tab, edit model, :left, 5)
  tab.key_up("a")
  expect_steering(tab, edit model, :straight, 10)
}

test "a finger steers toward its side, until it's lifted or interrupted" {
  tab = open_race("/?road=7")
  var model = Race(7)
  tab.finger_down(css(".wheel"), 400.0, 200.0)
  expect_steering(tab, edit model, :right, 4)
  tab.finger_move(css(".wheel"), 80.0, 200.0)
  expect_steering(tab, edit model, :left, 5)
  tab.finger_down(css(".wheel"), 400.0, 200.0, finger: 2)
  expect_steering(tab, edit model, :right, 4)
  tab.finger_up(finger: 2)
  expect_steering(tab, edit model, :left, 3)
  tab.cancel_touch()
  expect_steering(tab, edit model, :straight, 10)
}

test "a key that's let go during a pause doesn't go on steering" {
  tab = open_race("/?road=7")
  var model = Race(7)
  tab.key_down("left")
  expect_steering(tab, edit model, :left, 3)
  tab.press("p")
  tab.key_up("left")
  tab.click("Resume")
  count_in(tab)
  expect_steering(tab, edit model, :straight, 10)
}

test "hiding the tab lets go of a key that the page never hears go up" {
  set_time_limit(180s)
  tab = open_race("/?road=36", at: 20s)
  tab.key_down("left")
  expect steer_shown(tab) == :left
  tab.hide()
  wait(5s)
  tab.show()
  expect tab.texts(css(".clock > *, .pause h2")) == ["40 s", "80 of 240 rows", "Paused"]

  tab.click("Resume")
  expect tab.count(css(".pads span")) == 2 and steer_shown(tab) == :straight
  wait_for_results(tab)
  expect tab.texts(css(".results h1")) == ["Finished in 56.82 s"]
  expect tab.is_visible("Road 36. Your first finish here. Next time, you race its ghost.")
}

test "a finger that's lifted only at the results doesn't steer the next race" {
  set_time_limit(180s)
  tab = open_countdown("/?road=7")
  tab.finger_down(css(".wheel"), 80.0, 200.0)
  wait_for_results(tab)
  tab.finger_up()
  tab.click("New road")
  expect tab.is_visible("60 s") and tab.address() != "/?road=7"
  expect steer_shown(tab) == :straight
}
