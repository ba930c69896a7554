// Buttons and fingers. Finger 1 steers, and finger 2 is the one that's tried on the buttons.
import test_tabs { BrowserTab, css, wait }
import ./helpers { count_in, start_on_phone, steer_shown }

with test_tabs

fn steer_left(tab: BrowserTab) { tab.finger_down(css(".wheel"), 40.0, 500.0) }

fn tap(tab: BrowserTab, button: Str) {
  tab.finger_down(button, 20.0, 20.0, finger: 2)
  tab.finger_up(finger: 2)
}

fn is_muted(tab: BrowserTab) -> Bool { tab.attribute("Mute", "aria-pressed") == "true" }

// Returns three seconds into a race on road 36.
fn racing() -> BrowserTab {
  tab = start_on_phone(360, 640)
  count_in(tab)
  wait(3s)
  tab
}

test "Mute and Pause take a tap while another finger steers" {
  set_time_limit(120s)
  tab = racing()
  steer_left(tab)
  for should_be_muted in [true, false] {
    tap(tab, "Mute")
    expect is_muted(tab) == should_be_muted and steer_shown(tab) == :left
  }

  tap(tab, "Pause")
  expect tab.is_visible("Paused")
  tab.finger_up()
  wait(1s)
  tab.tap("Resume")
  count_in(tab)
  expect tab.is_visible("Pause") and steer_shown(tab) == :straight
  tab.tap("Mute")
  expect is_muted(tab)
}

test "a finger that slides off Take back or Pause, or onto Take back, does nothing" {
  set_time_limit(120s)
  tab = racing()
  steer_left(tab)
  for button in ["Take back", "Pause"] {
    tab.finger_down(button, 20.0, 20.0, finger: 2)
    tab.finger_move(button, 20.0, 370.0, finger: 2)
    tab.finger_up(finger: 2)
  }

  tab.finger_down(css(".wheel"), 260.0, 400.0, finger: 2)
  tab.finger_move("Take back", 20.0, 20.0, finger: 2)
  tab.finger_up(finger: 2)
  expect tab.texts(css(".take-back small, .count, .pause h2")) == ["3 left"]
}
