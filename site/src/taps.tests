// Buttons and fingers. Finger 1 steers, and finger 2 is the one that's tried on the buttons.
import test_tabs { BrowserTab, css, wait }
import ./helpers { count_in, open_countdown, open_race, steer_shown, wait_for_results }

with test_tabs

fn steer_left(tab: BrowserTab) { tab.finger_down(css(".wheel"), 40.0, 500.0) }

fn tap(tab: BrowserTab, button: Str) {
  tab.finger_down(button, 20.0, 20.0, finger: 2)
  tab.finger_up(finger: 2)
}

fn is_muted(tab: BrowserTab) -> Bool { tab.attribute("Mute", "aria-pressed") == "true" }

test "Mute and Pause take a tap while another finger steers" {
  set_time_limit(120s)
  tab = open_race("/?road=36", phone: (360, 640), at: 3s)
  steer_left(tab)
  for should_be_muted in [true, false] {
    tap(tab, "Mute")
    expect is_muted(tab) == should_be_muted and steer_shown(tab) == :left
  }

  tap(tab, "Pause")
  expect tab.is_visible("Paused")
  tab.finger_up()
  wait(1s)
  tab.tap("Resume")
  count_in(tab)
  expect tab.is_visible("Pause") and steer_shown(tab) == :straight
  tab.tap("Mute")
  expect is_muted(tab)
}

test "a finger that slides off Take back or Pause, or onto Take back, does nothing" {
  set_time_limit(120s)
  tab = open_race("/?road=36", phone: (360, 640), at: 3s)
  steer_left(tab)
  for button in ["Take back", "Pause"] {
    tab.finger_down(button, 20.0, 20.0, finger: 2)
    tab.finger_move(button, 20.0, 370.0, finger: 2)
    tab.finger_up(finger: 2)
  }

  tab.finger_down(css(".wheel"), 260.0, 400.0, finger: 2)
  tab.finger_move("Take back", 20.0, 20.0, finger: 2)
  tab.finger_up(finger: 2)
  expect tab.texts(css(".take-back small, .count, .pause h2")) == ["3 left"]
}

test "a finger may wobble 8 pixels over a button's edge, but not 9" {
  (pixels, is_tap) = each((9.0, false), (8.0, true))
  tab = open_race("/?road=36", phone: (360, 640), at: 3s)
  y = tab.bounding_box("Pause").height - 2.0
  tab.finger_down("Pause", 20.0, y)
  tab.finger_move("Pause", 20.0, y + pixels)
  tab.finger_up()
  wait(1s)
  expect tab.is_visible("Paused") == is_tap
  expect tab.texts(css(".clock b")) == [if is_tap { "57 s" } else { "56 s" }]
}

table Gesture  | is_tap: Bool {
  tap          | true
  long_press   | true
  slide_within | true
  slide_off    | false
  just_off     | false
  off_and_back | false
  slide_onto   | false
}

// When the steering finger is down, beside the one on the button.
type Steering = not_at_all | throughout | lands_meanwhile | lifts_meanwhile

fn make(tab: BrowserTab, gesture: Gesture, button: Str, steering: Steering) {
  box = tab.bounding_box(button)
  if steering is :throughout | :lifts_meanwhile { steer_left(tab) }
  if gesture == :slide_onto {
    tab.finger_down(css(".wheel"), box.x + 10.0, box.y + box.height + 30.0, finger: 2)
  } else {
    tab.finger_down(button, 10.0, box.height - 6.0, finger: 2)
  }

  if steering == :lands_meanwhile { steer_left(tab) }
  if steering == :lifts_meanwhile { tab.finger_up() }
  if gesture == :long_press { wait(1500ms) }
  if gesture == :just_off { tab.finger_move(button, 10.0, box.height + 6.0, finger: 2) }
  if gesture is :slide_off | :off_and_back {
    tab.finger_move(button, 10.0 - box.x, 200.0 - box.y, finger: 2)
  }

  if gesture is :slide_within | :off_and_back | :slide_onto {
    tab.finger_move(button, 30.0, 10.0, finger: 2)
  }

  tab.finger_up(finger: 2)
}

test "a race's button acts once for a tap and for nothing else, whatever another finger does" {
  set_time_limit(300s)
  steering = each(Steering.all)
  is_held = steering is :throughout | :lands_meanwhile
  tab = open_countdown("/?road=36", phone: (360, 640))
  for button in ["Mute", "Take back", "Pause"] {
    for gesture in Gesture.all {
      tab.press("r")
      wait(2s)
      was_muted = is_muted(tab)
      make(tab, gesture, button, steering)
      acted = if gesture.is_tap { button } else { "" }
      expect (gesture, is_muted(tab) != was_muted) == (gesture, acted == "Mute")
      expect (gesture, tab.texts(css(".take-back small, .pause h2")))
        == (
          gesture,
          match acted {
            "Take back" => ["2 left"]
            "Pause" => ["Paused"]
            else => ["3 left"]
          },
        )

      if acted != "Pause" {
        expect steer_shown(tab) == if is_held { :left } else { :straight }
      }

      if is_held { tab.finger_up() }
    }
  }
}

test "the buttons before and after a race do the same with a finger held on the road as without" {
  set_time_limit(180s)
  is_held = each(false, true)
  tab = open_countdown("/?road=571", phone: (360, 640))
  if is_held { steer_left(tab) }
  for buttons in [["Pause", "Resume"], ["Pause", "Start over"], ["Pause", "Menu", "Start a tour"]] {
    for button in buttons {
      wait(1s)
      for slide in [Gesture.slide_off, :just_off] { make(tab, slide, button, :not_at_all) }
      expect tab.is_visible(button)
      tap(tab, button)
      expect not tab.is_visible(button)
    }

    expect tab.texts(css(".count")) == ["3"]
    expect steer_shown(tab) == if is_held { :left } else { :straight }
  }

  wait_for_results(tab)
  tap(tab, "Race this leg again")
  expect tab.texts(css(".count")) == ["3"]
  expect steer_shown(tab) == if is_held { :left } else { :straight }
}

test "a finger that's put on the road during a pause steers when another resumes the race" {
  tab = open_race("/?road=36", phone: (360, 640), at: 3s)
  tab.tap("Pause")
  wait(1s)
  dialog = tab.bounding_box(css(".pause"))
  tab.finger_down(css(".pause"), 40.0 - dialog.x, 600.0 - dialog.y)
  tap(tab, "Resume")
  expect steer_shown(tab) == :left
  tab.finger_move(css(".wheel"), 320.0, 600.0)
  expect steer_shown(tab) == :right
  tab.finger_up()
  expect steer_shown(tab) == :straight
}

test "a steering finger doesn't press a button that appears under it" {
  tab = open_race("/?road=36", phone: (360, 640), at: 3s)
  tab.press("p")
  button = tab.bounding_box("Start over")
  tab.press("p")
  wait(1s)
  tab.finger_down(css(".wheel"), button.x + 20.0, button.y + 20.0)
  tab.press("p")
  tab.finger_up()
  expect tab.is_visible("Paused") and tab.is_visible("57 s")
}

test "a double tap on Pause leaves the race paused, and an interrupted tap does nothing" {
  tab = open_race("/?road=36", phone: (360, 640), at: 3s)
  tab.finger_down("Take back", 20.0, 20.0)
  tab.cancel_touch()
  expect tab.is_visible("3 left")

  button = tab.bounding_box("Pause")
  tap(tab, "Pause")
  dialog = tab.bounding_box(css(".pause"))
  tab.finger_down(css(".pause"), button.x + 20.0 - dialog.x, button.y + 20.0 - dialog.y)
  tab.finger_up()
  expect tab.is_visible("Paused")
}
