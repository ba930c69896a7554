// Messages, such as that a link was copied or that a save failed, and the race that follows them.
import test_tabs { BoundingBox, BrowserTab, becomes_true, css, wait }
import ./ball { Steer }
import ./helpers {
  count_in, open_countdown, open_title, race_for, steer_shown, wait_for_results, wait_for_verdict,
}

with test_tabs

const copied = "Copied. It starts from the same tiles and bends."
const not_saved = "Your changes couldn't be saved on this device."

// The step fails if anything lies over the pad.
fn expect_pads_to_steer(tab: BrowserTab) {
  for i, pad in tab.bounding_boxes(css(".pads span")) {
    tab.finger_down(css(".wheel"), pad.x + pad.width / 2.0, pad.y + pad.height / 2.0)
    expect steer_shown(tab) == [Steer.left, :right][i]
    tab.finger_up()
  }
}

test "the message that a link was copied doesn't follow the player into the next race" {
  set_time_limit(180s)
  tab = open_countdown("/?road=571", phone: (360, 640))
  wait_for_results(tab)
  tab.tap("Copy a link to it")
  expect tab.is_visible(copied)
  wait(1s)
  tab.tap("Race again")
  expect not tab.is_visible(copied)
  count_in(tab)
  expect not tab.is_visible(copied)
  expect_pads_to_steer(tab)
}

test "the results say that a save failed, and the next race doesn't, even when Mute isn't saved" {
  set_time_limit(180s)
  tab = open_countdown("/?road=36", phone: (360, 640))
  tab.set_storage_full(true)
  wait_for_results(tab)
  expect tab.is_visible("Finished in 56.82 s") and tab.is_visible(not_saved)

  tab.tap("Race again")
  expect not tab.is_visible(not_saved)
  expect_pads_to_steer(tab)
  race_for(tab, 3s)
  tab.tap("Mute")
  expect tab.attribute("Mute", "aria-pressed") == "true" and not tab.is_visible(not_saved)
  expect_pads_to_steer(tab)
}

type Cause = copied_link | failed_best | failed_mute

fn cause_message(tab: BrowserTab, cause: Cause) {
  tab.set_storage_full(cause != :copied_link)
  if cause == :failed_mute {
    tab.tap("Mute")
  } else {
    tab.tap("Start the race")
    wait_for_results(tab)
  }

  if cause == :copied_link { tab.tap("Copy a link to it") }
  expect tab.is_visible(if cause == :copied_link { copied } else { not_saved })
}

fn expect_only_the_stage(tab: BrowserTab) {
  expect tab.texts(css("body")) == tab.texts(css(".stage"))
}

test "a race shows nothing but its stage, whatever was said before it, and however it's begun" {
  set_time_limit(300s)
  tab = open_title("/?road=36", phone: (360, 640))
  cause_message(tab, each(Cause.all))
  tab.focus(css(".primary"))
  for keys in [["enter"], ["r"], ["p", "p"], ["b"]] {
    for key in keys { tab.press(key) }
    expect tab.texts(css(".count")) == ["3"]
    expect_only_the_stage(tab)
    count_in(tab)
    expect_only_the_stage(tab)
    expect_pads_to_steer(tab)
  }
}

// A thumb that's still on a pad as the race ends could dismiss it unread.
test "each race's failed save is told at its results, and not before" {
  set_time_limit(300s)
  tab = open_title("/?road=36", phone: (360, 640))
  tab.set_storage_full(true)
  for road in ["36", "60"] {
    tab.type("Road", road)
    tab.tap("Start the race")
    wait_for_verdict(tab)
    expect_only_the_stage(tab)
    wait_for_results(tab)
    expect tab.is_visible(not_saved)
    tab.tap("Dismiss")
    expect not tab.is_visible(not_saved)
    tab.tap("Menu")
  }
}

test "a failed save is no longer told once it has been made good" {
  tab = open_title("/?road=36", phone: (360, 640))
  cause_message(tab, :failed_mute)
  tab.set_storage_full(false)
  tab.tap("Mute")
  expect not tab.is_visible(not_saved)
}

// The screen is upright, since on a wide one the message lies over the title's Mute.
test "two failed saves are told in one message, which stays until both have been made good" {
  set_time_limit(180s)
  tab = open_title("/?road=36", phone: (360, 640))
  tab.set_storage_full(true)
  tab.tap("Mute")
  tab.tap("Start the race")
  wait_for_results(tab)
  expect tab.count(css(".toast")) == 1 and tab.is_visible(not_saved)

  tab.tap("Menu")
  tab.set_storage_full(false)
  tab.tap("Mute")
  expect tab.attribute("Mute", "aria-pressed") == "false" and tab.is_visible(not_saved)

  tab.tap("Start the race")
  wait_for_results(tab)
  expect not tab.is_visible(not_saved) and tab.is_visible("Road 36. Your best is 56.82 s.")
  tab.reload()
  expect tab.is_visible("Your best here is 56.82 s. Its ghost will race you.")
}

test "in a race, a press on anything but a button steers" {
  set_time_limit(180s)
  (width, height, address) =
    each((360, 640, "/?road=36"), (568, 320, "/?road=36"), (360, 640, "/?tour=1779"))
  tab = open_countdown(address, phone: (width, height))
  buttons = tab.bounding_boxes(css(".stage button"))
  for box in tab.bounding_boxes(css(".stage > *, .gauge, .pads span")) {
    for (x, y) in [
      (box.x + 2.0, box.y + 2.0),
      (box.x + box.width - 2.0, box.y + box.height - 2.0),
    ] {
      point = BoundingBox { x, y, width: 1.0, height: 1.0 }
      if box.height == 0.0 or buttons.any(button => button.overlaps(point)) { continue }
      tab.point_at(css(".wheel"), x, y)
      tab.pointer_down()
      expect steer_shown(tab) == if 2.0 * x < F64(width) { :left } else { :right }
      tab.pointer_up()
    }
  }
}
