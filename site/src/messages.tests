// Messages, such as that a link was copied or that a save failed, and the race that follows them.
import test_tabs { BrowserTab, css, wait }
import ./ball { Steer }
import ./helpers { count_in, open_phone, start_on_phone, steer_shown, wait_for_results }

with test_tabs

const copied = "Copied. It starts from the same tiles and bends."
const not_saved = "Your changes couldn't be saved on this device."

// The step fails if anything lies over the pad.
fn expect_pads_to_steer(tab: BrowserTab) {
  for i, pad in tab.bounding_boxes(css(".pads span")) {
    tab.finger_down(css(".wheel"), pad.x + pad.width / 2.0, pad.y + pad.height / 2.0)
    expect steer_shown(tab) == [Steer.left, :right][i]
    tab.finger_up()
  }
}

test "the message that a link was copied doesn't follow the player into the next race" {
  set_time_limit(180s)
  tab = open_phone(360, 640, address: "/?road=571")
  tab.tap("Start the race")
  wait_for_results(tab)
  tab.tap("Copy a link to it")
  expect tab.is_visible(copied)
  wait(1s)
  tab.tap("Race again")
  expect not tab.is_visible(copied)
  count_in(tab)
  expect not tab.is_visible(copied)
  expect_pads_to_steer(tab)
}

test "the results say that a save failed, and the next race doesn't, even when Mute isn't saved" {
  set_time_limit(180s)
  tab = start_on_phone(360, 640)
  tab.set_storage_full(true)
  wait_for_results(tab)
  expect tab.is_visible("Finished in 56.82 s") and tab.is_visible(not_saved)

  tab.tap("Race again")
  expect not tab.is_visible(not_saved)
  expect_pads_to_steer(tab)
  count_in(tab)
  wait(3s)
  tab.tap("Mute")
  expect tab.attribute("Mute", "aria-pressed") == "true" and not tab.is_visible(not_saved)
  expect_pads_to_steer(tab)
}
