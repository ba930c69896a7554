import test_tabs { wait }
import ./helpers { open_race }

expect frequency(9).is_near(440.0, 0.1)

test "muting doesn't stop the race, and is remembered" with test_tabs {
  tab = open_race("/?road=7")
  tab.click("Mute")
  wait(1s)
  expect tab.is_visible("59 s")
  tab.reload()
  expect tab.attribute("Mute", "aria-pressed") == "true"
  tab.click("Mute")
  expect tab.attribute("Mute", "aria-pressed") == "false"
}
