import test_tabs { css, open_tab, role, wait }
import ../helpers { gauges_for, open_game }
import ../race { Race }

with test_tabs

test "with no road in the address, or a bad one, it's the road of the day" {
  tab = open_tab(each("/", "/?road=0", "/?road=red"))
  expect tab.value("Road") == "20270301"
}

test "a typed road goes in the address, and it's the one that's raced" {
  tab = open_game()
  tab.type("Road", "4242")
  expect tab.address() == "/?road=4242"
  tab.press("enter")
  wait(5800ms)

  var model = Race(4242)
  for _ in 0..160 { model.step(:straight) }
  expect tab.texts(css(".gauge")) == gauges_for(model)
  tab.reload()
  expect tab.value("Road") == "4242"
}

test "a road that isn't a number can't be started, until the dice replace it" {
  tab = open_game()
  tab.type("Road", "park")
  expect tab.is_disabled("Start the race")
  expect tab.texts(role(:alert)) == ["A road is a whole number from 1 to 99999999."]
  tab.click("Pick a road at random")
  expect tab.is_enabled("Start the race") and tab.value("Road") != "7"
  expect tab.address() == "/?road={tab.value("Road")}"
}
