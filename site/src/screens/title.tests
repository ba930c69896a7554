import test_tabs { css, open_tab, role, wait }
import ../drivings { unsteered }
import ../helpers { gauges_for, open_countdown, open_title, race_for, wait_for_results }

with test_tabs

test "with no road in the address, or a bad one, it's the road of the day" {
  tab = open_tab(each("/", "/?road=0", "/?road=red"))
  expect tab.value("Road") == "20270301"
}

test "the hint about keys names each of them" {
  expect open_title("/?road=7").texts(css(".with-keys kbd")) == ["←", "→", "A", "D", "P", "R", "B"]
}

test "a typed road goes in the address, and it's the one that's raced" {
  tab = open_title("/?road=7")
  tab.type("Road", "4242")
  expect tab.address() == "/?road=4242"
  tab.press("enter")
  race_for(tab, 4s)

  expect tab.texts(css(".gauge")) == gauges_for(unsteered(4242, 160))
  tab.reload()
  expect tab.value("Road") == "4242"
}

test "a road that isn't a number can't be started, until the dice replace it" {
  tab = open_title("/?road=7")
  tab.type("Road", "park")
  expect tab.is_disabled("Start the race")
  expect tab.texts(role(:alert)) == ["A road is a whole number from 1 to 99999999."]
  tab.click("Pick a road at random")
  expect tab.is_enabled("Start the race") and tab.value("Road") != "7"
  expect tab.address() == "/?road={tab.value("Road")}"
}

test "a tour in the address is ready to start, and outranks a road if its number is valid" {
  tab = open_title(each("/?tour=60", "/?tour=60&road=7", "/?road=7&tour=60"))
  expect tab.value("Tour") == "60" and tab.is_focused("Start a tour")
  tab.press("enter")
  expect tab.texts(css(".prize small")) == ["Leg 1 of 3"]
}

test "with a bad tour in the address, it's the road that opens" {
  tab = open_title("/?tour={each("0", "", "red", "100000000")}&road=7")
  expect tab.value("Road") == "7" and tab.is_focused("Start the race")
}

test "a typed tour goes in the address, and the title names its roads" {
  tab = open_title("/?tour=60")
  tab.type("Tour", "99999999")
  expect tab.address() == "/?tour=99999999" and tab.is_visible("roads 99999999, 1 and 2")
  tab.type("Tour", "park")
  expect tab.is_disabled("Start a tour") and tab.is_disabled("Start the race")
  expect tab.texts(role(:alert)) == ["A tour is a whole number from 1 to 99999999."]
}

test "the same number starts a tour or a single race, and the address says which" {
  tab = open_title("/?road=7")
  tab.click("Start a tour")
  expect tab.address() == "/?tour=7" and tab.count(css(".briefing, .prize")) == 2
  tab.reload()
  tab.click("Start the race")
  expect tab.address() == "/?road=7" and tab.count(css(".briefing, .prize")) == 0
}

// The tests' clock starts on 1 March 2027.
test "the road of the day leaves the address bare, until a tour has been chosen" {
  set_time_limit(180s)
  tab = open_countdown("/")
  wait_for_results(tab)
  expect tab.texts(css(".results h1")) == ["The sun went down"]
  expect tab.has_text(css("hgroup"), "You covered 181 of 240 rows.") and tab.address() == "/"
  tab.click("Copy a link to it")
  expect (tab.copied() else "").ends_with("/?road=20270301")

  tab.click("Menu")
  expect tab.address() == "/"
  tab.click("Start a tour")
  expect tab.address() == "/?tour=20270301"

  tab.click("Pause")
  tab.click("Menu")
  tab.click("Start the race")
  expect tab.address() == "/?road=20270301" and tab.is_visible("Take back")
}
