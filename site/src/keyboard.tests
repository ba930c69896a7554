import random
import test_tabs { BrowserTab, css, wait }
import ./ball { Steer }
import ./helpers { count_in, open_countdown, open_race, open_title, steer_shown, wait_for_results }

with test_tabs

test "Escape leaves the race paused, however long it's held" {
  tab = open_race("/?road=7")
  tab.key_down("escape")
  tab.key_repeat("escape")
  tab.key_up("escape")
  expect tab.is_visible("Paused")
}

// The headings and figures that say which screen is showing, and how far its race has got.
fn stage_of(tab: BrowserTab) -> List<Text> { tab.texts(css("h1, h2, .count, .clock b")) }

fn tab_showing(screen: Str) -> BrowserTab {
  tab = if screen == "title" { open_title("/?road=7") } else { open_race("/?road=7") }
  if screen == "pause" { tab.press("p") }
  tab
}

test "a key that's held does what one press does, whichever button has the focus" {
  set_time_limit(180s)
  (screen, button) = each(
    ("title", "Start the race"),
    ("race", "Pause"),
    ("pause", "Resume"),
    ("pause", "Start over"),
    ("pause", "Menu"),
  )
  key = each("escape", "enter", "p", "r")
  tab = tab_showing(screen)
  tab.focus(button)
  tab.key_down(key)
  wait(700ms)
  after_one_press = stage_of(tab)
  for _ in 0..2 {
    tab.key_repeat(key)
    expect stage_of(tab) == after_one_press
  }
}

test "an arrow that's put down during a pause steers when the race goes on" {
  tab = open_race("/?road=7")
  tab.press("p")
  tab.key_down("left")
  tab.press("p")
  count_in(tab)
  expect steer_shown(tab) == :left
}

type Arrow = left | right | a | d
type Step = toggle | enter | pause_or_resume | restart | menu | pass_time

// `down` has the keys in the order they were pressed.
fn steer_for(down: [Arrow]) -> Steer {
  match down.last() {
    some(:left | :a) => :left
    some(:right | :d) => :right
    none => :straight
  }
}

// Opening a page takes most of the time, so this takes a few long walks and not many short ones.
test "the newest key that's down steers, on whichever screen it went down or up" {
  set_time_limit(180s)
  var generator = random.new(each(1..=4)), down = List<Arrow>()
  tab = open_title("/?road=7")
  for _ in 0..120 {
    key = Arrow.all[generator.below(Arrow.all.size)]
    match Step.all[generator.below(Step.all.size)] {
      :toggle if down.has(key) => {
        tab.key_up(key.name)
        down.retain(other => other != key)
      }
      :toggle => {
        tab.key_down(key.name)
        down.push(key)
      }
      :enter => tab.press("enter")
      :pause_or_resume => tab.press("p")
      :restart => tab.press("r")
      :menu => if tab.is_visible("Paused") { tab.click("Menu") }
      :pass_time => wait(2s)
    }

    if tab.is_visible("Pause") { expect steer_shown(tab) == steer_for(down) }
  }

  if not tab.is_visible("Pause") { tab.press("enter") }
  expect steer_shown(tab) == steer_for(down)
}

test "a key that's already down at the title steers" {
  tab = open_title("/?road=7")
  tab.key_down("a")
  tab.press("enter")
  expect steer_shown(tab) == :left
}

test "a key that's still down at the results steers the next race" {
  set_time_limit(180s)
  tab = open_countdown("/?road=7")
  tab.key_down("left")
  wait_for_results(tab)
  expect tab.is_visible("The sun went down")
  tab.press("r")
  expect steer_shown(tab) == :left
}
