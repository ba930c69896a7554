import test_tabs
import ./helpers { start_race }

with test_tabs

test "Escape leaves the race paused, however long it's held" {
  tab = start_race()
  tab.key_down("escape")
  tab.key_repeat("escape")
  tab.key_up("escape")
  expect tab.is_visible("Paused")
}
