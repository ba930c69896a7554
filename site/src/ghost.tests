import test_tabs { css, wait }
import ./drivings { piloted, unsteered }
import ./helpers { expect_ghost_painted, gauges_for, open_title, race_for, saved_run }

with test_tabs

test "the ghost drives the saved run, and drops nothing in the player's urn" {
  best = piloted(Run(7))
  tab = open_title("/?road=7")
  tab.store(:local, "best-runs", saved_run(best))
  tab.click("Start the race")
  race_for(tab, 4s)
  tab.click("Pause")
  (player, ghost) = (unsteered(7, 160), run.replayed(7, best.driving[..160]).race.ball)
  expect tab.texts(css(".gauge")) == gauges_for(player)
  expect ghost.row() > player.ball.row()
  expect_ghost_painted(tab, player, ghost)
}

// The tested claims in game.stet check the ghost after each of these steps.
test "the ghost waits out a pause, starts over with the player, and stays on its own road" {
  set_time_limit(120s)
  best = piloted(Run(7))
  tab = open_title("/?road=7")
  tab.store(:local, "best-runs", saved_run(best))
  tab.click("Start the race")
  for key in ["p", "p", "r", "p"] {
    wait(3s)
    tab.press(key)
  }

  expect tab.is_visible("59 s")
  tab.click("Menu")
  wait(500ms)
  tab.type("Road", "8")
  tab.click("Start the race")
  wait(3s)
  expect tab.is_visible("59 s")
}
