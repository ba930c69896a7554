// The page's side of a road's best: saving it and showing it. tour_bests.tests has the tours'.
import json
import test_tabs { css, wait }
import ./ball { Steer }
import ./drivings { piloted }
import ./helpers { open_title, saved_run, wait_for_results }
import ./wording

with test_tabs

// With no steering, road 36 takes 56.82 s. This swerve makes it 57.07 s.
fn slow_run() -> Run {
  steers = List.filled_by(2283, tick => if 1930 <= tick < 1942 { Steer.left } else { :straight })
  run.replayed(36, steers)
}

// Road 36 is one of the rare roads that can be finished with no steering.
test "a finish is timed, and is still the best after a reload" {
  set_time_limit(180s)
  tab = open_title("/?road=7")
  tab.type("Road", "36")
  tab.click("Start the race")
  wait_for_results(tab)
  expect tab.texts(css(".results h1")) == ["Finished in 56.82 s"]
  expect tab.is_visible("Road 36. Your first finish here. Next time, you race its ghost.")

  tab.reload()
  expect tab.is_visible("Your best here is 56.82 s. Its ghost will race you.")
  tab.type("Road", "999")
  expect not tab.has_text(css(".start"), "Your best")
}

// Road 60 needs no steering either, and is quicker.
test "of two tabs that race at once, a first finish is kept and a slower one changes nothing" {
  set_time_limit(300s)
  best = piloted(Run(36))
  expect best.race.ending() == :finished and best.race.ticks < 2273

  (slower, first) = (open_title("/?road=7"), open_title("/?road=7"))
  slower.store(:local, "best-runs", saved_run(best))
  for (tab, road) in [(slower, "36"), (first, "60")] {
    tab.type("Road", road)
    tab.click("Start the race")
  }

  wait_for_results(slower)
  expect first.texts(css(".results h1")) == ["Finished in 56.00 s"]
  expect slower.texts(css(".results h1")) == ["Finished in 56.82 s"]
  expect slower.is_visible("Road 36. Your best is {wording.seconds(best.race.ticks)}.")

  kept = json.decode<Records>(slower.stored(:local, "best-runs") else "")
  expect kept.drivings.size == 2 and kept.best(36) == best
  expect kept.drivings.get("60") == "s".repeat(2240)
}

test "a finish isn't called the first if another tab saved a faster one during a pause" {
  set_time_limit(180s)
  best = piloted(Run(36))
  tab = open_title("/?road=7")
  tab.type("Road", "36")
  tab.click("Start the race")
  tab.press("p")
  tab.store(:local, "best-runs", saved_run(best))
  tab.press("p")
  wait_for_results(tab)
  expect tab.texts(css(".results .hint"))
    == ["Road 36. Your best is {wording.seconds(best.race.ticks)}."]
}

test "the results go by the best that's saved when the race ends, whatever it began with" {
  set_time_limit(300s)
  (at_start, at_end, road, said) = each<(Run?, Run?, Int, Text)>(
    (none, some(slow_run()), 36, "A new best, by 0.25 s!"),
    (some(slow_run()), some(piloted(Run(36))), 36, "Your best is 48.50 s."),
    (some(piloted(Run(36))), none, 36, "Your first finish here. Next time, you race its ghost."),
    (none, some(piloted(Run(7))), 7, "Your best is {wording.seconds(piloted(Run(7)).race.ticks)}."),
  )
  tab = open_title("/?road=7")
  tab.store(:local, "best-runs", at_start.map(saved_run))
  tab.type("Road", "{road}")
  tab.click("Start the race")

  // A tab that the browser has frozen doesn't even hear of the change.
  tab.store(:local, "best-runs", at_end.map(saved_run), is_heard: false)
  wait_for_results(tab)
  expect tab.texts(css(".results .hint")) == ["Road {road}. {said}"]
}

test "with no room to save it, a best still lasts until the page is closed" {
  set_time_limit(300s)
  tab = open_title("/?road=7")
  tab.set_storage_full(true)
  tab.type("Road", "36")
  tab.click("Start the race")
  wait_for_results(tab)
  expect tab.is_visible("Your changes couldn't be saved on this device.")

  tab.press("r")
  tab.key_down("left")
  wait_for_results(tab)
  expect tab.texts(css(".results h1")) == ["The sun went down"]
  expect tab.texts(css(".results .hint")) == ["Road 36. Your best is 56.82 s."]
}

// Finishes road 36 in 56.82 s. Then comes a save from a tab that hadn't yet heard of that.
fn overwritten_by(text: Text?) -> Records? {
  tab = open_title("/?road=7")
  tab.type("Road", "36")
  tab.click("Start the race")
  wait(59s)
  expect tab.texts(css(".verdict")) == ["Finished in 56.82 s"]
  tab.store(:local, "best-runs", text)
  wait(1s)
  json.decode<Records>(try tab.stored(:local, "best-runs"))
}

test "two tabs that finish at the same moment both keep their finish" {
  set_time_limit(180s)
  kept = overwritten_by(saved_run(piloted(Run(7)))) else panic("nothing is saved")
  expect kept.best(7) == piloted(Run(7)) and kept.best(36)?.race.ticks == 2273
}

test "of two finishes at the same moment on one road, the faster is kept, whichever was saved last" {
  set_time_limit(180s)
  other = each(slow_run(), piloted(Run(36)))
  expect overwritten_by(saved_run(other))?.best(36)?.race.ticks == min(other.race.ticks, 2273)
}

test "bests that someone has cleared don't come back" {
  set_time_limit(180s)
  expect overwritten_by(none) is none
}

test "the computer's finish behind the title isn't saved" {
  set_time_limit(180s)
  demo = piloted(Run(7))
  tab = open_title("/?road=7")
  tab.resize(800, 400)
  wait(25ms * demo.race.ticks - 2s)
  late = tab.texts(css(".gauge small"))

  // The urn is small again once the computer has finished and started over.
  wait(4s)
  expect demo.race.ending() == :finished
    and beads_in(tab.texts(css(".gauge small"))) < beads_in(late)
  expect tab.stored(:local, "best-runs") is none
}

fn beads_in(gauges: [Text]) -> Int {
  gauges.sum(gauge => gauge.cut(' ').0.to_int() else panic("it has no count"))
}
