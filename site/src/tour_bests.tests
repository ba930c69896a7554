// The page's side of a tour's best: saving it, showing it and racing its ghost.
import json
import test_tabs { BrowserTab, css, wait }
import ./drivings { Swerve, piloted_tour, quick_third_leg, rich_third_leg, second_leg, whole_tour }
import ./helpers {
  expect_ghost_painted, open_title, reach_third_leg, swerve_in_leg, wait_for_results,
}
import ./race { Race }
import ./records { Records }
import ./run { Run }
import ./tour { Tour }
import ./tour_records { TourRecords }
import ./wording

with test_tabs

// A best on road 7, as the first version saved it.
const road_best: Str = embed "golden/road-7-best.json"

fn saved_tour(tour: Tour) -> Text {
  var records = TourRecords {}
  records.note(tour)
  json.encode(records)
}

fn kept(tab: BrowserTab) -> TourRecords? {
  json.decode<TourRecords>(try tab.stored(:local, "best-tours"))
}

// Call this as leg 3's countdown begins. It returns what the results say about the best.
fn finish(tab: BrowserTab, swerve: Swerve) -> List<Text> {
  swerve_in_leg(tab, swerve)
  wait_for_results(tab)
  tab.texts(css(".standing"))
}

// The race after some frames of ten ticks, of which the countdown takes 72.
fn after_frames(attempt: Run, frames: Int) -> Race {
  run.replayed(attempt.seed, attempt.driving[..10 * frames - 72], setup: attempt.setup).race
}

// Call this as a countdown begins. With no steering, it waits until the ghost should be rolling in
// plain view, and ends paused.
fn expect_ghost(tab: BrowserTab, start: Run, best: Run) {
  idle = run.replayed(start.seed, List.filled(400, :straight), setup: start.setup)
  frames = List.filled_by(28, i => 20 + i).first_where(frames => {
    (own, rival) = (after_frames(idle, frames).ball, after_frames(best, frames).ball)
    rival.motion == :rolling
      and 0 <= rival.row() - own.row() < 9
      and (rival.row() > own.row() + 2 or (rival.across - own.across).abs() > 8000)
  }) else panic("the ghost is never in view")

  wait(250ms * frames)
  tab.click("Pause")
  expect_ghost_painted(tab, after_frames(idle, frames), after_frames(best, frames).ball)
  tab.resize(480, 320)
}

test "a tour's best lasts, is only replaced by a higher score, and leaves roads' bests alone" {
  set_time_limit(400s)
  tab = open_title("/?tour=1779")
  tab.store(:local, "best-runs", road_best)
  reach_third_leg(tab)
  expect kept(tab) is none
  expect finish(tab, quick_third_leg)
    == ["Your first finish of this tour. Next time, you race its ghost."]

  tab.reload()
  wait(500ms)
  expect tab.texts(css(".start .hint")) == ["Your best score on tour 1779 is 10.80 s."]
  reach_third_leg(tab)
  expect finish(tab, rich_third_leg) == ["A new best, by 0.45 s!"]
  expect tab.texts(css(".results h1")) == ["You scored 11.25 s"]
  tab.press("r")
  expect finish(tab, quick_third_leg) == ["Your best score is 11.25 s."]
  expect kept(tab)?.best(1779) == whole_tour(rich_third_leg)

  expect tab.stored(:local, "best-runs") == road_best
  tab.visit("/?road=7")
  wait(500ms)
  expect tab.texts(css(".start .hint")) == ["Your best here is 51.30 s. Its ghost will race you."]
  tab.click("Start the race")
  expect_ghost(tab, Run(7), json.decode<Records>(road_best).best(7) else panic("it doesn't finish"))
}

test "a tour's best stays when the leg that set it is raced again and lost" {
  set_time_limit(400s)
  tab = open_title("/?tour=1779")
  reach_third_leg(tab)
  _ = finish(tab, quick_third_leg)
  expect tab.texts(css(".results h1")) == ["You scored 10.80 s"] and tab.is_visible(css(".legs"))

  tab.click("Race this leg again")
  tab.key_down("left")
  wait_for_results(tab)
  expect tab.texts(css(".results h1, .standing"))
    == ["The sun went down", "Your best score is 10.80 s."]
  expect tab.has_text(css("hgroup"), "You covered 67 of 240 rows.") and tab.count(css(".legs")) == 0
  tab.reload()
  expect tab.texts(css(".start .hint")) == ["Your best score on tour 1779 is 10.80 s."]
}

test "a single race is no tour's best, and the title tells the two apart" {
  set_time_limit(180s)
  tour = piloted_tour(36)
  tab = open_title("/?tour=36")
  tab.store(:local, "best-tours", saved_tour(tour))
  tab.click("Start the race")
  wait_for_results(tab)
  expect tab.is_visible("Road 36. Your first finish here. Next time, you race its ghost.")
  expect tab.stored(:local, "best-tours") == saved_tour(tour)

  tab.visit("/?tour=36")
  expect tab.texts(css(".start .hint")) == [
    "Your best score on tour 36 is {wording.seconds(tour.score() else 0)}.",
    "Your best single race on road 36 is 56.82 s.",
  ]
}

test "the best's ghost races in each leg, with the urn and clock that it had" {
  set_time_limit(300s)
  (best, own) = (piloted_tour(1779), whole_tour(quick_third_leg))
  expect best.finishes[1].setup.remembered != own.finishes[1].setup.remembered
  tab = open_title("/?tour=1779")
  tab.store(:local, "best-tours", saved_tour(best))
  tab.click("Start a tour")
  for i, leg in own.finishes {
    expect_ghost(tab, leg, best.finishes[i])
    if i == 2 { break }
    tab.click("Race this leg again")
    if i == 1 { swerve_in_leg(tab, second_leg) }
    wait_for_results(tab)
    expect tab.texts(css(".standing"))
      == ["Your best score is {wording.seconds(best.score() else 0)}."]
    tab.click("Go on to leg {i + 2}")
  }
}

// Each save that's stored here is from a tab that hadn't yet heard of this one's finish.
test "tabs that finish at the same moment keep the higher score, and each other's tours" {
  set_time_limit(400s)
  (quick, rich, other) = (whole_tour(quick_third_leg), whole_tour(rich_third_leg), piloted_tour(7))
  tab = open_title("/?tour=1779")
  reach_third_leg(tab)

  // A tab that the browser has frozen doesn't even hear of a change.
  tab.store(:local, "best-tours", saved_tour(quick), is_heard: false)
  expect finish(tab, rich_third_leg) == ["A new best, by 0.45 s!"]
  tab.store(:local, "best-tours", saved_tour(other))
  wait(1s)
  expect kept(tab)?.best(7) == other and kept(tab)?.best(1779) == rich

  tab.press("r")
  _ = finish(tab, quick_third_leg)
  tab.store(:local, "best-tours", saved_tour(rich))
  wait(1s)
  expect kept(tab)?.best(1779) == rich

  // Bests that someone has cleared don't come back.
  tab.press("r")
  _ = finish(tab, quick_third_leg)
  tab.store(:local, "best-tours", none)
  wait(1s)
  expect kept(tab) is none
}

test "with no room to save it, a tour's best still lasts until the page is closed" {
  set_time_limit(300s)
  tab = open_title("/?tour=1779")
  tab.set_storage_full(true)
  reach_third_leg(tab)
  _ = finish(tab, rich_third_leg)
  expect tab.is_visible("Your changes couldn't be saved on this device.")
  tab.press("r")
  expect finish(tab, quick_third_leg) == ["Your best score is 11.25 s."]
}
