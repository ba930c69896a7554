// The player's bests on roads and on tours, as they're saved in the browser.
import storage
import ./choice { Choice }
import ./messages { Save }
import ./records { Records }
import ./road { Seed }
import ./run { Run }
import ./tour { Tour }
import ./tour_records { TourRecords }

// A finished race or a complete tour, which is kept if it's a best.
type Finish = race(Run) | tour(Tour)

// Tours have a slot of their own, so that a tab with an older version of the page can't drop them.
live roads =
  storage.slot("best-runs", Records {}, shows_notice: false, on.outside_change: restore(:best_runs))

live tours = storage.slot(
  "best-tours",
  TourRecords {},
  shows_notice: false,
  on.outside_change: restore(:best_tours),
)

// This tab's latest finish in each slot, until it's seen what another tab's next save did to it.
var unconfirmed = Map<Save, Finish>()

// The best time on this road as the latest race ended, before that race was counted.
pub var ticks_to_beat: Int? = none

// The same for the best score on this tour, as the latest leg ended.
pub var score_to_beat: Int? = none

// The run for a ghost to drive: the road's best, or this leg of the tour's best.
pub fn rival_in(choice: Choice) -> Run? {
  match choice {
    :road(seed) => @roads.value.best(seed)
    :tour(tour) => (try @tours.value.best(tour.number)).finishes[tour.finishes.size]
  }
}

pub fn road_ticks(seed: Seed) -> Int? { Int((try @roads.value.best(seed)).race.ticks) }

pub fn tour_score(number: Seed) -> Int? { @tours.value.best_score(number) }

// Call this as a single race ends.
pub fn note_race(attempt: Run) {
  @roads.read_again()
  @ticks_to_beat = road_ticks(attempt.seed)
  if attempt.race.ending() == :finished and not attempt.race.is_practice() { keep(:race(attempt)) }
}

// Call this as a try at the tour's next leg ends.
pub fn note_leg(tour: Tour, attempt: Run) {
  @tours.read_again()
  @score_to_beat = tour_score(tour.number)
  if tour.after(attempt) is some(after) and after.score() is not none { keep(:tour(after)) }
}

fn keep(finish: Finish) {
  slot = save(finish)
  @unconfirmed[slot] = finish
}

// A browser has no lock on its storage, so a tab that saves at the same moment can write over a
// finish. That's then saved again, unless the bests have been cleared.
fn restore(slot: Save) {
  finish = @unconfirmed.swap_remove(slot) else return
  is_cleared = if slot == :best_runs { @roads.found is none } else { @tours.found is none }
  if not is_cleared { save(finish) }
}

// Returns the slot that it went to.
fn save(finish: Finish) -> ignorable Save {
  (slot, has_failed) = match finish {
    :race(attempt) => {
      @roads.change(it => it.note(attempt))
      (Save.best_runs, @roads.has_failed)
    }
    :tour(complete) => {
      @tours.change(it => it.note(complete))
      (Save.best_tours, @tours.has_failed)
    }
  }

  messages.note_save(slot, has_failed)
  slot
}
