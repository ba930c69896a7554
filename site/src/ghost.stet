// The player's best runs, and the ghost that drives one of them again beside the player. It has an
// urn and a road of its own, so it leaves the player's alone.
import storage
import ./ball { Ball }
import ./messages
import ./records { Records }
import ./road { Seed }
import ./run { Run }
import ./tour { Leg, Tour }
import ./tour_records { TourRecords }

live saved =
  storage.slot("best-runs", Records {}, shows_notice: false, on.outside_change: restore_finish())

// Tours have a slot of their own, so that a tab with an older version of the page can't drop them.
live saved_tours =
  storage.slot("best-tours", TourRecords {}, shows_notice: false, on.outside_change: restore_tour())

// This tab's latest finish, until it's seen what the next save from another tab did to it.
var unconfirmed: Run? = none
var unconfirmed_tour: Tour? = none

// The best time on this road as the latest race ended, before that race was counted.
pub var ticks_to_beat: Int? = none

// The same for the best score on this tour, as the latest leg ended.
pub var score_to_beat: Int? = none

// The best run as it was when this race began. Another tab may have beaten it since.
var rival: Run? = none

// That run as far as the ghost has got, and its ball a tick ago.
pub var so_far: Run? = none
pub var ball_before = Ball {}

pub fn best_ticks(seed: Seed) -> Int? { Int((try @saved.value.best(seed)).race.ticks) }

pub fn note(attempt: Run) {
  @saved.read_again()
  @ticks_to_beat = best_ticks(attempt.seed)
  if attempt.race.ending() != :finished or attempt.race.is_practice() { return }
  save_finish(attempt)
  @unconfirmed = attempt
}

// A browser has no lock on its storage, so a tab that saves at the same moment can write over a
// finish. That's then noted again, unless the bests have been cleared.
pub fn restore_finish() {
  finish = @unconfirmed.take() else return
  if @saved.found is not none { save_finish(finish) }
}

fn save_finish(finish: Run) {
  @saved.change(it => it.note(finish))
  messages.note_save(:best_runs, @saved.has_failed)
}

pub fn best_score(number: Seed) -> Int? { @saved_tours.value.best_score(number) }

// `attempt` is a try at the tour's next leg.
pub fn note_leg(tour: Tour, attempt: Run) {
  @saved_tours.read_again()
  @score_to_beat = best_score(tour.number)
  after = tour.after(attempt) else return
  if after.score() is none { return }
  save_tour(after)
  @unconfirmed_tour = after
}

pub fn restore_tour() {
  tour = @unconfirmed_tour.take() else return
  if @saved_tours.found is not none { save_tour(tour) }
}

fn save_tour(tour: Tour) {
  @saved_tours.change(it => it.note(tour))
  messages.note_save(:best_tours, @saved_tours.has_failed)
}

pub fn summon_for_leg(number: Seed, leg: Leg) {
  @rival = @saved_tours.value.best(number).map(best => best.finishes[Int(leg)])
  rewind()
}

pub fn summon(seed: Seed) {
  @rival = @saved.value.best(seed)
  rewind()
}

pub fn dismiss() {
  @rival = none
  rewind()
}

// Puts the ghost where it was after this many ticks.
pub fn rewind(to: Size = 0) {
  @so_far = @rival.map(
    best => run.replayed(best.seed, best.driving[..min(to, best.driving.size)], setup: best.setup)
  )
  stand_still()
}

pub fn stand_still() { @ball_before = @so_far?.race.ball else Ball {} }

pub fn drive() {
  best = @rival else return
  if edit @so_far is some(ghost) and best.driving.get(ghost.driving.size) is some(steer) {
    ghost.step(steer)
  }
}
