// The player's best runs, and the ghost that drives one of them again beside the player. It has an
// urn and a road of its own, so it leaves the player's alone.
import storage
import ./ball { Ball }
import ./records { Records }
import ./road { Seed }
import ./run { Run }

live saved = storage.slot("best-runs", Records {}, on.outside_change: restore_finish())

// This tab's latest finish, until it's seen what the next save from another tab did to it.
var unconfirmed: Run? = none

// The best time on this road as the latest race ended, before that race was counted.
pub var ticks_to_beat: Int? = none

// The best run as it was when this race began. Another tab may have beaten it since.
var rival: Run? = none

// That run as far as the ghost has got, and its ball a tick ago.
pub var so_far: Run? = none
pub var ball_before = Ball {}

pub fn best_ticks(seed: Seed) -> Int? { Int((try @saved.value.best(seed)).race.ticks) }

pub fn note(attempt: Run) {
  @saved.read_again()
  @ticks_to_beat = best_ticks(attempt.seed)
  if attempt.race.ending() != :finished { return }
  @saved.change(it => it.note(attempt))
  @unconfirmed = attempt
}

// A browser has no lock on its storage, so a tab that saves at the same moment can write over a
// finish. That's then noted again, unless the bests have been cleared.
pub fn restore_finish() {
  finish = @unconfirmed.take() else return
  if @saved.found is not none { @saved.change(it => it.note(finish)) }
}

pub fn summon(seed: Seed) {
  @rival = @saved.value.best(seed)
  rewind()
}

pub fn dismiss() {
  @rival = none
  rewind()
}

pub fn rewind() {
  @so_far = @rival.map(best => Run(best.seed))
  stand_still()
}

pub fn stand_still() { @ball_before = @so_far?.race.ball else Ball {} }

pub fn drive() {
  best = @rival else return
  if edit @so_far is some(ghost) and best.driving.get(ghost.driving.size) is some(steer) {
    ghost.step(steer)
  }
}
