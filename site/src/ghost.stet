// The ghost, which drives a best run again beside the player. It has an urn and a road of its own,
// so it leaves the player's alone.
import ./ball { Ball }
import ./run { Run }

// The best run as it was when this race began. Another tab may have beaten it since.
var rival: Run? = none

// That run as far as the ghost has got, and its ball a tick ago.
pub var so_far: Run? = none
pub var ball_before = Ball {}

// Puts a ghost of this run on the start line. With no run, there's no ghost.
pub fn summon(best: Run?) {
  @rival = best
  rewind()
}

pub fn dismiss() { summon(none) }

// Puts the ghost where it was after this many ticks.
pub fn rewind(to: Size = 0) {
  @so_far = @rival.map(
    best => run.replayed(best.seed, best.driving[..min(to, best.driving.size)], setup: best.setup)
  )
  stand_still()
}

pub fn stand_still() { @ball_before = @so_far?.race.ball else Ball {} }

pub fn drive() {
  best = @rival else return
  if edit @so_far is some(ghost) and best.driving.get(ghost.driving.size) is some(steer) {
    ghost.step(steer)
  }
}
