// The race that's on the screen.
import ./ball { Ball, ticks_per_second, tile_size }
import ./picture/jar { Toss }
import ./pilot
import ./run { Run }

const tick_ms = 1000.0 / F64(ticks_per_second)

// A longer gap between frames counts as this much, so that a stall can't cost the race.
const longest_frame_ms = 250.0

const toss_ms = 700.0

pub var run = Run(7)
pub var tosses: List<Toss> = []

// The ball as it was a tick ago, and the time that has passed since the latest tick.
pub var ball_before = Ball {}
var spare_ms = 0.0
pub live tick_progress = @spare_ms / tick_ms

// Runs as many whole ticks as fit, so that the frame rate has no effect on the race.
pub fn pass_time(ms: F64) {
  elapsed = min(ms, longest_frame_ms)
  for edit toss in @tosses { toss.progress += elapsed / toss_ms }
  @tosses.retain(toss => toss.progress < 1.0)

  @spare_ms += elapsed
  while @spare_ms >= tick_ms {
    @spare_ms -= tick_ms
    tick()
  }
}

fn tick() {
  if @run.race.ending() is not none { @run = Run(7) }
  @ball_before = @run.race.ball
  beads_before = @run.race.road.urn.beads.size
  @run.step(pilot.steer(@run.race, :careful))
  for bead in @run.race.road.urn.beads[beads_before..] {
    @tosses.push(Toss { color: bead.color, lane: F64(@ball_before.across) / F64(tile_size) })
  }
}
