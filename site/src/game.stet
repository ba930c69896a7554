// The race that's on the screen.
import ./ball { Ball, Steer, ticks_per_second }
import ./pilot
import ./run { Run }

const tick_ms = 1000.0 / F64(ticks_per_second)

// A longer gap between frames counts as this much, so that a stall can't cost the race.
const longest_frame_ms = 250.0

pub var run = Run(7)

// The ball as it was a tick ago, and the time that has passed since the latest tick.
pub var ball_before = Ball {}
var spare_ms = 0.0
pub live tick_progress = @spare_ms / tick_ms

// Runs as many whole ticks as fit, so that the frame rate has no effect on the race.
pub fn pass_time(ms: F64) {
  @spare_ms += min(ms, longest_frame_ms)
  while @spare_ms >= tick_ms {
    @spare_ms -= tick_ms
    tick()
  }
}

fn tick() {
  if @run.race.ending() is not none { @run = Run(7) }
  @ball_before = @run.race.ball
  @run.step(pilot.steer(@run.race, :careful))
}
