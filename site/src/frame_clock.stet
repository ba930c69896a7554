// Turns the screen's frames into the race's ticks, so that a race has the same pace at any frame
// rate.
import ./ball { ticks_per_second }

const tick_ms = 1000.0 / F64(ticks_per_second)

// A longer gap between frames counts as this much, so that a stall can't cost the race.
const longest_frame_ms = 250.0

// The time that has passed since the latest tick.
var spare_ms = 0.0
pub live tick_progress = @spare_ms / tick_ms

// Returns the time that this gap between frames counts for.
pub fn add_frame(gap_ms: F64) -> F64 {
  counted_ms = min(gap_ms, longest_frame_ms)
  @spare_ms += counted_ms
  counted_ms
}

// Uses up the time for one tick, or returns false if there isn't enough.
pub fn take_tick() -> Bool {
  if @spare_ms < tick_ms { return false }
  @spare_ms -= tick_ms
  true
}

pub fn restart() { @spare_ms = 0.0 }
