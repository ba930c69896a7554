// The beads that are flying from the ball to the urn. They're only for show, since the urn counts a
// bead as soon as its tile is touched.
import ./ball { Ball, tile_size }
import ./color { Color }

const flight_ms = 700.0

// `progress` goes from 0 to 1.
pub data Toss { color: Color, lane: F64, progress: F64 = 0.0 }

pub var in_flight: List<Toss> = []

pub fn throw(color: Color, from: Ball) {
  @in_flight.push(Toss { color, lane: F64(from.across) / F64(tile_size) })
}

pub fn fly(ms: F64) {
  for edit toss in @in_flight { toss.progress += ms / flight_ms }
  @in_flight.retain(toss => toss.progress < 1.0)
}

pub fn clear() { @in_flight = [] }
