// How the ball moves. Time passes in ticks, and everything is a whole number, so that a race comes
// out the same on every machine. Speeds are in units a tick.
import ./color { Color }
import ./road { lanes }

pub const ticks_per_second = 40

// A tile is this many units wide, and this many long.
pub const tile_size = 10_000
pub const road_width = lanes * tile_size

pub const top_speed = 1600
pub const hop_length = 2 * tile_size
pub const fall_ticks = 32

// Below this speed the ball speeds up wherever it is, so it can't stall.
const crawl_speed = 500
const steering_speed = 900

pub type Speed = Int where 0 <= it <= top_speed

// How sharply the road turns, from hard left at -100 to hard right at 100.
pub type Bend = Int where -100 <= it <= 100

pub table Steer | direction: Int {
  left          | -1
  straight      | 0
  right         | 1
}

// In each tick the ball's speed moves `pull` thousandths of the way to `pace`, and its sideways
// drift moves `grip` thousandths of the way to what the player is asking for.
data Handling { pace: Speed, pull: Int, grip: Int }

table handling_on(surface: Color?) -> Handling {
  some(:red)   => Handling { pace: top_speed, pull: 60, grip: 150 }
  some(:green) => Handling { pace: 500, pull: 40, grip: 380 }
  some(:blue)  => Handling { pace: 650, pull: 8, grip: 30 }
  else         => Handling { pace: 600, pull: 12, grip: 80 }
}

pub type Motion = rolling | hopping(from: Int) | falling(ticks: Int)

// `across` is measured from the road's left edge, and `along` from the start line.
pub data Ball {
  across: Int = road_width / 2,
  along: Size = 0,
  speed: Speed = 0,
  drift: Int = 0,
  motion: Motion = :rolling,
}

pub fn Ball.row(self) -> Size { @along / tile_size }

// The number of the tile that the ball is touching. It touches none in the air or off the road.
pub fn Ball.contact(self) -> Size? {
  claim (result is not none) == (@motion == :rolling and 0 <= @across < lanes * tile_size)
  claim if result is some(tile) {
    0 <= @across - tile % lanes * tile_size < tile_size
      and 0 <= @along - tile / lanes * tile_size < tile_size
  }

  if @motion != :rolling or not @is_over_road() { return none }
  @row() * lanes + @across / tile_size
}

fn Ball.is_over_road(self) -> Bool { 0 <= @across < road_width }

// Moves the ball on by one tick. `surface` is the color of the tile that it's touching.
pub fn Ball.advance(edit self, steer: Steer, surface: Color?, bend: Bend) {
  // The ball never goes backward, and is never so fast that it could roll past a row.
  claim old @along <= @along <= old @along + top_speed

  if @motion is :falling(ticks) {
    @fall(ticks + 1)
    return
  }

  if surface == :yellow { @motion = :hopping(from: @along) }
  @accelerate(steer, handling_on(surface), bend)
  @along += @speed
  @across += @drift

  if @motion is :hopping(from) and @along - from >= hop_length { @motion = :rolling }
  if @motion == :rolling and not @is_over_road() { @motion = :falling(ticks: 0) }
}

fn Ball.accelerate(edit self, steer: Steer, handling: Handling, bend: Bend) {
  push = if @speed < crawl_speed { 14 } else { 0 }
  @speed = min(@speed + push + (handling.pace - @speed) * handling.pull / 1000, top_speed)

  // A bend throws the ball outward, by the square of its speed.
  @drift -= bend * @speed * @speed / 3_600_000

  // This rounds away from zero, so that the ball does come to run straight.
  slip = steer.direction * steering_speed - @drift
  correction = (slip.abs() * handling.grip).ceil_div(1000)
  @drift += if slip < 0 { -correction } else { correction }
}

// A fallen ball is put back in the middle of the same row, at a standstill.
fn Ball.fall(edit self, ticks: Int) {
  if ticks < fall_ticks {
    @motion = :falling(ticks)
    @across += @drift / 2
  } else {
    self = Ball { along: @along }
  }
}
