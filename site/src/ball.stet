// How the ball moves. Time passes in ticks, and everything is a whole number, so that a race comes
// out the same on every machine. Speeds are in units a tick.
import ./color { Color }
import ./road { lanes }

pub const ticks_per_second = 40

// A tile is this many units wide, and this many long.
pub const tile_size = 10_000
pub const road_width = lanes * tile_size

pub const top_speed = 1600
pub const hop_length = 2 * tile_size
pub const fall_ticks = 32

// Below this speed the ball speeds up wherever it is, so it can't stall.
const crawl_speed = 500
const steering_speed = 900

pub type Speed = Int where 0 <= it <= top_speed

// How sharply the road turns, from hard left at -100 to hard right at 100.
pub type Bend = Int where -100 <= it <= 100

pub table Steer | direction: Int {
  left          | -1
  straight      | 0
  right         | 1
}

// In each tick the ball's speed moves `pull` thousandths of the way to `pace`, and its sideways
// drift moves `grip` thousandths of the way to what the player is asking for.
data Handling { pace: Speed, pull: Int, grip: Int }

table handling_on(surface: Color?) -> Handling {
  some(:red)   => Handling { pace: top_speed, pull: 60, grip: 150 }
  some(:green) => Handling { pace: 500, pull: 40, grip: 380 }
  some(:blue)  => Handling { pace: 650, pull: 8, grip: 30 }
  else         => Handling { pace: 600, pull: 12, grip: 80 }
}

pub type Motion = rolling | hopping(from: Int) | falling(ticks: Int)

// `across` is measured from the road's left edge, and `along` from the start line.
pub data Ball {
  across: Int = road_width / 2,
  along: Size = 0,
  speed: Speed = 0,
  drift: Int = 0,
  motion: Motion = :rolling,
}

pub fn Ball.row(self) -> Size {
  claim 0 <= @along - result * tile_size < tile_size

  @along / tile_size
}

// The number of the tile that the ball is touching. It touches none in the air or off the road.
pub fn Ball.contact(self) -> Size? {
  claim (result is not none) == (@motion == :rolling and 0 <= @across < lanes * tile_size)
  claim if result is some(tile) {
    0 <= @across - tile % lanes * tile_size < tile_size
      and 0 <= @along - tile / lanes * tile_size < tile_size
  }

  if @motion != :rolling or not @is_over_road() { return none }
  @row() * lanes + @across / tile_size
}

// No bend can throw the ball sideways faster than this, even on blue.
const top_drift = 3500

// Bounds on any ball that left the start this many ticks ago, which keep its sums from overflowing.
pub spec fn Ball.is_within_reach(self, ticks: Int) -> Bool {
  @drift.abs() <= top_drift
    and (@across - road_width / 2).abs() <= top_drift * ticks
    and @along <= top_speed * ticks
    and match @motion {
      :rolling => true
      :hopping(from) => 0 <= from <= @along
      :falling(fallen) => 0 <= fallen < fall_ticks
    }
}

fn Ball.is_over_road(self) -> Bool { 0 <= @across < road_width }

// Moves the ball on by one tick. `surface` is the color of the tile that it's touching.
pub fn Ball.advance(edit self, steer: Steer, surface: Color?, bend: Bend) {
  // The ball never goes backward, and is never so fast that it could roll past a row.
  claim old @along <= @along <= old @along + top_speed

  // Unless it's falling, it moves by its speed and its drift, and it can't stall.
  claim if old @motion is not :falling(_) {
    @along == old @along + @speed and @across == old @across + @drift and @speed > 0
  }

  // Yellow starts a hop that's two rows long. A fall costs time and gains no ground, and ends in
  // the middle of the road, at a standstill.
  claim match old @motion {
    :falling(ticks) if ticks + 1 < fall_ticks =>
      @motion == :falling(ticks + 1) and @along == old @along
    :falling(_) => self == Ball { across: lanes * tile_size / 2, along: old @along }
    _ if surface == :yellow => @motion == :hopping(from: old @along)
    :hopping(from) if @along - from < 2 * tile_size => @motion == :hopping(from)
    else => @motion == if 0 <= @across < lanes * tile_size { :rolling } else { :falling(0) }
  }

  if @motion is :falling(ticks) {
    @fall(ticks + 1)
    return
  }

  if surface == :yellow { @motion = :hopping(from: @along) }
  @accelerate(steer, handling_on(surface), bend)
  @along += @speed
  @across += @drift

  if @motion is :hopping(from) and @along - from >= hop_length { @motion = :rolling }
  if @motion == :rolling and not @is_over_road() { @motion = :falling(ticks: 0) }
}

fn Ball.accelerate(edit self, steer: Steer, handling: Handling, bend: Bend) {
  push = if @speed < crawl_speed { 14 } else { 0 }
  @speed = min(@speed + push + (handling.pace - @speed) * handling.pull / 1000, top_speed)

  // A bend throws the ball outward, by the square of its speed.
  @drift -= bend * @speed * @speed / 3_600_000

  // This rounds away from zero, so that the ball does come to run straight.
  slip = steer.direction * steering_speed - @drift
  correction = (slip.abs() * handling.grip).ceil_div(1000)
  @drift += if slip < 0 { -correction } else { correction }
}

// A fallen ball is put back in the middle of the same row, at a standstill.
fn Ball.fall(edit self, ticks: Int) {
  if ticks < fall_ticks {
    @motion = :falling(ticks)
    @across += @drift / 2
  } else {
    self = Ball { along: @along }
  }
}

// The ball as it will be in a tick. Claims use this, since they can't call a function that edits.
pub fn Ball.advanced(take self, steer: Steer, surface: Color?, bend: Bend) -> Ball {
  var ball = self
  ball.advance(steer, surface, bend)
  ball
}

// The lemmas below compare two ticks from the same ball. Each is for the ticks that don't overflow,
// which `Race.step` shows is all that a race can have.

// On any surface and in any bend, a steer takes the ball further its way than any other does.
pub proof fn steering_works(ball: Ball, one: Steer, other: Steer, surface: Color?, bend: Bend) {
  require ball.motion is not :falling(_)
  require (one, other) is (:left, :straight) | (:straight, :right) | (:left, :right)
  claim if ball.advanced(one, surface, bend) returns to_left
      and ball.advanced(other, surface, bend) returns to_right {
    to_left.across < to_right.across
  }
}

pub proof fn bends_never_pull_inward(ball: Ball, steer: Steer, surface: Color?, bend: Bend) {
  claim if ball.advanced(steer, surface, bend) returns in_bend
      and ball.advanced(steer, surface, 0) returns on_straight {
    if bend > 0 {
      in_bend.across <= on_straight.across
    } else {
      in_bend.across >= on_straight.across
    }
  }
}

pub proof fn red_is_fastest(ball: Ball, steer: Steer, color: Color, bend: Bend) {
  claim if ball.advanced(steer, :red, bend) returns on_red
      and ball.advanced(steer, color, bend) returns on_other {
    on_other.speed <= on_red.speed
  }
}

// Grip is how near the drift comes to what the player is asking for.
pub proof fn green_grips_most_and_blue_least(ball: Ball, steer: Steer, more: Color, less: Color) {
  require more == :green or less == :blue

  spec wanted = steer.direction * steering_speed
  claim if ball.advanced(steer, more, 0) returns gripping
      and ball.advanced(steer, less, 0) returns slipping {
    (wanted - gripping.drift).abs() <= (wanted - slipping.drift).abs()
  }
}
