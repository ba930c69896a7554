// One race: the ball on its road, the clock, and how it all ends.
import ./ball { Ball, Bend, Steer, ticks_per_second, tile_size }
import ./bends
import ./color { Color }
import ./road { Road, Seed, keeps_tiles, lanes }
import ./urn { Bead, Memory, Urn }

pub const course_rows = 240

// The player sees this many rows in front of the ball's own. Each is laid as it first comes in
// sight.
pub const sight_rows = 12

pub const seconds_allowed = 60

pub const take_backs_allowed = 3
pub const seconds_taken_back = 3

// What a race starts with, besides its road. Only the later legs of a tour differ from the usual.
pub data Setup { remembered: Memory = [], ticks_allowed: u32 = seconds_allowed * ticks_per_second }

pub type Ending = finished | taken_over(Color) | sunset

// `trail` has the ball as it was at each earlier tick of the clock.
pub type Race {
  pub readonly road: Road,
  pub readonly bends: List<Bend>,
  pub readonly ticks_allowed: u32,
  pub readonly ball: Ball = Ball {},
  pub readonly ticks: Size = 0,
  pub readonly trail: List<Ball> = [],
  pub readonly take_backs: Size = 0,
}
  claim @bends.size == course_rows and @ticks <= @ticks_allowed
  // There's always road under the ball and ahead of it, but no tile is drawn before it's in sight.
  // Only a take-back leaves more road than that, since the rows that were seen stay.
  claim tiles_in_sight(@ball) <= @road.tiles.size <= course_rows * lanes
  claim if @take_backs == 0 { @road.tiles.size == tiles_in_sight(@ball) }
  // A ball that's rolling is always on the road.
  claim if @ball.motion == :rolling { 0 <= @ball.across < lanes * tile_size }
  claim @ball.is_within_reach(@ticks)
  claim @take_backs <= 3
  // The trail leads from the start line, and the race could go on from any place on it.
  claim @trail.size == @ticks and (@trail.first() else @ball) == Ball {}
  claim every tick, earlier in @trail {
    earlier.along <= @ball.along
      and earlier.is_within_reach(tick)
      and if earlier.motion == :rolling { 0 <= earlier.across < lanes * tile_size }
  }
  claim every later in 0..@trail.size {
    every earlier in 0..later { @trail[earlier].along <= @trail[later].along }
  }

spec fn tiles_in_sight(ball: Ball) -> Int {
  min(ball.along / tile_size + 1 + sight_rows, course_rows) * lanes
}

pub fn Race.new(seed: Seed, setup: Setup = Setup {}) -> Race {
  claim result.road.remembered == setup.remembered and result.ticks_allowed == setup.ticks_allowed
  claim result.road.seed == seed and result.road.is_freshly_drawn(0)
  claim every tile in result.road.tiles { not tile.is_touched }
  claim result.bends == bends.lay_out(seed, course_rows)
  claim result.ball == Ball {} and result.ticks == 0 and result.take_backs == 0
  claim never panics

  var road = Road(seed, remembered: setup.remembered)
  road.extend_to(rows_in_sight(Ball {}))
  Race { road, bends: bends.lay_out(seed, course_rows), ticks_allowed: setup.ticks_allowed }
}

fn rows_in_sight(ball: Ball) -> Size { min(ball.row() + 1 + sight_rows, course_rows) }

pub fn Race.ticks_left(self) -> Size { @ticks_allowed - @ticks }

pub fn Race.take_backs_left(self) -> Size { take_backs_allowed - @take_backs }

pub fn Race.is_practice(self) -> Bool { @take_backs > 0 }

// This is none while the race is still on.
pub fn Race.ending(self) -> Ending? {
  // Nobody finishes with a color over the limit, and nobody who keeps under it is taken over.
  claim (result is some(:taken_over(_))) == any color: Color { outnumbers_rest(@road.urn, color) }
  claim if result is some(:taken_over(color)) { outnumbers_rest(@road.urn, color) }
  claim if result is some(:finished) { @ball.row() >= course_rows }
  claim if result is some(:sunset) { @ticks == @ticks_allowed and @ball.row() < course_rows }
  claim if result is some(:finished) {
    every color: Color {
      @road.urn.count(color) <= @road.urn.beads.count(bead => bead.color != color)
    }
  }

  claim if result is none { @ticks < @ticks_allowed and @ball.row() < course_rows }

  leader = @road.urn.leader()
  if has_taken_over(@road.urn, leader) { return :taken_over(leader) }
  if @ball.row() >= course_rows { return :finished }
  if @ticks >= @ticks_allowed { return :sunset }
  none
}

// The rule of a takeover, for claims. It's kept apart from the code's test below, so that a slip in
// one can't change both.
spec fn outnumbers_rest(urn: Urn, color: Color) -> Bool {
  urn.beads.count(bead => bead.color == color) > urn.beads.count(bead => bead.color != color)
}

// A color takes over once it has more than half of the beads.
fn has_taken_over(urn: Urn, color: Color) -> Bool { 2 * urn.count(color) > urn.beads.size }

// How many more tiles of this color, with no others between, would make it take over.
pub fn tiles_to_takeover(urn: Urn, color: Color) -> Int {
  spec count = urn.count(color)
  spec size = urn.beads.size
  claim 2 * (count + result) > size + result and 2 * (count + result - 1) <= size + result - 1

  urn.beads.size - 2 * urn.count(color) + 1
}

// The color under the ball, if it's touching the road.
pub fn Race.surface(self) -> Color? { @road.tiles.get(try @ball.contact())?.color }

// The tiles that the ball has crossed to get where it is, in order. What was taken back is left
// out.
pub fn Race.line(self) -> List<Size> {
  var crossed = List<Size>()
  for ball in @trail {
    if ball.contact() is some(tile) and not crossed.has(tile) { crossed.push(tile) }
  }

  crossed
}

// Runs the race for one tick.
pub fn Race.step(edit self, steer: Steer) {
  spec is_on = (old self).ending() is none
  claim if is_on { @ticks == old @ticks + 1 } else { identical(self, old self) }
  claim keeps_tiles(old @road, @road) and @road.seed == old @road.seed
  claim @road.is_freshly_drawn(old @road.tiles.size)
  claim @road.tiles.size == max(old @road.tiles.size, tiles_in_sight(@ball))
  claim if is_on { @trail == old @trail + [old @ball] }

  // The tile under the ball is touched, and no other is, whether it's old or new.
  claim every i, tile in @road.tiles {
    tile.is_touched == (old @road.is_touched(i) or (is_on and old @ball.contact() == some(i)))
  }

  // If that tile is newly touched, its bead goes in after the others. Nothing else in the urn
  // changes.
  claim if is_on and old @ball.contact() is some(tile) and not old @road.tiles[tile].is_touched {
    @road.urn.beads == old @road.urn.beads + [Bead { color: old @road.tiles[tile].color, tile }]
  } else {
    @road.urn.beads == old @road.urn.beads
  }

  // The ball moves by the steer that's held, the color under it and the bend in its own row.
  spec was = old @ball
  spec under = was.along / tile_size * lanes + was.across / tile_size
  claim if is_on {
    @ball == was.advanced(
      steer,
      if was.motion == :rolling { some(old @road.tiles[under].color) } else { none },
      old @bends[was.along / tile_size],
    )
  }

  claim @bends == old @bends and @ticks_allowed == old @ticks_allowed
  claim @road.remembered == old @road.remembered and @take_backs == old @take_backs
  claim never panics

  if @ending() is not none { return }
  surface = @surface()
  if @ball.contact() is some(tile) { @road.touch(tile) }
  @trail.push(@ball)
  @ball.advance(steer, surface, @bends[@ball.row()])
  @road.extend_to(rows_in_sight(@ball))
  @ticks += 1
}

pub fn Race.can_take_back(self) -> Bool { @ending() is none and @take_backs_left() > 0 }

// Puts the ball and the clock back. The road and its urn stay as they are, because a tile that's
// been seen never changes, and a bead never leaves.
pub fn Race.take_back(edit self) {
  spec is_allowed = (old self).ending() is none and old @take_backs < 3
  claim if is_allowed { @take_backs == old @take_backs + 1 } else { identical(self, old self) }

  // There are 120 ticks in three seconds.
  claim if is_allowed and old @ticks >= 120 {
    @ticks == old @ticks - 120 and @ball == old @trail[old @ticks - 120]
  }

  claim if is_allowed and old @ticks < 120 { @ticks == 0 and @ball == Ball {} }
  claim @trail == (old @trail)[..@ticks]

  // It changes no tile, bead or bend, and neither ends a race nor revives one.
  claim identical(@road, old @road) and @bends == old @bends
  claim @ticks_allowed == old @ticks_allowed and @ending() == (old self).ending()
  claim never panics

  if not @can_take_back() { return }
  @take_backs += 1
  @ticks = max(@ticks - seconds_taken_back * ticks_per_second, 0)
  if @ticks < @trail.size { @ball = @trail[@ticks] }
  @trail.truncate(@ticks)
}
