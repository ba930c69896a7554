// Turns places on the road into points on the screen. The camera follows the ball from behind.
import ../ball { Ball, Bend, tile_size }
import ../race { sight_rows }
import ../road { lanes }

// The camera is this many rows behind the ball, and this many of them are on the screen.
const setback = 7.0
pub const rows_behind = 3

// How far the sharpest bend turns the road in one row, in lanes a row.
const turn_per_row = 0.062

pub data Point { x: F64, y: F64 }

pub fn Point.toward(self, other: Point, amount: F64) -> Point {
  Point { x: mix(@x, other.x, amount), y: mix(@y, other.y, amount) }
}

pub fn mix(from: F64, to: F64, amount: F64) -> F64 { from + (to - from) * amount }

// A place on the road, in tiles from its left edge and from the start line.
pub data Place { lane: F64, row: F64 }

// The screen has more frames than the race has ticks, so a ball is drawn between two of its places.
pub fn place_between(before: Ball, after: Ball, amount: F64) -> Place {
  was_put_back = before.motion is :falling(_) and after.motion == :rolling
  from = if was_put_back { after } else { before }
  Place {
    lane: mix(F64(from.across), F64(after.across), amount) / F64(tile_size),
    row: mix(F64(from.along), F64(after.along), amount) / F64(tile_size),
  }
}

// `shifts` says how far the bends carry the road sideways, at each row's edge from `first_row` on.
pub type Camera {
  pub readonly width: F64,
  pub readonly height: F64,
  pub readonly row: F64,
  pub readonly heading: F64,
  first_row: Int,
  shifts: List<F64>,
}

pub fn Camera.new(width: F64, height: F64, row: F64, bends: [Bend]) -> Camera {
  whole_row = row.floor().to_int_clamped(0, bends.size)
  var shifts = List.filled(rows_behind + 1, 0.0)
  var slope = 0.0, shift = 0.0
  for ahead in 0..sight_rows + 3 {
    length = if ahead == 0 { 1.0 - (row - F64(whole_row)) } else { 1.0 }
    turn = turn_at(bends, whole_row + ahead) * length
    shift += (slope + turn / 2.0) * length
    slope += turn
    shifts.push(shift)
  }

  heading = F64(bends[..whole_row].sum(bend => Int(bend))) / 100.0 * turn_per_row
    + turn_at(bends, whole_row) * (row - F64(whole_row))
  Camera { width, height, row, heading, first_row: whole_row - rows_behind, shifts }
}

// The road runs straight beyond the finish.
fn turn_at(bends: [Bend], row: Int) -> F64 {
  if row < bends.size { F64(bends[row]) / 100.0 * turn_per_row } else { 0.0 }
}

// How many pixels wide a lane is at this row.
pub fn Camera.lane_width(self, row: F64) -> F64 { min(@width / 5.4, @height * 0.17) * @shrink(row) }

fn Camera.shrink(self, row: F64) -> F64 { setback / max(setback + row - @row, 1.0) }

pub fn Camera.point(self, lane: F64, row: F64) -> Point {
  Point {
    x: @width / 2.0 + (lane - F64(lanes) / 2.0 + @shift_at(row)) * @lane_width(row),
    y: @height * mix(0.17, 0.84, @shrink(row)),
  }
}

fn Camera.shift_at(self, row: F64) -> F64 {
  offset = row - F64(@first_row)
  edge = offset.floor().to_int_clamped(0, @shifts.size - 2)
  mix(@shifts[edge], @shifts[edge + 1], offset - F64(edge))
}

pub fn Camera.horizon(self) -> F64 { @height * 0.36 }
