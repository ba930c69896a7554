// The road's tiles, its start and finish, and the signs beside it.
import browser
import ../race { Race, course_rows, sight_rows }
import ../road { Tile, lanes }
import ./camera { Camera, Point, rows_behind }
import ./brushes { Pen, faded, fill_shape, stroke_line }
import ./markings { marking }
import ./palette

const sign_paint = "{palette.ink}cc"

pub fn draw(pen: Pen, camera: Camera, race: Race) {
  nearest = race.ball.row() - rows_behind
  for row in reverse nearest..=race.ball.row() + sight_rows {
    pen.global_alpha = arrival(camera, row)
    draw_deck(pen, camera, row)
    if 0 <= row < race.road.rows() {
      for lane in 0..lanes {
        draw_tile(pen, Patch { camera, lane, row }, race.road.tiles[row * lanes + lane])
      }

      if row % 3 == 0 and race.bends[row].abs() >= 30 {
        draw_sign(pen, camera, row, race.bends[row] > 0)
      }
    } else if row == -1 or course_rows <= row < course_rows + 2 {
      draw_checkers(pen, camera, row)
    }
  }

  pen.global_alpha = arrival(camera, course_rows)
  if race.road.rows() == course_rows { draw_gate(pen, camera) }
  pen.global_alpha = 1
}

// How many rows the ball has gone since this row was laid.
pub fn age(camera: Camera, row: Int) -> F64 { camera.row - F64(row - sight_rows) }

// A new row fades in as its beads land on it.
fn arrival(camera: Camera, row: Int) -> F64 {
  if row <= sight_rows { 1.0 } else { (age(camera, row) * 1.5 - 0.5).clamp(0.0, 1.0) }
}

// One tile's square of the road. Points in it go from 0 to 1, rightward and away from the camera.
type Patch { camera: read Camera, lane: Int, row: Int }

fn Patch.point(self, x: F64, y: F64) -> Point { @camera.point(F64(@lane) + x, F64(@row) + y) }

fn Patch.points(self, corners: [(F64, F64)]) -> List<Point> {
  corners.map(((x, y)) => @point(x, y))
}

fn Patch.box(self, left: F64, near: F64, right: F64, far: F64) -> List<Point> {
  @points([(left, near), (right, near), (right, far), (left, far)])
}

fn draw_deck(pen: Pen, camera: Camera, row: Int) {
  patch = Patch { camera, lane: 0, row }
  (left, right) = (-0.06, F64(lanes) + 0.06)
  fill_shape(pen, patch.box(left, -0.03, right, 1.0), palette.panel)
  for edge in [left, right] {
    rail = patch.points([(edge, 0.0), (edge, 1.0)])
    stroke_line(pen, rail, "#d9ccff", camera.lane_width(F64(row)) * 0.022)
  }
}

fn draw_tile(pen: Pen, patch: Patch, tile: Tile) {
  fill_shape(pen, patch.box(0.03, 0.04, 0.97, 0.96), tile.color.paint)
  fill_shape(pen, patch.box(0.03, 0.04, 0.97, 0.12), "#00000038")

  width = patch.camera.lane_width(F64(patch.row))
  ink = faded("#ffffff", if tile.is_touched { 0.95 } else { 0.45 })
  for line in marking(tile.color) { stroke_line(pen, patch.points(line), ink, width * 0.035) }
  if tile.is_touched {
    outline = patch.box(0.03, 0.04, 0.97, 0.96)
    stroke_line(pen, outline + outline[..1], ink, width * 0.025)
  }
}

fn draw_checkers(pen: Pen, camera: Camera, row: Int) {
  for lane in 0..lanes {
    patch = Patch { camera, lane, row }
    fill_shape(pen, patch.box(0.0, 0.0, 0.5, 0.5), palette.ink)
    fill_shape(pen, patch.box(0.5, 0.5, 1.0, 1.0), palette.ink)
  }
}

// An arrow on the outside of a bend, which points the way to steer.
fn draw_sign(pen: Pen, camera: Camera, row: Int, turns_right: Bool) {
  foot = camera.point(if turns_right { -0.45 } else { F64(lanes) + 0.45 }, F64(row))
  size = camera.lane_width(F64(row)) * 0.16
  reach = if turns_right { size * 0.5 } else { -size * 0.5 }
  arrow = [
    Point { x: foot.x - reach, y: foot.y - size * 3.0 },
    Point { x: foot.x + reach, y: foot.y - size * 2.0 },
    Point { x: foot.x - reach, y: foot.y - size },
  ]
  stroke_line(pen, arrow, sign_paint, size * 0.4)
}

// A checkered banner on two posts, over the finish line.
fn draw_gate(pen: Pen, camera: Camera) {
  row = F64(course_rows)
  (left, right) = (camera.point(-0.15, row), camera.point(F64(lanes) + 0.15, row))
  square = (right.x - left.x) / 20.0
  top = left.y - square * 7.0
  for foot in [left, right] {
    stroke_line(pen, [foot, Point { x: foot.x, y: top }], palette.ink, square * 0.3)
  }

  for column in 0..20 {
    for line in 0..2 {
      pen.fill_style = if (column + line) % 2 == 0 { palette.ink } else { palette.panel }
      pen.fill_rect(left.x + F64(column) * square, top + F64(line) * square, square, square)
    }
  }
}
