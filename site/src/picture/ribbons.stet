// The two pictures of the closing chart. Both run from the start line on the left to the last row
// that was laid, and both are bright where they descend from the chosen stretch.
import browser
import ../color { Color }
import ../road { Road, lanes }
import ../story { Stretch }
import ./brushes { Pen, faded, fill_shape, stroke_line }
import ./camera { Point }
import ./palette

// The space between ribbons, which the labels in chart.css leave too.
const gap = 12.0
const dim = 0.4
const box_paint = "{palette.ink}b0"

// Each color is a ribbon as thick as its share of the urn. With no stretch chosen, it's all bright.
pub fn draw_odds(pen: Pen, width: F64, height: F64, road: Road, chosen: Stretch?) {
  stretch = chosen else Stretch { from: 0, to: 0 }
  row_width = width / F64(road.rows())
  scale = height - gap * F64(Color.all.size - 1)
  pen.clear_rect(0, 0, width, height)

  var tops = List.filled(road.rows() + 1, 0.0)
  for color in Color.all {
    // The urn stays as it was over the rows that the ball never reached.
    var shares = story.history(road, color, stretch)
    shares.grow_by(tops.size - shares.size, shares[shares.size - 1])

    middles = List.filled_by(tops.size, row => tops[row] + shares[row].whole * scale / 2.0)
    fill_shape(
      pen,
      band(middles, shares.map(share => share.whole * scale), row_width),
      faded(color.paint, if chosen is none { 1.0 } else { dim }),
    )
    fill_shape(
      pen,
      band(middles, shares.map(share => share.traced * scale), row_width),
      color.paint,
    )
    for row, share in shares { tops[row] += share.whole * scale + gap }
  }

  if chosen is not none { mark_stretch(pen, height, row_width, stretch) }
}

fn band(middles: [F64], thicknesses: [F64], row_width: F64) -> List<Point> {
  var upper = List<Point>(), lower = List<Point>()
  for row, middle in middles {
    x = F64(row) * row_width
    upper.push(Point { x, y: middle - thicknesses[row] / 2.0 })
    lower.push(Point { x, y: middle + thicknesses[row] / 2.0 })
  }

  upper + lower.reversed()
}

// The whole road from above, with the ball's line through the tiles that it `crossed`.
pub fn draw_road(pen: Pen, width: F64, height: F64, road: Road, crossed: [Size], stretch: Stretch) {
  (row_width, lane_height) = (width / F64(road.rows()), height / F64(lanes))
  grout = if row_width > 3.0 { 1.0 } else { 0.0 }
  descendants = story.descendants(road, stretch)
  pen.clear_rect(0, 0, width, height)

  for number, tile in road.tiles {
    is_bright =
      descendants[number] or (tile.is_touched and stretch.from <= number / lanes < stretch.to)
    left = (F64(number / lanes) * row_width).round()
    right = (F64(number / lanes + 1) * row_width).round()
    pen.fill_style = faded(tile.color.paint, if is_bright { 1.0 } else { dim * 0.6 })
    pen.fill_rect(left, F64(number % lanes) * lane_height, right - left - grout, lane_height - 1.0)
  }

  line = crossed.map(number => Point {
    x: (F64(number / lanes) + 0.5) * row_width,
    y: (F64(number % lanes) + 0.5) * lane_height,
  })

  stroke_line(pen, line, palette.night, 3.5)
  stroke_line(pen, line, "#ffffff", 1.5)
  mark_stretch(pen, height, row_width, stretch)
}

fn mark_stretch(pen: Pen, height: F64, row_width: F64, stretch: Stretch) {
  left = (F64(stretch.from) * row_width).round()
  right = (F64(stretch.to) * row_width).round()
  pen.stroke_style = box_paint
  pen.line_width = 1
  pen.stroke_rect(left + 0.5, 0.5, right - left - 1.0, height - 1.0)
}
