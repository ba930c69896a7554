import test_tabs { BrowserTab, css, open_tab, wait }
import ./color { Color }

with test_tabs

// The color of bead or tile that a canvas shows at this point, if it shows one.
fn color_shown(tab: BrowserTab, canvas: Str, x: F64, y: F64) -> Color? {
  pixel = tab.color_at(css(canvas), x, y)
  Color.all.first_where(color => color.paint == "#{pixel.r.hex(2)}{pixel.g.hex(2)}{pixel.b.hex(2)}")
}

test "the urn is painted with three beads of each color" {
  tab = open_tab("/")
  wait(20ms)
  beads = List.filled_by(12, i => {
    (distance, angle) = (13.53 * (F64(i) + 0.6).sqrt(), F64(i) * 2.4)
    color_shown(tab, ".scene", 640.0 + distance * angle.cos(), 148.0 + distance * angle.sin())
  })

  expect Color.all.map(color => beads.count(bead => bead == color)) == [3, 3, 3, 3]
}
