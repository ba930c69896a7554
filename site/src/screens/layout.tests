// Where a race's figures and buttons are, on screens of each size.
import test_tabs { BrowserTab, becomes_true, css, wait }
import ../color { Color }
import ../helpers { color_shown, open_countdown, open_race }

with test_tabs

const figures = ".clock > *, .tools button, .gauge, .urn"

fn expect_clear(tab: BrowserTab, selector: Str, width: Int, height: Int) {
  tab.resize(width, height)
  boxes = tab.bounding_boxes(css(selector))
  for box in boxes {
    expect (width, height, boxes.filter(other => other.overlaps(box))) == (width, height, [box])
    expect box.x >= 0.0 and box.x + box.width <= F64(width)
    expect box.y >= 0.0 and box.y + box.height <= F64(height)
  }
}

test "on the smallest screens, a race's figures and buttons are in view and clear of each other" {
  set_time_limit(180s)
  address = each("/?road=36", "/?tour=1779")
  tab = open_race(address, phone: (360, 640), at: 30s)
  if address == "/?road=36" { expect tab.is_visible("121 of 240 rows") }
  for (width, height) in [(320, 440), (320, 454), (360, 480), (360, 540), (480, 320)] {
    expect_clear(tab, figures, width, height)
  }
}

// These have the ends of the range, common screens, and both sides of each change of layout.
const widths = [320, 360, 415, 416, 479, 480, 528, 559, 560, 639, 640, 740, 799, 800, 1280]
const heights = [320, 360, 439, 440, 480, 540, 575, 576, 640, 780, 1000]

test "at any size from the smallest up, nothing on the stage overlaps, and no button shrinks" {
  set_time_limit(300s)
  is_tour = each(false, true)
  tab = open_countdown(if is_tour { "/?tour=1779" } else { "/?road=571" }, phone: (360, 640))

  // A tour has the most to show in its countdown, and a race as it warns of a takeover.
  if not is_tour {
    expect becomes_true(60s, () => tab.is_visible(css(".notice")))
  }

  least_widths = if is_tour { [44.0, 44.0][..] } else { [44.0, 70.0, 44.0][..] }
  for width in widths {
    for height in heights {
      if width < 480 and height < 440 { continue }
      expect_clear(
        tab,
        "{figures}, .progress, .notice, .briefing, .prize, .pads span",
        width,
        height,
      )
      expect not tab.overflows_horizontally(css(".gauge, .clock, .tools button"))
      for i, button in tab.bounding_boxes(css(".tools button")) {
        expect button.width >= least_widths[i] and button.height >= 44.0
      }
    }
  }
}

test "the urn is painted in the place that's kept for it" {
  (width, height) = each((320, 440), (480, 320))
  tab = open_countdown("/?road=36", phone: (width, height))
  wait(250ms)
  place = tab.bounding_box(css(".urn"))
  beads = List.filled_by(12, i => {
    (distance, angle) = (0.0639 * place.height * (F64(i) + 0.6).sqrt(), F64(i) * 2.4)
    x = place.x + place.width / 2.0 + distance * angle.cos()
    color_shown(tab, ".scene", x, place.y + place.height / 2.0 + distance * angle.sin())
  })

  expect Color.all.map(color => beads.count(bead => bead == color)) == [3, 3, 3, 3]
}
