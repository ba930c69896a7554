// Where the title's buttons and a race's figures are, on screens of each size.
import test_tabs { BrowserTab, becomes_true, css, wait }
import ../helpers { expect_beads_painted, look_closely, open_countdown, open_race, open_title }
import ../race { Race }

with test_tabs

const common_phones = [(360, 640), (390, 844), (667, 375)]
const other_phones = [(360, 540), (320, 568), (568, 320), (844, 390)]
const smallest_screens = [(320, 440), (320, 454), (360, 480), (360, 540), (480, 320)]

// These have the ends of the range, common screens, and both sides of each change of layout.
const widths = [320, 360, 415, 416, 479, 480, 528, 559, 560, 639, 640, 740, 799, 800, 1280]
const heights = [320, 360, 439, 440, 480, 540, 575, 576, 640, 780, 1000]

// The clock and the tools are each a box with parts in it, so a check takes one or the other.
const boxes_in_corners = ".clock, .tools"
const parts_in_corners = ".clock > *, .tools button"
const other_figures = ".gauge, .urn, .progress, .notice, .briefing, .prize, .pads span"

// At this size, the stage's figures and these others are in view, clear of each other and not
// spilling over.
fn expect_clear(tab: BrowserTab, others: Str, width: Int, height: Int) {
  tab.resize(width, height)
  boxes = tab.bounding_boxes(css("{other_figures}, {others}"))
  for box in boxes {
    expect (width, height, boxes.filter(other => other.overlaps(box))) == (width, height, [box])
    expect box.x >= 0.0 and box.x + box.width <= F64(width)
    expect box.y >= 0.0 and box.y + box.height <= F64(height)
  }

  expect not tab.overflows_horizontally(css(".gauge, .clock, .tools button"))
}

fn expect_buttons_to_fit_a_finger(tab: BrowserTab, is_tour: Bool) {
  least_widths = if is_tour { [44.0, 44.0][..] } else { [44.0, 70.0, 44.0][..] }
  buttons = tab.bounding_boxes(css(".tools button"))
  expect buttons.size == least_widths.size
  for i, button in buttons {
    expect button.width >= least_widths[i] and button.height >= 44.0
  }
}

test "on a phone, the title fits, and its button to start is in view" {
  (address, button, phone) = each<(Text, Text, (Int, Int)?)>(
    ("/?road=7", "Start the race", none),
    ("/?tour=99999997", "Start a tour", common_phones[0]),
  )
  tab = open_title(address, phone: phone)
  for (width, height) in common_phones {
    tab.resize(width, height)
    box = tab.bounding_box(button)
    expect box.y + box.height <= F64(height) and not tab.overflows_horizontally(css(".title"))
  }
}

// The count's box is as wide as the stage and mostly empty, so it's only checked on these screens.
test "on a phone, nothing overlaps in a countdown, and a finger can press each button" {
  set_time_limit(120s)
  (address, phone, sizes) = each<(Text, (Int, Int)?, List<(Int, Int)>)>(
    ("/?road=7", none, common_phones),
    ("/?road=36", common_phones[0], common_phones[..] + other_phones),
    ("/?tour=99999997", common_phones[0], common_phones),
  )
  tab = open_countdown(address, phone: phone)
  for (width, height) in sizes {
    for corners in [boxes_in_corners, parts_in_corners] {
      expect_clear(tab, "{corners}, .count", width, height)
    }

    if phone is not none {
      expect_buttons_to_fit_a_finger(tab, is_tour: address.contains("tour"))
    }
  }
}

test "on the smallest screens, a race's figures and buttons are in view and clear of each other" {
  set_time_limit(180s)
  address = each("/?road=36", "/?tour=1779")
  tab = open_race(address, phone: common_phones[0], at: 30s)
  if address == "/?road=36" { expect tab.is_visible("121 of 240 rows") }
  for (width, height) in smallest_screens { expect_clear(tab, parts_in_corners, width, height) }
}

test "at any size from the smallest up, nothing on the stage overlaps, and no button shrinks" {
  set_time_limit(300s)
  is_tour = each(false, true)
  tab = open_countdown(if is_tour { "/?tour=1779" } else { "/?road=571" }, phone: common_phones[0])

  // A tour has the most to show in its countdown, and a race as it warns of a takeover.
  if not is_tour {
    expect becomes_true(60s, () => tab.is_visible(css(".notice")))
  }

  for width in widths {
    for height in heights {
      if width < 480 and height < 440 { continue }
      expect_clear(tab, parts_in_corners, width, height)
      expect_buttons_to_fit_a_finger(tab, is_tour)
    }
  }
}

test "on the smallest screens, the urn's first beads are painted in the place that's kept for it" {
  tab = open_countdown("/?road=36", phone: each((320, 440), (480, 320)))
  wait(250ms)
  expect_beads_painted(tab, Race(36))
}

test "in a large window, the urn is at its full size in the middle of the sky, with its first beads" {
  tab = open_countdown("/?road=7")
  _ = look_closely(tab, Race(7))
  place = tab.bounding_box(css(".urn"))
  expect (place.x + place.width / 2.0).is_near(640.0, 0.5)
  expect (place.y + place.height / 2.0).is_near(148.0, 0.5) and place.height.is_near(211.7, 0.5)
  expect_beads_painted(tab, Race(7))
}
