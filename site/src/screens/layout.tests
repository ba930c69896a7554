// Where a race's figures and buttons are, on screens of each size.
import test_tabs { BrowserTab, css, wait }
import ../helpers { count_in, open_phone }

with test_tabs

const figures = ".clock > *, .tools button, .gauge"

fn expect_clear(tab: BrowserTab, selector: Str, width: Int, height: Int) {
  tab.resize(width, height)
  boxes = tab.bounding_boxes(css(selector))
  for box in boxes {
    expect (width, height, boxes.filter(other => other.overlaps(box))) == (width, height, [box])
    expect box.x >= 0.0 and box.x + box.width <= F64(width)
    expect box.y >= 0.0 and box.y + box.height <= F64(height)
  }
}

// Returns 30 seconds into the race or the first leg.
fn half_way(address: Str) -> BrowserTab {
  tab = open_phone(360, 640, address: address)
  tab.press("enter")
  count_in(tab)
  wait(30s)
  tab
}

test "on the smallest screens, a race's figures and buttons are in view and clear of each other" {
  set_time_limit(180s)
  address = each("/?road=36", "/?tour=1779")
  tab = half_way(address)
  if address == "/?road=36" { expect tab.is_visible("121 of 240 rows") }
  for (width, height) in [(320, 440), (320, 454), (360, 480), (360, 540), (480, 320)] {
    expect_clear(tab, figures, width, height)
  }
}
