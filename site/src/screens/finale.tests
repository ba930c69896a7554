import test_tabs { BrowserTab, css, wait }
import ../color { Color }
import ../drivings { quick_third_leg, whole_tour }
import ../helpers { color_shown, open_title, reach_third_leg, swerve_in_leg, wait_for_results }
import ../urn { Urn }

with test_tabs

// At `x`, each ribbon should be as thick as its part of this urn, with 12 pixels to the next.
fn expect_ribbons(tab: BrowserTab, canvas: Str, x: F64, urn: Urn) {
  scale = tab.bounding_box(css(canvas)).height - 36.0
  var top = 0.0
  for color in Color.all {
    thickness = scale * F64(urn.count(color)) / F64(urn.beads.size)
    for y in [top + 4.0, top + thickness - 4.0] { expect color_shown(tab, canvas, x, y) == color }
    top += thickness + 12.0
    if color != :blue { expect tab.color_at(css(canvas), x, top - 6.0).a == 0 }
  }
}

test "the end of a tour shows the score, each leg's figures, and their ribbons side by side" {
  set_time_limit(300s)
  tab = open_title("/?tour=1779")
  reach_third_leg(tab)
  swerve_in_leg(tab, quick_third_leg)
  wait_for_results(tab)
  expect tab.texts(css(".results h1")) == ["You scored 10.80 s"]
  expect tab.texts(css("header button")) == ["Race this leg again", "Start the tour over", "Menu"]
  expect tab.texts(css("th")) == ["Leg", "Time", "Prize tiles", "Banked"]
  expect tab.texts(css("tbody td")).chunks(4).map(cells => cells.join(", ")) == [
    "1, 52.85 s, 68 green, 20.75 s",
    "2, 52.80 s, 45 blue, 16.95 s",
    "3, 54.55 s, 42 yellow, 10.80 s",
  ]
  expect tab.count(css(".ribbons")) == 1

  tab.resize(1280, 800)
  wait(2s)
  for i, finish in whole_tour(quick_third_leg).finishes {
    canvas = ".snowball figure:nth-child({i + 1}) canvas"
    expect_ribbons(tab, canvas, tab.bounding_box(css(canvas)).width - 2.0, finish.race.road.urn)

    // The first pixel spans the first bead, which in leg 1's small urn moves an edge by 10 pixels.
    if i > 0 {
      expect_ribbons(tab, canvas, 0.0, Urn(remembered: finish.setup.remembered))
    }
  }

  tab.resize(360, 800)
  wait(500ms)
  labels = tab.texts(css(".shares li"))
  expect labels[..4] == ["Red 45%", "Yellow 10%", "Green 29%", "Blue 15%"]
  expect labels[4..8] == ["Red 47%", "Yellow 12%", "Green 21%", "Blue 20%"]
  expect labels[8..12] == labels[12..] and labels[8].starts_with("Red ")
  expect not tab.overflows_horizontally(css(".results, .shares"))
  expect tab.bounding_box(css("table")).width <= tab.bounding_box(css(".snowball")).width
  boxes = tab.bounding_boxes(css(".snowball canvas"))
  expect boxes.all(box => box.y == boxes[0].y) and boxes[0].x < boxes[1].x < boxes[2].x
}
