import test_tabs { BrowserTab, css, wait }
import ../color { Color }
import ../helpers { color_shown, drive_until, open_countdown, open_race, wait_for_results }
import ../race { Race }
import ../story { Stretch }

with test_tabs

// The color of a canvas here, and whether it's bright and not dimmed.
fn tint_at(tab: BrowserTab, canvas: Str, x: F64, y: F64) -> (Color, Bool) {
  pixel = tab.color_at(css(canvas), x, y)
  nearest = Color.all.min_by(color => {
    channels = List.filled_by(
      3,
      i => color.paint[1 + 2 * i..3 + 2 * i].parse_digits(16) else panic("not hex"),
    )
    (channels[0] - pixel.r).abs() + (channels[1] - pixel.g).abs() + (channels[2] - pixel.b).abs()
  })

  expect pixel.a > 0
  (nearest else panic("no colors"), pixel.a == 255)
}

fn expect_map(tab: BrowserTab, model: Race, stretch: Stretch) {
  box = tab.bounding_box(css(".map"))
  descendants = story.descendants(model.road, stretch)
  for number in 7..model.road.tiles.size by 17 {
    if model.road.tiles[number].is_touched
        or number / 5 % 20 is 0 | 19
        or number / 5 == model.ball.row() {
      continue
    }

    x = (F64(number / 5) + 0.4) * box.width / F64(model.road.rows())
    y = (F64(number % 5) + 0.4) * box.height / 5.0
    expect tint_at(tab, ".map", x, y) == (model.road.tiles[number].color, descendants[number])
  }
}

// Each ribbon's ends should be as thick as its beads at the start and at the end say.
fn expect_ribbons(tab: BrowserTab, model: Race) {
  box = tab.bounding_box(css(".ribbons"))
  scale = box.height - 36.0
  descendants = story.descendants(model.road, Stretch { from: 0, to: 20 })
  var top = 0.0
  for i, color in Color.all {
    expect tint_at(tab, ".ribbons", 2.0, F64(i) * (scale / 4.0 + 12.0) + 12.0) == (color, false)

    thickness = scale * F64(model.road.urn.count(color)) / F64(model.road.urn.beads.size)
    expect tint_at(tab, ".ribbons", box.width - 3.0, top + 2.0) == (color, false)

    // The bright core is the beads that came from the first 100 tiles, or from their descendants.
    traced = model.road.urn.beads.count(
      bead => bead.color == color and bead.tile is some(tile) and (tile < 100 or descendants[tile])
    )
    reach = scale * F64(traced) / F64(model.road.urn.beads.size) / 2.0
    middle = top + thickness / 2.0
    expect color_shown(tab, ".ribbons", box.width - 3.0, middle + reach - 2.0) == color
    expect tint_at(tab, ".ribbons", box.width - 3.0, middle + reach + 2.0) == (color, false)
    expect tint_at(tab, ".ribbons", box.width - 3.0, top + thickness - 2.0) == (color, false)
    top += thickness + 12.0
    if i < 3 {
      expect tab.color_at(css(".ribbons"), box.width - 3.0, top - 6.0).a == 0
    }
  }
}

test "the chart shows the race that was driven, and follows the stretch that's chosen" {
  set_time_limit(180s)
  tab = open_race("/?road=7")
  var model = Race(7)
  drive_until(tab, edit model, :greedy, _ => false)
  wait(2s)
  tab.resize(1280, 800)
  wait(200ms)

  expect tab.texts(css(".results h1")) == ["Red took over"]
  expect Color.all.map(color => model.road.urn.count(color)) == [29, 8, 11, 9]
  expect tab.is_visible("It had 29 of the 57 beads after 42 of 240 rows. Swerve off it sooner.")
  expect tab.texts(css(".shares li")) == ["Red 51%", "Yellow 14%", "Green 19%", "Blue 16%"]
  expect tab.texts(css(".stretches b")) == ["41%", "12%", "0%"]
  expect tab.texts(css(".stretches small")) == ["1–20", "21–40", "41–43"]
  expect tab.texts(css(".story > *")) == [
    "In rows 1–20 you touched 11 red, 3 yellow, 5 green and 1 blue.",
    "That snowballed into 113 tiles, or 41% of the road.",
  ]
  expect_ribbons(tab, model)
  expect_map(tab, model, Stretch { from: 0, to: 20 })

  tab.point_at(css(".ribbons"), 500.0, 100.0)
  wait(200ms)
  expect tab.has_text(css(".story"), "In rows 21–40")
  expect_map(tab, model, Stretch { from: 20, to: 40 })

  tab.resize(360, 700)
  expect not tab.overflows_horizontally(css(".results"))
  expect tab.texts(css(".shares li")) == ["Red 51%", "Yellow 14%", "Green 19%", "Blue 16%"]
  expect not tab.overflows_horizontally(css(".shares"))

  // The next race has no third stretch yet, which mustn't trouble the chart as it goes.
  tab.click("Follow rows 41–43")
  expect tab.has_text(css(".story"), "That snowballed into 1 tile, or under 1% of the road.")
  tab.press("r")
  wait(200ms)
  expect tab.texts(css(".count")) == ["3"]
}

// The results of road 36, scrolled down to the bars, with rows 101–120 chosen.
fn results_on_phone(width: Int, height: Int) -> BrowserTab {
  tab = open_countdown("/?road=36", phone: (width, height))
  wait_for_results(tab)
  tab.tap("Follow rows 101–120")
  tab
}

fn chosen_rows(tab: BrowserTab) -> Text { tab.name_of(css(".stretches [aria-pressed=true]")) }

fn expect_chosen(tab: BrowserTab, rows: Str, tiles: Int, percent: Int) {
  expect chosen_rows(tab) == "Follow rows {rows}"
  expect tab.texts(css(".story b"))
    == ["That snowballed into {tiles} tiles, or {percent}% of the road."]
}

test "the mouse chooses rows without a press, and they stay chosen until the next race" {
  set_time_limit(180s)
  tab = open_countdown("/?road=36")
  wait_for_results(tab)
  tab.resize(1280, 800)
  map = tab.bounding_box(css(".map"))
  tab.point_at(css(".map"), 0.45 * map.width, map.height / 2.0)
  expect_chosen(tab, "101–120", 88, 7)
  tab.point_at(css(".results"), 5.0, 5.0)
  expect_chosen(tab, "101–120", 88, 7)
  tab.resize(360, 640)
  wait(250ms)
  expect_chosen(tab, "101–120", 88, 7)

  tab.press("r")
  wait_for_results(tab)
  expect_chosen(tab, "1–20", 578, 48)
}

// Puts a finger on the lowest part of a picture, this far across it, and slides it by each move.
// Returns the rows that were chosen after each move, and after it lifted.
fn slide(tab: BrowserTab, picture: Str, across: F64, moves: [(F64, F64)]) -> ignorable List<Text> {
  size = tab.bounding_box(css(picture))
  (x, y) = (across * size.width, size.height - 5.0)
  tab.finger_down(css(picture), x, y)

  // That step may have scrolled the picture into view.
  box = tab.bounding_box(css(picture))
  var chosen = List<Text>()
  for (right, down) in moves {
    tab.finger_move(css(".results"), box.x + x + right, box.y + y + down)
    chosen.push(chosen_rows(tab))
  }

  tab.finger_up()
  chosen + [chosen_rows(tab)]
}

fn top_of_chart(tab: BrowserTab) -> F64 { tab.bounding_box(css(".chart")).y }

test "scrolling from the chart leaves the chosen rows, and a tap or a sideways drag chooses" {
  set_time_limit(180s)
  tab = results_on_phone(740, 360)
  for picture in [".ribbons", ".map"] {
    top = top_of_chart(tab)
    slide(tab, picture, 0.88, [(0.0, 50.0)])
    expect top_of_chart(tab) > top + 20.0
    expect tab.texts(css(".story > *")) == [
      "In rows 101–120 you touched 8 red, 3 yellow, 4 green and 2 blue.",
      "That snowballed into 88 tiles, or 7% of the road.",
    ]
  }

  slide(tab, ".ribbons", 0.88, [])
  expect tab.has_text(css(".story"), "In rows 201–220")
  expect tab.texts(css(".story b")) == ["That snowballed into 10 tiles, or 1% of the road."]
  slide(tab, ".ribbons", 0.88, [(-0.87 * tab.bounding_box(css(".ribbons")).width, 0.0)])
  expect tab.has_text(css(".story"), "In rows 1–20")
  expect tab.texts(css(".story b")) == ["That snowballed into 578 tiles, or 48% of the road."]
}

test "a drag that sets out up or down never chooses, and any other chooses what's under it" {
  set_time_limit(300s)
  tab = results_on_phone(740, 360)
  scrolls: List<List<(F64, F64)>> = [
    [(0.0, 5.0), (0.0, 60.0)],
    [(0.0, -60.0)],
    [(-40.0, 60.0)],
    [(50.0, -60.0)],
    [(-12.0, 0.0), (-12.0, 80.0)],
    [(0.0, 40.0), (-300.0, 40.0)],
  ]
  others: List<List<(F64, F64)>> = [
    [(-60.0, 0.0), (-200.0, 0.0), (0.0, 0.0)],
    [(60.0, 40.0)],
    [(-60.0, 0.0), (-110.0, -120.0)],
  ]
  for picture in [".ribbons", ".map"] {
    width = tab.bounding_box(css(picture)).width
    for moves in scrolls + others {
      tab.tap("Follow rows 101–120")
      expected = (moves + moves[moves.size - 1..]).map(((right, _)) => {
        stretch = ((0.8 + right / width) * 12.0).floor().to_int_clamped(0, 11)
        first = if scrolls.has(moves) { 101 } else { 20 * stretch + 1 }
        "Follow rows {first}–{first + 19}"
      })

      expect slide(tab, picture, 0.8, moves) == expected
    }

    // A tap may wobble.
    expect slide(tab, picture, 0.05, [(3.0, -4.0)]).last() == "Follow rows 1–20"
  }
}
