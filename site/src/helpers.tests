// The steps and readings that the page's tests share.
import json
import test_tabs { BrowserTab, becomes_true, css, open_blank_tab, wait }
import ./ball { Ball, Steer }
import ./color { Color }
import ./drivings { Swerve, second_leg }
import ./picture/camera { Camera }
import ./pilot
import ./race { Race }
import ./records { Records }
import ./run { Run }

// Painting takes most of a test's time, so tests use a small window, and the fewest frames a second
// at which a race keeps its pace. Each frame is then ten ticks.
const small_window = (480, 320)
const usual_frame_rate = 4

// The next three differ only in how far they go. `phone` is the width and height of a touch screen.
pub fn open_title(
  address: Str,
  phone: (Int, Int)? = none,
  frame_rate: Int = usual_frame_rate,
) -> BrowserTab {
  tab = open_blank_tab()
  if phone is not none { tab.add_touch_screen() }
  (width, height) = phone else small_window
  tab.resize(width, height)
  tab.set_frame_rate(frame_rate)
  tab.visit(address)
  wait(500ms)
  tab
}

// Starts the race or the tour that the address names, and returns as its countdown begins.
pub fn open_countdown(address: Str, phone: (Int, Int)? = none) -> BrowserTab {
  tab = open_title(address, phone: phone)
  button = if address.contains("tour=") { "Start a tour" } else { "Start the race" }
  if phone is none { tab.click(button) } else { tab.tap(button) }
  tab
}

// Returns at this time on the race's clock.
pub fn open_race(address: Str, phone: (Int, Int)? = none, at: Duration = 0s) -> BrowserTab {
  tab = open_countdown(address, phone: phone)
  race_for(tab, at)
  tab
}

// Call this as a countdown begins. It returns at "go". The countdown's 72 ticks aren't a whole
// number of the usual frames, so it's run at two ticks a frame.
pub fn count_in(tab: BrowserTab) {
  tab.set_frame_rate(20)
  wait(1800ms)
  tab.set_frame_rate(usual_frame_rate)
}

// Call this as a countdown begins. It returns this long after "go".
pub fn race_for(tab: BrowserTab, time: Duration) {
  count_in(tab)
  wait(time)
}

// Call this as a countdown begins. It returns when the swerve is over.
pub fn swerve_in_leg(tab: BrowserTab, swerve: Swerve) {
  race_for(tab, 25ms * (swerve.first - 1))
  tab.key_down(swerve.steer.name)
  wait(25ms * (swerve.last - swerve.first + 1))
  tab.key_up(swerve.steer.name)
}

// Returns as the race ends, while its last moment is held.
pub fn wait_for_verdict(tab: BrowserTab) {
  expect becomes_true(60s, () => tab.count(css(".verdict")) == 1)
}

// A countdown, a race that lasts until sunset and its verdict take under 64 seconds in all.
pub fn wait_for_results(tab: BrowserTab) {
  for _ in 0..16 {
    wait(4s)
    if tab.count(css(".results")) == 1 { return }
  }

  panic("the race didn't end")
}

// From the title of tour 1779, this returns as leg 3's countdown begins.
pub fn reach_third_leg(tab: BrowserTab) {
  tab.click("Start a tour")
  wait_for_results(tab)
  tab.click("Go on to leg 2")
  swerve_in_leg(tab, second_leg)
  wait_for_results(tab)
  tab.click("Go on to leg 3")
}

// What the browser would hold as "best-runs", with this as the only best.
pub fn saved_run(attempt: Run) -> Text {
  var records = Records {}
  records.note(attempt)
  json.encode(records)
}

// The color of bead or tile that a canvas shows at this point, if it shows one.
pub fn color_shown(tab: BrowserTab, canvas: Str, x: F64, y: F64) -> Color? {
  pixel = tab.color_at(css(canvas), x, y)
  Color.all.first_where(color => color.paint == "#{pixel.r.hex(2)}{pixel.g.hex(2)}{pixel.b.hex(2)}")
}

// Presses the keys that the computer driver would, until `is_done` or the race's end. The same
// driving goes to `model`, which says what the page should show. The driver has to steer more often
// than the usual frames allow, so from here on each frame is four ticks.
pub fn drive_until(
  tab: BrowserTab,
  edit model: Race,
  style: pilot.Style,
  is_done: fn(Race) -> Bool,
) {
  tab.set_frame_rate(10)
  while model.ending() is none and not is_done(model) {
    steer = pilot.steer(model, style)
    var frames = 0
    while model.ending() is none and not is_done(model) and pilot.steer(model, style) == steer {
      for _ in 0..4 { model.step(steer) }
      frames += 1
    }

    if steer != :straight { tab.key_down(steer.name) }
    wait(100ms * frames)
    if steer != :straight { tab.key_up(steer.name) }
  }
}

// What the gauges should say, worked out from the touched tiles and not from the urn.
pub fn gauges_for(model: Race) -> List<Text> {
  touched = model.road.tiles.filter(tile => tile.is_touched)
  Color.all.map(color => {
    beads = 3 + touched.count(tile => tile.color == color)
    percent = (100.0 * F64(beads) / F64(12 + touched.size)).round()
    "{color.label} {beads} beads {percent.to_fixed(0)}%"
  })
}

// How the ball is being steered, as the pads show it.
pub fn steer_shown(tab: BrowserTab) -> Steer {
  match (tab.count(css(".pads .held:first-child")), tab.count(css(".pads .held:last-child"))) {
    (0, 0) => :straight
    (1, 0) => :left
    (0, 1) => :right
    else => panic("more than one pad is held")
  }
}

// Makes the window large enough to tell things apart by their pixels, and returns the camera that
// should then be following this race. The race has to be standing still.
pub fn look_closely(tab: BrowserTab, race: Race) -> Camera {
  tab.resize(1280, 800)
  wait(250ms)
  Camera(1280.0, 800.0, F64(race.ball.along) / 10_000.0, race.bends)
}

// Each bead should be painted in the urn's place on the page, which is 2.7 of its radii high. They
// lie on a sunflower's spiral, which fills up to 0.88 of the radius, and turns as the ball goes on.
// These numbers are picture/jar's, written again so that a slip there can't change both.
pub fn expect_beads_painted(tab: BrowserTab, model: Race) {
  place = tab.bounding_box(css(".urn"))
  radius = place.height / 2.7
  golden_angle = 2.399963
  turn = 0.06 * F64(model.ball.along) / 10_000.0

  // The spiral has room for 14 beads more, and its first is 0.6 of a bead out from the middle.
  room = F64(model.road.urn.beads.size) + 14.0
  for i, bead in model.road.urn.beads {
    distance = 0.88 * radius * ((F64(i) + 0.6) / room).sqrt()
    angle = F64(i) * golden_angle + turn
    x = place.x + place.width / 2.0 + distance * angle.cos()
    y = place.y + place.height / 2.0 + distance * angle.sin()
    expect color_shown(tab, ".scene", x, y) == bead.color
  }
}

// A ghost whitens what's behind it, so that it has no channel as dark as each tile has.
pub fn expect_ghost_painted(tab: BrowserTab, player: Race, ghost: Ball) {
  expect ghost.motion == :rolling
  camera = look_closely(tab, player)
  row = F64(ghost.along) / 10_000.0
  ground = camera.point(F64(ghost.across) / 10_000.0, row)
  pixel = tab.color_at(css(".scene"), ground.x, ground.y - 0.2 * camera.lane_width(row))
  expect min(pixel.r, min(pixel.g, pixel.b)) > 120
}
