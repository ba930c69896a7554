import test_tabs { BrowserTab, css, open_blank_tab, wait }
import ./ball { Steer }
import ./color { Color }
import ./drivings { Swerve, second_leg }
import ./pilot
import ./race { Race }

// At ten frames a second, each frame is four of the race's ticks. The window is small because
// painting takes most of a test's time.
pub fn open_game(frame_rate: Int = 10, address: Str = "/?road=7") -> BrowserTab {
  tab = open_blank_tab()
  tab.resize(480, 320)
  tab.set_frame_rate(frame_rate)
  tab.visit(address)
  wait(500ms)
  tab
}

// Returns at the moment that the countdown ends.
pub fn start_race() -> BrowserTab {
  tab = open_game()
  tab.click("Start the race")
  wait(1800ms)
  tab
}

// The color of bead or tile that a canvas shows at this point, if it shows one.
pub fn color_shown(tab: BrowserTab, canvas: Str, x: F64, y: F64) -> Color? {
  pixel = tab.color_at(css(canvas), x, y)
  Color.all.first_where(color => color.paint == "#{pixel.r.hex(2)}{pixel.g.hex(2)}{pixel.b.hex(2)}")
}

// Presses the keys that the computer driver would, until `is_done` or the race's end. The same
// driving goes to `model`, which says what the page should show.
pub fn drive_until(
  tab: BrowserTab,
  edit model: Race,
  style: pilot.Style,
  is_done: fn(Race) -> Bool,
) {
  while model.ending() is none and not is_done(model) {
    steer = pilot.steer(model, style)
    var frames = 0
    while model.ending() is none and not is_done(model) and pilot.steer(model, style) == steer {
      for _ in 0..4 { model.step(steer) }
      frames += 1
    }

    if steer != :straight { tab.key_down(steer.name) }
    wait(100ms * frames)
    if steer != :straight { tab.key_up(steer.name) }
  }
}

// What the gauges should say, worked out from the touched tiles and not from the urn.
pub fn gauges_for(model: Race) -> List<Text> {
  touched = model.road.tiles.filter(tile => tile.is_touched)
  Color.all.map(color => {
    beads = 3 + touched.count(tile => tile.color == color)
    percent = (100.0 * F64(beads) / F64(12 + touched.size)).round()
    "{color.label} {beads} beads {percent.to_fixed(0)}%"
  })
}

// A frame is ten ticks at this rate, and the countdown's 72 would leave each steer out of step with
// the ticket's. So `count_in` runs the countdown at another rate.
const leg_frame_rate = 4

pub fn open_tour(number: Int) -> BrowserTab {
  open_game(frame_rate: leg_frame_rate, address: "/?tour={number}")
}

// Call this as a countdown begins. It returns at "go".
pub fn count_in(tab: BrowserTab) {
  tab.set_frame_rate(20)
  wait(1800ms)
  tab.set_frame_rate(leg_frame_rate)
}

// Call this as a leg's countdown begins. It returns when the swerve is over.
pub fn swerve_in_leg(tab: BrowserTab, swerve: Swerve) {
  count_in(tab)
  wait(25ms * (swerve.first - 1))
  tab.key_down(swerve.steer.name)
  wait(25ms * (swerve.last - swerve.first + 1))
  tab.key_up(swerve.steer.name)
}

pub fn wait_for_results(tab: BrowserTab) {
  for _ in 0..20 {
    wait(4s)
    if tab.count(css(".results")) == 1 { return }
  }

  panic("the race didn't end")
}

// From the title of tour 1779, this returns as leg 3's countdown begins.
pub fn reach_third_leg(tab: BrowserTab) {
  tab.click("Start a tour")
  wait_for_results(tab)
  tab.click("Go on to leg 2")
  swerve_in_leg(tab, second_leg)
  wait_for_results(tab)
  tab.click("Go on to leg 3")
}

pub fn open_phone(width: Int, height: Int, address: Str = "/?road=36") -> BrowserTab {
  tab = open_blank_tab()
  tab.add_touch_screen()
  tab.resize(width, height)
  tab.set_frame_rate(4)
  tab.visit(address)
  wait(500ms)
  tab
}

// Returns as the countdown on road 36 begins.
pub fn start_on_phone(width: Int, height: Int) -> BrowserTab {
  tab = open_phone(width, height)
  tab.tap("Start the race")
  tab
}

// How the ball is being steered, as the pads show it.
pub fn steer_shown(tab: BrowserTab) -> Steer {
  if tab.count(css(".pads .held:first-child")) == 1 { return :left }
  if tab.count(css(".pads .held:last-child")) == 1 { :right } else { :straight }
}
