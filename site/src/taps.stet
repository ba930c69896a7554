// A browser sends no click for a tap while another finger is down, so the page tells taps itself. A
// tap is a finger that goes down on a button, and lifts without having left it.
import browser
import ./phases

// A browser gives a near miss to the button, and a finger that moves this little is still there.
// It's less than the 15 pixels that Chromium would forgive, so that sliding just off a button
// cancels the tap. The chart's distance, in screens/pointing.stet, has to be more than those 15.
const wobble_pixels = 8.0

const double_tap_pixels = 24.0
const double_tap_time = 500ms

// A finger that has been on one button since it went down at `x` and `y`.
data Press { finger: Int, button: HTMLButtonElement, x: F64, y: F64 }

// What comes of a finger's lifting: a click by the page, no click, or whatever the browser does.
type Outcome = tap(Press) | nothing | left_to_browser

var presses: List<Press> = []
var is_one_of_several = false
var just_tapped: Press? = none

task hear_taps {
  document.on_touchstart(event => press(event), passive: true)
  document.on_touchmove(event => drop_slides(event), passive: true)
  document.on_touchend(event => lift(event))
  document.on_pointercancel(_ => @presses = [])
  await sleep(forever)
}

pub fn button_at(target: EventTarget?) -> HTMLButtonElement? {
  target?.as<Element>()?.closest("button")
}

fn press(event: TouchEvent) {
  @is_one_of_several = event.touches.size > 1
  if not @is_one_of_several { @presses = [] }
  for touch in event.changed_touches {
    @presses.retain(other => other.finger != touch.identifier)
    button = button_at(touch.target) else continue
    @presses.push(Press { finger: touch.identifier, button, x: touch.client_x, y: touch.client_y })
  }
}

fn drop_slides(event: TouchEvent) {
  for touch in event.changed_touches {
    @presses.retain(press => press.finger != touch.identifier or press.stays_for(touch))
  }
}

fn Press.distance_to(self, touch: Touch) -> F64 { (touch.client_x - @x).hypot(touch.client_y - @y) }

fn Press.stays_for(self, touch: Touch) -> Bool {
  box = @button.get_bounding_client_rect()
  @distance_to(touch) <= wobble_pixels
    or [(@x, @y), (touch.client_x, touch.client_y)].all(
      ((x, y)) => box.left <= x <= box.right and box.top <= y <= box.bottom
    )
}

fn lift(event: TouchEvent) {
  drop_slides(event)
  for touch in event.changed_touches {
    outcome = outcome_of(touch)

    // The browser's own click would be a second one, or press what has appeared under the finger.
    if outcome is not :left_to_browser and event.cancelable { event.prevent_default() }
    if outcome is :tap(press) { accept_tap(press) }
  }
}

fn outcome_of(touch: Touch) -> Outcome {
  if has_slid_off(touch) or is_stray_second_tap(touch) { return :nothing }

  // Off the road, a lone finger is left to the browser, which knows a tap from stopping a scroll.
  if not (@is_one_of_several or is_on_road(touch)) { return :left_to_browser }
  if press_by(touch) is some(press) { :tap(press) } else { :nothing }
}

fn press_by(touch: Touch) -> Press? {
  @presses.first_where(press => press.finger == touch.identifier)
}

fn has_slid_off(touch: Touch) -> Bool {
  button_at(touch.target) is not none and press_by(touch) is none
}

// At the title, the stage only has the computer's race.
fn is_on_road(touch: Touch) -> Bool {
  phases.current != :title and touch.target.as<Element>()?.closest(".stage") is not none
}

// The second half of a double tap mustn't press what the first put in its button's place. Stet only
// sees to that after the browser's own clicks.
fn is_stray_second_tap(touch: Touch) -> Bool {
  first = @just_tapped else return false
  first.distance_to(touch) <= double_tap_pixels and not first.button.is_connected
}

action accept_tap(press: Press) {
  restart if running

  @just_tapped = press
  await click(press.button)
  await sleep(double_tap_time)
  @just_tapped = none
}

// A click could follow a link, so it needs the browser's Navigation. A claim in app.stet keeps
// that to this function.
fn click(button: HTMLButtonElement) { await button.click() }
