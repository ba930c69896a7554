// What the player is holding down to steer.
import browser
import ./ball { Steer }
import ./taps

type Source = keyboard(code: Text) | pointer(id: Int)
data Hold { source: Source, steer: Steer }

// The newest hold is last, and it's the one that counts.
var holds: List<Hold> = []

pub live steer = @holds.last()?.steer else :straight

pub fn press_key(code: Str, toward: Steer) { hold(:keyboard(code), toward) }

pub fn release_key(code: Str) { release(:keyboard(code)) }

pub fn release_all() { @holds = [] }

// A finger or the mouse steers toward the half of the screen that it's pressing. Like a key, a
// finger counts for as long as it's down, even if it went down on another screen.
task follow_pointers {
  document.on_pointerdown(event => press_pointer(event), capture: true)
  document.on_pointermove(event => move_pointer(event), capture: true)
  document.on_pointerup(event => release(:pointer(event.pointer_id)), capture: true)
  document.on_pointercancel(event => release(:pointer(event.pointer_id)), capture: true)
  await sleep(forever)
}

fn press_pointer(event: browser.PointerEvent) {
  steers = if event.pointer_type == "touch" {
    taps.button_at(event.target) is none
  } else {
    event.button == 0 and event.target?.as<Element>()?.closest(".wheel") is not none
  }

  if steers { hold(:pointer(event.pointer_id), side_of(event)) }
}

fn move_pointer(event: browser.PointerEvent) {
  at = @holds.find_where(held => held.source == :pointer(event.pointer_id)) else return
  @holds[at].steer = side_of(event)
}

fn side_of(event: browser.PointerEvent) -> Steer {
  if event.client_x < F64(window.inner_width) / 2.0 { :left } else { :right }
}

fn hold(source: Source, toward: Steer) {
  release(source)
  @holds.push(Hold { source, steer: toward })
}

fn release(source: Source) { @holds.retain(held => held.source != source) }
