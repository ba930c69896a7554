// What the player is holding down to steer.
import ./ball { Steer }

type Source = keyboard(code: Text) | pointer(id: Int)
data Hold { source: Source, steer: Steer }

// The newest hold is last, and it's the one that counts.
var holds: List<Hold> = []

pub live steer = @holds.last()?.steer else :straight

pub fn press_key(code: Str, toward: Steer) { hold(:keyboard(code), toward) }

pub fn release_key(code: Str) { release(:keyboard(code)) }

// A finger or the mouse steers toward the half of the screen that it's pressing.
pub fn press_pointer(event: PointerEvent) {
  if event.button == 0 { hold(:pointer(event.id), side_of(event)) }
}

pub fn move_pointer(event: PointerEvent) {
  at = @holds.find_where(held => held.source == :pointer(event.id)) else return
  @holds[at].steer = side_of(event)
}

pub fn release_pointer(event: PointerEvent) { release(:pointer(event.id)) }

pub fn release_pointers() { @holds.retain(held => held.source is :keyboard(_)) }

pub fn release_all() { @holds = [] }

fn side_of(event: PointerEvent) -> Steer {
  if event.x < event.width / 2.0 { :left } else { :right }
}

fn hold(source: Source, toward: Steer) {
  release(source)
  @holds.push(Hold { source, steer: toward })
}

fn release(source: Source) { @holds.retain(held => held.source != source) }
