// What each key asks for.
import ./ball { Steer }

pub type Command = steer(Steer) | pause | restart | take_back

// A key that's pressed with Ctrl, Alt or Command is left to the browser.
pub fn command_for(event: KeyEvent) -> Command? {
  if event.ctrl or event.meta or event.alt { return none }
  if command_named(event.key) is some(command) { return command }

  // A and D are chosen for where they are, so their places steer on any layout. Those of P, R and B
  // only count in an alphabet that lacks them.
  command = try command_named(try event.code.strip_prefix("Key"))
  if command is :steer(_) or not event.key.is_ascii() { command } else { none }
}

fn command_named(key: Str) -> Command? {
  match key.lower_ascii() {
    "arrowleft" | "a" => :steer(:left)
    "arrowright" | "d" => :steer(:right)
    "escape" | "p" => :pause
    "r" => :restart
    "b" => :take_back
    else => none
  }
}
