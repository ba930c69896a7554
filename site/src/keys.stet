// What each key asks for.
import ./ball { Steer }

pub type Command = steer(Steer) | pause | restart

// A key that's pressed with Ctrl, Alt or Command is left to the browser.
pub fn command_for(event: KeyEvent) -> Command? {
  if event.ctrl or event.meta or event.alt { return none }
  match event.code {
    "ArrowLeft" | "KeyA" => :steer(:left)
    "ArrowRight" | "KeyD" => :steer(:right)
    "KeyP" | "Escape" => :pause
    "KeyR" => :restart
    else => none
  }
}
