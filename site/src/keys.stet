// What each key asks for.
import unicode
import ./ball { Steer }

pub type Command = steer(Steer) | pause | restart | take_back

// A key that's pressed with Ctrl, Alt or Command is left to the browser.
pub fn command_for(event: KeyEvent) -> Command? {
  if event.ctrl or event.meta or event.alt { return none }
  named = command_named(event.key)
  placed = command_named(event.code.strip_prefix("Key") else "")
  if named is some(:steer(_)) { return named }

  // A and D are chosen for where they are, so their places steer on any layout. Those of P, R and B
  // only count in an alphabet that lacks them.
  if placed is some(:steer(_)) or is_of_another_alphabet(event.key) { placed } else { named }
}

// Digits and signs are `:common`, and belong to no alphabet.
fn is_of_another_alphabet(key: Str) -> Bool {
  key.char_list().first() is some(first) and unicode.script(first) is not :latin | :common
}

fn command_named(key: Str) -> Command? {
  match key.lower_ascii() {
    "arrowleft" | "a" => :steer(:left)
    "arrowright" | "d" => :steer(:right)
    "escape" | "p" => :pause
    "r" => :restart
    "b" => :take_back
    else => none
  }
}
