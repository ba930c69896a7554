test "a key that's pressed with Ctrl, Alt or Command is left to the browser" {
  event = KeyEvent { key: "r", code: "KeyR" }
  expect command_for(event) == :restart
  expect command_for(KeyEvent { ..event, ctrl: true }) is none
  expect command_for(KeyEvent { ..event, alt: true }) is none
  expect command_for(KeyEvent { ..event, meta: true }) is none
}

// Dvorak and Colemak both have P where QWERTY has R.
test "on Dvorak, P pauses" {
  expect command_for(KeyEvent { key: "p", code: "KeyR" }) == :pause
}

const alphabet = "abcdefghijklmnopqrstuvwxyz"

// The keys that the title and README.md name, by what's printed on them.
table promised(key: Str) -> Command? {
  "a" or "ArrowLeft"  => :steer(:left)
  "d" or "ArrowRight" => :steer(:right)
  "p" or "Escape"     => :pause
  "r"                 => :restart
  "b"                 => :take_back
  else                => none
}

// The places where a layout may put a letter.
fn places() -> List<Text> {
  alphabet.upper_ascii().bytes.map(letter => "Key{Char(letter)}")
    + ["Semicolon", "CapsLock", "Numpad4"]
}

test "a named key does its job wherever the layout puts it, and in capitals too" {
  key = each("a", "d", "p", "r", "b", "ArrowLeft", "ArrowRight", "Escape")
  for code in places() {
    expect command_for(KeyEvent { key, code }) == promised(key)
    if key.size == 1 {
      expect command_for(KeyEvent { key: key.upper_ascii(), code, shift: true }) == promised(key)
    }
  }
}

test "no other letter pauses, restarts or takes back, and those in the places of A and D steer" {
  for letter in alphabet.bytes {
    key = "{Char(letter)}"
    if promised(key) is not none { continue }
    for code in places() {
      expect command_for(KeyEvent { key, code }) == match code {
        "KeyA" => promised("a")
        "KeyD" => promised("d")
        else => none
      }
    }
  }
}

test "a keyboard with another alphabet has the keys in QWERTY's places" {
  (key, code) =
    each(("ф", "KeyA"), ("в", "KeyD"), ("з", "KeyP"), ("к", "KeyR"), ("и", "KeyB"), ("й", "KeyQ"))
  expect command_for(KeyEvent { key, code }) == promised(code[3..].lower_ascii())
}

test "ç, ı and é, in QWERTY's places for B, R and P, do nothing" {
  (key, code) = each(("ç", "KeyB"), ("Ç", "KeyB"), ("ı", "KeyR"), ("é", "KeyP"))
  expect command_for(KeyEvent { key, code }) is none
}

expect command_for(KeyEvent { key: "b", code: "Comma" }) == :take_back
expect command_for(KeyEvent { key: "ü", code: "KeyA" }) == :steer(:left)
