test "a key that's pressed with Ctrl, Alt or Command is left to the browser" {
  event = KeyEvent { key: "r", code: "KeyR" }
  expect command_for(event) == :restart
  expect command_for(KeyEvent { ..event, ctrl: true }) is none
  expect command_for(KeyEvent { ..event, alt: true }) is none
  expect command_for(KeyEvent { ..event, meta: true }) is none
}

// Dvorak and Colemak both have P where QWERTY has R.
test "on Dvorak, P pauses" {
  expect command_for(KeyEvent { key: "p", code: "KeyR" }) == :pause
}

const alphabet = "abcdefghijklmnopqrstuvwxyz"

// The keys that the title and README.md name, by what's printed on them.
table promised(key: Str) -> Command? {
  "a" or "ArrowLeft"  => :steer(:left)
  "d" or "ArrowRight" => :steer(:right)
  "p" or "Escape"     => :pause
  "r"                 => :restart
  "b"                 => :take_back
  else                => none
}

table steer_at(code: Str) -> Command? {
  "KeyA" => :steer(:left)
  "KeyD" => :steer(:right)
  else   => none
}

// The places where a layout may put a letter.
fn places() -> List<Text> {
  alphabet.upper_ascii().bytes.map(letter => "Key{Char(letter)}")
    + ["Semicolon", "CapsLock", "Numpad4"]
}

test "a named key does its job wherever the layout puts it, and in capitals too, unless it must steer" {
  key = each("a", "d", "p", "r", "b", "ArrowLeft", "ArrowRight", "Escape")
  for code in places() {
    job = if promised(key) is some(:steer(_)) {
      promised(key)
    } else {
      steer_at(code) else promised(key)
    }

    expect command_for(KeyEvent { key, code }) == job
    if key.size == 1 {
      expect command_for(KeyEvent { key: key.upper_ascii(), code, shift: true }) == job
    }
  }
}

fn characters(first: Char, last: Char) -> List<Text> {
  List.filled_by(Int(last) - Int(first) + 1, i => "{Char(Int(first) + i)}")
}

// Unicode's blocks of Latin letters, with the signs that a Latin keyboard has among them.
fn latin_keys() -> List<Text> {
  characters('!', '~')
    + characters('¡', 'ʯ')
    + characters('Ḁ', 'ỿ')
    + characters('Ⱡ', 'Ɀ')
    + characters('Ꜣ', 'ꟊ')
    + ["€", "e\u{301}", "Dead"]
}

test "no other Latin letter or sign pauses, restarts or takes back, and the places of A and D steer" {
  for key in latin_keys() {
    if promised(key.lower_ascii()) is not none { continue }
    for code in places() {
      expect (key, command_for(KeyEvent { key, code })) == (key, steer_at(code))
    }
  }
}

test "every letter of these other alphabets does the job of its place" {
  (first, last) = each(
    ('А', 'я'),
    ('α', 'ω'),
    ('ա', 'ֆ'),
    ('\u{5d0}', '\u{5ea}'),
    ('\u{621}', '\u{63a}'),
    ('ა', 'ჰ'),
    ('अ', '\u{94c}'),
    ('ก', '\u{e39}'),
    ('ぁ', 'ん'),
    ('ㄱ', 'ㅣ'),
  )

  // Arabic has two letters on the key in B's place.
  for key in characters(first, last) + ["\u{644}\u{627}"] {
    for letter in alphabet.bytes {
      code = "Key" + "{Char(letter)}".upper_ascii()
      expect command_for(KeyEvent { key, code }) == promised("{Char(letter)}")
    }
  }
}

test "a keyboard with another alphabet has the keys in QWERTY's places" {
  (key, code) =
    each(("ф", "KeyA"), ("в", "KeyD"), ("з", "KeyP"), ("к", "KeyR"), ("и", "KeyB"), ("й", "KeyQ"))
  expect command_for(KeyEvent { key, code }) == promised(code[3..].lower_ascii())
}

test "ç, ı and é, in QWERTY's places for B, R and P, do nothing" {
  (key, code) = each(("ç", "KeyB"), ("Ç", "KeyB"), ("ı", "KeyR"), ("é", "KeyP"))
  expect command_for(KeyEvent { key, code }) is none
}

expect command_for(KeyEvent { key: "b", code: "Comma" }) == :take_back
expect command_for(KeyEvent { key: "ü", code: "KeyA" }) == :steer(:left)
