test "a key that's pressed with Ctrl, Alt or Command is left to the browser" {
  event = KeyEvent { key: "r", code: "KeyR" }
  expect command_for(event) == :restart
  expect command_for(KeyEvent { ..event, ctrl: true }) is none
  expect command_for(KeyEvent { ..event, alt: true }) is none
  expect command_for(KeyEvent { ..event, meta: true }) is none
}

// Dvorak and Colemak both have P where QWERTY has R.
test "on Dvorak, P pauses" {
  expect command_for(KeyEvent { key: "p", code: "KeyR" }) == :pause
}
