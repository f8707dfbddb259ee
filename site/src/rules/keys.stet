// The physical keys of a keyboard, and the strokes that can be made on them.
import json { Json }

// A key is named for what a US keyboard has in its place. `code` is the browser's name for it,
// which is the same whatever layout the computer is set to.
pub table Key   | code: Str {
  backquote     | "Backquote"
  digit_1       | "Digit1"
  digit_2       | "Digit2"
  digit_3       | "Digit3"
  digit_4       | "Digit4"
  digit_5       | "Digit5"
  digit_6       | "Digit6"
  digit_7       | "Digit7"
  digit_8       | "Digit8"
  digit_9       | "Digit9"
  digit_0       | "Digit0"
  minus         | "Minus"
  equal         | "Equal"
  q             | "KeyQ"
  w             | "KeyW"
  e             | "KeyE"
  r             | "KeyR"
  t             | "KeyT"
  y             | "KeyY"
  u             | "KeyU"
  i             | "KeyI"
  o             | "KeyO"
  p             | "KeyP"
  bracket_left  | "BracketLeft"
  bracket_right | "BracketRight"
  backslash     | "Backslash"
  a             | "KeyA"
  s             | "KeyS"
  d             | "KeyD"
  f             | "KeyF"
  g             | "KeyG"
  h             | "KeyH"
  j             | "KeyJ"
  k             | "KeyK"
  l             | "KeyL"
  semicolon     | "Semicolon"
  quote         | "Quote"
  left_extra    | "IntlBackslash"
  z             | "KeyZ"
  x             | "KeyX"
  c             | "KeyC"
  v             | "KeyV"
  b             | "KeyB"
  n             | "KeyN"
  m             | "KeyM"
  comma         | "Comma"
  period        | "Period"
  slash         | "Slash"
  right_extra   | "IntlRo"
  space         | "Space"
  enter         | "Enter"
}

pub fn Key.with_code(code: Str) -> Key? { Key.all.first_where(key => key.code == code) }

// One press of a key, with the modifiers that are held down for it.
pub data Stroke { key: Key, shift: Bool = false, alt_gr: Bool = false }
pub Stroke is Json

pub const space_bar = Stroke { key: :space }
pub const enter_key = Stroke { key: :enter }

// What the practice box takes a press of this key for. Space and Enter take no modifiers, since one
// is often still down from the stroke before.
pub fn Key.pressed_with(self, shift: Bool, alt_gr: Bool) -> Stroke {
  if self is :space | :enter { Stroke { key: self } } else { Stroke { key: self, shift, alt_gr } }
}

pub fn Stroke.shifted(self) -> Stroke { Stroke { ..self, shift: true } }

pub spec fn presses_in(strokes: [Stroke]) -> Int {
  strokes.sum(
    stroke => 1 + (if stroke.shift { 1 } else { 0 }) + (if stroke.alt_gr { 1 } else { 0 })
  )
}

// How many keys go down to make these strokes. Shift and AltGr count as keys.
pub fn count_presses(strokes: [Stroke]) -> Int {
  claim result == presses_in(strokes)

  strokes.size + strokes.count(stroke => stroke.shift) + strokes.count(stroke => stroke.alt_gr)
}

expect Key.with_code("IntlBackslash") == :left_extra
expect Key.with_code("F5") is none
expect count_presses([Stroke { key: :quote, shift: true, alt_gr: true }, Stroke { key: :e }]) == 4
