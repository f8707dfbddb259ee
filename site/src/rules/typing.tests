import ./keymap { Binding }
import ./keys { space_bar }

const quote = Stroke { key: :quote }
const compose = Stroke { key: :backquote }
const e = Stroke { key: :e }
const t = Stroke { key: :t }

fn small_keymap() -> Keymap {
  var keymap = Keymap()
  for binding in [
    Binding { strokes: [e], character: 'e' },
    Binding { strokes: [t], character: 't' },
    Binding { strokes: [space_bar], character: ' ' },
    Binding { strokes: [quote, space_bar], character: '\'' },
    Binding { strokes: [quote, e], character: 'é' },
    Binding { strokes: [compose, space_bar], character: '`' },
    Binding { strokes: [compose, t, e], character: 'æ' },
  ] {
    expect keymap.add(binding)
  }

  keymap
}

fn after(strokes: [Stroke]) -> Typing {
  var typing = Typing {}
  typing.press_all(small_keymap(), strokes)
  typing
}

test "a dead key waits, and marks the next letter" {
  expect after([quote]) == Typing { waiting: [quote] }
  expect after([quote, e, t, quote, e]).text() == "été"
  expect after([quote, space_bar, e]).text() == "'e"
}

test "keys that lead nowhere come out as their own signs" {
  expect after([quote, t]).text() == "'t"
  expect after([compose, t, t]).text() == "`tt"
}

test "a dead key or the compose key that gives up a sequence doesn't begin another" {
  expect after([quote, quote]) == Typing { characters: "''".char_list() }
  expect after([quote, quote, e]).text() == "''e"
  expect after([quote, compose, t, e]).text() == "'`te"
  expect after([compose, t, quote, e]).text() == "`t'e"
}

test "a dead key with no sign of its own adds nothing when it gives up a sequence" {
  signless = Stroke { key: :quote, alt_gr: true }
  var keymap = small_keymap(), typing = Typing {}
  expect keymap.add(Binding { strokes: [signless, e], character: 'è' })
  typing.press_all(keymap, [quote, signless, e, signless, quote, e])
  expect typing == Typing { characters: "'e'e".char_list() }
}

test "a stroke with nothing on it types nothing, and doesn't wait" {
  expect after([e.shifted()]) == Typing {}
  expect after([quote, e.shifted(), e]).text() == "'e"
}

test "Backspace calls off a dead key before it deletes anything" {
  var typing = after([t, quote])
  typing.backspace()
  expect typing == Typing { characters: ['t'] }
  typing.backspace()
  typing.backspace()
  expect typing == Typing {}
}
