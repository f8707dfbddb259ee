import ../rules/keys { Stroke }
import ../rules/starting { starting_keymap }

test "each key has a virtual key of its own, and a scan code of its own" {
  keyboard = each(Keyboard.all)
  names = virtual_keys(keyboard)
  expect names.size == keyboard.shape.keys().size and Set.of(names).size == names.size
  expect Set.of(Key.all.map(scan_code)).size == Key.all.size
}

// Windows fixes these for every country. The other OEM keys differ, and have no second source.
test "a key with a letter, a digit or one of + , - . on it has the virtual key for that" {
  keyboard = each(Keyboard.all)
  start = starting_keymap(keyboard)
  for i, name in virtual_keys(keyboard) {
    key = keyboard.shape.keys()[i]
    signs = [false, true].filter_map(shift => start.sign_of(Stroke { key, shift }))
    match name {
      "OEM_PLUS" => expect signs.has('+')
      "OEM_COMMA" => expect signs.has(',')
      "OEM_MINUS" => expect signs.has('-')
      "OEM_PERIOD" => expect signs.has('.')
      else => expect name.size > 1 or signs.has(name.char_list()[0])
    }
  }

  expect virtual_keys(keyboard).count(name => name.size == 1) == 26 + 10
}
