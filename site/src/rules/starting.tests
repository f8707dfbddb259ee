fn way(keyboard: Keyboard, character: Char) -> Text {
  start = starting_keymap(keyboard)
  describe(start, start.way_to(character) else return "none")
}

test "each keyboard has a legend for each key, and a name that no other key has" {
  keyboard = each(Keyboard.all)
  keys = keyboard.shape.keys()
  start = starting_keymap(keyboard)
  expect keyboard.legends().words().list().size == keys.size
  expect Set.of(keys.map(key => key_name(start, key))).size == keys.size
}

test "each keyboard has all of ASCII, but for the two signs that Italy's lacks" {
  keyboard = each(Keyboard.all)
  start = starting_keymap(keyboard)
  var lacking = ""
  for code in 32..127 {
    if not start.can_type(Char(u8(code))) { lacking.push_char(Char(u8(code))) }
  }

  expect lacking == if keyboard == :italian { "`~" } else { "" }
}

test "characters are where their owners expect them" {
  expect starting_keymap(:german).way_to('z') == [Stroke { key: :y }]
  expect starting_keymap(:french).way_to('a') == [Stroke { key: :q }]
  expect starting_keymap(:uk).way_to('#') == [Stroke { key: :backslash }]
  expect starting_keymap(:brazilian).way_to('/') == [Stroke { key: :right_extra }]
  expect way(:german, '@') == "AltGr + Q"
  expect way(:italian, '\{') == "AltGr + Shift + è"
  expect way(:turkish, 'i') == "İ"
  expect way(:us, 'é') == "none"
}

test "a keyboard's own dead keys work, and a simpler way comes first" {
  expect way(:german, 'È') == "Shift + ´ then Shift + E"
  expect way(:german, '^') == "^ then Space"
  expect way(:french, 'ê') == "^ then E"
  expect way(:french, 'è') == "è"
  expect way(:french, '^') == "AltGr + ç"
}
