const quote = Stroke { key: :quote }
const e = Stroke { key: :e }

fn with_dead_quote() -> Keymap {
  var keymap = Keymap()
  expect keymap.add(Binding { strokes: [e], character: 'e' })
  expect keymap.add(Binding { strokes: [quote, space_bar], character: '\'' })
  expect keymap.add(Binding { strokes: [quote, e], character: 'é' })
  keymap
}

test "a sequence is refused if it repeats, begins or extends another" {
  var keymap = with_dead_quote()
  expect not keymap.add(Binding { strokes: [quote, e], character: 'è' })
  expect not keymap.add(Binding { strokes: [quote], character: 'è' })
  expect not keymap.add(Binding { strokes: [e, e], character: 'è' })
  expect not keymap.add(Binding { strokes: [], character: 'è' })
  expect keymap == with_dead_quote()
  expect keymap.add(Binding { strokes: [quote, e.shifted()], character: 'É' })
}

test "a character can move behind its own key, but not onto another's" {
  var keymap = with_dead_quote()
  keymap.rebind(0, [quote, e])
  expect keymap.way_to('e') == [e]
  keymap.rebind(0, [e, space_bar])
  expect keymap.way_to('e') == [e, space_bar]
}

test "a dead key types nothing alone, and stands for its sign" {
  keymap = with_dead_quote()
  expect keymap.character_for([quote]) is none
  expect keymap.leads_anywhere([quote])
  expect keymap.sign_of(quote) == '\''
  expect keymap.sign_of(quote.shifted()) is none
}
