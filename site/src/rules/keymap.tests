const quote = Stroke { key: :quote }
const e = Stroke { key: :e }

fn with_dead_quote() -> Keymap {
  var keymap = Keymap()
  expect keymap.add(Binding { strokes: [e], character: 'e' })
  expect keymap.add(Binding { strokes: [quote, space_bar], character: '\'' })
  expect keymap.add(Binding { strokes: [quote, e], character: 'é' })
  keymap
}

test "a sequence is refused if it repeats, begins or extends another" {
  var keymap = with_dead_quote()
  expect not keymap.add(Binding { strokes: [quote, e], character: 'è' })
  expect not keymap.add(Binding { strokes: [quote], character: 'è' })
  expect not keymap.add(Binding { strokes: [e, e], character: 'è' })
  expect not keymap.add(Binding { strokes: [], character: 'è' })
  expect keymap == with_dead_quote()
  expect keymap.add(Binding { strokes: [quote, e.shifted()], character: 'É' })
}

test "a character can move behind its own key, but not onto another's" {
  var keymap = with_dead_quote()
  keymap.rebind(0, [quote, e])
  expect keymap.way_to('e') == [e]
  keymap.rebind(0, [e, space_bar])
  expect keymap.way_to('e') == [e, space_bar]
}

const t = Stroke { key: :t }

test "characters are reassigned all at once, and keep their places in the list" {
  var keymap = with_dead_quote()
  expect keymap.add(Binding { strokes: [quote, t, e], character: 'æ' })
  expect keymap.reassign([
    Binding { strokes: [t], character: 'þ' },
    Binding { strokes: [quote, e], character: 'æ' },
    Binding { strokes: [quote, t], character: 'é' },
  ])
  expect keymap.bindings.map(binding => binding.character) == ['e', '\'', 'é', 'æ', 'þ']
  expect keymap.bindings[2..].map(binding => binding.strokes) == [[quote, t], [quote, e], [t]]
}

test "no character is reassigned if one would clash, with a bystander or with another of them" {
  var keymap = with_dead_quote()
  clashing: List<List<Stroke>> = [[e], [e, t], [quote], [t], [t, e], []]
  for strokes in clashing {
    expect not keymap.reassign([
      Binding { strokes: [t], character: 'é' },
      Binding { strokes, character: 'É' },
    ])
    expect keymap == with_dead_quote()
  }
}

test "a dead key types nothing alone, and stands for its sign" {
  keymap = with_dead_quote()
  expect keymap.character_for([quote]) is none
  expect keymap.leads_anywhere([quote])
  expect keymap.sign_of(quote) == '\''
  expect keymap.sign_of(quote.shifted()) is none
}
