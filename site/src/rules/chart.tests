import ./keys { space_bar }

const quote = Stroke { key: :quote }
const e = Stroke { key: :e }

// The apostrophe has become a dead key, which makes é.
fn small_layout() -> Layout {
  var start = Keymap()
  expect start.add(Binding { strokes: [e], character: 'e' })
  expect start.add(Binding { strokes: [quote], character: '\'' })
  expect start.add(Binding { strokes: [space_bar], character: ' ' })

  var layout = Layout(:ansi, start)
  layout.displace(quote, [quote, space_bar])
  layout.add('é', [quote, e])
  layout
}

test "the chart lists what's new and what has been displaced" {
  chart = Chart(small_layout(), [])
  expect chart.added == [Binding { strokes: [quote, e], character: 'é' }]
  expect chart.displaced
    == [Displacement { character: '\'', before: [quote], after: [quote, space_bar] }]
  expect chart.way_to('e') == [e]
  expect chart.way_to('\'') == [quote, space_bar]
  expect chart.way_to('è') is none
}

test "the Letters table has what was asked for, and anything else that was added" {
  expect Chart(small_layout(), [Letter.of('ß')]).letters == [
    LetterRow { small: Cell { character: 'ß', way: none }, capital: none },
    LetterRow { small: Cell { character: 'é', way: [quote, e] }, capital: none },
  ]
  expect Chart(small_layout(), [Letter.of('É')]).letters == [
    LetterRow {
      small: Cell { character: 'é', way: [quote, e] },
      capital: Cell { character: 'É', way: none },
    },
  ]
}

test "old strokes that still type their character aren't listed as a change" {
  var start = Keymap()
  expect start.add(Binding { strokes: [e], character: '/' })
  expect start.add(Binding { strokes: [quote], character: '/' })

  var layout = Layout(:ansi, start)
  layout.displace(e, [e.shifted()])
  layout.displace(quote, [e])
  expect displaced(layout) == [Displacement { character: '/', before: [quote], after: [e] }]
}

test "a change that would cover a character is refused" {
  var layout = small_layout()
  layout.add('è', [e])
  layout.displace(e, [space_bar])
  expect layout == small_layout()
}

test "a stroke that the student couldn't make is refused" {
  stroke =
    each(Stroke { key: :left_extra }, space_bar.shifted(), Stroke { key: :enter, alt_gr: true })
  var layout = small_layout()
  layout.add('è', [quote, stroke])
  layout.displace(e, [stroke])
  expect layout == small_layout()
}

test "following the chart types the text, and lists each missing letter once" {
  chart = Chart(small_layout(), [])
  expect chart.follow("'é 'e".char_list()) == Followed { typed: "'é 'e".char_list(), missing: [] }
  expect chart.follow("èéñè".char_list()) == Followed { typed: ['é'], missing: ['è', 'ñ'] }
}
