import ../catalog/keyboards { Keyboard }
import ../catalog/languages { Language }
import ../rules/chart { Chart }
import ../rules/keys { Key }
import ../rules/letters { letters_in }
import ../rules/starting { describe }
import ../testing/fixtures { Picks, chart_for, chinese, compose_key_on, pasted, russian }

fn compose_chart(keyboard: Keyboard, letters: Str, moved_to: Stroke? = none) -> Chart {
  chart_for(keyboard, letters, :compose, [moved_to].filter_map(to => to.map(compose_key_on)))
}

fn ways(key_chart: Chart, characters: Str) -> List<Text> {
  characters.char_list().map(character => {
    describe(key_chart.layout.start, key_chart.way_to(character) else panic("it has no key"))
  })
}

test "a letter that the old keyboard has doesn't share its base, but one that lacks a case does" {
  expect ways(compose_chart(:uk, "éè"), "éèÈ") == ["AltGr + E", "` then E", "` then Shift + E"]
  expect ways(compose_chart(:french, "éę"), "éÉę")
    == ["é", "² then ' then Shift + E", "² then ; then E"]
}

test "a base may need Shift or AltGr, but not a dead key" {
  expect ways(compose_chart(:us, "¿"), "¿") == ["` then Shift + /"]
  expect ways(compose_chart(:german, "µ"), "Μ") == ["< then AltGr + Shift + M"]
  expect compose_chart(:spanish, "΅").way_to('΅')?.size == 3
}

test "a capital that two letters share skips its accent if either is lone" {
  expect ways(compose_chart(:german, each("µμ", "μµ")), "μΜ")
    == ["< then Shift + 7 then G", "< then AltGr + Shift + M"]
}

test "a sign keeps its three strokes if its base is an accent that another letter still needs" {
  for letters in ["’éè", "éè’"] {
    expect ways(compose_chart(:us, letters), "’é") == ["` then / then '", "` then ' then E"]
  }

  for letters in ["’é", "é’"] {
    expect ways(compose_chart(:us, letters), "’é") == ["` then '", "` then E"]
  }
}

test "on an old dead key, the compose key leaves that key's letters alone, and what follows from it" {
  key_chart = compose_chart(:german, "–āñ", moved_to: Stroke { key: :equal })
  expect ways(key_chart, "áā–ñ")
    == ["´ then A", "´ then - then A", "´ then Shift + 7 then -", "´ then N"]
}

test "a letter's two cases stay together, though only one has something in its way" {
  key_chart = compose_chart(:spanish, "ŷ", moved_to: Stroke { key: :quote, shift: true })
  expect ways(key_chart, "ÿŷŶ") == [
    "Shift + ´ then Y",
    "Shift + ´ then Shift + ` then Y",
    "Shift + ´ then Shift + ` then Shift + Y",
  ]
}

// An Italian keyboard has no tilde, so that accent is the compose key again.
test "the compose key can be a letter's base too, and its own three strokes aren't in its way" {
  expect ways(compose_chart(:italian, "ñ", moved_to: Stroke { key: :n }), "nñÑ")
    == ["N then Space", "N then N", "N then Shift + N"]
  expect ways(compose_chart(:italian, "ñãå", moved_to: Stroke { key: :n }), "ñã")
    == ["N then N then N", "N then N then A"]
}

// ß was on S after the slash, and the Russian letters were placed around it.
test "a letter that keeps three strokes keeps the same three" {
  alone = compose_chart(:us, "ßš{russian}")
  key_chart = compose_chart(:us, "ß{russian}")
  expect ways(key_chart, "ß") == ["` then S"] and ways(key_chart, russian) == ways(alone, russian)
}

test "the sequence that a letter gives up goes to one that had no room" {
  others = chinese(48).char_list()
  key_chart = compose_chart(:us, "ß" + chinese(48))
  expect ways(key_chart, "ß{others[46]}") == ["` then S", "` then / then S"]
  expect key_chart.unplaced() == [others[47]]
}

// README.md's rule for the compose key. It gives each character that should skip its accent.
fn model(start: Keymap, compose_key: Stroke, asked: [Letter]) -> List<(Letter, Binding)> {
  counted = asked.filter(letter => letter.cases().any(case => not start.can_type(case)))
  var expected = List<(Letter, Binding)>()
  for letter in counted {
    if counted.count(other => other.base == letter.base) > 1 { continue }
    base = start.bindings.first_where(it => it.character == letter.base and it.strokes.size == 1)
      else continue
    for character in letter.cases().filter(case => not start.can_type(case)) {
      last = if character == letter.small { base.strokes[0] } else { base.strokes[0].shifted() }
      expected.push((letter, Binding { strokes: [compose_key, last], character }))
    }
  }

  expected
}

// Returns how many characters kept three strokes only because another sequence was in the way.
fn expect_as_modeled(key_chart: Chart, asked: Str) -> Int {
  expect key_chart.unplaced() == []
  first = key_chart.added.first() else return 0
  expected = model(key_chart.layout.start, first.strokes[0], letters_in(asked))
  blocked = expected.filter(((letter, short)) => key_chart.layout.keymap.bindings.any(other => {
    not letter.cases().has(other.character) and other.strokes.starts_with(short.strokes)
  }))

  short = expected.filter(((letter, _)) => not blocked.any(it => it.0 == letter)).map(it => it.1)
  expect short.all(binding => key_chart.added.has(binding))
  for added in key_chart.added {
    expect short.has(added) or added.strokes.size == 3
    expect key_chart.added.count(other => other.character == added.character) == 1
  }

  expected.size - short.size
}

test "in every language on every keyboard, just the lone letters skip their accents" {
  set_time_limit(120s)
  keyboard = each(Keyboard.all)
  for language in Language.all {
    expect expect_as_modeled(compose_chart(keyboard, language.letters), language.letters) == 0
  }
}

test "with any letters, a lone one skips its accent unless another's sequence is in the way" (
  keyboard: Keyboard,
  picks: Picks,
  moved_to: Stroke?,
) {
  _ = expect_as_modeled(compose_chart(keyboard, pasted(picks), moved_to), pasted(picks))
}

test "wherever the compose key is, signs whose bases are accents lose no letter its key" {
  set_time_limit(120s)
  keyboard = each(Keyboard.all)
  asked = "’„–…«≠āőŷñẽèšṡµ"
  for stroke in keyboard.shape.strokes() {
    _ = expect_as_modeled(compose_chart(keyboard, asked, moved_to: stroke), asked)
  }
}
