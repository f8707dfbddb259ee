import ../catalog/keyboards { Keyboard }
import ../methods/design { Method }
import ../methods/moves { Move }
import ../testing/fixtures { chart_for }
import ./keys { Stroke }
import ./typing { text_of }

fn accidents(method: Method, text: Str) -> List<Text> {
  try_text(chart_for(:us, "éü", method), text.char_list())
    .accidents()
    .map(word => "{text_of(word.meant())}>{text_of(word.by_habit)}")
}

fn extra(keyboard: Keyboard, method: Method, text: Str) -> Int {
  try_text(chart_for(keyboard, "éü", method), text.char_list()).extra_presses()
}

test "an apostrophe swallows a vowel that it can mark, and no other letter" {
  expect accidents(:dead_keys, "c'est l'air, it's") == ["c'est >cést "]
}

test "an apostrophe spoils an accented letter that begins with a dead key" {
  expect accidents(:dead_keys, "l'été d'ü") == ["l'été >l''eté ", "d'ü>d'\"u"]
}

test "a dead key swallows a space, which joins two words" {
  expect accidents(:dead_keys, "un po' di sole") == ["po' di >po'di "]
}

test "a quotation mark at the end of a line or of the text is no accident" {
  expect accidents(:dead_keys, "\"no\"\n\"no\" \n\"no\"") == []
}

test "a no-break space is white space when a word is judged" {
  expect accidents(:dead_keys, "c'est\u{a0}bon") == ["c'est\u{a0}>cést\u{a0}"]
  expect accidents(:dead_keys, "\"no\" \u{a0}si") == []
}

test "a key that was taken over types its new letter" {
  expect accidents(:own_keys, "a\\b ~") == ["a\\b >aüb ", "~>É"]
}

test "a missing letter is no accident, and keeps an apostrophe from the vowel after it" {
  expect accidents(:dead_keys, "l'ñe") == []
}

test "extra presses count modifiers, dead keys and the spaces after them" {
  text = "É'é ü ñ"
  expect extra(:us, :held, text) == 3
  expect extra(:us, :dead_keys, text) == 5
  expect extra(:us, :compose, text) == 3
  expect extra(:us, :own_keys, text) == 0
  expect extra(:german, :dead_keys, text) == 0
}

test "after the compose key, an accent costs its presses where it's still needed" {
  key_chart = chart_for(:us, "éëü", :compose)
  expect ['É', 'ë', 'ü'].map(letter => try_text(key_chart, [letter]).extra_presses()) == [2, 3, 1]
}

// The old keyboard's single strokes for a character, simplest first and then in reading order.
fn single_strokes(key_chart: Chart, character: Char) -> List<Stroke> {
  key_chart.layout.start.bindings
    .filter(binding => binding.character == character and binding.strokes.size == 1)
    .map(binding => binding.strokes[0])
}

// What a student's fingers are taken to press.
fn model_habit(key_chart: Chart, character: Char) -> List<Stroke> {
  (start, keymap) = (key_chart.layout.start, key_chart.layout.keymap)
  singles = single_strokes(key_chart, character)
  lost = singles.filter(stroke => keymap.character_for([stroke]) != character)
  if singles.size > 1 and not lost.is_empty() { return [lost[0]] }
  start.way_to(character) else keymap.way_to(character) else panic("it's typeable")
}

test "whichever of a sign's two strokes are taken, accidents go by the first that was" {
  (keyboard, method) = (each(Keyboard.all), each(Method.all))
  usual = chart_for(keyboard, "ńǩ", method)
  for character in Set.of(usual.layout.start.bindings.map(binding => binding.character)) {
    strokes = single_strokes(usual, character)
    if strokes.size < 2 { continue }
    for (first, second) in [(0, 0), (1, 1), (0, 1), (1, 0)] {
      key_chart = chart_for(keyboard, "ńǩ", method, [
        Move { subject: :letter('ń'), stroke: strokes[first] },
        Move { subject: :letter('ǩ'), stroke: strokes[second] },
        Move { subject: :accent(:acute), stroke: strokes[first] },
        Move { subject: :accent(:caron), stroke: strokes[second] },
        Move { subject: :compose_key, stroke: strokes[first] },
      ])
      var typing = Typing {}
      for next in [character, 'n'] {
        typing.press_all(key_chart.layout.keymap, model_habit(key_chart, next))
      }

      typing.release(key_chart.layout.keymap)
      expect try_text(key_chart, [character, 'n']).words.map(word => word.by_habit)
        == [typing.characters]
    }
  }
}

test "word by word, habit types what it would if the text were typed straight through" (
  keyboard: Keyboard,
  method: Method,
  picks: List<u8>,
) {
  alphabet = "aeuEé'\"`^\\ \nü€/<".char_list()
  text = picks.map(pick => alphabet[Int(pick) % alphabet.size]) + ['\n']
  key_chart = chart_for(keyboard, "éü", method)
  typeable = text.filter(character => key_chart.layout.keymap.can_type(character))
  var straight = Typing {}
  for character in typeable {
    straight.press_all(key_chart.layout.keymap, model_habit(key_chart, character))
  }

  expect try_text(key_chart, typeable).words.flat_map(word => word.by_habit) == straight.characters
}

test "no text is lost, and only a word with a disturbed character goes wrong" (
  keyboard: Keyboard,
  method: Method,
  picks: List<u8>,
) {
  alphabet = "aeuEé'\"`^\\ \nüñ".char_list()
  text = picks.map(pick => alphabet[Int(pick) % alphabet.size])
  key_chart = chart_for(keyboard, "éü", method)
  tried = try_text(key_chart, text)
  expect tried.words.flat_map(word => word.meant()) == text
  for word in tried.accidents() {
    expect key_chart.displaced.any(row => word.meant().has(row.character))
  }
}
