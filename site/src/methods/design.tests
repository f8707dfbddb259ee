import ../catalog/languages { Language }
import ../rules/keys { Key, Stroke }
import ../rules/letters { letters_in }
import ../rules/starting { describe }
import ./draft { Subject }

fn chart_for(keyboard: Keyboard, letters: Str, method: Method, pins: [Placement] = []) -> Chart {
  design(Brief(keyboard, letters_in(letters)), method, pins).chart
}

fn additions(key_chart: Chart) -> List<Text> {
  key_chart.added.map(
    added => "{added.character}: {describe(key_chart.layout.start, added.strokes)}"
  )
}

fn moves(key_chart: Chart) -> List<Text> {
  key_chart.moved.map(move => "{move.character}: {describe(key_chart.layout.start, move.after)}")
}

fn letter_on(letter: Char, key: Key) -> Placement {
  Placement { subject: :letter(letter), stroke: Stroke { key } }
}

test "with AltGr, a second letter goes beside its base, but not on another letter's base" {
  key_chart = chart_for(:us, "éèŵß", :held)
  expect additions(key_chart) == [
    "é: AltGr + E", "É: AltGr + Shift + E", "è: AltGr + R", "È: AltGr + Shift + R",
    "ŵ: AltGr + W", "Ŵ: AltGr + Shift + W", "ß: AltGr + S",
  ]
  expect moves(key_chart) == []
}

test "with AltGr, a sign gives way to a letter, but another letter doesn't" {
  expect moves(chart_for(:german, "ę", :held)) == ["€: AltGr + W"]
  expect additions(chart_for(:uk, "è", :held)) == ["è: AltGr + W", "È: AltGr + Shift + W"]
}

test "only the case that's lacking is added" {
  expect additions(chart_for(:french, "ç", :held)) == ["Ç: AltGr + Shift + C"]
  expect additions(chart_for(:german, "äöüß", each(Method.all))) == []
}

test "letters with keys of their own take the rarest, whose signs go behind AltGr" {
  key_chart = chart_for(:us, "ñ¿", :own_keys)
  expect additions(key_chart) == ["ñ: `", "Ñ: Shift + `", "¿: \\"]
  expect moves(key_chart) == ["`: AltGr + `", "\\: AltGr + \\", "~: AltGr + Shift + `"]
}

test "a sign that has no room on its own key doesn't push its neighbor along" {
  pins = [letter_on('¿', :digit_3), letter_on('¡', :digit_4)]
  expect moves(chart_for(:german, "¿¡", :own_keys, pins)) == ["3: AltGr + W", "4: AltGr + 4"]
}

test "a pinned letter goes where it's told, and the letter that was there makes way" {
  key_chart = chart_for(:us, "ß¿", :held, pins: [letter_on('¿', :s)])
  expect additions(key_chart) == ["ß: AltGr + A", "¿: AltGr + S"]
}

test "a dead key that's evicted takes its letters with it" {
  key_chart = chart_for(:german, "¿", :own_keys, pins: [letter_on('¿', :backquote)])
  expect moves(key_chart)[..2] == ["^: AltGr + ^ then Space", "â: AltGr + ^ then A"]
}

test "a pin on the space bar, or on a key that the keyboard lacks, is ignored" {
  pin = letter_on('ß', each(Key.space, Key.enter, Key.left_extra))
  expect additions(chart_for(:us, "ß", :held, pins: [pin])) == ["ß: AltGr + S"]
}

test "a dead key takes over the sign that looks like its accent" {
  key_chart = chart_for(:us, "éçñ¿", :dead_keys)
  expect additions(key_chart) == [
    "é: ' then E", "É: ' then Shift + E", "ç: ' then C", "Ç: ' then Shift + C",
    "ñ: Shift + ` then N", "Ñ: Shift + ` then Shift + N", "¿: / then Shift + /",
  ]
  expect moves(key_chart) == ["': ' then Space", "/: / then Space", "~: Shift + ` then Space"]
}

test "a dead key that the keyboard has is used, and disturbs nothing" {
  key_chart = chart_for(:german, "ń", :dead_keys)
  expect additions(key_chart) == ["ń: ´ then N", "Ń: ´ then Shift + N"]
  expect moves(key_chart) == []
}

test "two letters that want one sequence are kept apart" {
  expect additions(chart_for(:us, "ćç", :dead_keys)).filter(line => not line.contains("Shift + "))
    == ["ć: ' then C", "ç: ' then X"]
}

test "a dead key can be pinned behind AltGr, where it disturbs nothing" {
  pin = Placement { subject: :accent(:acute), stroke: Stroke { key: :quote, alt_gr: true } }
  key_chart = chart_for(:us, "é", :dead_keys, pins: [pin])
  expect additions(key_chart) == ["é: AltGr + ' then E", "É: AltGr + ' then Shift + E"]
  expect moves(key_chart) == []
}

test "the compose key disturbs one sign, and can be its own accent" {
  key_chart = chart_for(:us, "çè", :compose)
  expect additions(key_chart) == [
    "ç: ` then , then C", "Ç: ` then , then Shift + C",
    "è: ` then ` then E", "È: ` then ` then Shift + E",
  ]
  expect moves(key_chart) == ["`: ` then Space"]
}

test "wherever things are pinned, all of French can be typed" (
  keyboard: Keyboard,
  method: Method,
  strokes: [Stroke; 4],
) {
  subjects: List<Subject> = [:letter('ç'), :accent(:acute), :accent(:grave), :compose_key]
  pins = List.filled_by(4, i => Placement { subject: subjects[i], stroke: strokes[i] })
  text = Language.french.sample().char_list()
  expect chart_for(keyboard, Language.french.letters, method, pins).follow(text).typed == text
}

test "every method fits every language on every keyboard" {
  set_time_limit(120s)
  keyboard = each(Keyboard.all)
  method = each(Method.all)
  for language in Language.all {
    key_chart = chart_for(keyboard, language.letters, method)
    both_cases = letters_in(language.letters).flat_map(letter => letter.cases())
    text = language.sample().char_list() + both_cases
    expect key_chart.follow(text).typed == text
  }
}
