import unicode
import ../catalog/languages { Language }
import ../rules/keys { Key, Stroke }
import ../rules/letters { letters_in }
import ../rules/starting { describe }
import ../rules/typing { text_of }
import ../testing/fixtures {
  Pick, Picks, accent_on, chart_for, chinese, crowd_of, greek, letter_on, pasted, moves_onto,
  russian,
}
import ./moves { Subject }

fn additions(key_chart: Chart) -> List<Text> {
  key_chart.added.map(
    added => "{added.character}: {describe(key_chart.layout.start, added.strokes)}"
  )
}

fn displacements(key_chart: Chart) -> List<Text> {
  key_chart.displaced.map(row => "{row.character}: {describe(key_chart.layout.start, row.after)}")
}

test "with AltGr, a second letter goes beside its base, but not on another letter's base" {
  key_chart = chart_for(:us, "éèŵß", :held)
  expect additions(key_chart) == [
    "é: AltGr + E", "É: AltGr + Shift + E", "è: AltGr + R", "È: AltGr + Shift + R",
    "ŵ: AltGr + W", "Ŵ: AltGr + Shift + W", "ß: AltGr + S",
  ]
  expect displacements(key_chart) == []
}

test "with AltGr, a sign gives way to a letter, but another letter doesn't" {
  expect displacements(chart_for(:german, "ę", :held)) == ["€: AltGr + W"]
  expect additions(chart_for(:uk, "è", :held)) == ["è: AltGr + W", "È: AltGr + Shift + W"]
}

test "only the case that's lacking is added" {
  expect additions(chart_for(:french, "ç", :held)) == ["Ç: AltGr + Shift + C"]
  expect additions(chart_for(:german, "äöüß", each(Method.all))) == []
}

test "letters with keys of their own take the rarest, whose signs go behind AltGr" {
  key_chart = chart_for(:us, "ñ¿", :own_keys)
  expect additions(key_chart) == ["ñ: `", "Ñ: Shift + `", "¿: \\"]
  expect displacements(key_chart) == ["`: AltGr + `", "\\: AltGr + \\", "~: AltGr + Shift + `"]
}

test "a Spanish speaker's ¿ and ¡ aren't taken for the signs that they use least" {
  key_chart = chart_for(each(Keyboard.spanish, Keyboard.latin_american), "ąę", each(Method.all))
  expect not key_chart.displaced.any(row => row.character is '¿' | '¡')
}

test "a capital that two letters share takes only one stroke" {
  key_chart = chart_for(:us, "σς", :own_keys)
  expect additions(key_chart) == ["σ: `", "Σ: Shift + `", "ς: \\"]
  expect displacements(key_chart) == ["`: AltGr + `", "\\: AltGr + \\", "~: AltGr + Shift + `"]
}

test "a sign that has no room on its own key doesn't push its neighbor along" {
  moves = [letter_on('¿', :digit_3), letter_on('¡', :digit_4)]
  expect displacements(chart_for(:german, "¿¡", :own_keys, moves))
    == ["3: AltGr + W", "4: AltGr + 4"]
}

test "a moved letter goes where it's told, and the letter that was there makes way" {
  key_chart = chart_for(:us, "ß¿", :held, moves: [letter_on('¿', :s)])
  expect additions(key_chart) == ["ß: AltGr + A", "¿: AltGr + S"]
}

test "a dead key that's evicted takes its letters with it" {
  key_chart = chart_for(:german, "¿", :own_keys, moves: [letter_on('¿', :backquote)])
  expect displacements(key_chart)[..2] == ["^: AltGr + ^ then Space", "â: AltGr + ^ then A"]
}

test "a move to the space bar, or to a key that the keyboard lacks, is ignored" {
  move = letter_on('ß', each(Key.space, Key.enter, Key.left_extra))
  expect additions(chart_for(:us, "ß", :held, moves: [move])) == ["ß: AltGr + S"]
}

test "a dead key takes over the sign that looks like its accent" {
  key_chart = chart_for(:us, "éçñ¿", :dead_keys)
  expect additions(key_chart) == [
    "é: ' then E", "É: ' then Shift + E", "ç: ' then C", "Ç: ' then Shift + C",
    "ñ: Shift + ` then N", "Ñ: Shift + ` then Shift + N", "¿: / then Shift + /",
  ]
  expect displacements(key_chart)
    == ["': ' then Space", "/: / then Space", "~: Shift + ` then Space"]
}

test "a dead key that the keyboard has is used, and disturbs nothing" {
  key_chart = chart_for(:german, "ń", :dead_keys)
  expect additions(key_chart) == ["ń: ´ then N", "Ń: ´ then Shift + N"]
  expect displacements(key_chart) == []
}

test "two letters that want one sequence are kept apart" {
  expect additions(chart_for(:us, "ćç", :dead_keys)).filter(line => not line.contains("Shift + "))
    == ["ć: ' then C", "ç: ' then X"]
}

test "a dead key can be moved behind AltGr, where it disturbs nothing" {
  move = accent_on(:acute, Stroke { key: :quote, alt_gr: true })
  key_chart = chart_for(:us, "é", :dead_keys, moves: [move])
  expect additions(key_chart) == ["é: AltGr + ' then E", "É: AltGr + ' then Shift + E"]
  expect displacements(key_chart) == []
}

test "the compose key disturbs one sign, and can be its own accent" {
  key_chart = chart_for(:us, "çèę", :compose)
  expect additions(key_chart) == [
    "ç: ` then C", "Ç: ` then Shift + C",
    "è: ` then ` then E", "È: ` then ` then Shift + E",
    "ę: ` then ; then E", "Ę: ` then ; then Shift + E",
  ]
  expect displacements(key_chart) == ["`: ` then Space"]
}

test "wherever things are moved, all of French can be typed" (
  keyboard: Keyboard,
  method: Method,
  strokes: [Stroke; 4],
) {
  subjects: List<Subject> = [:letter('ç'), :accent(:acute), :accent(:grave), :compose_key]
  moves = List.filled_by(4, i => Move { subject: subjects[i], stroke: strokes[i] })
  text = Language.french.sample().char_list()
  expect chart_for(keyboard, Language.french.letters, method, moves).follow(text).typed == text
}

test "every method fits every language on every keyboard" {
  set_time_limit(120s)
  keyboard = each(Keyboard.all)
  method = each(Method.all)
  for language in Language.all {
    key_chart = chart_for(keyboard, language.letters, method)
    both_cases = letters_in(language.letters).flat_map(letter => letter.cases())
    text = language.sample().char_list() + both_cases
    expect key_chart.follow(text).typed == text
  }
}

fn expect_just_these_added(key_chart: Chart, letters: [Letter]) {
  cases = Set.of(letters.flat_map(letter => letter.cases())).keys()
  expect key_chart.added.map(added => added.character).sorted()
    == cases.filter(case => not key_chart.layout.start.can_type(case)).sorted()

  // Nothing is disturbed unless a new character needed its stroke.
  for row in key_chart.displaced {
    expect key_chart.added.any(added => added.strokes[0] == row.before[0])
  }
}

test "wherever things are moved, pasted letters are all added, and disturb no more than they need" (
  keyboard: Keyboard,
  method: Method,
  picks: Picks,
  strokes: List<Stroke>,
) {
  letters = letters_in(pasted(picks))
  expect_just_these_added(
    chart_for(keyboard, pasted(picks), method, moves_onto(letters, strokes)),
    letters,
  )
}

test "each capital on the chart belongs to the small letter beside it" (
  keyboard: Keyboard,
  language: Language,
  picks: Picks,
) {
  for row in chart_for(keyboard, "{language.letters} {pasted(picks)}", :dead_keys).letters {
    (small, capital) = (row.small.character, row.capital?.character else continue)
    is_turkish = small == 'i' and capital == 'İ'
    is_sharp_s = small == 'ß' and capital == 'ẞ' and pasted(picks).contains("ẞ")
    expect is_turkish or is_sharp_s or capital == unicode.upper_char(small)
  }
}

test "any character that can be pasted gets a key" (
  keyboard: Keyboard,
  method: Method,
  character: Char,
) {
  expect_just_these_added(chart_for(keyboard, "{character}", method), letters_in("{character}"))
}

fn left_without_key(key_chart: Chart, alphabet: Str) -> Text {
  text_of(key_chart.follow(letters_in(alphabet).flat_map(letter => letter.cases())).missing)
}

test "a whole alphabet can be pasted in, on any keyboard" {
  set_time_limit(120s)
  (keyboard, method) = (each(Keyboard.all), each(Method.all))
  for alphabet in [russian, greek] {
    key_chart = chart_for(keyboard, alphabet, method)

    // The Turkish keyboard has only 26 keys with nothing behind AltGr, and a sign there gives way
    // only to a letter whose base is on its key.
    if keyboard == :turkish and method == :held {
      expect left_without_key(key_chart, alphabet)
        == if alphabet == russian { "щЩъЪыЫьЬэЭюЮяЯ" } else { "έΈήΉίΊόΌύΎώΏ" }
    } else {
      expect_just_these_added(key_chart, letters_in(alphabet))
    }
  }
}

// These are 60 letters with no accent, which is the most that can be pasted.
test "when there are too many letters, every key is used before the last ones are left out" {
  alphabet = chinese(60)
  expect left_without_key(chart_for(:us, alphabet, each(Method.all)), alphabet)
    == text_of(alphabet.char_list()[47..])
}

// These need 95 strokes. One is empty, and AltGr has room for what's on 83 more.
test "when their own keys run out, it's the last letters that go without" {
  asked = Language.czech.letters + russian
  expect left_without_key(chart_for(:french, asked, :own_keys), asked) == "ЪыЫьЬэЭюЮяЯ"
}

// The claim about room says nothing of which letters go without, so these two tests do.
type Crowd = Int where 0 <= it <= 60

test "however many letters are pasted, the language keeps its own" (
  keyboard: Keyboard,
  method: Method,
  language: Language,
  size: Crowd,
) {
  key_chart = chart_for(keyboard, language.letters + crowd_of(size), method)
  expect left_without_key(key_chart, language.letters) == ""
}

test "keys of their own go to a moved letter first, and then to the others in order" (
  keyboard: Keyboard,
  size: Crowd,
  pick: Pick,
  key: Key,
) {
  asked = Language.czech.letters + crowd_of(size)
  letters = letters_in(asked)
  moved = letters[pick % letters.size]
  key_chart = chart_for(keyboard, asked, :own_keys, moves: [letter_on(moved.small, key)])

  is_moved = keyboard.shape.has(key)
  in_turn = letters.sorted_by(letter => not (is_moved and letter == moved))
  needed = Set.of(in_turn.flat_map(letter => letter.cases()))
    .keys()
    .filter(case => not key_chart.layout.start.can_type(case))
  expect key_chart.added.map(added => added.character).sorted()
    == needed[..key_chart.added.size].sorted()

  for added in key_chart.added {
    if is_moved and added.character == moved.small { expect added.strokes == [Stroke { key }] }
  }
}

test "a saved move of ẞ moves ß with it, unless ß has its own or ẞ isn't asked for" {
  (capital, small) = (letter_on('ẞ', :q), letter_on('ß', :w))
  expect additions(chart_for(:us, "ßẞ", :held, [capital]))
    == ["ß: AltGr + Q", "ẞ: AltGr + Shift + Q"]
  expect additions(chart_for(:us, "ßẞ", :held, [small, capital]))
    == ["ß: AltGr + W", "ẞ: AltGr + Shift + W"]
  expect additions(chart_for(:us, "ß", :held, [capital])) == ["ß: AltGr + S"]
}
