import ../catalog/keyboards { Keyboard }

expect Letter.of('É') == Letter { small: 'é', capital: 'É', base: 'e', accent: :acute }
expect Letter.of('ș') == Letter { small: 'ș', capital: 'Ș', base: 's', accent: :comma }
expect Letter.of('ß') == Letter { small: 'ß', capital: none, base: 's', accent: :other }
expect Letter.of('İ') == Letter { small: 'ı', capital: 'İ', base: 'i', accent: :dot }
expect Letter.of('ǘ') == Letter { small: 'ǘ', capital: 'Ǘ', base: 'u', accent: :acute }

test "ß and ẞ are each other's cases, but ı and İ only share a key" {
  expect Letter.of('ẞ').pairs() == [('ß', some('ẞ'))] and are_cases('ß', 'ẞ')
  expect Letter.of('ı').pairs() == [('ı', some('I')), ('i', some('İ'))]
  expect are_cases('ı', 'I') and not are_cases('ı', 'İ')
}

test "a letter's spelling asks for that very letter" (character: Char) {
  letter = Letter.of(each(character, 'ß', 'ẞ', 'ı', 'İ'))
  expect Letter.of(letter.spelling()) == letter
}

test "any character is a case of its own letter" (character: Char) {
  expect Letter.of(character).cases().has(character)
}

test "a text's letters are listed once, however their accents were typed" {
  expect letters_in("Ñ e\u{301}\té ñ\u{a0}¿").map(letter => letter.small) == ['ñ', 'é', '¿']
}

test "a blank that Unicode counts as a letter or a symbol can't be added, and is named by number" {
  expect letters_in("\u{3164} \u{2800} ⠁").map(letter => letter.small) == ['⠁']
  expect character_name('\u{3164}') == "U+3164" and character_name('\u{2800}') == "U+2800"
}

test "whatever is printed on one keyboard can be added to another" {
  for character in each(Keyboard.all).legends().chars {
    if character.is_space() { continue }
    expect letters_in("{character}").any(letter => letter.cases().has(character))
  }
}

test "a character is named by its number only if it has no shape of its own" (character: Char) {
  has_shape = unicode.category(character).label[0] is not 'M' | 'Z' | 'C'
    and not unicode.is_default_ignorable(character)
    and character != '\u{2800}'
  expect (character_name(character) == "{character}") == has_shape
  expect is_addable(character) == has_shape
}
