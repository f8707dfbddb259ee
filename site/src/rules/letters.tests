expect Letter.of('É') == Letter { small: 'é', capital: 'É', base: 'e', accent: :acute }
expect Letter.of('ș') == Letter { small: 'ș', capital: 'Ș', base: 's', accent: :comma }
expect Letter.of('ß') == Letter { small: 'ß', capital: none, base: 's', accent: :other }
expect Letter.of('İ') == Letter { small: 'ı', capital: 'İ', base: 'i', accent: :dot }
expect Letter.of('ǘ') == Letter { small: 'ǘ', capital: 'Ǘ', base: 'u', accent: :acute }

test "any character is a case of its own letter" (character: Char) {
  expect Letter.of(character).cases().has(character)
}

test "a text's letters are listed once, however their accents were typed" {
  expect letters_in("Ñ e\u{301}\té ñ\u{a0}¿").map(letter => letter.small) == ['ñ', 'é', '¿']
}

test "a blank that Unicode counts as a letter or a symbol can't be added, and is named by number" {
  expect letters_in("\u{3164} \u{2800} ⠁").map(letter => letter.small) == ['⠁']
  expect character_name('\u{3164}') == "U+3164" and character_name('\u{2800}') == "U+2800"
}
