test "any choices can be read back from their link" (chosen: Choices) {
  expect Choices.from_code(chosen.code()) == chosen
}

test "a letter can be left out even if it was pasted in with a separate accent" {
  var chosen = Choices { language: :french, other_letters: "e\u{301}ñ" }
  chosen.toggle(Letter.of('é'))
  expect not chosen.wants(Letter.of('é')) and chosen.wants(Letter.of('ñ'))
}
