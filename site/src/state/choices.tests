test "any choices can be read back from their link" (chosen: Choices) {
  expect Choices.from_code(chosen.code()) == chosen
}

test "a letter can be left out even if it was pasted in with a separate accent" {
  var chosen = Choices { language: :french, other_letters: "e\u{301}ñ" }
  chosen.toggle(Letter.of('é'))
  expect not chosen.wants(Letter.of('é')) and chosen.wants(Letter.of('ñ'))
}

type Spelling = small | capital | both_cases | separate_accent | listed

fn Spelling.write(self, small: Char) -> Text {
  match self {
    :small => "{small}"
    :capital => "{unicode.upper_char(small)}"
    :both_cases => "{unicode.upper_char(small)}{small} "
    :separate_accent => unicode.nfd("{small}")
    :listed => " {small}\n{small}\u{a0}"
  }
}

const many_letters =
  "àảãáạăằẳẵắặâầẩẫấậèẻẽéẹêềểễếệìỉĩíịòỏõóọôồổỗốộơờởỡớợùủũúụưừửữứựỳỷỹýỵ".char_list()

type Count = Int where 0 <= it <= 66

test "however they're written, the first 60 letters that are pasted are wanted" (
  count: Count,
  spellings: [Spelling; 66],
) {
  written = List.filled_by(count, i => spellings[i].write(many_letters[i]))
  chosen = Choices { language: :esperanto, other_letters: written.join("") }
  expect letters_in(chosen.wanted_text()).map(letter => letter.small)
    == Language.esperanto.letters.char_list() + many_letters[..min(count, 60)]
}

test "missing letters are added up to the limit, and one that was left out always comes back" {
  pasted = many_letters[..59].map(small => Spelling.both_cases.write(small)).join("")
  var chosen = Choices { language: :german, left_out: ['ß'], other_letters: pasted }
  chosen.ask_for(['À', 'Ж', 'я', 'ß'])
  expect chosen.other_letters == pasted + "ж" and chosen.left_out == []
}
