// Everything that the student has chosen.
import unicode
import ../catalog/keyboards { Keyboard }
import ../catalog/languages { Language }
import ../methods/design { Method }
import ../rules/letters { Letter, is_addable, letters_in }
import ../rules/typing { text_of }

// The whole sample is typed by all four methods at each edit, which a book would make slow.
pub const max_sample_size = 2_000

// That's more than most methods have keys for.
pub const max_other_letters = 60

// `left_out` are letters of the language that the student can do without, and `other_letters` are
// any more that they've asked for. `own_sample` takes the place of the language's sample text.
pub data Choices {
  keyboard: Keyboard = :us,
  language: Language = :french,
  method: Method = :dead_keys,
  left_out: List<Char> = [],
  other_letters: Text = "",
  own_sample: Text? = none,
}

pub fn Choices.wanted_letters(self) -> List<Letter> {
  kept = @language.letters.char_list().filter(small => not @left_out.has(small))
  letters_in(text_of(kept) + " " + @other_letters.first_chars(max_other_letters))
}

pub fn Choices.wants(self, letter: Letter) -> Bool { @wanted_letters().has(letter) }

// Leaves out one of the language's letters, or brings it back.
pub fn Choices.toggle(edit self, letter: Letter) {
  if not @wants(letter) {
    @left_out.retain(small => small != letter.small)
    return
  }

  @left_out.push(letter.small)
  @other_letters =
    text_of(@other_letters.char_list().filter(other => not letter.cases().has(other)))
}

// Asks for each of these characters that could have a key, as far as the limit allows.
pub fn Choices.ask_for(edit self, characters: [Char]) {
  for letter in letters_in(text_of(characters.filter(is_addable))) {
    @left_out.retain(small => small != letter.small)
    if not @wants(letter) and @other_letters.char_count() < max_other_letters {
      @other_letters.push_char(letter.small)
    }
  }
}

pub fn Choices.sample_text(self) -> Text { @own_sample else @language.sample() }

// An accent that's written as a separate mark is joined to its letter, as a keyboard would type it.
pub fn Choices.sample(self) -> List<Char> {
  unicode.nfc(@sample_text().first_chars(max_sample_size)).char_list()
}
