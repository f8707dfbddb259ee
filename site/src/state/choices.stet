// Everything that the student has chosen.
import unicode
import ../catalog/keyboards { Keyboard }
import ../catalog/languages { Language }
import ../methods/design { Method }
import ../rules/letters { Letter, letters_in }

// The whole sample is typed by all four methods at each edit, which a book would make slow.
pub const max_sample_size = 2_000

// `own_sample` takes the place of the language's sample text.
pub data Choices {
  keyboard: Keyboard = :us,
  language: Language = :french,
  method: Method = :dead_keys,
  own_sample: Text? = none,
}

pub fn Choices.wanted_letters(self) -> List<Letter> { letters_in(@language.letters) }

pub fn Choices.sample_text(self) -> Text { @own_sample else @language.sample() }

// An accent that's written as a separate mark is joined to its letter, as a keyboard would type it.
pub fn Choices.sample(self) -> List<Char> {
  unicode.nfc(@sample_text().first_chars(max_sample_size)).char_list()
}
