// Everything that the student has chosen.
import ../catalog/keyboards { Keyboard }
import ../catalog/languages { Language }
import ../methods/design { Method }
import ../rules/letters { Letter, letters_in }

pub data Choices {
  keyboard: Keyboard = :us,
  language: Language = :french,
  method: Method = :dead_keys,
}

pub fn Choices.wanted_letters(self) -> List<Letter> { letters_in(@language.letters) }
