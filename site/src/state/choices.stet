// Everything that the student has chosen.
import codec
import json { Json }
import unicode
import ../catalog/keyboards { Keyboard }
import ../catalog/languages { Language }
import ../methods/design { Brief, Method }
import ../methods/moves { Move, move_holding }
import ../rules/letters { Letter, is_addable, letters_in, merged }
import ../rules/typing { text_of }

// The whole sample is typed by all four methods at each edit, which a book would make slow.
pub const max_sample_size = 2_000

// That's more than most methods have keys for.
pub const max_other_letters = 60

// A key that suits one keyboard or method may not suit another, so each has its own moves. They're
// kept in the order that they were made.
pub data SavedMove { keyboard: Keyboard, method: Method, move: Move }

fn SavedMove.is_for(self, keyboard: Keyboard, method: Method) -> Bool {
  @keyboard == keyboard and @method == method
}

// `left_out` are letters of the language that the student can do without, and `other_letters` are
// any more that they've asked for. `own_sample` takes the place of the language's sample text.
pub data Choices {
  keyboard: Keyboard = :us,
  language: Language = :french,
  method: Method = :dead_keys,
  left_out: List<Char> = [],
  other_letters: Text = "",
  own_sample: Text? = none,
  moves: List<SavedMove> = [],
}

// Saved choices and links have these two names, so they can't change.
pub Choices is Json { moves as "pins" }
pub SavedMove is Json { move as "placement" }

// The choices as they're written in a link.
pub fn Choices.code(self) -> Text { codec.base64_url(json.encode(self)) }

pub fn Choices.from_code(code: Str) -> Choices? {
  bytes = try codec.from_base64_exact(code, codec.base64_url_safe)
  json.try_decode<Choices>(try bytes.utf8())
}

// The choices that say what's to be typed. The rest say how, and belong to the student.
pub data Lesson { language: Language, left_out: List<Char>, other_letters: Text, own_sample: Text? }

pub fn Choices.lesson(self) -> Lesson {
  claim result.language == @language and result.left_out == @left_out
  claim result.other_letters == @other_letters and result.own_sample == @own_sample

  Lesson {
    language: @language,
    left_out: @left_out,
    other_letters: @other_letters,
    own_sample: @own_sample,
  }
}

// Returns the lesson that was there before.
pub fn Choices.swap_lesson(edit self, lesson: Lesson) -> Lesson {
  claim @lesson() == lesson and result == old @lesson()

  // Taking a lesson, or undoing that, never changes a student's keyboard, method or moved keys.
  claim @keyboard == old @keyboard and @method == old @method and @moves == old @moves

  replaced = @lesson()
  @language = lesson.language
  @left_out = lesson.left_out
  @other_letters = lesson.other_letters
  @own_sample = lesson.own_sample
  replaced
}

// Takes just a lesson's left-out letters and other letters. Returns that lesson with the ones that
// were here before.
pub fn Choices.swap_letters(edit self, lesson: Lesson) -> Lesson {
  claim result == Lesson { ..lesson, left_out: old @left_out, other_letters: old @other_letters }
  claim self
    == Choices { ..old self, left_out: lesson.left_out, other_letters: lesson.other_letters }

  left_out = replace(edit @left_out, lesson.left_out)
  other_letters = replace(edit @other_letters, lesson.other_letters)
  Lesson { ..lesson, left_out, other_letters }
}

// The other letters, divided where their limit falls.
pub data Others { kept: List<Letter>, first_over_limit: Letter? }

fn up_to_limit(letters: [Letter]) -> Others {
  count = min(letters.size, max_other_letters)
  Others { kept: letters[..count], first_over_limit: letters.get(count) }
}

pub fn Choices.others(self) -> Others { up_to_limit(letters_in(@other_letters)) }

// The letters that are asked for: the language's that aren't left out, and then the others. One
// that's among both is there twice, and a Brief takes it once.
pub fn Choices.wanted(self) -> List<Letter> {
  own = letters_in(@language.letters).filter(letter => not @left_out.has(letter.small))
  own + @others().kept
}

pub fn Choices.wants(self, letter: Letter) -> Bool { letter.is_among(@wanted()) }

// Leaves out one of the language's letters, or brings it back. The other letters change only if
// they had it too.
pub fn Choices.toggle(edit self, letter: Letter) {
  if not @wants(letter) {
    @left_out.retain(small => small != letter.small)
    return
  }

  @left_out.push(letter.small)
  others = unicode.nfc(@other_letters).char_list()
  kept = others.filter(other => Letter.of(other).small != letter.small)
  if kept != others { @other_letters = text_of(kept) }
}

// Asks for each of these characters that could have a key, as far as the limit allows.
pub fn Choices.ask_for(edit self, characters: [Char]) {
  asked = letters_in(text_of(characters.filter(is_addable)))
  @left_out.retain(small => not asked.any(letter => letter.small == small))

  wanted = @wanted()
  lacking = asked.filter(letter => not letter.is_among(wanted))

  // A letter that's pasted already, and lacks only its capital, takes no more room.
  fitting = up_to_limit(merged(@others().kept + lacking)).kept
  for letter in lacking {
    if letter.is_among(fitting) { @other_letters.push_char(letter.spelling()) }
  }
}

pub fn Choices.sample_text(self) -> Text { @own_sample else @language.sample() }

// An accent that's written as a separate mark is joined to its letter, as a keyboard would type it.
pub fn Choices.sample(self) -> List<Char> {
  unicode.nfc(@sample_text().first_chars(max_sample_size)).char_list()
}

// The student's moves for a method, on the keyboard that they've chosen.
pub fn Choices.moves_for(self, method: Method) -> List<Move> {
  @moves.filter(saved => saved.is_for(@keyboard, method)).map(saved => saved.move)
}

// Dead keys can share a stroke, but a letter needs a key to itself. So it replaces the move that
// has that key now, which the student can see. Any others to that key are kept for other languages.
pub fn Choices.add_move(edit self, move: Move) {
  claim @moves.last() == SavedMove { keyboard: @keyboard, method: @method, move }

  // The only other moves that it can replace are those of letters that are asked for, to that key.
  claim every was in old @moves {
    @moves.has(was)
      or (was.keyboard == @keyboard
        and was.method == @method
        and (was.move.subject == move.subject
          or (was.move.stroke.key == move.stroke.key and any letter in old @wanted() {
            any case in letter.cases() { was.move.subject == :letter(case) }
          })))
  }

  (keyboard, method) = (@keyboard, @method)
  holder = move_holding(move.stroke.key, @moves_for(method), Brief(keyboard, @wanted()).needed())
  @moves.retain(saved => {
    is_replaced = saved.move.subject == move.subject or saved.move == holder
    not (saved.is_for(keyboard, method) and is_replaced)
  })

  @moves.push(SavedMove { keyboard, method, move })
}

// Returns the moves that this keyboard and method had before.
pub fn Choices.swap_moves(
  edit self,
  keyboard: Keyboard,
  method: Method,
  moves: [Move],
) -> List<Move> {
  replaced = @moves.filter(saved => saved.is_for(keyboard, method))
  @moves.retain(saved => not saved.is_for(keyboard, method))
  for move in moves { @moves.push(SavedMove { keyboard, method, move }) }
  replaced.map(saved => saved.move)
}
