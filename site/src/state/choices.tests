import ../methods/design { Design, design }
import ../methods/draft { Placement }
import ../rules/keys { Key, Stroke }

test "any choices can be read back from their link" (chosen: Choices) {
  expect Choices.from_code(chosen.code()) == chosen
}

test "a letter can be left out even if it was pasted in with a separate accent" {
  var chosen = Choices { language: :french, other_letters: "e\u{301}ñ" }
  chosen.toggle(Letter.of('é'))
  expect not chosen.wants(Letter.of('é')) and chosen.wants(Letter.of('ñ'))
}

type Spelling = small | capital | both_cases | separate_accent | listed

fn Spelling.write(self, small: Char) -> Text {
  match self {
    :small => "{small}"
    :capital => "{unicode.upper_char(small)}"
    :both_cases => "{unicode.upper_char(small)}{small} "
    :separate_accent => unicode.nfd("{small}")
    :listed => " {small}\n{small}\u{a0}"
  }
}

const many_letters =
  "àảãáạăằẳẵắặâầẩẫấậèẻẽéẹêềểễếệìỉĩíịòỏõóọôồổỗốộơờởỡớợùủũúụưừửữứựỳỷỹýỵ".char_list()

type Count = Int where 0 <= it <= 66

test "however they're written, the first 60 letters that are pasted are wanted" (
  count: Count,
  spellings: [Spelling; 66],
) {
  written = List.filled_by(count, i => spellings[i].write(many_letters[i]))
  chosen = Choices { language: :esperanto, other_letters: written.join("") }
  expect chosen.wanted().map(letter => letter.small)
    == Language.esperanto.letters.char_list() + many_letters[..min(count, 60)]
}

test "missing letters are added up to the limit, and one that was left out always comes back" {
  pasted = many_letters[..59].map(small => Spelling.both_cases.write(small)).join("")
  var chosen = Choices { language: :german, left_out: ['ß'], other_letters: pasted }
  chosen.ask_for(['À', 'Ж', 'я', 'ß'])
  expect chosen.other_letters == pasted + "ж" and chosen.left_out == []
}

// Few keys, and languages that share some letters, so that moves often meet.
type Few = Int where 0 <= it < 3
type Pick = Int where 0 <= it < 9
type Step = choose_language(Few) | toggle(Pick) | paste(Few) | move(Pick, Few)

const few_languages: List<Language> = [:french, :german, :hungarian]
const few_pastes: List<Text> = ["", "É", "äè"]
const few_keys: List<Key> = [:semicolon, :q, :e]

fn Choices.designed(self, moves: [Move]) -> Design {
  design(Brief(@keyboard, @wanted()), @method, moves)
}

// `moves` has each letter's key, oldest first. Of the letters that need keys, the newest on each
// has it.
fn in_force(chosen: Choices, moves: [Move]) -> List<Move> {
  shown = chosen.designed([]).placements.map(placed => placed.subject)
  var holding = List<Move>()
  for move in reverse moves {
    if shown.has(move.subject) and holding.all(newer => newer.stroke != move.stroke) {
      holding.push(move)
    }
  }

  holding
}

test "whatever is asked for in between, a move lasts until the student sees it replaced" (
  keyboard: Keyboard,
  is_held: Bool,
  steps: [Step; 24],
) {
  var chosen = Choices { keyboard, method: if is_held { :held } else { :own_keys } }
  var moves = List<Move>()
  for step in steps {
    match step {
      :choose_language(index) => chosen.language = few_languages[index]
      :toggle(pick) => {
        letters = letters_in(chosen.language.letters)
        chosen.toggle(letters[pick % letters.size])
      }
      :paste(index) => chosen.other_letters = few_pastes[index]
      :move(pick, index) => {
        movable = chosen.designed([]).placements
        if movable.is_empty() { continue }
        move = Move {
          subject: movable[pick % movable.size].subject,
          stroke: Stroke { key: few_keys[index] },
        }

        replaced = in_force(chosen, moves).filter(other => other.stroke == move.stroke)
        moves.retain(other => other.subject != move.subject and not replaced.has(other))
        moves.push(move)
        chosen.add_move(move)
      }
    }

    holding = in_force(chosen, moves)
    made = chosen.designed(chosen.moves_for(chosen.method))
    expect made.placements == chosen.designed(holding).placements
    for move in holding {
      expect made.placements.has(Placement {
        subject: move.subject,
        stroke: Stroke { ..move.stroke, alt_gr: is_held },
      })
    }
  }
}

// Each capital in Unicode, apart from those whose small letter has another, as θ has Θ and not ϴ.
fn small_and_capital_pairs() -> List<(Char, Char)> {
  var pairs = List<(Char, Char)>()
  for number in 0..0x20000 {
    capital = Char.of(u32(number)) else continue
    small = unicode.lower_char(capital)
    if small != capital
        and [small, capital].has(unicode.upper_char(small))
        and unicode.nfc("{capital}") == "{capital}" {
      pairs.push((small, capital))
    }
  }

  pairs
}

test "any capital, pasted or added, is one letter with its small case, whichever comes first" {
  set_time_limit(120s)
  for (small, capital) in small_and_capital_pairs() {
    var added = Choices { language: :german, other_letters: "{small}" }
    added.ask_for([capital])
    for others in ["{capital}", "{capital}{small}", added.other_letters] {
      chosen = Choices { language: :german, other_letters: others }
      cases = Brief(:us, chosen.wanted()).letters.map(letter => letter.cases())
      expect cases.filter(it => it.has(small) or it.has(capital)) == [[small, capital]]
      expect chosen.others().kept.size == 1
    }
  }
}

test "ß and ẞ count as one of the 60 other letters" {
  pasted = text_of(many_letters[..59])
  var chosen = Choices { other_letters: pasted + "ß" }
  chosen.ask_for(['ж', 'ẞ'])
  expect chosen.other_letters == pasted + "ßẞ" and chosen.wants(Letter.of('ẞ'))

  chosen.ask_for(['ß', 'ẞ'])
  expect chosen.other_letters == pasted + "ßẞ"
}
