// The letters, moves and designed keyboards that tests in any folder start from.
import ../catalog/keyboards { Keyboard }
import ../methods/design { Brief, Design, Method, design }
import ../methods/moves { Move, Subject }
import ../rules/chart { Chart }
import ../rules/keys { Key, Stroke }
import ../rules/letters { Accent, Letter, letters_in }
import ../rules/typing { text_of }

pub fn design_for(keyboard: Keyboard, letters: Str, method: Method, moves: [Move] = []) -> Design {
  design(Brief(keyboard, letters_in(letters)), method, moves)
}

pub fn chart_for(keyboard: Keyboard, letters: Str, method: Method, moves: [Move] = []) -> Chart {
  design_for(keyboard, letters, method, moves).chart
}

pub fn letter_on(letter: Char, key: Key) -> Move {
  Move { subject: :letter(letter), stroke: Stroke { key } }
}

pub fn accent_on(accent: Accent, stroke: Stroke) -> Move {
  Move { subject: :accent(accent), stroke }
}

pub fn compose_key_on(stroke: Stroke) -> Move { Move { subject: :compose_key, stroke } }

pub const russian = "абвгдеёжзийклмнопрстуфхцчшщъыьэюя"
pub const greek = "αβγδεζηθικλμνξοπρσςτυφχψωάέήίόύώ"

// The first letters of Russian and then Greek, which have capitals, and no base on any keyboard.
pub fn crowd_of(size: Int) -> Text { (russian + greek).first_chars(size) }

// The characters from U+4E00 on, which have no capital, base or accent.
pub fn chinese(size: Int) -> Text {
  text_of(List.filled_by(size, i => Char.of(u32(0x4e00 + i)) else panic("it's a character")))
}

// Letters that share a base, an accent or a capital, that have one case or three, that some
// keyboards have in one case, and whose base is on a shifted key, a dead key or none.
const awkward_letters = "áàâäãåāăąǎȧạảấǘéèêëēėęěẽəćçčċĉşșšśŝẞßſıİǅǆĳŉłøœæðþŋµμςσαβάϊжяёйѐאبあ字ᄀ€£¿¡«»„’–…°º§´¨΅≠≮😀".char_list()

pub type Pick = Int where 0 <= it < 120

// Every keyboard has room for this many. The tests of whole alphabets go further.
pub type Picks = List<Pick> where it.size <= 26

pub fn pasted(picks: [Pick]) -> Text {
  picks.map(pick => "{awkward_letters[pick % awkward_letters.size]}").join(" ")
}

// Moves each of the first few letters, and its accent, and the compose key.
pub fn moves_onto(letters: [Letter], strokes: [Stroke]) -> List<Move> {
  subjects = letters.flat_map(letter => [Subject.letter(letter.small), :accent(letter.accent)])
  List.filled_by(min(subjects.size, strokes.size), i => Move {
    subject: subjects[i],
    stroke: strokes[i],
  }) + strokes.map(compose_key_on)
}
