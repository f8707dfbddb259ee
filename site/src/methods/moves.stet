// A student's moves, and which of them apply to the letters that they're asking for.
import ../rules/keys { Key, Stroke }
import ../rules/letters { Accent, Letter }

// Something that a method gives a key to, and that the student may move.
pub type Subject = letter(Char) | accent(Accent) | compose_key

// Where the student wants something to be. A list of these is oldest first.
pub data Move { subject: Subject, stroke: Stroke }

pub fn move_of(subject: Subject, moves: [Move]) -> Move? {
  moves.first_where(move => move.subject == subject)
}

// A letter is moved by its small case. But a saved move may name ẞ, which was once a letter by
// itself.
fn move_of_either_case(letter: Letter, moves: [Move]) -> Move? {
  if move_of(:letter(letter.small), moves) is some(move) { return move }
  move_of(:letter(try letter.capital), moves)
}

// Of these letters' moves to a key, the newest has it.
pub fn move_holding(key: Key, moves: [Move], letters: [Letter]) -> Move? {
  moves.last_where(move => {
    move.stroke.key == key and letters.any(letter => move_of_either_case(letter, moves) == move)
  })
}

// The moves that a method is to follow as it adds these letters. A letter's is there only while it
// holds its key, and then goes by the small case.
pub fn moves_that_apply(moves: [Move], letters: [Letter]) -> List<Move> {
  of_letters = letters.filter_map(letter => {
    move = try move_of_either_case(letter, moves)
    if move_holding(move.stroke.key, moves, letters) != move { return none }
    Move { ..move, subject: :letter(letter.small) }
  })

  of_letters + moves.filter(move => move.subject is not :letter(_))
}
