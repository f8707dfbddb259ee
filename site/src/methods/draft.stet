// A layout that a method is working on. A method only proposes changes, and Layout refuses any that
// would break a rule, so a method can only go wrong by leaving a letter out.
import unicode
import ../rules/keymap { Binding, Keymap }
import ../rules/keys { Stroke }
import ../rules/layout { Layout }
import ../rules/letters { Letter }
import ./moves { Move, Subject, move_of }
import ./room { extends }

// Where something has ended up, whether by a student's move or by the method's own choice.
pub data Placement { subject: Subject, stroke: Stroke }

// `moves` are just those that apply to the letters that are being added.
pub data Draft { layout: Layout, moves: List<Move>, placements: List<Placement> = [] }

// Where the student has moved this to. A move to a key that the keyboard lacks is ignored.
pub fn Draft.moved_to(self, subject: Subject) -> Stroke? {
  claim if result is some(stroke) { @layout.shape.has(stroke.key) }

  move_of(subject, @moves.filter(move => @layout.shape.has(move.stroke.key)))?.stroke
}

// The stroke that begins a character on the starting keyboard.
pub fn Draft.stroke_of(self, character: Char) -> Stroke? {
  @layout.start.way_to(character).map(strokes => strokes[0])
}

// Where a letter's base is. One from another alphabet starts from the middle of the keyboard.
pub fn Draft.home_of(self, letter: Letter) -> Stroke {
  claim @layout.shape.has(result.key)

  if @stroke_of(letter.base) is some(stroke) and @layout.shape.has(stroke.key) { return stroke }
  Stroke { key: :g }
}

// A letter at this stroke, after `prefix`. Its capital goes there too, with Shift.
pub fn both_cases(letter: Letter, prefix: [Stroke], last: Stroke) -> List<Binding> {
  var bindings: List<Binding> = [Binding { strokes: prefix + [last], character: letter.small }]
  if letter.capital is some(character) {
    bindings.push(Binding { strokes: prefix + [last.shifted()], character })
  }

  bindings
}

// What a letter would add there.
pub fn Draft.bindings_for(self, letter: Letter, prefix: [Stroke], last: Stroke) -> List<Binding> {
  both_cases(letter, prefix, last).filter(binding => not @layout.keymap.can_type(binding.character))
}

pub fn Draft.has_room_for(self, bindings: [Binding]) -> Bool {
  bindings.all(binding => @layout.keymap.is_free(binding.strokes))
}

pub fn Draft.add_all(edit self, bindings: [Binding]) {
  claim extends(old @layout, @layout) and @placements == old @placements
  claim every now in @layout.keymap.bindings {
    old @layout.keymap.bindings.has(now) or bindings.has(now)
  }

  claim if can_all_go(old @layout, bindings) {
    every binding in bindings { @layout.keymap.can_type(binding.character) }
  }

  for binding in bindings { @layout.add(binding.character, binding.strokes) }
}

// Each has room, can be made, and is clear of the others.
pub spec fn can_all_go(layout: Layout, bindings: [Binding]) -> Bool {
  every i, binding in bindings {
    layout.keymap.has_room(binding.strokes)
      and layout.shape.can_make_all(binding.strokes)
      and every j, other in bindings {
        i == j or (other.strokes.size == binding.strokes.size and other.strokes != binding.strokes)
      }
  }
}

// The signs that people type most come last.
const signs_by_use = "²§½¤¬°·`~^\\|\{}[]<>#=+*_$£&%@;/0123456789():¡¿!?-\"',."

// How much a stroke would be missed. Letters and dead keys matter more than any sign.
pub fn Draft.importance(self, stroke: Stroke) -> Int {
  if @layout.start.is_free([stroke]) { return 0 }
  character = @layout.start.character_for([stroke]) else return signs_by_use.size
  if unicode.is_letter(character) { return signs_by_use.size }
  signs_by_use.char_list().find(character) else panic("every keyboard's signs are ranked")
}
