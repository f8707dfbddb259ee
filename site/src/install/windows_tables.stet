// A keyboard as Windows runs it. Windows knows a dead key, and the stroke after it, only by their
// characters, so there are keyboards that these tables can't follow.
import ../methods/design { Design }
import ../methods/legends { legend_for }
import ../rules/keymap { Keymap }
import ../rules/keys { Stroke }
import ../rules/typing { effect_of }

// A stroke that has no slot types nothing.
pub data Slot { stroke: Stroke, character: Char, is_dead: Bool }

// Where there's no pairing, Windows types the dead key's character, and then the next one.
pub data Pairing { dead: Char, next: Char, character: Char }

pub data Tables { slots: List<Slot>, pairings: List<Pairing> }

pub fn Tables.new(made: Design) -> Tables {
  slots = slots_for(made)
  dead_slots = slots.filter(slot => slot.is_dead)
  pairings = dead_slots.flat_map(dead => pairings_for(made.chart.layout.keymap, dead, slots))
  Tables { slots, pairings }
}

pub fn Tables.slot_at(self, stroke: Stroke) -> read Slot? {
  @slots.first_where(slot => slot.stroke == stroke)
}

// How Windows types by these tables, for claims to go by. `dead` is the dead key that's waiting.
pub spec data OnWindows { characters: [Char], dead: Char? }

spec fn Tables.after_stroke(self, so_far: OnWindows, stroke: Stroke) -> OnWindows {
  slot = @slots.first_where(slot => slot.stroke == stroke) else return so_far
  if so_far.dead is some(dead) {
    found = @pairings.first_where(pair => pair.dead == dead and pair.next == slot.character)
    pair = found
      else return OnWindows { characters: so_far.characters + [dead, slot.character], dead: none }
    return OnWindows { characters: so_far.characters + [pair.character], dead: none }
  }

  if slot.is_dead { return OnWindows { ..so_far, dead: slot.character } }
  OnWindows { characters: so_far.characters + [slot.character], dead: none }
}

spec fn Tables.after_strokes(self, strokes: [Stroke]) -> OnWindows {
  last = strokes.last() else return OnWindows { characters: [], dead: none }
  @after_stroke(@after_strokes(strokes[..strokes.size - 1]), last)
}

// These strokes give this character alone, and leave nothing waiting.
pub spec fn Tables.gives(self, strokes: [Stroke], character: Char) -> Bool {
  @after_strokes(strokes) == OnWindows { characters: [character], dead: none }
}

// The character that Windows types for these strokes, if that's all that comes of them.
pub fn Tables.character_for(self, strokes: [Stroke]) -> Char? {
  claim if result is some(character) { @gives(strokes, character) }

  first = try @slot_at(try strokes.first())
  if strokes.size == 1 and not first.is_dead { return first.character }
  if strokes.size != 2 or not first.is_dead { return none }
  second = try @slot_at(strokes[1])
  @pairings.first_where(
    pair => pair.dead == first.character and pair.next == second.character
  )?.character
}

// Each dead key needs a character that no other has. That's its sign if it can be.
fn slots_for(made: Design) -> List<Slot> {
  layout = made.chart.layout
  strokes = layout.shape.strokes()
  signs = strokes.filter_map(stroke => layout.keymap.sign_of(stroke))
  var slots = List<Slot>(), dead_characters = List<Char>()
  for stroke in strokes {
    drawn = legend_for(made, [], stroke) else continue
    var character = drawn.character
    if drawn.waits {
      has_sign = layout.keymap.sign_of(stroke) is not none
      if dead_characters.has(character) or (not has_sign and signs.has(character)) {
        character = spare_shape(signs, dead_characters)
      }

      dead_characters.push(character)
    }

    slots.push(Slot { stroke, character, is_dead: drawn.waits })
  }

  slots
}

// ◆, or the first after it that isn't taken.
fn spare_shape(signs: [Char], dead_characters: [Char]) -> Char {
  var shape = '◆'
  while signs.has(shape) or dead_characters.has(shape) {
    shape = Char.of(u32(shape) + 1) else panic("a keyboard has few keys")
  }

  shape
}

// A pairing gives one character. That does for the dead key's sequences, which come first, and for
// giving it up where one of the two strokes has no sign.
fn pairings_for(keymap: Keymap, dead: Slot, slots: [Slot]) -> List<Pairing> {
  var pairings = List<Pairing>()
  for next in slots.sorted_by(slot => not keymap.leads_anywhere([dead.stroke, slot.stroke])) {
    [character] = effect_of(keymap, [dead.stroke], next.stroke).characters else continue
    if next.stroke.key == :enter or pairings.any(pair => pair.next == next.character) { continue }
    pairings.push(Pairing { dead: dead.character, next: next.character, character })
  }

  pairings
}
