// A student's keyboard with changes made to it. These are the only changes that there are, so no
// method of adding letters can lose a character, however it's written.
import ./keymap { Binding, Keymap }
import ./keys { Stroke }

pub type Layout { pub readonly start: Keymap, pub readonly keymap: Keymap }
  // Every original character stays typeable.
  claim every original in @start.bindings { @keymap.can_type(original.character) }
  // The original bindings keep their places in the list, so it's easy to see which have moved.
  claim @start.bindings.size <= @keymap.bindings.size
  claim every i, original in @start.bindings { @keymap.bindings[i].character == original.character }
  // No change can forget what the keyboard was.
  claim every method { @start == old @start }

pub fn Layout.new(start: Keymap) -> Layout {
  claim result.start == start and result.keymap == start

  Layout { start, keymap: start }
}

// Adds a character, unless it can be typed already or its strokes aren't free.
pub fn Layout.add(edit self, character: Char, strokes: [Stroke]) {
  claim if old @keymap.is_free(strokes) { @keymap.can_type(character) }

  if not @keymap.can_type(character) { _ = @keymap.add(Binding { strokes, character }) }
}

// Each sequence that began with `from` begins with `to` instead, unless that would clash.
pub fn Layout.move(edit self, from: Stroke, to: [Stroke]) {
  for index in 0..@keymap.bindings.size {
    strokes = @keymap.bindings[index].strokes
    if strokes[0] == from { @keymap.rebind(index, to + strokes[1..]) }
  }
}
