// After the compose key, a letter skips its accent if no other letter could be meant.
import ../rules/keymap { Binding, Keymap }
import ../rules/keys { Stroke }
import ../rules/layout { Layout }
import ../rules/letters { Letter }
import ./draft { both_cases }

// `letters` are all that the compose key adds. One keeps the strokes that it has if another
// character's sequence is in its way, as é's is in the way of ’, whose base is the acute's sign.
pub fn skip_accents(edit layout: Layout, compose_key: Stroke, letters: [Letter]) {
  var pending = letters
    .filter(letter => letters.all(other => other == letter or other.base != letter.base))
    .filter_map(letter => short_way(layout.start, compose_key, letter))

  // Each letter that skips its accent may clear the way for another.
  while take_first(edit layout, pending) is some(index) { pending.remove(index) }
}

// Takes up the first of these ways that has nothing against it, and says which that was.
fn take_first(edit layout: Layout, ways: [List<Binding>]) -> Size? {
  for index, way in ways {
    if layout.reassign(way) { return index }
  }

  none
}

// The compose key and then the base, for each case that the old keyboard lacks.
fn short_way(start: Keymap, compose_key: Stroke, letter: Letter) -> List<Binding>? {
  [base] = try start.way_to(letter.base) else return none
  both_cases(letter, [compose_key], base).filter(binding => not start.can_type(binding.character))
}
