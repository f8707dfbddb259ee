// The two methods that type a letter in a single stroke: with AltGr held, or on a key of its own.
import unicode
import ../rules/keymap { Binding }
import ../rules/keys { Key, Stroke }
import ../rules/letters { Letter }
import ./draft { Draft, Placement }

// A letter gets the key of its base if it can, and otherwise the nearest that has room.
pub fn place_behind_alt_gr(edit draft: Draft, letters: [Letter]) {
  seat_pinned(edit draft, letters, alt_gr: true)
  for letter in letters {
    home = Stroke { key: draft.home_of(letter).key, alt_gr: true }
    if not has_letter(draft, home) { seat(edit draft, letter, [home]) }
  }

  for letter in letters {
    nearby = with_alt_gr(draft.layout.shape.keys_around(draft.home_of(letter).key))
    empty = nearby.filter(stroke => draft.has_room_for(draft.bindings_for(letter, [], stroke)))
    seat(edit draft, letter, empty)
  }

  move_in(edit draft, letters)
}

// The letters take over the keys that will be missed least.
pub fn place_on_own_keys(edit draft: Draft, letters: [Letter]) {
  seat_pinned(edit draft, letters, alt_gr: false)
  spare = draft.layout.shape.keys()
    .map(key => Stroke { key })
    .sorted_by(stroke => max(draft.importance(stroke), draft.importance(stroke.shifted())))
  for letter in letters { seat(edit draft, letter, spare) }
  move_in(edit draft, letters)
}

fn with_alt_gr(keys: [Key]) -> List<Stroke> { keys.map(key => Stroke { key, alt_gr: true }) }

fn has_letter(draft: Draft, stroke: Stroke) -> Bool {
  draft.layout.start.character_for([stroke]) is some(character) and unicode.is_letter(character)
}

fn seat_pinned(edit draft: Draft, letters: [Letter], alt_gr: Bool) {
  for letter in letters {
    pin = draft.pinned(:letter(letter.small)) else continue
    seat(edit draft, letter, [Stroke { key: pin.key, alt_gr }])
  }
}

fn seat_of(draft: Draft, letter: Letter) -> Stroke? {
  draft.placements.first_where(placed => placed.subject == :letter(letter.small))?.stroke
}

// Reserves the first of these strokes that no other letter has, unless the letter has one already.
fn seat(edit draft: Draft, letter: Letter, choices: [Stroke]) {
  if seat_of(draft, letter) is not none { return }
  stroke = choices.first_where(choice => draft.placements.all(placed => placed.stroke != choice))
    else return
  draft.placements.push(Placement { subject: :letter(letter.small), stroke })
}

// Clears the reserved strokes, and puts the letters on them.
fn move_in(edit draft: Draft, letters: [Letter]) {
  var bindings = List<Binding>()
  for letter in letters {
    for binding in draft.bindings_for(letter, [], seat_of(draft, letter) else continue) {
      // σ and ς share a capital, which needs only one stroke cleared for it.
      if not bindings.any(other => other.character == binding.character) { bindings.push(binding) }
    }
  }

  // What was there goes behind AltGr. All that can stay on their own keys do, before any other
  // looks for room nearby.
  reserved = bindings.map(binding => binding.strokes[0])
  for stroke in reserved {
    evict(edit draft, stroke, [Stroke { ..stroke, alt_gr: true }], reserved)
  }

  for stroke in reserved {
    nearby = with_alt_gr(draft.layout.shape.keys_around(stroke.key))
    evict(edit draft, stroke, nearby + nearby.map(near => near.shifted()), reserved)
  }

  draft.add_all(bindings)
}

// Moves whatever is on a stroke to the first of the refuges that's free.
fn evict(edit draft: Draft, stroke: Stroke, refuges: [Stroke], reserved: [Stroke]) {
  for refuge in refuges {
    if draft.layout.keymap.is_free([stroke]) { return }
    is_vacant = not reserved.has(refuge) and draft.layout.keymap.is_free([refuge])
    if is_vacant { draft.layout.move(stroke, [refuge]) }
  }
}
