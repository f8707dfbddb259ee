// The two methods that type a letter in a single stroke: with AltGr held, or on a key of its own.
import unicode
import ../rules/keymap { Binding }
import ../rules/keys { Key, Stroke }
import ../rules/letters { Letter, are_distinct }
import ./draft { Draft, Placement, can_all_go }
import ./room {
  are_seats, is_clear_behind_alt_gr, is_given_out, is_out_of_keys, is_typeable, is_unused,
}

part one_stroke_proofs

// A letter gets the key of its base if it can, and otherwise the nearest that has room.
pub fn place_behind_alt_gr(edit draft: Draft, letters: [Letter]) {
  proved require draft.placements.is_empty() and are_distinct(letters)
  claim are_seats(draft.placements, draft.layout.shape, letters)
  claim is_out_of_keys(draft.layout, draft.placements)
    or every letter in letters { is_typeable(draft.layout.keymap, letter) }

  seat_moved(edit draft, letters, alt_gr: true)
  for letter in letters {
    invariant is_seating(draft, letters)

    home = Stroke { key: draft.home_of(letter).key, alt_gr: true }
    if not has_letter(draft, home) { seat(edit draft, letter, [home]) }
  }

  for done, letter in letters {
    invariant is_seating(draft, letters)
    invariant is_crowded(draft) or every earlier in letters[..done] { is_seated(draft, earlier) }

    nearby = with_alt_gr(draft.layout.shape.keys_around(draft.home_of(letter).key))
    empty = nearby.filter(stroke => draft.has_room_for(draft.bindings_for(letter, [], stroke)))
    prove every key in draft.layout.shape.keys() {
      if is_clear_behind_alt_gr(draft.layout.keymap, key) {
        empty.has(Stroke { key, alt_gr: true })
      }
    } by {
      prove nearby.has(Stroke { key, alt_gr: true })
      prove draft.has_room_for(draft.bindings_for(letter, [], Stroke { key, alt_gr: true }))
    }

    seat(edit draft, letter, empty)
  }

  take_seats(edit draft, letters)
}

// The letters take over the keys that will be missed least.
pub fn place_on_own_keys(edit draft: Draft, letters: [Letter]) {
  proved require draft.placements.is_empty() and are_distinct(letters)
  claim are_seats(draft.placements, draft.layout.shape, letters)
  claim is_out_of_keys(draft.layout, draft.placements)
    or every letter in letters { is_typeable(draft.layout.keymap, letter) }

  seat_moved(edit draft, letters, alt_gr: false)
  spare = draft.layout.shape.keys()
    .map(key => Stroke { key })
    .sorted_by(stroke => max(draft.importance(stroke), draft.importance(stroke.shifted())))
  for done, letter in letters {
    invariant is_crowded(draft) or every earlier in letters[..done] { is_seated(draft, earlier) }

    seat(edit draft, letter, spare)
  }

  take_seats(edit draft, letters)
}

fn with_alt_gr(keys: [Key]) -> List<Stroke> {
  claim every key in keys { result.has(Stroke { key, alt_gr: true }) }
  claim every stroke in result { keys.has(stroke.key) and stroke.alt_gr and not stroke.shift }

  keys.map(key => Stroke { key, alt_gr: true })
}

fn has_letter(draft: Draft, stroke: Stroke) -> Bool {
  draft.layout.start.character_for([stroke]) is some(character) and unicode.is_letter(character)
}

fn seat_moved(edit draft: Draft, letters: [Letter], alt_gr: Bool) {
  proved require draft.placements.is_empty()
  claim draft.layout == old draft.layout and is_seating(draft, letters)

  for letter in letters {
    stroke = draft.moved_to(:letter(letter.small)) else continue
    seat(edit draft, letter, [Stroke { key: stroke.key, alt_gr }])
  }
}

fn seat_of(draft: Draft, letter: Letter) -> Stroke? {
  draft.placements.first_where(placed => placed.subject == :letter(letter.small))?.stroke
}

// Reserves the first of these strokes that no other letter has, unless the letter has one already.
fn seat(edit draft: Draft, letter: Letter, choices: [Stroke]) {
  proved require every choice in choices { draft.layout.shape.has(choice.key) and not choice.shift }
  claim draft.layout == old draft.layout
  claim every placed in old draft.placements { draft.placements.has(placed) }
  claim is_seated(draft, letter)
    or every choice in choices { is_given_out(draft.placements, choice.key) }
  claim every letters: List<Letter> {
    if letters.has(letter) and is_seating(old draft, letters) { is_seating(draft, letters) }
  }

  if seat_of(draft, letter) is not none { return }
  stroke = choices.first_where(choice => draft.placements.all(placed => placed.stroke != choice))
    else return
  draft.placements.push(Placement { subject: :letter(letter.small), stroke })
}

// What the letters would add on the strokes that are reserved for them.
fn seated_bindings(draft: Draft, letters: [Letter]) -> List<Binding> {
  proved require are_distinct(letters) and is_seating(draft, letters)
  claim every binding in result { is_on_seat(draft, letters, binding) }
  claim every i, a in result {
    every j, b in result { i == j or a.strokes != b.strokes }
  }

  claim every letter in letters {
    if is_seated(draft, letter) { is_provided(draft, result, letter) }
  }

  var bindings = List<Binding>()
  for done, letter in letters {
    invariant every earlier in letters[..done] {
      if is_seated(draft, earlier) { is_provided(draft, bindings, earlier) }
    }

    // σ and ς share a capital, which needs only one stroke cleared for it.
    wanted = draft.bindings_for(letter, [], seat_of(draft, letter) else continue)
    spec before = bindings
    prove is_provided(draft, wanted, letter)
    for at, binding in wanted {
      invariant every earlier in before + wanted[..at] {
        bindings.any(kept => kept.character == earlier.character)
      }

      if not bindings.any(other => other.character == binding.character) { bindings.push(binding) }
    }
  }

  bindings
}

// Clears the reserved strokes, and puts the letters on them.
fn take_seats(edit draft: Draft, letters: [Letter]) {
  proved require are_distinct(letters) and is_seating(draft, letters)
  proved require is_crowded(draft) or every letter in letters { is_seated(draft, letter) }
  claim draft.placements == old draft.placements and draft.layout.shape == old draft.layout.shape
  claim is_crowded(draft) or every letter in letters { is_typeable(draft.layout.keymap, letter) }

  bindings = seated_bindings(draft, letters)
  reserved = strokes_in_turn(draft, bindings)
  prove every stroke in reserved {
    draft.layout.shape.has(stroke.key) and is_given_out(draft.placements, stroke.key)
  }

  // What was there goes behind AltGr. All that can stay on their own keys do, before any other
  // looks for room nearby.
  for stroke in evictable(draft, reserved) {
    evict(edit draft, stroke, [Stroke { ..stroke, alt_gr: true }], reserved)
  }

  for done, stroke in reserved {
    invariant only_vacates(old draft, draft, reserved)
    invariant is_crowded(draft)
      or every earlier in reserved[..done] { is_unused(draft.layout.keymap, earlier) }

    evict_nearby(edit draft, stroke, reserved)
  }

  prove is_crowded(draft) or can_all_go(draft.layout, bindings)
  prove is_crowded(draft) or every letter in letters { is_provided(draft, bindings, letter) }
  draft.add_all(bindings)
}

// The bindings' strokes, in the order that their letters were seated.
fn strokes_in_turn(draft: Draft, bindings: [Binding]) -> List<Stroke> {
  claim every binding in bindings { result.has(binding.strokes[0]) }
  claim every stroke in result { bindings.any(binding => binding.strokes[0] == stroke) }

  bindings.map(binding => binding.strokes[0]).sorted_by(stroke => {
    draft.placements.find_where(placed => placed.stroke.key == stroke.key)
      else panic("a letter is bound only where it's seated")
  })
}

// The reserved strokes that are in use, as far as there's room behind AltGr for what's on them.
// A later one mustn't take the room that an earlier one needs.
fn evictable(draft: Draft, reserved: [Stroke]) -> List<Stroke> {
  claim every stroke in result { reserved.has(stroke) }

  keymap = draft.layout.keymap
  room = refuges_on(draft.layout.shape.keys())
    .count(refuge => not reserved.has(refuge) and keymap.is_free([refuge]))
  in_use = reserved.filter(stroke => not keymap.is_free([stroke]))
  in_use[..min(room, in_use.size)]
}

fn refuges_on(keys: [Key]) -> List<Stroke> {
  plain = with_alt_gr(keys)
  plain + plain.map(stroke => stroke.shifted())
}

fn evict_nearby(edit draft: Draft, stroke: Stroke, reserved: [Stroke]) {
  proved require reserved.has(stroke)
    and every kept in reserved { is_given_out(draft.placements, kept.key) }
  claim only_vacates(old draft, draft, reserved)
  claim every kept in reserved {
    if is_unused(old draft.layout.keymap, kept) { is_unused(draft.layout.keymap, kept) }
  }

  claim is_crowded(draft) or (is_unused(draft.layout.keymap, stroke) and not is_crowded(old draft))

  evict(edit draft, stroke, refuges_on(draft.layout.shape.keys_around(stroke.key)), reserved)
  proof stays_crowded(old draft, draft, reserved)
}

// Sends whatever is on a stroke to the first of the refuges that's free.
fn evict(edit draft: Draft, stroke: Stroke, refuges: [Stroke], reserved: [Stroke]) {
  proved require reserved.has(stroke)
    and every refuge in refuges { draft.layout.shape.has(refuge.key) }
  claim only_vacates(old draft, draft, reserved)
  claim every kept in reserved {
    if is_unused(old draft.layout.keymap, kept) { is_unused(draft.layout.keymap, kept) }
  }

  claim is_unused(draft.layout.keymap, stroke) or every refuge in refuges {
    reserved.has(refuge) or not is_unused(draft.layout.keymap, refuge)
  }

  for refuge in refuges {
    if draft.layout.keymap.is_free([stroke]) { return }
    is_vacant = not reserved.has(refuge) and draft.layout.keymap.is_free([refuge])
    if is_vacant {
      draft.layout.displace(stroke, [refuge])
      return
    }
  }
}
