// What the proof that the one-stroke methods find room is worded in.
part of one_stroke

spec fn is_crowded(draft: Draft) -> Bool { is_out_of_keys(draft.layout, draft.placements) }

spec fn is_seating(draft: Draft, letters: [Letter]) -> Bool {
  are_seats(draft.placements, draft.layout.shape, letters)
}

spec fn is_seated(draft: Draft, letter: Letter) -> Bool {
  any placed in draft.placements { placed.subject == :letter(letter.small) }
}

// The binding is a letter's small case on its reserved stroke, or its capital there with Shift.
spec fn is_on_seat(draft: Draft, letters: [Letter], binding: Binding) -> Bool {
  binding.strokes.size == 1 and any placed in draft.placements {
    placed.stroke == Stroke { ..binding.strokes[0], shift: false } and any letter in letters {
      placed.subject == :letter(letter.small)
        and if binding.strokes[0].shift {
          letter.capital == binding.character
        } else {
          letter.small == binding.character
        }
    }
  }
}

spec fn is_coming(draft: Draft, bindings: [Binding], character: Char) -> Bool {
  draft.layout.keymap.can_type(character)
    or any binding in bindings { binding.character == character }
}

// Each case can be typed already, or is among these bindings.
spec fn is_provided(draft: Draft, bindings: [Binding], letter: Letter) -> Bool {
  is_coming(draft, bindings, letter.small)
    and if letter.capital is some(capital) { is_coming(draft, bindings, capital) }
}

proof fn stays_crowded(before: Draft, after: Draft, reserved: [Stroke]) {
  require only_vacates(before, after, reserved)
    and every kept in reserved { is_given_out(before.placements, kept.key) }
  claim if is_crowded(before) { is_crowded(after) }
}

// No character has been lost, and only reserved strokes have been cleared.
spec fn only_vacates(before: Draft, after: Draft, reserved: [Stroke]) -> Bool {
  after.placements == before.placements
    and after.layout.shape == before.layout.shape
    and every binding in before.layout.keymap.bindings {
      after.layout.keymap.can_type(binding.character)
        and (reserved.has(binding.strokes[0]) or after.layout.keymap.bindings.has(binding))
    }
}
