// What it means for a method to have run out of room. This is only for claims.
import ../rules/keymap { Keymap }
import ../rules/keys { Key, Stroke }
import ../rules/layout { Layout }
import ../rules/letters { Letter }
import ../rules/shapes { Shape }
import ./draft { Placement }

pub spec fn is_typeable(keymap: Keymap, letter: Letter) -> Bool {
  keymap.can_type(letter.small) and if letter.capital is some(capital) { keymap.can_type(capital) }
}

// Both cases of a letter could go on this stroke, after `prefix`.
pub spec fn is_vacant(keymap: Keymap, prefix: [Stroke], last: Stroke) -> Bool {
  keymap.has_room(prefix + [last]) and keymap.has_room(prefix + [Stroke { ..last, shift: true }])
}

// Every key of the keyboard is in use after `prefix`, with or without Shift.
pub spec fn is_full(layout: Layout, prefix: [Stroke]) -> Bool {
  every key in layout.shape.keys() { not is_vacant(layout.keymap, prefix, Stroke { key }) }
}

// The stroke types nothing by itself.
pub spec fn waits(keymap: Keymap, stroke: Stroke) -> Bool {
  every binding in keymap.bindings { binding.strokes != [stroke] }
}

pub spec fn is_dead_key_full(layout: Layout, placements: [Placement], letter: Letter) -> Bool {
  any placed in placements {
    placed.subject == :accent(letter.accent)
      and waits(layout.keymap, placed.stroke)
      and is_full(layout, [placed.stroke])
  }
}

// An accent whose sign the keyboard lacks is typed as the compose key again.
pub spec fn compose_prefix(start: Keymap, compose_key: Stroke, letter: Letter) -> [Stroke] {
  sign = start.bindings.first_where(binding => binding.character == letter.accent.sign)
  [compose_key, if sign is some(binding) { binding.strokes[0] } else { compose_key }]
}

pub spec fn is_compose_key_full(layout: Layout, placements: [Placement], letter: Letter) -> Bool {
  any placed in placements {
    placed.subject == :compose_key
      and waits(layout.keymap, placed.stroke)
      and is_full(layout, compose_prefix(layout.start, placed.stroke, letter))
  }
}

// No sequence begins with this stroke.
pub spec fn is_unused(keymap: Keymap, stroke: Stroke) -> Bool {
  every binding in keymap.bindings { binding.strokes[0] != stroke }
}

pub spec fn is_given_out(placements: [Placement], key: Key) -> Bool {
  any placed in placements { placed.stroke.key == key }
}

pub spec fn is_clear_behind_alt_gr(keymap: Keymap, key: Key) -> Bool {
  is_unused(keymap, Stroke { key, alt_gr: true })
    and is_unused(keymap, Stroke { key, alt_gr: true, shift: true })
}

// Each key has been given to a letter, or has something behind AltGr.
pub spec fn is_out_of_keys(layout: Layout, placements: [Placement]) -> Bool {
  every key in layout.shape.keys() {
    is_given_out(placements, key) or not is_clear_behind_alt_gr(layout.keymap, key)
  }
}

// Each placement is a different one of the letters, on a different unshifted stroke.
pub spec fn are_seats(placements: [Placement], shape: Shape, letters: [Letter]) -> Bool {
  every i, placed in placements {
    shape.has(placed.stroke.key)
      and not placed.stroke.shift
      and letters.any(letter => placed.subject == :letter(letter.small))
      and every j, other in placements {
        i == j or (other.subject != placed.subject and other.stroke != placed.stroke)
      }
  }
}

// `after` has the bindings of `before`, and perhaps more after them.
pub spec fn extends(before: Layout, after: Layout) -> Bool {
  after.start == before.start
    and after.shape == before.shape
    and before.keymap.bindings.size <= after.keymap.bindings.size
    and every i, binding in before.keymap.bindings { after.keymap.bindings[i] == binding }
}
