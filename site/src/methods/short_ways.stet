// After the compose key, a letter skips its accent if no other letter could be meant.
import ../rules/keymap { Binding, Keymap, are_apart }
import ../rules/keys { Stroke }
import ../rules/layout { Layout }
import ../rules/letters { Letter }
import ./draft { both_cases }
import ./room { is_typeable, waits }

part short_ways_proofs

// `letters` are all that the compose key adds. One keeps the strokes that it has if another
// character's sequence is in its way, as é's is in the way of ’, whose base is the acute's sign.
pub fn skip_accents(edit layout: Layout, compose_key: Stroke, letters: [Letter]) {
  proved require layout.shape.can_make(compose_key)
  proved require every letter in letters { not is_typeable(layout.start, letter) }
  claim layout.start == old layout.start and layout.shape == old layout.shape
  claim if waits(old layout.keymap, compose_key) { waits(layout.keymap, compose_key) }
  claim skips_if_lone(layout, compose_key, letters)
  claim every now in layout.keymap.bindings {
    old layout.keymap.bindings.has(now) or is_short_way(layout.start, compose_key, letters, now)
  }

  // No character loses its key, and any that isn't a lone letter keeps its very strokes.
  claim every was in old layout.keymap.bindings {
    layout.keymap.bindings.has(was) or any now in layout.keymap.bindings {
      now.character == was.character and is_short_way(layout.start, compose_key, letters, now)
    }
  }

  var pending = letters.filter(letter => {
    letters.all(other => other == letter or other.base != letter.base)
      and not short_way(layout.start, compose_key, letter).is_empty()
  })

  // Each letter that skips its accent may clear the way for another.
  spec before = layout
  loop {
    invariant layout.start == before.start and layout.shape == before.shape
    invariant every letter in pending {
      letters.has(letter) and is_lone(layout.start, letters, letter)
    }

    invariant every letter in letters {
      way = without_accent(layout.start, compose_key, letter)
      if should_skip(layout, letters, letter, way) {
        pending.has(letter) or has_all(layout.keymap, way)
      }
    }

    invariant every now in layout.keymap.bindings {
      before.keymap.bindings.has(now) or is_short_way(layout.start, compose_key, letters, now)
    }

    invariant every was in before.keymap.bindings {
      layout.keymap.bindings.has(was) or any now in layout.keymap.bindings {
        now.character == was.character and is_short_way(layout.start, compose_key, letters, now)
      }
    }

    index = skip_one(edit layout, compose_key, pending) else return
    pending.remove(index)
  }
}

// The first of these letters that has nothing in its way skips its accent. Returns which that was.
fn skip_one(edit layout: Layout, compose_key: Stroke, letters: [Letter]) -> Size? {
  proved require layout.shape.can_make(compose_key)
  claim layout.start == old layout.start and layout.shape == old layout.shape
  claim if result is none {
    layout == old layout and every letter in letters {
      way = without_accent(layout.start, compose_key, letter)
      if is_possible(layout, way) { layout.keymap.stands_in_way_of(way) }
    }
  }

  claim if result is some(index) {
    index < letters.size
      and takes_up(
        old layout.keymap,
        layout.keymap,
        without_accent(layout.start, compose_key, letters[index]),
      )
  }

  spec before = layout
  for index, letter in letters {
    invariant layout == before
    invariant every earlier in letters[..index] {
      way = without_accent(layout.start, compose_key, earlier)
      if is_possible(layout, way) { layout.keymap.stands_in_way_of(way) }
    }

    if layout.reassign(short_way(layout.start, compose_key, letter)) { return index }
  }

  none
}

// The compose key and then the base, for each case that the old keyboard lacks.
fn short_way(start: Keymap, compose_key: Stroke, letter: Letter) -> List<Binding> {
  claim result == without_accent(start, compose_key, letter)

  some([base]) = start.way_to(letter.base) else return []
  both_cases(letter, [compose_key], base).filter(binding => not start.can_type(binding.character))
}
