// After the compose key, a letter skips its accent if no other letter could be meant.
import ../rules/keymap { Binding, Keymap, are_apart, names }
import ../rules/keys { Stroke }
import ../rules/layout { Layout }
import ../rules/letters { Letter }
import ./draft { both_cases }
import ./room { is_typeable, waits }

// It's the only one of these letters that has to be added on its base.
spec fn is_lone(start: Keymap, letters: [Letter], letter: Letter) -> Bool {
  every other in letters {
    other == letter or other.base != letter.base or is_typeable(start, other)
  }
}

// The compose key and the base give the letter, and Shift its capital, where the old keyboard lacks
// them. There's nothing if it can't type the base in one stroke.
spec fn without_accent(start: Keymap, compose_key: Stroke, letter: Letter) -> [Binding] {
  base = start.bindings.first_where(binding => binding.character == letter.base) else return []
  if base.strokes.size != 1 { return [] }
  small = Binding { strokes: [compose_key, base.strokes[0]], character: letter.small }
  lacked = if start.can_type(letter.small) { [] } else { [small] }
  character = letter.capital else return lacked
  if start.can_type(character) { return lacked }
  lacked
    + [Binding { strokes: [compose_key, Stroke { ..base.strokes[0], shift: true }], character }]
}

// Two letters can have one capital, as µ and μ do, and it has only one sequence.
spec fn has_own_cases(letters: [Letter], letter: Letter) -> Bool {
  every other in letters {
    other == letter
      or (other.small != letter.small
        and other.capital != letter.small
        and letter.capital != other.small
        and (letter.capital is none or other.capital != letter.capital))
  }
}

// The two cases would be on different strokes, and those can be made.
spec fn is_possible(layout: Layout, way: [Binding]) -> Bool {
  are_apart(way) and every binding in way { layout.shape.can_make_all(binding.strokes) }
}

spec fn has_all(keymap: Keymap, way: [Binding]) -> Bool {
  every binding in way { keymap.bindings.has(binding) }
}

// A lone letter skips its accent, unless another character's sequence is in the way.
pub spec fn skips_if_lone(layout: Layout, compose_key: Stroke, letters: [Letter]) -> Bool {
  every letter in letters {
    way = without_accent(layout.start, compose_key, letter)
    if is_lone(layout.start, letters, letter)
        and has_own_cases(letters, letter)
        and is_possible(layout, way) {
      has_all(layout.keymap, way) or layout.keymap.stands_in_way_of(way)
    }
  }
}

pub spec fn is_short_way(
  start: Keymap,
  compose_key: Stroke,
  letters: [Letter],
  binding: Binding,
) -> Bool {
  any letter in letters {
    is_lone(start, letters, letter) and without_accent(start, compose_key, letter).has(binding)
  }
}

// Any other new character takes three strokes.
pub spec fn skips_only_if_lone(layout: Layout, compose_key: Stroke, letters: [Letter]) -> Bool {
  every binding in layout.keymap.bindings {
    layout.start.can_type(binding.character)
      or binding.strokes.size == 3
      or is_short_way(layout.start, compose_key, letters, binding)
  }
}

// The letters that the old keyboard has make no difference.
pub proof fn known_letters_dont_count(
  layout: Layout,
  compose_key: Stroke,
  needed: [Letter],
  asked: [Letter],
) {
  require every letter in needed { asked.has(letter) }
  require every letter in asked { needed.has(letter) or is_typeable(layout.start, letter) }
  require skips_if_lone(layout, compose_key, needed)
    and skips_only_if_lone(layout, compose_key, needed)
  claim skips_if_lone(layout, compose_key, asked) and skips_only_if_lone(layout, compose_key, asked)

  prove every letter in asked {
    is_lone(layout.start, needed, letter) == is_lone(layout.start, asked, letter)
      and (has_own_cases(needed, letter) or not has_own_cases(asked, letter))
      and (needed.has(letter) or without_accent(layout.start, compose_key, letter).is_empty())
  }
}

// `letters` are all that the compose key adds. One keeps the strokes that it has if another
// character's sequence is in its way, as é's is in the way of ’, whose base is the acute's sign.
pub fn skip_accents(edit layout: Layout, compose_key: Stroke, letters: [Letter]) {
  proved require layout.shape.can_make(compose_key)
  proved require every letter in letters { not is_typeable(layout.start, letter) }
  claim layout.start == old layout.start and layout.shape == old layout.shape
  claim if waits(old layout.keymap, compose_key) { waits(layout.keymap, compose_key) }
  claim skips_if_lone(layout, compose_key, letters)
  claim every now in layout.keymap.bindings {
    old layout.keymap.bindings.has(now) or is_short_way(layout.start, compose_key, letters, now)
  }

  // No character loses its key, and any that isn't a lone letter keeps its very strokes.
  claim every was in old layout.keymap.bindings {
    layout.keymap.bindings.has(was) or any now in layout.keymap.bindings {
      now.character == was.character and is_short_way(layout.start, compose_key, letters, now)
    }
  }

  var pending = letters.filter(letter => {
    letters.all(other => other == letter or other.base != letter.base)
      and not short_way(layout.start, compose_key, letter).is_empty()
  })

  // Each letter that skips its accent may clear the way for another.
  spec before = layout
  loop {
    invariant layout.start == before.start and layout.shape == before.shape
    invariant every letter in pending {
      letters.has(letter) and is_lone(layout.start, letters, letter)
    }

    invariant every letter in letters {
      way = without_accent(layout.start, compose_key, letter)
      if is_lone(layout.start, letters, letter)
          and has_own_cases(letters, letter)
          and is_possible(layout, way) {
        pending.has(letter) or has_all(layout.keymap, way)
      }
    }

    invariant every now in layout.keymap.bindings {
      before.keymap.bindings.has(now) or is_short_way(layout.start, compose_key, letters, now)
    }

    invariant every was in before.keymap.bindings {
      layout.keymap.bindings.has(was) or any now in layout.keymap.bindings {
        now.character == was.character and is_short_way(layout.start, compose_key, letters, now)
      }
    }

    index = skip_one(edit layout, compose_key, pending) else return
    pending.remove(index)
  }
}

// The first of these letters that has nothing in its way skips its accent. Returns which that was.
fn skip_one(edit layout: Layout, compose_key: Stroke, letters: [Letter]) -> Size? {
  proved require layout.shape.can_make(compose_key)
  claim layout.start == old layout.start and layout.shape == old layout.shape
  claim if result is none {
    layout == old layout and every letter in letters {
      way = without_accent(layout.start, compose_key, letter)
      if is_possible(layout, way) { layout.keymap.stands_in_way_of(way) }
    }
  }

  claim if result is some(index) {
    index < letters.size
      and takes_up(
        old layout.keymap,
        layout.keymap,
        without_accent(layout.start, compose_key, letters[index]),
      )
  }

  spec before = layout
  for index, letter in letters {
    invariant layout == before
    invariant every earlier in letters[..index] {
      way = without_accent(layout.start, compose_key, earlier)
      if is_possible(layout, way) { layout.keymap.stands_in_way_of(way) }
    }

    if layout.reassign(short_way(layout.start, compose_key, letter)) { return index }
  }

  none
}

spec fn takes_up(before: Keymap, after: Keymap, way: [Binding]) -> Bool {
  (not are_apart(way) or has_all(after, way))
    and every was in before.bindings {
      after.bindings.has(was)
        or any now in after.bindings { now.character == was.character and way.has(now) }
    }
    and every now in after.bindings { before.bindings.has(now) or way.has(now) }
}

// The compose key and then the base, for each case that the old keyboard lacks.
fn short_way(start: Keymap, compose_key: Stroke, letter: Letter) -> List<Binding> {
  claim result == without_accent(start, compose_key, letter)

  some([base]) = start.way_to(letter.base) else return []
  both_cases(letter, [compose_key], base).filter(binding => not start.can_type(binding.character))
}
