// Which letters should skip their accents, by README.md's rule. This is only for claims.
part of short_ways

// It's the only one of these letters that has to be added on its base.
spec fn is_lone(start: Keymap, letters: [Letter], letter: Letter) -> Bool {
  every other in letters {
    other == letter or other.base != letter.base or is_typeable(start, other)
  }
}

// The compose key and the base give the letter, and Shift its capital, where the old keyboard lacks
// them. There's nothing if it can't type the base in one stroke.
spec fn without_accent(start: Keymap, compose_key: Stroke, letter: Letter) -> [Binding] {
  base = start.bindings.first_where(binding => binding.character == letter.base) else return []
  if base.strokes.size != 1 { return [] }
  small = Binding { strokes: [compose_key, base.strokes[0]], character: letter.small }
  lacked = if start.can_type(letter.small) { [] } else { [small] }
  character = letter.capital else return lacked
  if start.can_type(character) { return lacked }
  lacked
    + [Binding { strokes: [compose_key, Stroke { ..base.strokes[0], shift: true }], character }]
}

// Two letters can have one capital, as µ and μ do, and it has only one sequence.
spec fn has_own_cases(letters: [Letter], letter: Letter) -> Bool {
  every other in letters {
    other == letter
      or (other.small != letter.small
        and other.capital != letter.small
        and letter.capital != other.small
        and (letter.capital is none or other.capital != letter.capital))
  }
}

// The two cases would be on different strokes, and those can be made.
spec fn is_possible(layout: Layout, way: [Binding]) -> Bool {
  are_apart(way) and every binding in way { layout.shape.can_make_all(binding.strokes) }
}

spec fn should_skip(layout: Layout, letters: [Letter], letter: Letter, way: [Binding]) -> Bool {
  is_lone(layout.start, letters, letter)
    and has_own_cases(letters, letter)
    and is_possible(layout, way)
}

spec fn has_all(keymap: Keymap, way: [Binding]) -> Bool {
  every binding in way { keymap.bindings.has(binding) }
}

// A lone letter skips its accent, unless another character's sequence is in the way.
pub spec fn skips_if_lone(layout: Layout, compose_key: Stroke, letters: [Letter]) -> Bool {
  every letter in letters {
    way = without_accent(layout.start, compose_key, letter)
    if should_skip(layout, letters, letter, way) {
      has_all(layout.keymap, way) or layout.keymap.stands_in_way_of(way)
    }
  }
}

// The binding is one case of a lone letter, without its accent.
spec fn is_short_way(
  start: Keymap,
  compose_key: Stroke,
  letters: [Letter],
  binding: Binding,
) -> Bool {
  any letter in letters {
    is_lone(start, letters, letter) and without_accent(start, compose_key, letter).has(binding)
  }
}

// Any other new character takes three strokes.
pub spec fn skips_only_if_lone(layout: Layout, compose_key: Stroke, letters: [Letter]) -> Bool {
  every binding in layout.keymap.bindings {
    layout.start.can_type(binding.character)
      or binding.strokes.size == 3
      or is_short_way(layout.start, compose_key, letters, binding)
  }
}

// The characters in `way` now have those strokes, and nothing else has changed.
spec fn takes_up(before: Keymap, after: Keymap, way: [Binding]) -> Bool {
  (not are_apart(way) or has_all(after, way))
    and every was in before.bindings {
      after.bindings.has(was)
        or any now in after.bindings { now.character == was.character and way.has(now) }
    }
    and every now in after.bindings { before.bindings.has(now) or way.has(now) }
}

// The letters that the old keyboard has make no difference.
pub proof fn known_letters_dont_count(
  layout: Layout,
  compose_key: Stroke,
  needed: [Letter],
  asked: [Letter],
) {
  require every letter in needed { asked.has(letter) }
  require every letter in asked { needed.has(letter) or is_typeable(layout.start, letter) }
  require skips_if_lone(layout, compose_key, needed)
    and skips_only_if_lone(layout, compose_key, needed)
  claim skips_if_lone(layout, compose_key, asked) and skips_only_if_lone(layout, compose_key, asked)

  prove every letter in asked {
    is_lone(layout.start, needed, letter) == is_lone(layout.start, asked, letter)
      and (has_own_cases(needed, letter) or not has_own_cases(asked, letter))
      and (needed.has(letter) or without_accent(layout.start, compose_key, letter).is_empty())
  }
}
