// The two methods that type a letter by a sequence: a dead key for each accent, or one compose key.
import ../rules/keys { Stroke, space_bar }
import ../rules/letters { Accent, Letter }
import ./draft { Draft, Placement }
import ./moves { Subject }
import ./room {
  compose_prefix, extends, is_compose_key_full, is_dead_key_full, is_full, is_typeable, is_vacant,
  waits,
}
import ./short_ways { skip_accents, skips_if_lone, skips_only_if_lone }

// The strokes that come before a letter's own.
data Route { letter: Letter, prefix: List<Stroke> }

// The route can be pressed, and its first stroke is the subject's, which waits.
spec fn begins_at(draft: Draft, subject: Subject, route: Route) -> Bool {
  route.prefix.size > 0
    and draft.layout.shape.can_make_all(route.prefix)
    and draft.placements.has(Placement { subject, stroke: route.prefix[0] })
    and waits(draft.layout.keymap, route.prefix[0])
}

pub fn place_after_dead_keys(edit draft: Draft, letters: [Letter]) {
  claim every letter in letters {
    is_typeable(draft.layout.keymap, letter)
      or is_dead_key_full(draft.layout, draft.placements, letter)
  }

  var routes = List<Route>()
  for done, letter in letters {
    invariant routes.size == done
    invariant every i, route in routes {
      route.letter == letters[i]
        and route.prefix.size == 1
        and begins_at(draft, :accent(route.letter.accent), route)
    }

    dead_key = make_wait(edit draft, :accent(letter.accent), usual_dead_key(draft, letter.accent))
    routes.push(Route { letter, prefix: [dead_key] })
  }

  finish(edit draft, routes)
}

pub fn place_after_compose_key(edit draft: Draft, letters: [Letter]) {
  proved require draft.layout.keymap == draft.layout.start and draft.placements.is_empty()
  proved require every letter in letters { not is_typeable(draft.layout.start, letter) }
  claim draft.layout.start == old draft.layout.start
  claim letters.is_empty() == draft.placements.is_empty()
  claim every placed in draft.placements {
    placed.subject == :compose_key
      and skips_if_lone(draft.layout, placed.stroke, letters)
      and skips_only_if_lone(draft.layout, placed.stroke, letters)
  }

  claim every letter in letters {
    is_typeable(draft.layout.keymap, letter)
      or is_compose_key_full(draft.layout, draft.placements, letter)
  }

  if letters.is_empty() { return }
  compose_key = make_wait(edit draft, :compose_key, least_used(draft))
  routes = letters.map(letter => Route {
    letter,
    prefix: [compose_key, draft.stroke_of(letter.accent.sign) else compose_key],
  })

  // Every letter is given three strokes first, so those that keep them don't depend on which skip
  // their accents. What the others give up then goes to any letter that had no room.
  finish(edit draft, routes)
  skip_accents(edit draft.layout, compose_key, letters)
  finish(edit draft, routes)
}

// A dead key that the student knows already is the best one to use.
fn usual_dead_key(draft: Draft, accent: Accent) -> Stroke {
  claim draft.layout.shape.can_make(result)

  // The cedilla shares the acute's key, as it does on the US International layout, and follows it.
  if accent == :cedilla {
    return draft.moved_to(:accent(:acute)) else usual_dead_key(draft, :acute)
  }

  for binding in draft.layout.start.bindings {
    if binding.character == accent.glyph and binding.strokes.size > 1 { return binding.strokes[0] }
  }

  draft.stroke_of(accent.dead_sign) else least_used(draft)
}

fn least_used(draft: Draft) -> Stroke {
  draft.layout.shape.keys().map(key => Stroke { key }).min_by(stroke => draft.importance(stroke))
    else panic("a keyboard has keys")
}

// Turns the subject's stroke into one that waits, and returns it. What that stroke used to type
// now needs a space after it.
fn make_wait(edit draft: Draft, subject: Subject, usual: Stroke) -> Stroke {
  proved require draft.layout.shape.can_make(usual)
  claim draft.layout.shape.can_make(result) and waits(draft.layout.keymap, result)
  claim draft.placements.has(Placement { subject, stroke: result })
  claim every placed in old draft.placements { draft.placements.has(placed) }
  claim every placed in draft.placements {
    old draft.placements.has(placed) or placed == Placement { subject, stroke: result }
  }

  claim every now in draft.layout.keymap.bindings {
    old draft.layout.keymap.can_type(now.character)
  }

  claim every other: Stroke {
    if waits(old draft.layout.keymap, other) { waits(draft.layout.keymap, other) }
  }

  stroke = draft.moved_to(subject) else usual
  if draft.layout.keymap.character_for([stroke]) is not none {
    draft.layout.displace(stroke, [stroke, space_bar])
  }

  placement = Placement { subject, stroke }
  if not draft.placements.has(placement) { draft.placements.push(placement) }
  stroke
}

// Each letter ends with its base. If two want the same sequence, the later one gets a nearby key,
// once all the others have theirs.
fn finish(edit draft: Draft, routes: [Route]) {
  proved require every route in routes {
    route.prefix.size > 0 and draft.layout.shape.can_make_all(route.prefix)
  }

  claim extends(old draft.layout, draft.layout) and draft.placements == old draft.placements
  claim every other: Stroke {
    if waits(old draft.layout.keymap, other) { waits(draft.layout.keymap, other) }
  }

  claim every route in routes {
    is_typeable(draft.layout.keymap, route.letter) or is_full(draft.layout, route.prefix)
  }

  claim every now in draft.layout.keymap.bindings {
    old draft.layout.keymap.bindings.has(now)
      or routes.any(route => now.strokes.size == route.prefix.size + 1)
  }

  for route in routes { end_with(edit draft, route, [draft.home_of(route.letter)]) }
  for done, route in routes {
    invariant every earlier in routes[..done] {
      is_typeable(draft.layout.keymap, earlier.letter) or is_full(draft.layout, earlier.prefix)
    }

    nearby = draft.layout.shape.keys_around(draft.home_of(route.letter).key)
    choices = nearby.map(key => Stroke { key })
    prove every key in draft.layout.shape.keys() { choices.has(Stroke { key }) }
    end_with(edit draft, route, choices)
    prove is_typeable(draft.layout.keymap, route.letter) or is_full(draft.layout, route.prefix)
  }
}

fn end_with(edit draft: Draft, route: Route, choices: [Stroke]) {
  proved require route.prefix.size > 0 and draft.layout.shape.can_make_all(route.prefix)
  claim extends(old draft.layout, draft.layout) and draft.placements == old draft.placements
  claim every other: Stroke {
    if waits(old draft.layout.keymap, other) { waits(draft.layout.keymap, other) }
  }

  claim every now in draft.layout.keymap.bindings {
    old draft.layout.keymap.bindings.has(now) or now.strokes.size == route.prefix.size + 1
  }

  claim if every last in choices {
    draft.layout.shape.can_make(last) and draft.layout.shape.has(last.key) and not last.shift
  } {
    is_typeable(draft.layout.keymap, route.letter)
      or every last in choices { not is_vacant(draft.layout.keymap, route.prefix, last) }
  }

  for last in choices {
    bindings = draft.bindings_for(route.letter, route.prefix, last)
    if draft.has_room_for(bindings) {
      draft.add_all(bindings)
      return
    }
  }
}
