// The two methods that type a letter by a sequence: a dead key for each accent, or one compose key.
import ../rules/keys { Stroke, space_bar }
import ../rules/letters { Accent, Letter }
import ./draft { Draft, Placement, Subject }

// The strokes that come before a letter's own.
data Route { letter: Letter, prefix: List<Stroke> }

pub fn place_after_dead_keys(edit draft: Draft, letters: [Letter]) {
  var routes = List<Route>()
  for letter in letters {
    dead_key = make_wait(edit draft, :accent(letter.accent), usual_dead_key(draft, letter.accent))
    routes.push(Route { letter, prefix: [dead_key] })
  }

  finish(edit draft, routes)
}

pub fn place_after_compose_key(edit draft: Draft, letters: [Letter]) {
  var routes = List<Route>()
  for letter in letters {
    compose_key = make_wait(edit draft, :compose_key, least_used(draft))
    sign = draft.stroke_of(letter.accent.sign) else compose_key
    routes.push(Route { letter, prefix: [compose_key, sign] })
  }

  finish(edit draft, routes)
}

// A dead key that the student knows already is the best one to use.
fn usual_dead_key(draft: Draft, accent: Accent) -> Stroke {
  // The cedilla shares the acute's key, as it does on the US International layout, and follows it.
  if accent == :cedilla {
    return draft.pinned(:accent(:acute)) else usual_dead_key(draft, :acute)
  }

  for binding in draft.layout.start.bindings {
    if binding.character == accent.glyph and binding.strokes.size > 1 { return binding.strokes[0] }
  }

  draft.stroke_of(accent.dead_sign) else least_used(draft)
}

fn least_used(draft: Draft) -> Stroke {
  draft.layout.shape.keys().map(key => Stroke { key }).min_by(stroke => draft.importance(stroke))
    else panic("a keyboard has keys")
}

// Turns the subject's stroke into one that waits, and returns it. What that stroke used to type
// now needs a space after it.
fn make_wait(edit draft: Draft, subject: Subject, usual: Stroke) -> Stroke {
  stroke = draft.pinned(subject) else usual
  if draft.layout.keymap.character_for([stroke]) is not none {
    draft.layout.move(stroke, [stroke, space_bar])
  }

  placement = Placement { subject, stroke }
  if not draft.placements.has(placement) { draft.placements.push(placement) }
  stroke
}

// Each letter ends with its base. If two want the same sequence, the later one gets a nearby key,
// once all the others have theirs.
fn finish(edit draft: Draft, routes: [Route]) {
  for route in routes { end_with(edit draft, route, [draft.home_of(route.letter)]) }
  for route in routes {
    nearby = draft.layout.shape.keys_around(draft.home_of(route.letter).key)
    end_with(edit draft, route, nearby.map(key => Stroke { key }))
  }
}

fn end_with(edit draft: Draft, route: Route, choices: [Stroke]) {
  for last in choices {
    bindings = draft.bindings_for(route.letter, route.prefix, last)
    if draft.has_room_for(bindings) {
      draft.add_all(bindings)
      return
    }
  }
}
