// A student's keyboard with changes made to it. These are the only changes that there are, so no
// method of adding letters can lose a character, however it's written.
import ./keymap { Binding, Keymap, are_apart, names }
import ./keys { Stroke }
import ./shapes { Shape }

pub type Layout {
  pub readonly shape: Shape,
  pub readonly start: Keymap,
  pub readonly keymap: Keymap,
}
  // Every original character stays typeable.
  claim every original in @start.bindings { @keymap.can_type(original.character) }
  // The original bindings keep their places in the list, so it's easy to see which are displaced.
  claim @start.bindings.size <= @keymap.bindings.size
  claim every i, original in @start.bindings { @keymap.bindings[i].character == original.character }
  // A new character has just one sequence.
  claim every i in @start.bindings.size..@keymap.bindings.size {
    every j in 0..i {
      @keymap.bindings[j].character != @keymap.bindings[i].character
    }
  }
  // Every stroke, old or new, can be made on the student's keyboard.
  claim @start.fits(@shape) and @keymap.fits(@shape)
  // No change can forget what the keyboard was.
  claim every method { @start == old @start and @shape == old @shape }

pub fn Layout.new(shape: Shape, start: Keymap) -> Layout {
  proved require start.fits(shape)
  claim result.shape == shape and result.start == start and result.keymap == start

  Layout { shape, start, keymap: start }
}

// Whether some sequence that used to type this character no longer does.
pub spec fn Layout.disturbs(self, character: Char) -> Bool {
  any original in @start.bindings {
    original.character == character and not @keymap.bindings.has(original)
  }
}

// Adds a character, unless it can be typed already or its strokes aren't free or can't be made.
pub fn Layout.add(edit self, character: Char, strokes: [Stroke]) {
  claim if old @keymap.is_free(strokes) and @shape.can_make_all(strokes) {
    @keymap.can_type(character)
  }

  spec is_taken_up = old @keymap.is_free(strokes)
    and old @shape.can_make_all(strokes)
    and not old @keymap.can_type(character)
  claim @keymap.bindings
    == if is_taken_up {
      old @keymap.bindings + [Binding { strokes, character }]
    } else {
      old @keymap.bindings
    }

  if not @shape.can_make_all(strokes) { return }
  if not @keymap.can_type(character) { _ = @keymap.add(Binding { strokes, character }) }
}

// Gives new characters these strokes, in place of any that they had. Returns false, and changes
// nothing, if one is an original character, or its strokes would clash or can't be made.
pub fn Layout.reassign(edit self, wanted: [Binding]) -> Bool {
  claim if not result { self == old self }
  claim if result and are_apart(wanted) {
    every new in wanted { @keymap.bindings.has(new) }
  }

  claim if are_apart(wanted) and every new in wanted {
    not @start.can_type(new.character) and @shape.can_make_all(new.strokes)
  } {
    result or @keymap.stands_in_way_of(wanted)
  }

  // No character loses its key, and no other sequence comes or goes.
  claim every was in old @keymap.bindings {
    @keymap.can_type(was.character) and (names(wanted, was.character) or @keymap.bindings.has(was))
  }

  claim every now in @keymap.bindings { old @keymap.bindings.has(now) or wanted.has(now) }

  wanted.all(new => not @start.can_type(new.character) and @shape.can_make_all(new.strokes))
    and @keymap.reassign(wanted)
}

// Each sequence that began with `from` begins with `to` instead, unless that would clash or
// can't be made.
pub fn Layout.displace(edit self, from: Stroke, to: [Stroke]) {
  // No character comes or goes, and no other sequence is touched.
  claim @keymap.bindings.size == old @keymap.bindings.size
  claim every i, was in old @keymap.bindings {
    @keymap.bindings[i] == was
      or (was.strokes[0] == from and is_redirected(was, to, @keymap.bindings[i]))
  }

  // If there's room, they all go, so a dead key takes its letters with it.
  claim if @shape.can_make_all(to) and old @keymap.is_free(to) {
    every i, was in old @keymap.bindings {
      if was.strokes[0] == from { is_redirected(was, to, @keymap.bindings[i]) }
    }
  }

  // A character can always step behind its own key, to make that a dead key.
  claim if @shape.can_make_all(to) and to.first() == from {
    every i, was in old @keymap.bindings {
      if was.strokes == [from] { @keymap.bindings[i].strokes == to }
    }
  }

  if not @shape.can_make_all(to) { return }
  for index in 0..@keymap.bindings.size {
    strokes = @keymap.bindings[index].strokes
    if strokes[0] == from { @keymap.rebind(index, to + strokes[1..]) }
  }
}

spec fn is_redirected(was: Binding, to: [Stroke], now: Binding) -> Bool {
  now.character == was.character and was.strokes.size > 0 and now.strokes == to + was.strokes[1..]
}
