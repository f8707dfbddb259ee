// A keymap says which sequence of strokes types each character, and is never ambiguous.
import ./keys { Stroke, space_bar }
import ./shapes { Shape }

pub data Binding { strokes: List<Stroke>, character: Char }

// Whether `whole` begins with `start`, as it does if the two are the same.
pub fn begins_with(whole: [Stroke], start: [Stroke]) -> Bool {
  claim result == (start.size <= whole.size and whole[..start.size] == start)

  start.size <= whole.size and every at in 0..start.size { whole[at] == start[at] }
}

fn clash(a: [Stroke], b: [Stroke]) -> Bool { begins_with(a, b) or begins_with(b, a) }

pub type Keymap { pub readonly bindings: List<Binding> }
  claim every binding in @bindings { not binding.strokes.is_empty() }
  // No sequence is there twice, and no finished sequence is the start of a longer one.
  claim every i, a in @bindings {
    every j, b in @bindings { i == j or not begins_with(a.strokes, b.strokes) }
  }

pub fn Keymap.new() -> Keymap { Keymap { bindings: [] } }

// Whether every sequence can be pressed on a keyboard of this shape.
pub fn Keymap.fits(self, shape: Shape) -> Bool {
  @bindings.all(binding => shape.can_make_all(binding.strokes))
}

// No sequence is these strokes, or begins with them, or is how they begin.
pub spec fn Keymap.has_room(self, strokes: [Stroke]) -> Bool {
  strokes.size > 0 and every binding in @bindings {
    any at in 0..min(strokes.size, binding.strokes.size) { binding.strokes[at] != strokes[at] }
  }
}

// Whether these strokes could be given to a new character.
pub fn Keymap.is_free(self, strokes: [Stroke]) -> Bool {
  claim result == @has_room(strokes)

  not strokes.is_empty() and not @bindings.any(binding => clash(binding.strokes, strokes))
}

// Returns false, and changes nothing, if the binding would clash with another.
pub fn Keymap.add(edit self, binding: Binding) -> Bool {
  claim result == old @is_free(binding.strokes)
  claim @bindings == if result { old @bindings + [binding] } else { old @bindings }

  if not @is_free(binding.strokes) { return false }
  @bindings.push(binding)
  true
}

// Gives the binding at `index` other strokes, unless they would clash with another binding's.
pub fn Keymap.rebind(edit self, index: Size, strokes: [Stroke]) {
  require index < @bindings.size
  claim @bindings.size == old @bindings.size
  claim every i, was in old @bindings {
    @bindings[i].character == was.character and (i == index or @bindings[i] == was)
  }

  spec has_room = not strokes.is_empty() and every i, other in old @bindings {
    i == index or not (begins_with(other.strokes, strokes) or begins_with(strokes, other.strokes))
  }

  claim if has_room { @bindings[index].strokes == strokes } else { self == old self }

  is_taken = any i, other in @bindings { i != index and clash(other.strokes, strokes) }
  if strokes.is_empty() or is_taken { return }
  @bindings[index].strokes = strokes
}

pub spec fn names(bindings: [Binding], character: Char) -> Bool {
  any binding in bindings { binding.character == character }
}

// Each has strokes and a character of its own, and none is the start of another.
pub spec fn are_apart(bindings: [Binding]) -> Bool {
  every i, a in bindings {
    a.strokes.size > 0 and every j, b in bindings {
      i == j or (a.character != b.character and not begins_with(a.strokes, b.strokes))
    }
  }
}

// Some other character's sequence is one of these, or begins with one, or is how one begins.
pub spec fn Keymap.stands_in_way_of(self, wanted: [Binding]) -> Bool {
  any other in @bindings {
    not names(wanted, other.character) and any new in wanted { clash(other.strokes, new.strokes) }
  }
}

// No two sequences type the same one of these characters.
pub spec fn Keymap.has_one_way_at_most(self, wanted: [Binding]) -> Bool {
  every i, a in @bindings {
    every j, b in @bindings {
      i == j or a.character != b.character or not names(wanted, a.character)
    }
  }
}

// Gives these characters these strokes, in place of any that they had. They change all at once, so
// one may take what another gives up. Returns false, and changes nothing, if any would clash.
pub fn Keymap.reassign(edit self, wanted: [Binding]) -> Bool {
  claim if result { @bindings == old @reassigned(wanted) } else { self == old self }
  claim if are_apart(wanted) and old @has_one_way_at_most(wanted) {
    result or old @stands_in_way_of(wanted)
  }

  bindings = @reassigned(wanted)
  if any i, now in bindings { wanted.has(now) and not is_clear(bindings, i) } { return false }
  prove every i, a in bindings {
    every j, b in bindings { i == j or not begins_with(a.strokes, b.strokes) }
  } by {
    prove if wanted.has(a) { is_clear(bindings, i) }
  }

  @bindings = bindings
  true
}

// Whether the binding at `index` has strokes, and they clash with no other's.
fn is_clear(bindings: [Binding], index: Size) -> Bool {
  strokes = bindings[index].strokes
  not strokes.is_empty()
    and every i, other in bindings { i == index or not clash(other.strokes, strokes) }
}

// Each character keeps its place in the list, and those that had none come last.
fn Keymap.reassigned(self, wanted: [Binding]) -> List<Binding> {
  claim @bindings.size <= result.size
  claim every i, was in @bindings {
    result[i].character == was.character
      and if names(wanted, was.character) { wanted.has(result[i]) } else { result[i] == was }
  }

  claim every i in @bindings.size..result.size {
    wanted.has(result[i]) and every j in 0..i { result[j].character != result[i].character }
  }

  claim every new in wanted { names(result, new.character) }

  var bindings =
    @bindings.map(was => wanted.first_where(new => new.character == was.character) else was)
  for new in wanted {
    if not bindings.any(binding => binding.character == new.character) { bindings.push(new) }
  }

  bindings
}

// The character that these strokes type, if they're a finished sequence.
pub fn Keymap.character_for(self, strokes: [Stroke]) -> Char? {
  // No sequence gives two different characters.
  claim every binding in @bindings {
    if binding.strokes == strokes { result == binding.character }
  }

  // It gives only what it was bound to.
  claim if result is some(character) { @bindings.has(Binding { strokes, character }) }

  // One that's only the start of a longer sequence gives none.
  claim every binding in @bindings {
    if begins_with(binding.strokes, strokes) and binding.strokes != strokes { result is none }
  }

  @bindings.first_where(binding => binding.strokes == strokes)?.character
}

// Whether some sequence begins with these strokes.
pub fn Keymap.leads_anywhere(self, strokes: [Stroke]) -> Bool {
  @bindings.any(binding => begins_with(binding.strokes, strokes))
}

// What a stroke stands for by itself. For a dead key, that's what it types before a space.
pub fn Keymap.sign_of(self, stroke: Stroke) -> Char? {
  claim every character: Char {
    (result == character)
      == (@bindings.has(Binding { strokes: [stroke], character })
        or @bindings.has(Binding { strokes: [stroke, space_bar], character }))
  }

  if @character_for([stroke]) is some(character) { return character }
  @character_for([stroke, space_bar])
}

pub fn Keymap.can_type(self, character: Char) -> Bool {
  @bindings.any(binding => binding.character == character)
}

// The usual way to type a character, which is the first that was added.
pub fn Keymap.way_to(self, character: Char) -> List<Stroke>? {
  claim (result is none) == not @can_type(character)
  claim if result is some(strokes) { @bindings.has(Binding { strokes, character }) }

  @bindings.first_where(binding => binding.character == character)?.strokes
}
