// What appears as strokes are pressed on a keymap.
import ./keymap { Keymap, begins_with }
import ./keys { Stroke, space_bar }

// `waiting` has the strokes of a sequence that has been begun, such as a dead key.
pub data Typing { characters: List<Char> = [], waiting: List<Stroke> = [] }

pub fn Typing.text(self) -> Text { text_of(@characters) }

// The rules of typing, for claims to go by.
pub spec data Typed { characters: [Char], waiting: [Stroke] }

pub spec fn Typing.typed(self) -> Typed { Typed { characters: @characters, waiting: @waiting } }

pub spec fn given_up(keymap: Keymap, so_far: Typed) -> Typed {
  Typed {
    characters: so_far.characters + so_far.waiting.filter_map(stroke => keymap.sign_of(stroke)),
    waiting: [],
  }
}

pub spec fn after_stroke(keymap: Keymap, so_far: Typed, stroke: Stroke) -> Typed {
  sequence = so_far.waiting + [stroke]
  begun = keymap.bindings.first_where(binding => {
    sequence.size <= binding.strokes.size and binding.strokes[..sequence.size] == sequence
  })

  if begun is some(binding) {
    if binding.strokes != sequence { return Typed { ..so_far, waiting: sequence } }
    return Typed { characters: so_far.characters + [binding.character], waiting: [] }
  }

  if so_far.waiting.is_empty() { return so_far }
  released = given_up(keymap, so_far)
  sign = keymap.sign_of(stroke) else return released
  Typed { characters: released.characters + [sign], waiting: [] }
}

pub spec fn after_strokes(keymap: Keymap, so_far: Typed, strokes: [Stroke]) -> Typed {
  last = strokes.last() else return so_far
  after_stroke(keymap, after_strokes(keymap, so_far, strokes[..strokes.size - 1]), last)
}

// A stroke that can't go on from what's waiting comes out with it, as plain signs. So, as on
// Windows, a dead apostrophe and then T gives 't, and two dead apostrophes give ''.
pub fn Typing.press(edit self, keymap: Keymap, stroke: Stroke) {
  claim @typed() == after_stroke(keymap, old @typed(), stroke)

  // The last stroke of a sequence types its character, and any earlier one only waits.
  claim every binding in keymap.bindings {
    if binding.strokes == old @waiting + [stroke] {
      @characters == old @characters + [binding.character] and @waiting.is_empty()
    } else if begins_with(binding.strokes, old @waiting + [stroke]) {
      @characters == old @characters and @waiting == old @waiting + [stroke]
    }
  }

  // A stroke never both ends one sequence and begins another.
  claim @waiting.is_empty()
    or (@waiting == old @waiting + [stroke] and @characters == old @characters)

  @waiting.push(stroke)
  if keymap.character_for(@waiting) is some(character) {
    @characters.push(character)
    @waiting = []
  } else if not keymap.leads_anywhere(@waiting) {
    @release(keymap)
  }
}

// What one stroke types after those that are waiting, and what waits then.
pub fn effect_of(keymap: Keymap, waiting: [Stroke], stroke: Stroke) -> Typing {
  claim result.typed() == after_stroke(keymap, Typed { characters: [], waiting }, stroke)

  var typing = Typing { waiting }
  typing.press(keymap, stroke)
  typing
}

pub fn Typing.press_all(edit self, keymap: Keymap, strokes: [Stroke]) {
  claim @typed() == after_strokes(keymap, old @typed(), strokes)
  claim every binding in keymap.bindings {
    if old @waiting.is_empty() and binding.strokes == strokes {
      @characters == old @characters + [binding.character] and @waiting.is_empty()
    }
  }

  spec before = self
  for done, stroke in strokes {
    invariant @typed() == after_strokes(keymap, before.typed(), strokes[..done])
    invariant every binding in keymap.bindings {
      if before.waiting.is_empty() and binding.strokes == strokes {
        if done < strokes.size {
          @characters == before.characters and @waiting == strokes[..done]
        } else {
          @characters == before.characters + [binding.character] and @waiting.is_empty()
        }
      }
    }

    @press(keymap, stroke)
  }
}

// Gives up on the sequence that's waiting, and types what its keys stand for by themselves.
pub fn Typing.release(edit self, keymap: Keymap) {
  claim @typed() == given_up(keymap, old @typed())

  // A dead key's sign isn't lost: it comes out just as if Space had followed it.
  claim every binding in keymap.bindings {
    if old @waiting.size == 1 and binding.strokes == old @waiting + [space_bar] {
      @characters == old @characters + [binding.character]
    }
  }

  @characters.append(@waiting.filter_map(stroke => keymap.sign_of(stroke)))
  @waiting = []
}

// Backspace calls off a sequence that's waiting, and otherwise deletes a character.
pub fn Typing.backspace(edit self) {
  if @waiting.is_empty() { @characters.pop() } else { @waiting = [] }
}

pub fn text_of(characters: [Char]) -> Text {
  var text = ""
  for character in characters { text.push_char(character) }
  text
}
