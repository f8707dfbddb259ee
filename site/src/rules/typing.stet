// What appears as strokes are pressed on a keymap.
import ./keymap { Keymap, begins_with }
import ./keys { Stroke }

// `waiting` has the strokes of a sequence that has been begun, such as a dead key.
pub data Typing { characters: List<Char> = [], waiting: List<Stroke> = [] }

pub fn Typing.text(self) -> Text { text_of(@characters) }

// A stroke that can't go on from what's waiting releases that as plain signs, and then counts by
// itself. So, as on Windows, a dead apostrophe and then T gives 't.
pub fn Typing.press(edit self, keymap: Keymap, stroke: Stroke) {
  // The last stroke of a sequence types its character, and any earlier one only waits.
  claim every binding in keymap.bindings {
    if binding.strokes == old @waiting + [stroke] {
      @characters == old @characters + [binding.character] and @waiting.is_empty()
    } else if begins_with(binding.strokes, old @waiting + [stroke]) {
      @characters == old @characters and @waiting == old @waiting + [stroke]
    }
  }

  if not keymap.leads_anywhere(@waiting + [stroke]) { @release(keymap) }
  @waiting.push(stroke)

  if keymap.character_for(@waiting) is some(character) {
    @characters.push(character)
    @waiting = []
  } else if not keymap.leads_anywhere(@waiting) {
    @waiting = []
  }
}

pub fn Typing.press_all(edit self, keymap: Keymap, strokes: [Stroke]) {
  claim every binding in keymap.bindings {
    if old @waiting.is_empty() and binding.strokes == strokes {
      @characters == old @characters + [binding.character] and @waiting.is_empty()
    }
  }

  spec before = self
  for done, stroke in strokes {
    invariant every binding in keymap.bindings {
      if before.waiting.is_empty() and binding.strokes == strokes {
        if done < strokes.size {
          @characters == before.characters and @waiting == strokes[..done]
        } else {
          @characters == before.characters + [binding.character] and @waiting.is_empty()
        }
      }
    }

    @press(keymap, stroke)
  }
}

// Gives up on the sequence that's waiting, and types what its keys stand for by themselves.
pub fn Typing.release(edit self, keymap: Keymap) {
  @characters.append(@waiting.filter_map(stroke => keymap.sign_of(stroke)))
  @waiting = []
}

// Backspace calls off a sequence that's waiting, and otherwise deletes a character.
pub fn Typing.backspace(edit self) {
  if @waiting.is_empty() { @characters.pop() } else { @waiting = [] }
}

pub fn text_of(characters: [Char]) -> Text {
  var text = ""
  for character in characters { text.push_char(character) }
  text
}
