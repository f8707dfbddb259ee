// Tests write a sequence just as the chart prints it, such as "Shift + ' then E".
import unicode
import ../catalog/keyboards { Keyboard, x11_legend }
import ../rules/keys { Key, Stroke }
import ../rules/starting { describe, starting_keymap }

// Finds each key by what's printed on it, which is taken from Linux's layouts and not the page's.
fn keys_by_name(keyboard: Keyboard) -> Map<Text, Key> {
  var keys = Map<Text, Key>()
  keys["Space"] = :space
  keys["Enter"] = :enter
  for key in keyboard.shape.keys() {
    shifted = x11_legend(keyboard, Stroke { key, shift: true })
    is_letter = unicode.is_upper(shifted.char_list()[0])
    name = if is_letter { shifted } else { x11_legend(keyboard, Stroke { key }).replace("◌", "") }
    keys[name] = key
  }

  keys
}

pub fn read_strokes(keyboard: Keyboard, sequence: Str) -> List<Stroke> {
  keys = keys_by_name(keyboard)
  sequence.split_text(" then ").list().map(written => {
    name = written.replace("AltGr + ", "").replace("Shift + ", "")
    key = keys.get(name) else panic("no key has {name} on it")
    Stroke { key, shift: written.contains("Shift + "), alt_gr: written.contains("AltGr + ") }
  })
}

test "every stroke of every keyboard is read back from the page's words for it" {
  keyboard = each(Keyboard.all)
  strokes = keyboard.shape.strokes()
  expect read_strokes(keyboard, describe(starting_keymap(keyboard), strokes)) == strokes
}
