// Turns a keyboard from the catalog into the keymap that its owner knows.
import unicode
import ../catalog/keyboards { Keyboard }
import ./keymap { Binding, Keymap }
import ./keys { Key, Stroke, enter_key, space_bar }
import ./shapes { Shape }

// The letters that each dead key of a Windows keyboard marks.
table marked_by(sign: Char) -> Str {
  '´'  => "áéíóúýÁÉÍÓÚÝ"
  '`'  => "àèìòùÀÈÌÒÙ"
  '^'  => "âêîôûÂÊÎÔÛ"
  '¨'  => "äëïöüÿÄËÏÖÜ"
  '~'  => "ãñõÃÑÕ"
  else => ""
}

// Simpler ways are added first, so a character's usual way is the simplest that it has.
pub fn starting_keymap(keyboard: Keyboard) -> Keymap {
  claim result.fits(keyboard.shape)

  var keymap = Keymap(), dead_keys = List<Binding>()
  insist(edit keymap, [space_bar], ' ')
  insist(edit keymap, [enter_key], '\n')

  for printed in printed_characters(keyboard) {
    invariant every dead in dead_keys { keyboard.shape.can_make_all(dead.strokes) }

    // AZERTY has ^ twice, and only the first is dead.
    is_repeat = dead_keys.any(dead => dead.character == printed.character)
    if keyboard.dead_signs.char_list().has(printed.character) and not is_repeat {
      dead_keys.push(printed)
    } else {
      insist(edit keymap, printed.strokes, printed.character)
    }
  }

  for dead in dead_keys { add_dead_key(edit keymap, dead) }

  keymap
}

// What's printed on the keys, a layer at a time.
fn printed_characters(keyboard: Keyboard) -> List<Binding> {
  claim every binding in result { keyboard.shape.can_make_all(binding.strokes) }

  legends = keyboard.legends().words().list().map(word => word.char_list())
  var printed = List<Binding>()
  for layer in 0..4 {
    for i, key in keyboard.shape.keys() {
      character = legends[i].get(layer) else continue
      stroke = Stroke { key, shift: layer % 2 == 1, alt_gr: layer >= 2 }
      printed.push(Binding { strokes: [stroke], character })
    }
  }

  printed
}

fn add_dead_key(edit keymap: Keymap, dead: Binding) {
  claim every shape: Shape {
    if old keymap.fits(shape) and shape.can_make_all(dead.strokes) { keymap.fits(shape) }
  }

  dead_key = dead.strokes[0]
  insist(edit keymap, [dead_key, space_bar], dead.character)
  for letter in marked_by(dead.character).chars {
    plain = keymap.way_to(unicode.nfd("{letter}").char_list()[0])
      else panic("every keyboard has the letters A to Z")
    insist(edit keymap, [dead_key, plain[0]], letter)
  }
}

fn insist(edit keymap: Keymap, strokes: [Stroke], character: Char) {
  if not keymap.add(Binding { strokes, character }) { panic("a keyboard's keys don't clash") }
}

// The name that its owner would give a key. That's the capital on a letter's key, and otherwise
// what the key types alone.
pub fn key_name(start: Keymap, key: Key) -> Text {
  if key == :space { return "Space" }
  if key == :enter { return "Enter" }
  alone = start.sign_of(Stroke { key }) else return key.code
  match start.sign_of(Stroke { key, shift: true }) {
    some(capital) if unicode.is_upper(capital) => "{capital}"
    else => "{alone}"
  }
}

// Such as ["Shift", "E"].
pub fn stroke_names(start: Keymap, stroke: Stroke) -> List<Text> {
  var names = List<Text>()
  if stroke.alt_gr { names.push("AltGr") }
  if stroke.shift { names.push("Shift") }
  names + [key_name(start, stroke.key)]
}

// Such as "' then Shift + E".
pub fn describe(start: Keymap, strokes: [Stroke]) -> Text {
  strokes.map(stroke => stroke_names(start, stroke).join(" + ")).join(" then ")
}
