// Every rule starts from these keyboards, so each stroke of each is checked here. Linux's layouts
// were made by other people, and agree with Windows's nearly everywhere.
import unicode
import ../rules/keymap { Keymap }
import ../rules/keys { Stroke, space_bar }
import ../rules/starting { starting_keymap }

// This is from xkeyboard-config 2.35, by scripts/x11_keyboards.py.
const x11_table: [u8] = embed "x11_keyboards.tsv"

const x11_rows =
  x11_table.utf8_lossy().lines().map(line => line.split('\t').list().map(cell => "{cell}"))

// What Linux has on a stroke. ◌ marks a dead key, and ∅ is nothing.
pub fn x11_legend(keyboard: Keyboard, stroke: Stroke) -> Text {
  column = x11_rows[0].find(keyboard.name) else panic("Linux's table lacks {keyboard.name}")
  row = x11_rows.first_where(row => row[0] == stroke.key.code)
    else panic("no key has the code {stroke.key.code}")
  row[column].split(' ')
    .list()[(if stroke.shift { 1 } else { 0 }) + (if stroke.alt_gr { 2 } else { 0 })]
}

fn legend(start: Keymap, stroke: Stroke) -> Text {
  if start.character_for([stroke]) is some(character) { return "{character}" }
  if start.character_for([stroke, space_bar]) is some(sign) { "◌{sign}" } else { "∅" }
}

fn layer(keyboard: Keyboard, shift: Bool, alt_gr: Bool) -> List<Stroke> {
  keyboard.shape.keys().map(key => Stroke { key, shift, alt_gr })
}

fn strokes_of(keyboard: Keyboard, alt_gr: Bool) -> List<Stroke> {
  layer(keyboard, false, alt_gr) + layer(keyboard, true, alt_gr)
}

// Windows has far fewer signs behind AltGr than Linux does. Those with Shift too come last.
table alt_gr_signs(keyboard: Keyboard) -> Str {
  :us or :dvorak  => ""
  :uk             => "¦ € é ú í ó á É Ú Í Ó Á"
  :brazilian      => "¹ ² ³ £ ¢ ¬ § / ? ° ª º ₢ °"
  :french         => "◌~ # \{ [ | ◌` \\ ^ @ ] } € ¤"
  :german         => "² ³ \{ [ ] } \\ @ € ~ | µ"
  :italian        => "€ € [ ] @ # \{ }"
  :latin_american => "¬ \\ @ ~ ◌^ ◌`"
  :spanish        => "\\ | @ # ◌~ € ¬ € [ ] \{ }"
  :swedish        => "@ £ $ € \{ [ ] } \\ € ◌~ | µ"
  :turkish        => "< > £ # $ ½ \{ [ ] } \\ | @ € ₺ ◌¨ ◌~ æ ß ◌´ ◌` | Æ"
}

test "each keyboard has just the signs behind AltGr that are listed for it" {
  keyboard = each(Keyboard.all)
  start = starting_keymap(keyboard)
  legends = strokes_of(keyboard, alt_gr: true).map(stroke => legend(start, stroke))
  expect legends.filter(sign => sign != "∅").join(" ") == alt_gr_signs(keyboard)
}

// Where the catalog has something other than Linux does. These have no second source.
fn unlike_linux(keyboard: Keyboard) -> List<Text> {
  match keyboard {
    :us | :dvorak | :german | :latin_american | :swedish => []
    :uk => [
      "AltGr+Backquote ¦", "AltGr+KeyE é", "AltGr+KeyU ú", "AltGr+KeyI í", "AltGr+KeyO ó",
      "AltGr+KeyA á", "AltGr+Shift+KeyE É", "AltGr+Shift+KeyU Ú", "AltGr+Shift+KeyI Í",
      "AltGr+Shift+KeyO Ó", "AltGr+Shift+KeyA Á",
    ]
    :brazilian => ["AltGr+KeyC ₢"]
    :french => ["Shift+Backquote ∅", "AltGr+Digit2 ◌~", "AltGr+Digit7 ◌`"]
    :italian => ["AltGr+Digit5 €"]
    :spanish => ["AltGr+Digit4 ◌~", "AltGr+Digit5 €"]
    :turkish => [
      "Shift+Digit3 ◌^",
      "AltGr+BracketRight ◌~",
      "AltGr+KeyA æ",
      "AltGr+Semicolon ◌´",
      "AltGr+Backslash ◌`",
      "AltGr+Shift+KeyA Æ",
    ]
  }
}

test "each stroke types what it does on Linux, but for the differences that are listed" {
  keyboard = each(Keyboard.all)
  start = starting_keymap(keyboard)
  in_use = strokes_of(keyboard, alt_gr: true).filter(stroke => legend(start, stroke) != "∅")
  var differences = List<Text>()
  for stroke in strokes_of(keyboard, alt_gr: false) + in_use {
    own = legend(start, stroke)
    if own == x11_legend(keyboard, stroke) { continue }
    held = (if stroke.alt_gr { "AltGr+" } else { "" }) + (if stroke.shift { "Shift+" } else { "" })
    differences.push("{held}{stroke.key.code} {own}")
  }

  expect differences == unlike_linux(keyboard)
}

// A dead key's combining mark, and the plain letters that it goes on.
table marking(dead_legend: Str) -> (Char, Str)? {
  "◌´" => ('\u{301}', "AEIOUYaeiouy")
  "◌`" => ('\u{300}', "AEIOUaeiou")
  "◌^" => ('\u{302}', "AEIOUaeiou")
  "◌¨" => ('\u{308}', "AEIOUaeiouy")
  "◌~" => ('\u{303}', "ANOano")
  else => none
}

test "each dead key puts its own accent on the letter that's pressed next, and on no others" {
  keyboard = each(Keyboard.all)
  start = starting_keymap(keyboard)
  strokes = strokes_of(keyboard, alt_gr: false) + strokes_of(keyboard, alt_gr: true)
  for dead in strokes {
    (mark, letters) = marking(legend(start, dead)) else continue
    var marked = List<Text>()
    for next in strokes {
      character = start.character_for([dead, next]) else continue
      expect "{character}" == unicode.nfc("{legend(start, next)}{mark}")
      marked.push(legend(start, next))
    }

    expect marked.sorted().join("") == letters
  }
}
