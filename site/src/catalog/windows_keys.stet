// What Windows knows of each keyboard, beyond the characters on its keys.
import ../rules/keys { Key }
import ./keyboards { Keyboard }

// A layout is listed under its keyboard's language, which the student is likely to have already.
pub data Locale { tag: Text, id: Text, name: Text }

pub fn locale_of(keyboard: Keyboard) -> Locale {
  (tag, id, name) = match keyboard {
    :us | :dvorak => ("en-US", "0409", "English (United States)")
    :uk => ("en-GB", "0809", "English (United Kingdom)")
    :brazilian => ("pt-BR", "0416", "Portuguese (Brazil)")
    :french => ("fr-FR", "040c", "French (France)")
    :german => ("de-DE", "0407", "German (Germany)")
    :italian => ("it-IT", "0410", "Italian (Italy)")
    :latin_american => ("es-MX", "080a", "Spanish (Mexico)")
    :spanish => ("es-ES", "0c0a", "Spanish (Spain)")
    :swedish => ("sv-SE", "041d", "Swedish (Sweden)")
    :turkish => ("tr-TR", "041f", "Turkish (Turkey)")
  }

  Locale { tag, id, name }
}

// On the number pad.
pub fn decimal_sign(keyboard: Keyboard) -> Char {
  if keyboard is :brazilian | :german | :swedish | :turkish { ',' } else { '.' }
}

// The number that a key sends, whatever the layout.
pub fn scan_code(key: Key) -> Int {
  match key {
    :backquote => 0x29
    :digit_1 => 0x02
    :digit_2 => 0x03
    :digit_3 => 0x04
    :digit_4 => 0x05
    :digit_5 => 0x06
    :digit_6 => 0x07
    :digit_7 => 0x08
    :digit_8 => 0x09
    :digit_9 => 0x0a
    :digit_0 => 0x0b
    :minus => 0x0c
    :equal => 0x0d
    :q => 0x10
    :w => 0x11
    :e => 0x12
    :r => 0x13
    :t => 0x14
    :y => 0x15
    :u => 0x16
    :i => 0x17
    :o => 0x18
    :p => 0x19
    :bracket_left => 0x1a
    :bracket_right => 0x1b
    :backslash => 0x2b
    :a => 0x1e
    :s => 0x1f
    :d => 0x20
    :f => 0x21
    :g => 0x22
    :h => 0x23
    :j => 0x24
    :k => 0x25
    :l => 0x26
    :semicolon => 0x27
    :quote => 0x28
    :enter => 0x1c
    :left_extra => 0x56
    :z => 0x2c
    :x => 0x2d
    :c => 0x2e
    :v => 0x2f
    :b => 0x30
    :n => 0x31
    :m => 0x32
    :comma => 0x33
    :period => 0x34
    :slash => 0x35
    :right_extra => 0x73
    :space => 0x39
  }
}

// Programs know a shortcut by its virtual key, whatever that key types. These are in the order of
// the shape's places.
pub fn virtual_keys(keyboard: Keyboard) -> List<Text> {
  names = match keyboard {
    :us => """
      OEM_3 1 2 3 4 5 6 7 8 9 0 OEM_MINUS OEM_PLUS
      Q W E R T Y U I O P OEM_4 OEM_6 OEM_5
      A S D F G H J K L OEM_1 OEM_7
      Z X C V B N M OEM_COMMA OEM_PERIOD OEM_2
      """
    :uk => """
      OEM_8 1 2 3 4 5 6 7 8 9 0 OEM_MINUS OEM_PLUS
      Q W E R T Y U I O P OEM_4 OEM_6
      A S D F G H J K L OEM_1 OEM_3 OEM_7
      OEM_5 Z X C V B N M OEM_COMMA OEM_PERIOD OEM_2
      """
    :dvorak => """
      OEM_3 1 2 3 4 5 6 7 8 9 0 OEM_4 OEM_6
      OEM_7 OEM_COMMA OEM_PERIOD P Y F G C R L OEM_2 OEM_PLUS OEM_5
      A O E U I D H T N S OEM_MINUS
      OEM_1 Q J K X B M W V Z
      """
    :brazilian => """
      OEM_3 1 2 3 4 5 6 7 8 9 0 OEM_MINUS OEM_PLUS
      Q W E R T Y U I O P OEM_4 OEM_6
      A S D F G H J K L OEM_1 OEM_7 OEM_5
      OEM_102 Z X C V B N M OEM_COMMA OEM_PERIOD OEM_2 ABNT_C1
      """
    :french => """
      OEM_7 1 2 3 4 5 6 7 8 9 0 OEM_4 OEM_PLUS
      A Z E R T Y U I O P OEM_6 OEM_1
      Q S D F G H J K L M OEM_3 OEM_5
      OEM_102 W X C V B N OEM_COMMA OEM_PERIOD OEM_2 OEM_8
      """
    :german => """
      OEM_5 1 2 3 4 5 6 7 8 9 0 OEM_4 OEM_6
      Q W E R T Z U I O P OEM_1 OEM_PLUS
      A S D F G H J K L OEM_3 OEM_7 OEM_2
      OEM_102 Y X C V B N M OEM_COMMA OEM_PERIOD OEM_MINUS
      """
    :italian | :latin_american | :spanish => """
      OEM_5 1 2 3 4 5 6 7 8 9 0 OEM_4 OEM_6
      Q W E R T Y U I O P OEM_1 OEM_PLUS
      A S D F G H J K L OEM_3 OEM_7 OEM_2
      OEM_102 Z X C V B N M OEM_COMMA OEM_PERIOD OEM_MINUS
      """
    :swedish => """
      OEM_5 1 2 3 4 5 6 7 8 9 0 OEM_PLUS OEM_4
      Q W E R T Y U I O P OEM_6 OEM_1
      A S D F G H J K L OEM_3 OEM_7 OEM_2
      OEM_102 Z X C V B N M OEM_COMMA OEM_PERIOD OEM_MINUS
      """
    :turkish => """
      OEM_3 1 2 3 4 5 6 7 8 9 0 OEM_8 OEM_MINUS
      Q W E R T Y U I O P OEM_4 OEM_6
      A S D F G H J K L OEM_1 OEM_7 OEM_COMMA
      OEM_102 Z X C V B N M OEM_2 OEM_5 OEM_PERIOD
      """
  }

  names.words().list().map(name => "{name}")
}

// What a key gives with Ctrl, for a terminal. Windows works out the letters' for itself.
pub fn control_character(keyboard: Keyboard, key: Key) -> Char? {
  (left, right) = if keyboard == :dvorak {
    (Key.minus, Key.equal)
  } else {
    (Key.bracket_left, Key.bracket_right)
  }

  if key == left { return '\u{1b}' }
  if key == right { return '\u{1d}' }
  if key is :backslash | :left_extra { '\u{1c}' } else { none }
}
