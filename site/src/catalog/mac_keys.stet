// The numbers by which a Mac knows its keys, and what it has on those that aren't drawn.
import ../rules/keys { Key }
import ../rules/shapes { Shape }
import ./keyboards { Keyboard }

// Where there's a key beside the left Shift, it has the number of the one that's before 1 in the
// US.
pub fn mac_code(shape: Shape, key: Key) -> Int {
  match key {
    :backquote => if shape == :ansi { 50 } else { 10 }
    :digit_1 => 18
    :digit_2 => 19
    :digit_3 => 20
    :digit_4 => 21
    :digit_5 => 23
    :digit_6 => 22
    :digit_7 => 26
    :digit_8 => 28
    :digit_9 => 25
    :digit_0 => 29
    :minus => 27
    :equal => 24
    :q => 12
    :w => 13
    :e => 14
    :r => 15
    :t => 17
    :y => 16
    :u => 32
    :i => 34
    :o => 31
    :p => 35
    :bracket_left => 33
    :bracket_right => 30
    :backslash => 42
    :a => 0
    :s => 1
    :d => 2
    :f => 3
    :g => 5
    :h => 4
    :j => 38
    :k => 40
    :l => 37
    :semicolon => 41
    :quote => 39
    :enter => 36
    :left_extra => 50
    :z => 6
    :x => 7
    :c => 8
    :v => 9
    :b => 11
    :n => 45
    :m => 46
    :comma => 43
    :period => 47
    :slash => 44
    :right_extra => 94
    :space => 49
  }
}

// A Mac's layout has to give even an arrow a character, or that key stops working.
pub data UsualKey { code: Int, character: Char }

// Backspace and Escape.
pub const canceling_keys = keys_from([51], "\u{8}") + keys_from([53], "\u{1b}")

pub fn usual_keys(keyboard: Keyboard) -> List<UsualKey> {
  decimal_sign = if keyboard is :us | :uk | :dvorak | :latin_american { "." } else { "," }
  number_pad = keys_from([82, 83, 84, 85, 86, 87, 88, 89, 91, 92], "0123456789")
    + keys_from([65, 67, 69, 75, 78, 81], "{decimal_sign}*+/-=")
    + keys_from([52, 76, 71], "\u{3}\u{3}\u{1b}")
    + keys_from([95], ".")
  tab = keys_from([48], "\t")
  arrows = keys_from([123, 124, 126, 125], "\u{1c}\u{1d}\u{1e}\u{1f}")

  // Help, Home, Page Up, Delete, End and Page Down.
  editing = keys_from([114, 115, 116, 117, 119, 121], "\u{5}\u{1}\u{b}\u{7f}\u{4}\u{c}")
  f_keys = [122, 120, 99, 118, 96, 97, 98, 100, 101, 109, 103, 111, 105, 107, 113, 106, 64, 79, 80]
  number_pad + tab + arrows + editing + keys_from(f_keys, "\u{10}".repeat(f_keys.size))
}

fn keys_from(codes: [Int], characters: Str) -> List<UsualKey> {
  List.filled_by(codes.size, i => UsualKey { code: codes[i], character: characters.char_list()[i] })
}
