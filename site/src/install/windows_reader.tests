// Reads a .klc, and types by it as Windows does. It shares no code or table with the writer, and
// panics at anything that the format doesn't allow.
import ../rules/keys { Key, Stroke }

data Entry { character: Char, is_dead: Bool }

pub data Row { virtual_key: Text, caps: Int, entries: List<Entry?> }

pub data WindowsFile {
  id: Text = "",
  name: Text = "",
  shift_states: List<Int> = [],
  rows: Map<Int, Row> = Map(),
  dead_keys: Map<Char, Map<Char, Char>> = Map(),
}

fn character_in(field: Str) -> Char {
  expect field.size == 4
  Char.of(u32(field.parse_digits(16) else panic("{field} isn't hex"))) else panic("a surrogate")
}

fn entry_in(field: Str) -> Entry? {
  if field == "-1" { return none }
  Entry {
    character: character_in(field.strip_suffix("@") else field),
    is_dead: field.ends_with("@"),
  }
}

pub fn klc_text(bytes: [u8]) -> Text {
  expect bytes.starts_with([0xff, 0xfe]) and bytes.size % 2 == 0
  Text.from_utf16(
    List.filled_by(bytes.size / 2 - 1, i => u16(bytes[2 * i + 3]) * 256 + bytes[2 * i + 2])
  )
}

const headings = "KBD COPYRIGHT COMPANY LOCALENAME LOCALEID VERSION ATTRIBUTES SHIFTSTATE LAYOUT DEADKEY KEYNAME KEYNAME_EXT KEYNAME_DEAD DESCRIPTIONS LANGUAGENAMES ENDKBD"

pub fn WindowsFile.read(bytes: [u8]) -> WindowsFile {
  var file = WindowsFile {}, heading: Text = "", dead = ' ', seen = List<Int>()
  order = headings.words().list()
  for line in klc_text(bytes).split_text("\r\n") {
    expect not line.has('\n') and not line.has('\r')
    if line.is_empty() { continue }
    fields = line.split('\t').list()
    if order.find(fields[0]) is some(place) {
      seen.push(place)
      heading = fields[0]
      if heading == "KBD" {
        (file.id, file.name) = (fields[1], fields[2].replace("\"", ""))
      }

      if heading == "DEADKEY" {
        dead = character_in(fields[1])
        expect not file.dead_keys.has(dead)
        file.dead_keys[dead] = Map()
      }
    } else {
      file.read_row(heading, dead, fields)
    }
  }

  expect seen.is_sorted() and seen.first() == 0 and heading == "ENDKBD"
  expect seen.has(6) == file.has_alt_gr()
  expect Set.of(file.rows.values().map(row => row.virtual_key)).size == file.rows.size
  expect file.dead_keys.all((_, pairs) => pairs.keys().last() == ' ')
  entries = file.rows.values().flat_map(row => row.entries.filter_map(entry => entry))
  expect entries.filter(entry => entry.is_dead).map(entry => entry.character).sorted()
    == file.dead_keys.keys().sorted()
  file
}

fn WindowsFile.read_row(edit self, heading: Str, dead: Char, fields: [Str]) {
  match heading {
    "ATTRIBUTES" => expect fields == ["ALTGR"]
    "SHIFTSTATE" => @shift_states.push(fields[0].to_int() else panic("that's no shift state"))
    "LAYOUT" => {
      code = fields[0].parse_digits(16) else panic("that's no scan code")
      expect fields.size == 3 + @shift_states.size and not @rows.has(code)
      caps = fields[2].to_int() else panic("that's no Caps Lock setting")
      @rows[code] = Row { virtual_key: fields[1], caps, entries: fields[3..].map(entry_in) }
    }
    "DEADKEY" => {
      edit pairs = @dead_keys.get_or_insert(dead, Map())
      expect fields.size == 2 and not pairs.has(character_in(fields[0]))
      pairs[character_in(fields[0])] = character_in(fields[1])
    }
    "DESCRIPTIONS" => expect fields == ["0409", @name]
    else =>
      expect fields.size == 2 and (heading.starts_with("KEYNAME") or heading == "LANGUAGENAMES")
  }
}

// Otherwise the right Alt key is plain Alt.
pub fn WindowsFile.has_alt_gr(self) -> Bool { @shift_states.any(state => state >= 6) }

// The keys in the order of their scan codes, from 2.
const keys_by_code: List<Key?> = [
  :digit_1, :digit_2, :digit_3, :digit_4, :digit_5, :digit_6, :digit_7, :digit_8, :digit_9,
  :digit_0, :minus, :equal, none, none, :q, :w, :e, :r, :t, :y, :u, :i, :o, :p, :bracket_left,
  :bracket_right, :enter, none, :a, :s, :d, :f, :g, :h, :j, :k, :l, :semicolon, :quote, :backquote,
  none, :backslash, :z, :x, :c, :v, :b, :n, :m, :comma, :period, :slash, none, none, none, :space,
]

fn code_on_windows(key: Key) -> Int {
  if key == :left_extra { return 86 }
  if key == :right_extra { return 115 }
  2 + (keys_by_code.find(key) else panic("a PC has no {key.name}"))
}

pub data WindowsPress {
  code: Int,
  shift: Bool = false,
  alt_gr: Bool = false,
  ctrl: Bool = false,
  caps: Bool = false,
}

pub fn presses_on_windows(strokes: [Stroke], caps: Bool = false) -> List<WindowsPress> {
  strokes.map(stroke => WindowsPress {
    code: code_on_windows(stroke.key),
    shift: stroke.shift,
    alt_gr: stroke.alt_gr,
    caps,
  })
}

fn WindowsFile.entry_for(self, press: WindowsPress) -> Entry? {
  if press.code == code_on_windows(:enter) { return Entry { character: '\r', is_dead: false } }
  row = @rows.get(press.code) else panic("key {press.code} is missing")
  is_reversed =
    press.caps and not press.ctrl and (row.caps & (if press.alt_gr { 4 } else { 1 })) != 0
  state = (if press.shift != is_reversed { 1 } else { 0 })
    + (if press.alt_gr { 6 } else if press.ctrl { 2 } else { 0 })
  row.entries[try @shift_states.find(state)]
}

// What comes out, and whether a dead key is still waiting.
pub fn WindowsFile.types(self, presses: [WindowsPress]) -> (Text, Bool) {
  var text = "", waiting: Char? = none
  for press in presses {
    entry = @entry_for(press) else continue
    if waiting.take() is some(dead) {
      paired = @dead_keys.get(dead)?.get(entry.character)
      text.add(if paired is some(character) { "{character}" } else { "{dead}{entry.character}" })
    } else if entry.is_dead {
      waiting = entry.character
    } else {
      text.push_char(entry.character)
    }
  }

  (text, waiting is not none)
}
