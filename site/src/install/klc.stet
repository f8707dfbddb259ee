// Writes a keyboard as the .klc file that Microsoft Keyboard Layout Creator 1.4 builds.
import ../catalog/keyboards { Keyboard }
import ../catalog/windows_keys {
  control_character, decimal_sign, locale_of, scan_code, virtual_keys,
}
import ../rules/keymap { Keymap }
import ../rules/keys { Key }
import ./modifiers { heeds_caps_lock, needs_alt_gr }
import ./names { Name }
import ./windows_tables { Tables }

// The modifiers that a key has a character for, by Windows's numbers for them.
table Column   | number: Int | has_shift: Bool | has_alt_gr: Bool {
  plain        | 0           | false           | false
  shift        | 1           | true            | false
  ctrl         | 2           | false           | false
  alt_gr       | 6           | false           | true
  alt_gr_shift | 7           | true            | true
}

const byte_order_mark: u16 = 0xfeff

pub fn klc(name: Name, keymap: Keymap, tables: Tables) -> List<u8> {
  locale = locale_of(name.keyboard)
  dead_characters = tables.slots.filter(slot => slot.is_dead).map(slot => slot.character)

  // Any column for AltGr would take the right Alt key, even an empty one.
  has_alt_gr = needs_alt_gr(keymap)
  columns = Column.all.filter(column => has_alt_gr or not column.has_alt_gr)

  var parts: List<Text> = [
    "KBD\t{name.windows_id()}\t\"{name.title()}\"",
    "COPYRIGHT\t\"Accent Keyboard Chooser\"",
    "COMPANY\t\"Accent Keyboard Chooser\"",
    "LOCALENAME\t\"{locale.tag}\"",
    "LOCALEID\t\"0000{locale.id}\"",
    "VERSION\t1.0",
  ]

  if has_alt_gr { parts.push("ATTRIBUTES\nALTGR") }
  parts.push(section("SHIFTSTATE", columns.map(column => "{column.number}")))
  parts.push(section("LAYOUT", key_rows(name.keyboard, keymap, tables, columns)))
  for dead in dead_characters {
    parts.push(section("DEADKEY\t{hex(dead)}", dead_rows(tables, dead)))
  }

  parts.push(section("KEYNAME", name_rows(key_names)))
  parts.push(section("KEYNAME_EXT", name_rows(extended_key_names)))
  if not dead_characters.is_empty() {
    parts.push(
      section("KEYNAME_DEAD", dead_characters.map(dead => "{hex(dead)}\t\"DEAD {hex(dead)}\""))
    )
  }

  // 0409 says that the names are in English.
  parts.push(section("DESCRIPTIONS", ["0409\t{name.title()}"]))
  parts.push(section("LANGUAGENAMES", ["0409\t{locale.name}"]))
  parts.push("ENDKBD\n")

  var units: List<u16> = [byte_order_mark], bytes = List<u8>()
  units.extend_utf16(parts.join("\n\n").replace("\n", "\r\n"))
  for unit in units { bytes.put_le16(unit) }
  bytes
}

fn section(heading: Str, rows: [Text]) -> Text { "{heading}\n\n{rows.join("\n")}" }

// Windows has its own rows for Enter, Tab, Backspace, Escape and the rest of the number pad.
fn key_rows(keyboard: Keyboard, keymap: Keymap, tables: Tables, columns: [Column]) -> List<Text> {
  var rows = List<Text>()
  names = virtual_keys(keyboard)
  for i, key in keyboard.shape.keys() {
    caps = (if heeds_caps_lock(keymap, key, false) { 1 } else { 0 })
      + (if heeds_caps_lock(keymap, key, true) { 4 } else { 0 })
    cells = columns.map(column => cell(keyboard, tables, key, column))
    rows.push(key_row(scan_code(key), names[i], caps, cells))
  }

  // As in the practice box, Space is the same with any modifier.
  rows.push(key_row(scan_code(:space), "SPACE", 0, columns.map(_ => hex(' '))))
  if keyboard.shape == :abnt {
    rows.push(key_row(0x7e, "ABNT_C2", 0, pad_cells('.', columns)))
  }

  rows.push(key_row(0x53, "DECIMAL", 0, pad_cells(decimal_sign(keyboard), columns)))
  rows
}

fn key_row(code: Int, virtual_key: Str, caps: Int, cells: [Text]) -> Text {
  "{code.hex(2)}\t{virtual_key}\t{caps}\t{cells.join("\t")}"
}

const no_character = "-1"

fn cell(keyboard: Keyboard, tables: Tables, key: Key, column: Column) -> Text {
  if column == :ctrl {
    return control_character(keyboard, key).map(hex) else no_character
  }

  slot =
    tables.slot_at(key.pressed_with(column.has_shift, column.has_alt_gr)) else return no_character
  if slot.is_dead { "{hex(slot.character)}@" } else { hex(slot.character) }
}

fn pad_cells(sign: Char, columns: [Column]) -> List<Text> {
  columns.map(column => if column is :plain | :shift { hex(sign) } else { "{no_character}" })
}

// The Layout Creator wants Space to be a dead key's last row.
fn dead_rows(tables: Tables, dead: Char) -> List<Text> {
  tables.pairings
    .filter(pair => pair.dead == dead)
    .sorted_by(pair => pair.next == ' ')
    .map(pair => "{hex(pair.next)}\t{hex(pair.character)}")
}

fn hex(character: Char) -> Text { u32(character).hex(4) }

// What menus call the keys that aren't drawn, by scan code.
const key_names = """
  01 Esc, 0e Backspace, 0f Tab, 1c Enter, 1d Ctrl, 2a Shift, 36 "Right Shift", 37 "Num *", 38 Alt,
  39 Space, 3a "Caps Lock", 3b F1, 3c F2, 3d F3, 3e F4, 3f F5, 40 F6, 41 F7, 42 F8, 43 F9, 44 F10,
  45 Pause, 46 "Scroll Lock", 47 "Num 7", 48 "Num 8", 49 "Num 9", 4a "Num -", 4b "Num 4", 4c "Num 5",
  4d "Num 6", 4e "Num +", 4f "Num 1", 50 "Num 2", 51 "Num 3", 52 "Num 0", 53 "Num Del", 54 "Sys Req",
  57 F11, 58 F12
  """

const extended_key_names = """
  1c "Num Enter", 1d "Right Ctrl", 35 "Num /", 37 "Prnt Scrn", 38 "Right Alt", 45 "Num Lock",
  46 Break, 47 Home, 48 Up, 49 "Page Up", 4b Left, 4d Right, 4f End, 50 Down, 51 "Page Down",
  52 Insert, 53 Delete, 5b "Left Windows", 5c "Right Windows", 5d Application
  """

fn name_rows(names: Str) -> List<Text> {
  names.split(',').list().map(entry => {
    (code, name) = entry.trim().cut(' ')
    "{code}\t{name else panic("each code has a name")}"
  })
}
