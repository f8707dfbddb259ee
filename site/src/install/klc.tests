import ../catalog/languages { Language }
import ../methods/design { Design, Method }
import ../methods/moves { Move }
import ../rules/keys { Stroke, enter_key, space_bar }
import ../testing/fixtures { Picks, accent_on, compose_key_on, crowd_of, design_for }
import ./helpers {
  added_on_shared_bases, in_practice_box, made_awkwardly, made_for, promised_by, starts_in,
  under_caps_lock,
}
import ./obstacles { judge_for_windows }
import ./windows_reader { WindowsFile, WindowsPress, klc_text, presses_on_windows }

fn file_for(name: Name, made: Design) -> WindowsFile? {
  :ready(tables) = judge_for_windows(made) else return none
  WindowsFile.read(klc(name, made.chart.layout.keymap, tables))
}

fn offered_file(name: Name, others: Str = "", moves: [Move] = []) -> WindowsFile {
  file_for(name, made_for(name, others, moves)) else panic("there's no file")
}

fn expect_as_charted(file: WindowsFile, made: Design) {
  for promise in promised_by(made.chart) {
    expect file.types(presses_on_windows(promise.strokes))
      == ("{promise.character}".replace("\n", "\r"), false)
  }
}

// The differences that README.md lists, for a dead key and a stroke that gives it up.
fn may_differ(keymap: Keymap, all: [Stroke], dead: Stroke, next: Stroke) -> Bool {
  if keymap.leads_anywhere([dead, next]) { return false }
  has_no_sign = keymap.sign_of(dead) is none and (next == enter_key or keymap.sign_of(next) is none)
  is_second_dead_twin = [dead, next].any(stroke => {
    sign = keymap.character_for([stroke, space_bar]) else return false
    all[..all.find(stroke) else 0].any(other => keymap.character_for([other, space_bar]) == sign)
  })

  has_ending_twin = keymap.sign_of(next) is not none and all.any(other => {
    keymap.sign_of(other) == keymap.sign_of(next) and keymap.leads_anywhere([dead, other])
  })

  has_no_sign or is_second_dead_twin or has_ending_twin or keymap.is_free([next])
}

// Each stroke, alone and after each dead key, with Caps Lock off and on.
fn expect_as_in_practice_box(file: WindowsFile, made: Design) {
  (keymap, all) = (made.chart.layout.keymap, made.chart.layout.shape.strokes())
  for start in starts_in(keymap) {
    for stroke in all {
      for caps in [false, true] {
        meant = if caps { under_caps_lock(keymap, stroke) } else { stroke }
        box = in_practice_box(keymap, start + [meant])
        expected = (box.text().replace("\n", "\r"), not box.waiting.is_empty())
        typed = file.types(presses_on_windows(start + [stroke], caps))
        expect typed == expected or (start is [dead] and may_differ(keymap, all, dead, meant))
      }
    }
  }
}

test "Windows's file types what the chart says, for every keyboard, language and method" {
  set_time_limit(120s)
  (keyboard, method) = (each(Keyboard.all), each(Method.all))
  for language in Language.all {
    name = Name { keyboard, language, method }
    made = made_for(name)
    if method == :compose and not added_on_shared_bases(made.chart).is_empty() { continue }
    file = offered_file(name)
    expect file.name == name.title() and file.id == name.windows_id()
    expect_as_charted(file, made)
    expect_as_in_practice_box(file, made)
  }
}

test "with any letters and moved keys, Windows types as the practice box does, or as README.md says" (
  name: Name,
  picks: Picks,
  moved_to: List<Stroke>,
) {
  set_time_limit(120s)
  made = made_awkwardly(name, picks, moved_to)
  file = file_for(name, made) else return
  expect_as_charted(file, made)
  expect_as_in_practice_box(file, made)
  expect file.has_alt_gr()
    == promised_by(made.chart).any(promise => promise.strokes.any(stroke => stroke.alt_gr))

  // No shortcut moves.
  plain = offered_file(Name { ..name, method: :held })
  expect file.rows.map((code, row) => (code, row.virtual_key, row.entries[2]))
    == plain.rows.map((code, row) => (code, row.virtual_key, row.entries[2]))
}

test "a crowded keyboard's file types as the practice box does" {
  set_time_limit(120s)
  name = Name {
    keyboard: each(Keyboard.us, :brazilian, :turkish),
    language: :czech,
    method: each(Method.held, :dead_keys, :own_keys),
  }

  made = made_for(name, crowd_of(60))
  file = file_for(name, made) else panic("there's no file")
  expect_as_charted(file, made)
  expect_as_in_practice_box(file, made)
}

test "wherever the compose key is moved, even onto a base, Windows types as the practice box does" {
  set_time_limit(120s)
  name = Name { keyboard: each(Keyboard.us, :turkish), language: :polish, method: :compose }
  for stroke in name.keyboard.shape.strokes() {
    made = design_for(name.keyboard, "łń«¿", :compose, [compose_key_on(stroke)])

    // N after the Turkish keyboard's dead tilde is ñ already, so there ń keeps its three strokes.
    if name.keyboard == :turkish and stroke == Stroke { key: :bracket_right, alt_gr: true } {
      expect file_for(name, made) is none and made.chart.way_to('ń')?.size == 3
      continue
    }

    file = file_for(name, made) else panic("there's no file")
    expect_as_charted(file, made)
    expect_as_in_practice_box(file, made)
  }
}

const e = Stroke { key: :e }
const t = Stroke { key: :t }

test "a dead key with no sign is given up without a trace, except before Enter or its like" {
  (acute, grave) = (Stroke { key: :quote, alt_gr: true }, Stroke { key: :g, alt_gr: true })
  name = Name { keyboard: :us, language: :italian, method: :dead_keys }
  file = offered_file(name, moves: [accent_on(:acute, acute), accent_on(:grave, grave)])
  expect file.types(presses_on_windows([acute, t, acute, space_bar, acute, e, grave, e])).0
    == "t éè"
  expect file.types(presses_on_windows([acute, enter_key, grave, enter_key, acute, grave])).0
    == "´\r◆\r´◆"
}

test "two dead keys with one sign each keep their own letters" {
  (circumflex, twin) = (Stroke { key: :bracket_left }, Stroke { key: :digit_9, alt_gr: true })
  name = Name { keyboard: :french, language: :polish, method: :dead_keys }
  file = offered_file(name, moves: [accent_on(:ogonek, twin)])
  expect file.types(presses_on_windows([
    circumflex,
    e,
    twin,
    e,
    circumflex,
    space_bar,
    twin,
    space_bar,
  ])).0 == "êę^^"
  expect file.types(presses_on_windows([circumflex, t, twin, t])).0 == "^t◆t"
}

test "on Windows, a twin of a sequence's last stroke ends it too, and an empty stroke is passed over" {
  file = offered_file(Name { keyboard: :turkish, language: :french, method: :dead_keys })
  slash = Stroke { key: :digit_7, shift: true }
  expect file.types(presses_on_windows([slash, Stroke { key: :backquote, alt_gr: true }])).0 == "«"
  expect file.types(presses_on_windows([slash, Stroke { key: :g, alt_gr: true }])) == ("", true)
}

test "Space and the number pad work as usual, and Ctrl and a bracket still gives its control character" {
  file = offered_file(Name { keyboard: :brazilian, language: :french, method: :own_keys })
  space = WindowsPress { code: 0x39, shift: each(false, true), alt_gr: each(false, true) }
  expect file.types([space, WindowsPress { code: 0x53 }, WindowsPress { code: 0x7e }]).0 == " ,."

  us = offered_file(Name { keyboard: :us, language: :french, method: :own_keys })
  expect us.types([0x1a, 0x2b, 0x1b].map(code => WindowsPress { code, ctrl: true })).0
    == "\u{1b}\u{1c}\u{1d}"
  expect us.types([WindowsPress { code: 0x53 }]).0 == "."
}

test "a .klc begins as the Layout Creator's own do" {
  name = Name { keyboard: :german, language: :maori, method: :held }
  made = made_for(name)
  text = klc_text(klc(name, made.chart.layout.keymap, Tables(made)))
  expect text.split_text("\r\n").list().filter(line => not line.is_empty())[..17] == [
    "KBD\takc15080\t\"Māori on German (QWERTZ), held modifier\"",
    "COPYRIGHT\t\"Accent Keyboard Chooser\"",
    "COMPANY\t\"Accent Keyboard Chooser\"",
    "LOCALENAME\t\"de-DE\"",
    "LOCALEID\t\"00000407\"",
    "VERSION\t1.0",
    "ATTRIBUTES",
    "ALTGR",
    "SHIFTSTATE",
    "0",
    "1",
    "2",
    "6",
    "7",
    "LAYOUT",
    "29\tOEM_5\t0\t005e@\t00b0\t-1\t-1\t-1",
    "02\t1\t0\t0031\t0021\t-1\t-1\t-1",
  ]
}
