import ../catalog/keyboards { Keyboard }
import ../catalog/languages { Language }
import ../methods/design { Design, Method }
import ../testing/fixtures { Picks, crowd_of }
import ./helpers {
  in_practice_box, made_awkwardly, made_for, promised_by, starts_in, under_caps_lock,
}
import ./mac_reader { MacFile, MacPress, presses_on_mac }

fn file_for(name: Name, made: Design) -> MacFile {
  MacFile.read(keylayout(name, made.chart.layout))
}

fn expect_as_charted(file: MacFile, made: Design) {
  for promise in promised_by(made.chart) {
    presses = presses_on_mac(made.chart.layout.shape, promise.strokes)
    expect file.types(presses) == ("{promise.character}".replace("\n", "\r"), false)
  }
}

fn expect_as_in_practice_box(file: MacFile, layout: Layout, strokes: [Stroke], caps: Bool) {
  meant = strokes.map(stroke => if caps { under_caps_lock(layout.keymap, stroke) } else { stroke })
  typed = in_practice_box(layout.keymap, meant)
  expect file.types(presses_on_mac(layout.shape, strokes, caps))
    == (typed.text().replace("\n", "\r"), not typed.waiting.is_empty())
}

test "a Mac's file types what the chart says, for every keyboard, language and method" {
  set_time_limit(120s)
  (keyboard, method) = (each(Keyboard.all), each(Method.all))
  for language in Language.all {
    name = Name { keyboard, language, method }
    made = made_for(name)
    file = file_for(name, made)
    expect file.name == name.title() and file.id == name.mac_id()
    expect_as_charted(file, made)
  }
}

test "with any letters and moved keys, a Mac types any strokes as the practice box does" (
  name: Name,
  picks: Picks,
  moved_to: List<Stroke>,
  pressed: List<Stroke>,
  caps: Bool,
) {
  set_time_limit(120s)
  made = made_awkwardly(name, picks, moved_to)
  (file, layout) = (file_for(name, made), made.chart.layout)
  expect_as_charted(file, made)
  strokes = pressed.filter(stroke => layout.shape.can_make(Stroke { key: stroke.key }))
  for start in starts_in(layout.keymap) {
    expect_as_in_practice_box(file, layout, start + strokes, caps)
  }
}

test "on a crowded keyboard, every stroke after every start of a sequence is as in the practice box" {
  set_time_limit(120s)
  name = Name {
    keyboard: each(Keyboard.us, :brazilian, :french),
    language: :czech,
    method: each(Method.all),
  }

  made = made_for(name, "𐐨" + crowd_of(59))
  (file, layout) = (file_for(name, made), made.chart.layout)
  expect_as_charted(file, made)
  for start in starts_in(layout.keymap) {
    for stroke in layout.shape.strokes() {
      expect_as_in_practice_box(file, layout, start + [stroke], caps: false)
      expect_as_in_practice_box(file, layout, start + [stroke], caps: true)
    }
  }
}

test "a Mac's shortcuts are the old keyboard's, whatever has taken their keys" (
  name: Name,
  picks: Picks,
  moved_to: List<Stroke>,
  caps: Bool,
) {
  set_time_limit(120s)
  made = made_awkwardly(name, picks, moved_to)
  (file, layout) = (file_for(name, made), made.chart.layout)
  for was in layout.start.bindings {
    if was.strokes.size > 1 or was.strokes[0].alt_gr or was.character == '\n' { continue }
    expect file.types(presses_on_mac(layout.shape, was.strokes, caps, also: ["command"])).0
      == "{was.character}"
    place = "abcdefghijklmnopqrstuvwxyz".char_list().find(was.character) else continue
    expect file.types(presses_on_mac(layout.shape, was.strokes, caps, also: ["anyControl"])).0
      == "{Char(u8(place + 1))}"
  }
}

test "Command on an old dead key gives its sign, and doesn't wait" {
  name = Name { keyboard: :german, language: :french, method: :dead_keys }
  expect file_for(name, made_for(name)).types([MacPress { code: 10, held: ["command"] }])
    == ("^", false)
}

test "a Mac's other keys work as usual, whichever modifiers are down" {
  name = Name { keyboard: each(Keyboard.us, :german), language: :french, method: :held }
  file = file_for(name, made_for(name))
  decimal_sign = if name.keyboard == :us { "." } else { "," }
  codes = [49, 36, 48, 51, 53, 123, 124, 125, 126, 117, 82, 89, 91, 92, 65, 67, 69, 75, 78, 76]
  modifiers: List<Text> = ["anyShift", "anyOption", "caps", "command", "anyControl"]
  for bits in 0..32 {
    held = modifiers.filter(modifier => (bits >> (modifiers.find(modifier) else 0)) % 2 == 1)
    expect file.types(codes.map(code => MacPress { code, held })).0
      == " \r\t\u{8}\u{1b}\u{1c}\u{1d}\u{1f}\u{1e}\u{7f}0789{decimal_sign}*+/-\u{3}"
  }
}

test "on a Mac, Backspace and Escape call off a sequence, and Tab gives it up" {
  name = Name { keyboard: :us, language: :french, method: :compose }
  file = file_for(name, made_for(name))
  (compose, quote, e) = (MacPress { code: 50 }, MacPress { code: 39 }, MacPress { code: 14 })
  expect file.types([compose, quote, MacPress { code: each(51, 53) }, e]) == ("e", false)
  expect file.types([compose, quote, MacPress { code: 48 }]) == ("`'\t", false)
}
