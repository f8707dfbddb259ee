// Reads a .keylayout as Apple's Technical Note 2056 says that a Mac does. It shares no code or
// table with the writer, and panics at anything that the format doesn't allow.
import ../rules/keys { Key, Stroke }
import ../rules/shapes { Shape }

data Tag { name: Text, attributes: Map<Text, Text> }

fn Tag.get(self, name: Str) -> Text { @attributes.get(name) else panic("{@name} has no {name}") }

fn Tag.number(self, name: Str) -> Int { @get(name).to_int() else panic("{name} isn't a number") }

fn unescaped(value: Str) -> Text {
  expect value.bytes.all(byte => byte >= ' ' and byte != '<')
  parts = value.split('&').list()
  var text: Text = parts[0]
  for part in parts[1..] {
    (reference, rest) = part.cut(';')
    code = reference.strip_prefix("#x")?.parse_digits(16) else panic("a bare & in {value}")
    expect code != 0
    text.push_char(Char.of(u32(code)) else panic("{code} is no character"))
    text.add(rest else panic("a reference has no end"))
  }

  text
}

// The opening tags, in order. Each has to be closed in its turn.
fn tags_in(xml: Str) -> List<Tag> {
  var tags = List<Tag>(), open = List<Text>()
  for piece in xml.split('<').list()[3..] {
    inside = piece.trim().strip_suffix(">") else panic("there's text after {piece}")
    if inside.strip_prefix("/") is some(closed) {
      expect open.pop() == closed
      continue
    }

    (name, rest) = inside.cut(' ')
    var attributes = Map<Text, Text>()
    for pair in (rest else "").split('"').list().chunks(2) {
      if pair is [label, value] {
        attributes[label.trim().strip_suffix("=") else panic("no = in {piece}")] = unescaped(value)
      } else {
        expect pair[0] == "" or pair[0] == "/"
      }
    }

    if not inside.ends_with("/") { open.push(name) }
    tags.push(Tag { name, attributes })
  }

  expect open.is_empty()
  tags
}

pub data MacFile {
  name: Text,
  id: Int,
  max_output: Int,
  selectors: List<(Text, Int)> = [],
  keys: Map<(Int, Int), Map<Text, Text>> = Map(),
  whens: Map<(Text, Text), Map<Text, Text>> = Map(),
  terminators: Map<Text, Text> = Map(),
}

pub fn MacFile.read(bytes: [u8]) -> MacFile {
  xml = bytes.utf8() else panic("it isn't UTF-8")
  expect xml.starts_with("<?xml version=\"1.1\" encoding=\"UTF-8\"?>\n<!DOCTYPE keyboard ")
  tags = tags_in(xml)
  top = tags[0]
  expect top.name == "keyboard" and top.get("group") == "126"
  var file = MacFile {
    name: top.get("name"),
    id: top.number("id"),
    max_output: top.number("maxout"),
  }

  var index = 0, action: Text? = none, ids = Set<Text>()
  for at, tag in tags[1..] {
    if tag.attributes.get("id") is some(id) { expect ids.add(id) }
    match tag.name {
      "keyMapSelect" => index = tag.number("mapIndex")
      "modifier" => file.selectors.push((tag.get("keys"), index))
      "keyMap" => index = tag.number("index")
      "key" => {
        expect not file.keys.has((index, tag.number("code")))
        file.keys[(index, tag.number("code"))] = tag.attributes
      }
      "action" => {
        expect tags[at + 2].get("state") == "none"
        action = tag.get("id")
      }
      "terminators" => {
        expect tags[at + 2].name == "when"
        action = none
      }
      "when" => if action is some(id) {
        expect not file.whens.has((id, tag.get("state")))
        file.whens[(id, tag.get("state"))] = tag.attributes
      } else {
        file.terminators[tag.get("state")] = tag.get("output")
      }
      else => expect tag.name is "layouts" | "layout" | "modifierMap" | "keyMapSet" | "actions"
    }
  }

  expect tags[2].name == "layout" and ids.has(tags[2].get("modifiers"))
  expect ids.has(tags[2].get("mapSet"))
  file
}

// `held` has the format's words for the modifiers that are down, such as "anyShift".
pub data MacPress { code: Int, held: List<Text> = [] }

// The keys in the order of their numbers, as in Linux's table of a Mac's keys.
const keys_by_code: List<Key?> = [
  :a, :s, :d, :f, :h, :g, :z, :x, :c, :v, none, :b, :q, :w, :e, :r, :y, :t, :digit_1, :digit_2,
  :digit_3, :digit_4, :digit_6, :digit_5, :equal, :digit_9, :digit_7, :minus, :digit_8, :digit_0,
  :bracket_right, :o, :u, :bracket_left, :i, :p, :enter, :l, :j, :quote, :k, :semicolon, :backslash,
  :comma, :slash, :n, :m, :period, none, :space, :backquote,
]

fn code_on_mac(shape: Shape, key: Key) -> Int {
  if key == :backquote and shape.has(:left_extra) { return 10 }
  if key == :left_extra { return 50 }
  if key == :right_extra { return 94 }
  keys_by_code.find(key) else panic("a Mac has no {key.name}")
}

// `also` has any modifiers that no stroke has, such as "command".
pub fn presses_on_mac(
  shape: Shape,
  strokes: [Stroke],
  caps: Bool = false,
  also: [Text] = [],
) -> List<MacPress> {
  strokes.map(stroke => {
    var held = also.list()
    if stroke.shift { held.push("anyShift") }
    if stroke.alt_gr { held.push("anyOption") }
    if caps { held.push("caps") }
    MacPress { code: code_on_mac(shape, stroke.key), held }
  })
}

fn MacFile.map_for(self, held: [Text]) -> Int {
  matching = @selectors.filter(((keys, _)) => {
    words = keys.words().list()
    words.all(word => word.ends_with("?") or held.has(word))
      and held.all(modifier => words.has(modifier) or words.has("{modifier}?"))
  })

  expect matching.size == 1
  matching[0].1
}

// What comes out, and whether a sequence is still waiting.
pub fn MacFile.types(self, presses: [MacPress]) -> (Text, Bool) {
  var text = "", state = "none"
  for press in presses {
    key = @keys.get((@map_for(press.held), press.code)) else panic("key {press.code} is missing")
    id = key.get("action") else ""
    var given = ""
    if state != "none" and not @whens.has((id, state)) {
      given = @terminators.get(state) else panic("{state} has no terminator")
      state = "none"
    }

    effect = if id.is_empty() { key } else { @whens.get((id, state)) else panic("no {id}") }
    given.add(effect.get("output") else "")
    state = effect.get("next") else "none"

    var units = List<u16>()
    units.extend_utf16(given)
    expect units.size <= @max_output
    text.add(given)
  }

  (text, state != "none")
}
