// Writes a keyboard as a Mac's .keylayout file, which Apple's Technical Note 2056 describes.
import ../catalog/mac_keys { UsualKey, canceling_keys, mac_code, usual_keys }
import ../rules/keys { Key, Stroke }
import ../rules/layout { Layout }
import ../rules/typing { Typing, text_of }
import ./mac_machine { Action, Machine }
import ./modifiers { heeds_caps_lock }
import ./names { Name }

// What the keys do while some modifiers are down.
type Layer = typing(shift: Bool, option: Bool, caps: Bool) | command(shift: Bool) | control

// A modifier with ? may be up or down, and one that isn't named has to be up.
const layers: List<(Text, Layer)> = [
  ("", :typing(false, false, false)),
  ("anyShift", :typing(true, false, false)),
  ("anyOption", :typing(false, true, false)),
  ("anyShift anyOption", :typing(true, true, false)),
  ("caps", :typing(false, false, true)),
  ("anyShift caps", :typing(true, false, true)),
  ("anyOption caps", :typing(false, true, true)),
  ("anyShift anyOption caps", :typing(true, true, true)),
  ("command anyOption? caps? anyControl?", :command(false)),
  ("command anyShift anyOption? caps? anyControl?", :command(true)),
  ("anyControl anyShift? anyOption? caps?", :control),
]

// One stroke gives at most a character for itself and for each of two that wait, and a character
// takes up to two UTF-16 units.
const max_output = 6

pub fn keylayout(name: Name, layout: Layout) -> List<u8> {
  machine = Machine(layout)

  // Only XML 1.1 allows the control characters that keys such as Backspace give.
  var lines: List<Text> = [
    `<?xml version="1.1" encoding="UTF-8"?>`,
    `<!DOCTYPE keyboard SYSTEM "file://localhost/System/Library/DTDs/KeyboardLayout.dtd">`,
    "<keyboard group=\"126\" id=\"{name.mac_id()}\" name={quoted(name.title())} maxout=\"{max_output}\">",
    `  <layouts>`,
    `    <layout first="0" last="17" modifiers="modifiers" mapSet="keys"/>`,
    `  </layouts>`,
    `  <modifierMap id="modifiers" defaultIndex="0">`,
  ]

  for index, layer in layers {
    lines.push("    <keyMapSelect mapIndex=\"{index}\">")
    lines.push("      <modifier keys=\"{layer.0}\"/>")
    lines.push("    </keyMapSelect>")
  }

  lines.append(["  </modifierMap>", `  <keyMapSet id="keys">`])
  for index, layer in layers {
    lines.push("    <keyMap index=\"{index}\">")
    lines.append(key_lines(layout, layer.1) + usual_keys(name.keyboard).map(usual_key_line))
    lines.push("    </keyMap>")
  }

  lines.append(["  </keyMapSet>", "  <actions>"])
  lines.append(machine.actions.flat_map(stroke_action_lines))
  lines.append(canceling_keys.flat_map(key => canceling_action_lines(machine, key)))
  lines.push("  </actions>")
  lines.append(terminator_lines(machine))
  lines.push("</keyboard>\n")
  lines.join("\n").into_bytes()
}

fn key_lines(layout: Layout, layer: Layer) -> List<Text> {
  keys = layout.shape.keys() + [Key.enter, :space]
  keys.map(key => key_line(mac_code(layout.shape, key), key_effect(layout, layer, key)))
    + canceling_keys.map(key => key_line(key.code, "action=\"{canceling_id(key)}\""))
}

fn usual_key_line(key: UsualKey) -> Text { key_line(key.code, output([key.character])) }

fn key_line(code: Int, effect: Str) -> Text { "      <key code=\"{code}\" {effect}/>" }

// A Mac finds a shortcut by the character that its key gives, so those layers are the old
// keyboard's.
fn key_effect(layout: Layout, layer: Layer, key: Key) -> Text {
  match layer {
    :typing(shift, option, caps) => {
      is_reversed = caps and heeds_caps_lock(layout.keymap, key, option)
      "action=\"{action_id(key.pressed_with(shift != is_reversed, option))}\""
    }
    :command(shift) => {
      sign = layout.start.sign_of(key.pressed_with(shift, false)) else old_sign(layout, key)
      output([on_mac(sign)])
    }
    :control => output([with_control(on_mac(old_sign(layout, key)))])
  }
}

fn old_sign(layout: Layout, key: Key) -> Char {
  layout.start.sign_of(Stroke { key }) else panic("every key of an old keyboard has a sign")
}

fn with_control(sign: Char) -> Char {
  if sign is 'a'..='z' | '[' | '\\' | ']' { Char(u8(u32(sign) % 32)) } else { sign }
}

fn stroke_action_lines(action: Action) -> List<Text> {
  whens = action.whens.map(when => when_line(when.state, effect_text(when.effect)))
  action_lines(action_id(action.stroke), [when_line([], effect_text(action.alone))] + whens)
}

// As in the practice box, these call off a sequence that's waiting, and do nothing more.
fn canceling_action_lines(machine: Machine, key: UsualKey) -> List<Text> {
  whens = machine.terminators.map(ending => when_line(ending.state, output([])))
  action_lines(canceling_id(key), [when_line([], output([key.character]))] + whens)
}

fn action_lines(id: Str, whens: [Text]) -> List<Text> {
  ["    <action id=\"{id}\">"] + whens.map(when => "  {when}") + ["    </action>"]
}

// The format has no empty list of terminators.
fn terminator_lines(machine: Machine) -> List<Text> {
  if machine.terminators.is_empty() { return [] }
  whens = machine.terminators.map(ending => when_line(ending.state, output(ending.characters)))
  ["  <terminators>"] + whens + ["  </terminators>"]
}

fn when_line(state: [Stroke], effect: Str) -> Text {
  "    <when state=\"{state_id(state)}\" {effect}/>"
}

// A stroke either types or waits, and never does both.
fn effect_text(effect: Typing) -> Text {
  if effect.waiting.is_empty() { return output(effect.characters.map(on_mac)) }
  "next=\"{state_id(effect.waiting)}\""
}

// Where the practice box's Enter gives a line feed, a Mac's gives a carriage return.
fn on_mac(character: Char) -> Char {
  if character == '\n' { '\r' } else { character }
}

fn output(characters: [Char]) -> Text { "output={quoted(text_of(characters))}" }

// Apple's own layouts write these by number, and not as &amp; and the like.
fn quoted(text: Str) -> Text {
  escaped = text.char_list().map(character => match character {
    '\u{0}'..='\u{1f}' | '\u{7f}' | '"' | '&' | '\'' | '<' | '>' => {
      "&#x{u32(character).hex(4).upper_ascii()};"
    }
    else => "{character}"
  })

  "\"{escaped.join("")}\""
}

fn action_id(stroke: Stroke) -> Text { "press_{stroke_id(stroke)}" }

fn canceling_id(key: UsualKey) -> Text { "cancel_{key.code}" }

fn state_id(state: [Stroke]) -> Text {
  if state.is_empty() { "none" } else { "after_{state.map(stroke_id).join("_then_")}" }
}

fn stroke_id(stroke: Stroke) -> Text {
  option = if stroke.alt_gr { "option_" } else { "" }
  shift = if stroke.shift { "shift_" } else { "" }
  "{option}{shift}{stroke.key.name}"
}
