// What the tests of both systems' files share.
import unicode
import ../methods/design { Design }
import ../methods/moves { Move }
import ../rules/chart { Chart }
import ../rules/keymap { Binding, Keymap }
import ../rules/keys { Stroke }
import ../rules/letters { Letter, letters_in }
import ../rules/typing { Typing }
import ../testing/fixtures { Picks, design_for, pasted, moves_onto }
import ./names { Name }

pub fn made_for(name: Name, others: Str = "", moves: [Move] = []) -> Design {
  design_for(name.keyboard, "{name.language.letters} {others}", name.method, moves)
}

// With awkward letters pasted in, and the first few letters and accents moved to these strokes.
pub fn made_awkwardly(name: Name, picks: Picks, strokes: [Stroke]) -> Design {
  letters = letters_in("{pasted(picks)} {name.language.letters}")
  made_for(name, pasted(picks), moves_onto(letters, strokes))
}

// Of a language's own letters, these are the ones that need their accents after the compose key.
pub fn added_on_shared_bases(key_chart: Chart) -> List<Char> {
  added = key_chart.added.map(binding => binding.character)
  letters = Set.of(added.map(character => Letter.of(character))).keys()
  added.filter(character => letters.count(other => other.base == Letter.of(character).base) > 1)
}

// Each sequence in the chart's two tables, and each old one that they don't change.
pub fn promised_by(key_chart: Chart) -> List<Binding> {
  cells = key_chart.letters.map(row => row.small) + key_chart.letters.filter_map(row => row.capital)
  cells.filter_map(cell => cell.way.map(strokes => Binding { strokes, character: cell.character }))
    + key_chart.displaced.map(row => Binding { strokes: row.after, character: row.character })
    + key_chart.layout.start.bindings.filter(
      was => not key_chart.displaced.any(row => row.before == was.strokes)
    )
}

pub fn in_practice_box(keymap: Keymap, strokes: [Stroke]) -> Typing {
  var typing = Typing {}
  typing.press_all(
    keymap,
    strokes.map(stroke => stroke.key.pressed_with(stroke.shift, stroke.alt_gr)),
  )
  typing
}

// The stroke that this one stands for while Caps Lock is on, by README.md's rule.
pub fn under_caps_lock(keymap: Keymap, stroke: Stroke) -> Stroke {
  alone = in_practice_box(keymap, [Stroke { ..stroke, shift: false }]).characters
  shifted = in_practice_box(keymap, [Stroke { ..stroke, shift: true }]).characters
  is_pair = alone.any(unicode.is_lower)
    and shifted.any(capital => unicode.is_upper(capital) or unicode.lower_char(capital) != capital)
  Stroke { ..stroke, shift: stroke.shift != is_pair }
}

// Every way of being partway through a sequence, and of not being.
pub fn starts_in(keymap: Keymap) -> List<List<Stroke>> {
  Set.of(keymap.bindings.flat_map(binding => {
    List.filled_by(binding.strokes.size, size => binding.strokes[..size].list())
  })).keys()
}
