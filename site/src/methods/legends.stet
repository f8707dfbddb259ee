// What's printed on each key of a designed keyboard. It's all read from the keymap itself, so the
// picture can't disagree with what the keys do.
import ../rules/keys { Key, Stroke }
import ../rules/letters { are_cases }
import ./design { Design }

pub type Origin = familiar | added | displaced

// A legend that `waits` is a dead key's or the compose key's, and types nothing yet.
pub data Legend { character: Char, origin: Origin, waits: Bool = false }

// What this stroke does when it comes after the strokes that are `waiting`.
pub fn legend_for(made: Design, waiting: [Stroke], stroke: Stroke) -> Legend? {
  // A key shows a character as typed just when that's what it would type.
  claim every character: Char {
    (result is some(legend) and not legend.waits and legend.character == character)
      == made.chart.layout.keymap.bindings.any(
        binding => binding.strokes == waiting + [stroke] and binding.character == character
      )
  }

  (start, keymap) = (made.chart.layout.start, made.chart.layout.keymap)
  strokes = waiting + [stroke]
  if keymap.character_for(strokes) is some(character) {
    is_familiar = start.character_for(strokes) == character
    origin: Origin = if is_familiar {
      :familiar
    } else if start.can_type(character) {
      :displaced
    } else {
      :added
    }

    return Legend { character, origin }
  }

  if not keymap.leads_anywhere(strokes) { return none }
  sign = if waiting.is_empty() { keymap.sign_of(stroke) } else { start.sign_of(stroke) }
  has_always_waited = start.leads_anywhere(strokes) and start.character_for(strokes) is none
  origin: Origin = if has_always_waited { :familiar } else { :added }
  Legend { character: sign else symbol_at(made, stroke), origin, waits: true }
}

// A dead key on a stroke that used to be empty has no sign of its own, so it shows its accent.
fn symbol_at(made: Design, stroke: Stroke) -> Char {
  match made.placements.first_where(placed => placed.stroke == stroke)?.subject {
    some(:accent(accent)) => accent.glyph
    else => '◆'
  }
}

// How a key has changed, which decides its color.
pub type Change = unchanged | gains | disturbed | waits

// `endings` are the new letters that this key finishes, after a dead key or the compose key.
pub data Keycap {
  plain: Legend?,
  shift: Legend?,
  alt_gr: Legend?,
  alt_gr_shift: Legend?,
  endings: List<Char>,
  change: Change,
}

pub fn keycap_for(made: Design, key: Key) -> Keycap {
  (plain, shift) = pair_at(made, Stroke { key })
  (alt_gr, alt_gr_shift) = pair_at(made, Stroke { key, alt_gr: true })
  Keycap {
    plain,
    shift,
    alt_gr,
    alt_gr_shift,
    endings: endings_on(made, key),
    change: change_to(made, key),
  }
}

// As on a real keyboard, a letter is printed once: a familiar one as its capital, in the upper row.
fn pair_at(made: Design, stroke: Stroke) -> (Legend?, Legend?) {
  (lower, upper) = (legend_for(made, [], stroke), legend_for(made, [], stroke.shifted()))
  (some(small), some(capital)) = (lower, upper) else return (lower, upper)
  if not are_cases(small.character, capital.character)
      or small.origin != capital.origin
      or small.waits != capital.waits {
    return (lower, upper)
  }

  if small.origin == :familiar and not stroke.alt_gr { (none, upper) } else { (lower, none) }
}

fn endings_on(made: Design, key: Key) -> List<Char> {
  ending = made.chart.added
    .filter(added => added.strokes.size > 1 and added.strokes.last()?.key == key)
    .map(added => added.character)
  ending.filter(
    character => not ending.any(other => other != character and are_cases(other, character))
  )
}

fn change_to(made: Design, key: Key) -> Change {
  is_taken_over = made.chart.displaced.any(row => row.before[0].key == key)
  new_ways = made.chart.added.map(added => added.strokes)
  if new_ways.any(way => way.size > 1 and way[0].key == key) { return :waits }
  if is_taken_over { return :disturbed }
  if new_ways.any(way => way.last()?.key == key) { :gains } else { :unchanged }
}
