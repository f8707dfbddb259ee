// Whether Windows can type all that the chart says, and if it can't, what's in the way.
import ../methods/design { Design }
import ../rules/keymap { Binding, Keymap }
import ./windows_tables { Tables }

// `unknown_ending` is a second stroke that has no character of its own for Windows to know it by.
pub type Cause = three_strokes | above_ffff | unknown_ending

pub data Obstacle { cause: Cause, characters: List<Char> }

pub type Verdict = ready(Tables) | blocked(List<Obstacle>)

pub fn judge_for_windows(made: Design) -> Verdict {
  tables = Tables(made)
  obstacles = obstacles_to(made.chart.layout.keymap, tables)
  if obstacles.is_empty() { :ready(tables) } else { :blocked(obstacles) }
}

fn obstacles_to(keymap: Keymap, tables: Tables) -> List<Obstacle> {
  var obstacles = List<Obstacle>()
  for cause in Cause.all {
    stopped = keymap.bindings.filter(binding => cause.stops(tables, binding))
    if stopped.is_empty() { continue }
    obstacles.push(Obstacle { cause, characters: stopped.map(binding => binding.character) })
  }

  obstacles
}

// A character can have two causes against it, and the student needs to hear of both.
fn Cause.stops(self, tables: Tables, binding: Binding) -> Bool {
  match self {
    :three_strokes => binding.strokes.size > 2
    :above_ffff => binding.character > '\u{ffff}'
    :unknown_ending => {
      binding.strokes.size <= 2 and tables.character_for(binding.strokes) != binding.character
    }
  }
}
