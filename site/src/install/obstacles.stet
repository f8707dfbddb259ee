// Whether Windows can type all that the chart says, and if it can't, what's in the way.
import ../methods/design { Design }
import ../rules/keymap { Binding, Keymap }
import ./windows_tables { Tables }

// `unknown_ending` is a second stroke that has no character of its own for Windows to know it by.
pub type Cause = three_strokes | above_ffff | unknown_ending

pub data Obstacle { cause: Cause, characters: List<Char> }

pub type Verdict = ready(Tables) | blocked(List<Obstacle>)

spec fn Verdict.names(self, cause: Cause, character: Char) -> Bool {
  self is :blocked(obstacles)
    and obstacles.any(obstacle => obstacle.cause == cause and obstacle.characters.has(character))
}

pub fn judge_for_windows(made: Design) -> Verdict {
  // Each sequence, old or new, gives its character alone, and that character fits in the file.
  claim if result is :ready(tables) {
    every binding in made.chart.layout.keymap.bindings {
      tables.gives(binding.strokes, binding.character) and binding.character <= '\u{ffff}'
    }
  }

  // Every original character stays typeable.
  claim if result is :ready(tables) {
    every original in made.chart.layout.start.bindings {
      any binding in made.chart.layout.keymap.bindings {
        tables.gives(binding.strokes, original.character)
      }
    }
  }

  // Three strokes, or a character above U+FFFF, always stop the file, and just those characters are
  // named for it.
  claim every character: Char {
    result.names(:three_strokes, character) == made.chart.layout.keymap.bindings.any(binding => {
      binding.character == character and binding.strokes.size >= 3
    })
  }

  claim every character: Char {
    result.names(:above_ffff, character)
      == (character > '\u{ffff}' and made.chart.layout.keymap.can_type(character))
  }

  // A refusal always names something.
  claim if result is :blocked(obstacles) {
    not obstacles.is_empty() and every obstacle in obstacles { not obstacle.characters.is_empty() }
  }

  tables = Tables(made)
  obstacles = obstacles_to(made.chart.layout.keymap, tables)
  if obstacles.is_empty() { :ready(tables) } else { :blocked(obstacles) }
}

fn obstacles_to(keymap: Keymap, tables: Tables) -> List<Obstacle> {
  var obstacles = List<Obstacle>()
  for cause in Cause.all {
    stopped = keymap.bindings.filter(binding => cause.stops(tables, binding))
    if stopped.is_empty() { continue }
    obstacles.push(Obstacle { cause, characters: stopped.map(binding => binding.character) })
  }

  obstacles
}

// A character can have two causes against it, and the student needs to hear of both.
fn Cause.stops(self, tables: Tables, binding: Binding) -> Bool {
  match self {
    :three_strokes => binding.strokes.size > 2
    :above_ffff => binding.character > '\u{ffff}'
    :unknown_ending => {
      binding.strokes.size <= 2 and tables.character_for(binding.strokes) != binding.character
    }
  }
}
