// All that comes of one method: the keyboard that it designs, and how a text fares on it.
import ../rules/keymap { Binding }
import ../rules/trial { Trial, try_text }
import ./design { Design, Method }

pub data Outcome { method: Method, made: Design, tried: Trial }

pub fn Outcome.new(method: Method, made: Design, text: [Char]) -> Outcome {
  Outcome { method, made, tried: try_text(made.chart, text) }
}

// A new letter to show the method by.
pub fn Outcome.example(self) -> Binding? { @made.chart.added.first() }

// The original characters whose old strokes no longer type them.
pub fn Outcome.disturbed(self) -> List<Char> {
  claim every character: Char {
    result.has(character) == @made.chart.layout.disturbs(character)
  }

  // The page counts them, so none is there twice.
  claim every later in 0..result.size {
    every earlier in 0..later { result[earlier] != result[later] }
  }

  var characters = Set<Char>()
  for done, row in @made.chart.displaced {
    invariant every character: Char {
      characters.has(character)
        == @made.chart.displaced[..done].any(listed => listed.character == character)
    }

    characters.add(row.character)
  }

  characters.keys()
}
