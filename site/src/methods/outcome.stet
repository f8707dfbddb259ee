// All that comes of one method: the keyboard that it designs, and how a text fares on it.
import ../rules/keymap { Binding }
import ../rules/trial { Trial, try_text }
import ./design { Design, Method }

pub data Outcome { method: Method, made: Design, tried: Trial }

pub fn Outcome.new(method: Method, made: Design, text: [Char]) -> Outcome {
  Outcome { method, made, tried: try_text(made.chart, text) }
}

// A new letter to show the method by.
pub fn Outcome.example(self) -> Binding? { @made.chart.added.first() }

// The original characters whose old strokes no longer type them.
pub fn Outcome.disturbed(self) -> List<Char> {
  var characters = Set<Char>()
  for move in @made.chart.moved { characters.add(move.character) }
  characters.keys()
}
