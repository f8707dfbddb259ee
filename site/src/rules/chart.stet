// The key chart lists what's new and what has moved. Anything else is typed as it always was.
import ./keymap { Binding, Keymap }
import ./keys { Stroke }
import ./layout { Layout }
import ./typing { Typing }

// An original character whose old strokes no longer type it.
pub data Move { character: Char, before: List<Stroke>, after: List<Stroke> }

// The characters that the starting keyboard didn't have.
pub fn added(layout: Layout) -> [Binding] { layout.keymap.bindings[layout.start.bindings.size..] }

// The everyday characters that the layout disturbs.
pub fn moved(layout: Layout) -> List<Move> {
  // Nothing changes without being listed.
  claim every original in layout.start.bindings {
    layout.keymap.bindings.has(original)
      or result.any(
        move => move.character == original.character and move.before == original.strokes
      )
  }

  // Each row is true, and is a real change.
  claim every move in result {
    layout.start.bindings.has(Binding { strokes: move.before, character: move.character })
      and layout.keymap.bindings.has(Binding { strokes: move.after, character: move.character })
      and move.before != move.after
  }

  var moves = List<Move>()
  for index, original in layout.start.bindings {
    after = layout.keymap.bindings[index].strokes
    if after != original.strokes {
      moves.push(Move { character: original.character, before: original.strokes, after })
    }
  }

  moves
}

pub type Chart {
  pub readonly layout: Layout,
  pub readonly added: List<Binding>,
  pub readonly moved: List<Move>,
}
  claim @added == added(@layout) and @moved == moved(@layout)

pub fn Chart.new(layout: Layout) -> Chart {
  claim result.layout == layout

  Chart { layout, added: added(layout), moved: moved(layout) }
}

// What a student presses for a character, knowing only their old keyboard and the chart.
pub fn Chart.way_to(self, character: Char) -> List<Stroke>? {
  claim (result is none) == not @layout.keymap.can_type(character)
  claim if result is some(strokes) { @layout.keymap.bindings.has(Binding { strokes, character }) }

  habit = @layout.start.way_to(character)
    else return @added.first_where(binding => binding.character == character)?.strokes

  if @moved.first_where(move => move.before == habit) is some(move) { move.after } else { habit }
}

pub data Followed { typed: List<Char>, missing: List<Char> }

// Presses the chart's strokes for each character of a text, just as the practice box would.
pub fn Chart.follow(self, text: [Char]) -> Followed {
  // What comes out is the text, in order, less only the characters that are listed as missing.
  claim result.typed == text.filter(character => @layout.keymap.can_type(character))
  claim every character: Char {
    result.missing.has(character)
      == (text.has(character) and not @layout.keymap.can_type(character))
  }

  claim if result.missing.is_empty() { result.typed == text }

  var typing = Typing {}, missing = List<Char>()
  for character in text {
    if @way_to(character) is some(strokes) {
      typing.press_all(@layout.keymap, strokes)
    } else if not missing.has(character) {
      missing.push(character)
    }
  }

  Followed { typed: typing.characters, missing }
}
