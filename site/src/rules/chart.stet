// The key chart lists what's new and what has been displaced. Anything else is typed as it always
// was.
import ./keymap { Binding, Keymap }
import ./keys { Stroke }
import ./layout { Layout }
import ./letters { Letter }
import ./typing { Typing }

// An original character whose old strokes no longer type it.
pub data Displacement { character: Char, before: List<Stroke>, after: List<Stroke> }

// The characters that the starting keyboard didn't have.
pub fn added(layout: Layout) -> [Binding] { layout.keymap.bindings[layout.start.bindings.size..] }

// The everyday characters that the layout disturbs.
pub fn displaced(layout: Layout) -> List<Displacement> {
  // Nothing changes without being listed.
  claim every original in layout.start.bindings {
    layout.keymap.bindings.has(original)
      or result.any(row => row.character == original.character and row.before == original.strokes)
  }

  // Each row is true, and is a real change.
  claim every row in result {
    layout.start.bindings.has(Binding { strokes: row.before, character: row.character })
      and layout.keymap.bindings.has(Binding { strokes: row.after, character: row.character })
      and row.before != row.after
      and not layout.keymap.bindings.has(Binding { strokes: row.before, character: row.character })
  }

  var rows = List<Displacement>()
  for index, original in layout.start.bindings {
    after = layout.keymap.bindings[index].strokes
    if after != original.strokes and not layout.keymap.bindings.has(original) {
      rows.push(Displacement { character: original.character, before: original.strokes, after })
    }
  }

  rows
}

// A cell of the Letters table. `way` is none if the character has no key.
pub data Cell { character: Char, way: List<Stroke>? }

pub data LetterRow { small: Cell, capital: Cell? }

fn cell_for(keymap: Keymap, character: Char) -> Cell {
  Cell { character, way: keymap.way_to(character) }
}

fn LetterRow.cell_of(self, character: Char) -> read Cell? {
  if @small.character == character { return @small }
  if @capital is some(cell) and cell.character == character { return cell }
  none
}

fn has_cell(rows: [LetterRow], character: Char) -> Bool {
  rows.any(row => row.cell_of(character) is not none)
}

spec fn is_true(cell: Cell, keymap: Keymap) -> Bool {
  match cell.way {
    some(strokes) => keymap.bindings.has(Binding { strokes, character: cell.character })
    none => not keymap.can_type(cell.character)
  }
}

pub spec fn has_cells(rows: [LetterRow], letter: Letter) -> Bool {
  has_cell(rows, letter.small) and if letter.capital is some(capital) { has_cell(rows, capital) }
}

// A letter has one row, with its own capital. Turkish ı and İ share a key, and have a row each.
spec fn pairs_for(letter: Letter) -> [(Char, Char?)] {
  if letter.small == 'ı' { return [('ı', some('I')), ('i', letter.capital)] }
  [(letter.small, letter.capital)]
}

// The rows begin with these letters, in this order.
pub spec fn lists_in_order(rows: [LetterRow], asked: [Letter]) -> Bool {
  pairs = asked.flat_map(letter => pairs_for(letter))
  pairs.size <= rows.size and every i, pair in pairs {
    rows[i].small.character == pair.0 and rows[i].capital?.character == pair.1
  }
}

// The Letters table has the letters that were asked for, and then anything else that was added.
fn letter_rows(layout: Layout, asked: [Letter]) -> List<LetterRow> {
  claim lists_in_order(result, asked)

  var rows = List<LetterRow>()
  for done, letter in asked {
    invariant rows.size == asked[..done].flat_map(earlier => pairs_for(earlier)).size
    invariant lists_in_order(rows, asked[..done])

    rows.append(letter.pairs().map(((small, capital)) => LetterRow {
      small: cell_for(layout.keymap, small),
      capital: capital.map(character => cell_for(layout.keymap, character)),
    }))
  }

  for binding in added(layout) {
    if not has_cell(rows, binding.character) {
      rows.push(LetterRow { small: cell_for(layout.keymap, binding.character), capital: none })
    }
  }

  rows
}

// `letters` and `displaced` are the two tables that are printed, row for row.
pub type Chart {
  pub readonly layout: Layout,
  pub readonly letters: List<LetterRow>,
  pub readonly added: List<Binding>,
  pub readonly displaced: List<Displacement>,
}
  claim @added == added(@layout) and @displaced == displaced(@layout)
  // Each added character has a cell, and every cell is true.
  claim every binding in @added { has_cell(@letters, binding.character) }
  claim every row in @letters {
    is_true(row.small, @layout.keymap)
      and (row.capital is none or row.capital is some(cell) and is_true(cell, @layout.keymap))
  }

pub fn Chart.new(layout: Layout, asked: [Letter]) -> Chart {
  claim result.layout == layout

  // Each case of each letter that was asked for has a cell, even if it has no key.
  claim every letter in asked { has_cells(result.letters, letter) }

  // The letters are in the order that they were asked for, each beside its own capital.
  claim lists_in_order(result.letters, asked)

  Chart {
    layout,
    letters: letter_rows(layout, asked),
    added: added(layout),
    displaced: displaced(layout),
  }
}

// The characters that were asked for, but that the method had no key left for.
pub fn Chart.unplaced(self) -> List<Char> {
  claim every character: Char {
    result.has(character)
      == (has_cell(@letters, character) and not @layout.keymap.can_type(character))
  }

  var characters = Set<Char>()
  for done, row in @letters {
    invariant every character: Char {
      characters.has(character)
        == (has_cell(@letters[..done], character) and not @layout.keymap.can_type(character))
    }

    if row.small.way is none { characters.add(row.small.character) }
    if row.capital is some(cell) and cell.way is none { characters.add(cell.character) }
  }

  characters.keys()
}

// What a student presses for a character, knowing only their old keyboard and the two tables.
pub fn Chart.way_to(self, character: Char) -> List<Stroke>? {
  claim (result is none) == not @layout.keymap.can_type(character)
  claim if result is some(strokes) { @layout.keymap.bindings.has(Binding { strokes, character }) }

  habit = @layout.start.way_to(character) else return @look_up(character)
  if @displaced.first_where(row => row.before == habit) is some(row) { row.after } else { habit }
}

fn Chart.look_up(self, character: Char) -> List<Stroke>? {
  for row in @letters {
    if row.cell_of(character) is some(cell) { return cell.way }
  }

  none
}

pub data Followed { typed: List<Char>, missing: List<Char> }

// Presses the chart's strokes for each character of a text, just as the practice box would.
pub fn Chart.follow(self, text: [Char]) -> Followed {
  // What comes out is the text, in order, less only the characters that are listed as missing.
  claim result.typed == text.filter(character => @layout.keymap.can_type(character))
  claim every character: Char {
    result.missing.has(character)
      == (text.has(character) and not @layout.keymap.can_type(character))
  }

  claim if result.missing.is_empty() { result.typed == text }

  var typing = Typing {}, missing = List<Char>()
  for character in text {
    if @way_to(character) is some(strokes) {
      typing.press_all(@layout.keymap, strokes)
    } else if not missing.has(character) {
      missing.push(character)
    }
  }

  Followed { typed: typing.characters, missing }
}
