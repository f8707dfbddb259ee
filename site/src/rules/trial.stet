// Tries a text on a layout, to see what it costs and what goes wrong for someone whose fingers
// still remember the old keyboard.
import unicode
import ./chart { Chart }
import ./keys { count_presses }
import ./typing { Typing, text_of }

// `extra_presses` is none if the character can't be typed.
pub data Cost { character: Char, extra_presses: Int? }

// A word with the space or the line break after it, and what comes out when it's typed by habit.
// If habit swallows a space, the words on either side count as one.
pub data Word { costs: List<Cost>, by_habit: Text }

pub fn Word.meant(self) -> Text { text_of(@costs.map(cost => cost.character)) }

// Losing a space that comes before more white space is no accident, since nobody would see it.
pub fn Word.is_accident(self) -> Bool { @meant().trim_end() != @by_habit.trim_end() }

pub data Trial { words: List<Word> }

pub fn Trial.extra_presses(self) -> Int {
  @words.sum(word => word.costs.sum(cost => cost.extra_presses else 0))
}

pub fn Trial.accidents(self) -> List<Word> { @words.filter(word => word.is_accident()) }

pub fn try_text(key_chart: Chart, text: [Char]) -> Trial {
  var words = List<Word>(), costs = List<Cost>(), habit = Typing {}
  for at, character in text {
    costs.push(Cost { character, extra_presses: extra_presses(key_chart, character) })
    type_by_habit(edit habit, key_chart, character)

    ends_word = character.is_space() and habit.characters.last() == character
    if ends_word or at == text.size - 1 {
      habit.release(key_chart.layout.keymap)
      words.push(Word { costs: replace(edit costs, []), by_habit: habit.text() })
      habit = Typing {}
    }
  }

  Trial { words }
}

// Old characters are typed the old way, and new ones by the chart.
fn type_by_habit(edit habit: Typing, key_chart: Chart, character: Char) {
  keymap = key_chart.layout.keymap
  if key_chart.layout.start.way_to(character) is some(old_way) {
    habit.press_all(keymap, old_way)
  } else if key_chart.way_to(character) is some(new_way) {
    habit.press_all(keymap, new_way)
  } else {
    // A missing character is reported by itself, and isn't an accident as well.
    habit.release(keymap)
    habit.characters.push(character)
  }
}

// An old character is compared with what it used to take, and a new one with a plain letter.
fn extra_presses(key_chart: Chart, character: Char) -> Int? {
  presses = count_presses(try key_chart.way_to(character))
  usual = match key_chart.layout.start.way_to(character) {
    some(old_way) => count_presses(old_way)
    none => if unicode.is_upper(character) { 2 } else { 1 }
  }

  max(presses - usual, 0)
}
