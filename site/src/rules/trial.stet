// Tries a text on a layout, to see what it costs and what goes wrong for someone whose fingers
// still remember the old keyboard.
import unicode
import ./chart { Chart }
import ./keymap { Binding }
import ./keys { Stroke, count_presses, presses_in }
import ./layout { Layout }
import ./typing { Typed, Typing, after_strokes, given_up }

// `extra_presses` is none if the character can't be typed.
pub data Cost { character: Char, extra_presses: Int? }

// A word with the space or the line break after it, and what comes out when it's typed by habit.
// If habit swallows a space, the words on either side count as one.
pub data Word { costs: List<Cost>, by_habit: List<Char> }

pub fn Word.meant(self) -> List<Char> { @costs.map(cost => cost.character) }

// Losing a space that comes before more white space is no accident, since nobody would see it.
pub fn Word.is_accident(self) -> Bool { trim_end(@meant()) != trim_end(@by_habit) }

pub fn trim_end(characters: [Char]) -> [Char] {
  claim result.size <= characters.size and result == characters[..result.size]
  claim every character in characters[result.size..] { character.is_space() }
  claim if result.last() is some(last) { not last.is_space() }

  last =
    characters.find_last_where(character => not character.is_space()) else return characters[..0]
  characters[..last + 1]
}

pub data Trial { words: List<Word> }

pub fn Trial.extra_presses(self) -> Int {
  @words.sum(word => word.costs.sum(cost => cost.extra_presses else 0))
}

pub fn Trial.accidents(self) -> List<Word> {
  claim result == @words.filter(word => trim_end(word.meant()) != trim_end(word.by_habit))

  @words.filter(word => word.is_accident())
}

pub fn try_text(key_chart: Chart, text: [Char]) -> Trial {
  // The words are the whole text, and each ends as soon as white space comes out.
  claim result.words.flat_map(word => word.meant()) == text
  claim every i, word in result.words {
    is_one_word(key_chart, word.meant())
      and (i == result.words.size - 1 or ends_word(key_chart, word.meant()))
  }

  // Each character is marked with its own cost, and they add up to the total.
  claim every word in result.words { are_priced(key_chart, word.costs) }
  claim if result.extra_presses() returns total { total == total_cost(key_chart, text) }

  // Each word is shown as habit would type it.
  claim every word in result.words { word.by_habit == comes_out(key_chart, word.meant()) }

  // So a method that says it disturbs nothing has no accidents.
  claim every word in result.words {
    word.by_habit == word.meant() or any_disturbed(key_chart, word.costs)
  }

  var words = List<Word>(), costs = List<Cost>(), habit = Typing {}
  for at, character in text {
    // The claims hold for the words that are done.
    invariant words.flat_map(word => word.meant()) + characters_of(costs) == text[..at]
    invariant every i, word in words {
      is_one_word(key_chart, word.meant())
        and ((at == text.size and i == words.size - 1) or ends_word(key_chart, word.meant()))
    }

    invariant every word in words { are_priced(key_chart, word.costs) }
    invariant words.sum(word => marked_total(word.costs)) + marked_total(costs)
      == total_cost(key_chart, text[..at])
    invariant every word in words { word.by_habit == comes_out(key_chart, word.meant()) }
    invariant every word in words {
      word.by_habit == word.meant() or any_disturbed(key_chart, word.costs)
    }

    // `costs` and `habit` are the word that has been begun.
    invariant at < text.size or costs.is_empty()
    invariant are_priced(key_chart, costs)
    invariant habit.typed() == by_habit(key_chart, characters_of(costs))
    invariant every size in 1..=costs.size {
      not ends_word(key_chart, characters_of(costs)[..size])
    }

    invariant (habit.characters == characters_of(costs) and habit.waiting.is_empty())
      or any_disturbed(key_chart, costs)

    costs.push(Cost { character, extra_presses: extra_presses(key_chart, character) })
    type_by_habit(edit habit, key_chart, character)

    is_word_end = character.is_space() and habit.characters.last() == character
    if is_word_end or at == text.size - 1 {
      habit.release(key_chart.layout.keymap)
      words.push(Word { costs: replace(edit costs, []), by_habit: habit.characters })
      habit = Typing {}
    }
  }

  Trial { words }
}

// A student may be used to any of a character's single strokes, so accidents go by the first that
// no longer types it. If there's none, they go by its usual way.
fn habit_for(layout: Layout, character: Char) -> List<Stroke>? {
  spec lost = layout.start.bindings.filter(original => is_lost_stroke(layout, original, character))
  claim result == if lost.is_empty() { layout.start.way_to(character) } else { lost[0].strokes }

  for original in layout.start.bindings {
    if original.character != character or original.strokes.size > 1 { continue }
    if layout.keymap.character_for(original.strokes) != character { return original.strokes }
  }

  layout.start.way_to(character)
}

// Old characters are typed the old way, and new ones by the chart.
fn type_by_habit(edit habit: Typing, key_chart: Chart, character: Char) {
  claim habit.typed() == after_character(key_chart, old habit.typed(), character)
  claim if old habit.waiting.is_empty() and not key_chart.layout.disturbs(character) {
    habit.characters == old habit.characters + [character] and habit.waiting.is_empty()
  }

  // A character comes out right at once only if every single stroke that used to type it still
  // does.
  claim if old habit.waiting.is_empty()
      and habit.waiting.is_empty()
      and habit.characters == old habit.characters + [character] {
    every original in key_chart.layout.start.bindings {
      if original.character == character and original.strokes.size == 1 {
        key_chart.layout.keymap.bindings.has(original)
      }
    }
  }

  keymap = key_chart.layout.keymap
  if habit_for(key_chart.layout, character) is some(old_way) {
    habit.press_all(keymap, old_way)
  } else if key_chart.way_to(character) is some(new_way) {
    habit.press_all(keymap, new_way)
  } else {
    // A missing character is reported by itself, and isn't an accident as well.
    habit.release(keymap)
    habit.characters.push(character)
  }
}

// An old character is compared with what it used to take, and a new one with a plain letter.
fn extra_presses(key_chart: Chart, character: Char) -> Int? {
  claim result == cost_of(key_chart, character)
  claim (result is none) == not key_chart.layout.keymap.can_type(character)

  // An old character that isn't disturbed costs nothing extra.
  claim if key_chart.layout.start.can_type(character) and not key_chart.layout.disturbs(character) {
    result == 0
  }

  presses = count_presses(try key_chart.way_to(character))
  usual = match key_chart.layout.start.way_to(character) {
    some(old_way) => count_presses(old_way)
    none => if unicode.is_upper(character) { 2 } else { 1 }
  }

  max(presses - usual, 0)
}

// The rest says what's meant by a cost, by habit and by a word, for the claims above.

spec fn cost_of(key_chart: Chart, character: Char) -> Int? {
  way = key_chart.way_to(character) else return none
  if key_chart.layout.start.way_to(character) is some(old_way) {
    return max(presses_in(way) - presses_in(old_way), 0)
  }

  max(presses_in(way) - if unicode.is_upper(character) { 2 } else { 1 }, 0)
}

spec fn total_cost(key_chart: Chart, text: [Char]) -> Int {
  text.sum(character => cost_of(key_chart, character) else 0)
}

spec fn marked_total(costs: [Cost]) -> Int { costs.sum(cost => cost.extra_presses else 0) }

spec fn are_priced(key_chart: Chart, costs: [Cost]) -> Bool {
  every cost in costs { cost.extra_presses == cost_of(key_chart, cost.character) }
}

spec fn any_disturbed(key_chart: Chart, costs: [Cost]) -> Bool {
  any cost in costs { key_chart.layout.disturbs(cost.character) }
}

spec fn is_lost_stroke(layout: Layout, original: Binding, character: Char) -> Bool {
  original.character == character
    and original.strokes.size == 1
    and not layout.keymap.bindings.has(original)
}

spec fn after_character(key_chart: Chart, so_far: Typed, character: Char) -> Typed {
  keymap = key_chart.layout.keymap
  if habit_for(key_chart.layout, character) is some(old_way) {
    return after_strokes(keymap, so_far, old_way)
  }

  if key_chart.way_to(character) is some(new_way) { return after_strokes(keymap, so_far, new_way) }
  Typed { characters: given_up(keymap, so_far).characters + [character], waiting: [] }
}

spec fn by_habit(key_chart: Chart, text: [Char]) -> Typed {
  last = text.last() else return Typed { characters: [], waiting: [] }
  after_character(key_chart, by_habit(key_chart, text[..text.size - 1]), last)
}

// A dead key that's still waiting at the end is given up.
spec fn comes_out(key_chart: Chart, text: [Char]) -> [Char] {
  given_up(key_chart.layout.keymap, by_habit(key_chart, text)).characters
}

spec fn ends_word(key_chart: Chart, text: [Char]) -> Bool {
  text.last() is some(last)
    and last.is_space()
    and by_habit(key_chart, text).characters.last() == last
}

spec fn is_one_word(key_chart: Chart, text: [Char]) -> Bool {
  text.size > 0 and every size in 1..text.size { not ends_word(key_chart, text[..size]) }
}

spec fn characters_of(costs: [Cost]) -> [Char] { costs.map(cost => cost.character) }
