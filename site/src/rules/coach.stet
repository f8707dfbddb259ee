// Says what to press next, to someone who is copying a text.
import ./chart { Chart }
import ./keymap { Binding, begins_with }
import ./keys { Stroke }
import ./typing { Typing }

// `press` has the whole sequence for the next character, and the stroke of it that's due.
pub type Hint = press(binding: Binding, stroke: Stroke) | backspace | finished

// How much of the goal has been typed without a mistake.
pub fn count_correct(goal: [Char], typed: [Char]) -> Size {
  claim result <= goal.size and result <= typed.size and goal[..result] == typed[..result]
  claim result == goal.size or result == typed.size or goal[result] != typed[result]

  var count = 0
  while count < goal.size and count < typed.size and goal[count] == typed[count] { count += 1 }
  count
}

// The goal has only characters that the chart can type.
pub fn next_hint(key_chart: Chart, goal: [Char], so_far: Typing) -> Hint {
  // "Well done" comes just when the goal has been typed exactly.
  claim (result == :finished) == (so_far.characters == goal and so_far.waiting.is_empty())

  // The key that's lit goes on with a sequence that types the goal's next character.
  claim if result is :press(binding, stroke) {
    so_far.characters.size < goal.size
      and goal[..so_far.characters.size + 1] == so_far.characters + [binding.character]
      and key_chart.layout.keymap.bindings.has(binding)
      and so_far.waiting.size < binding.strokes.size
      and binding.strokes[..so_far.waiting.size + 1] == so_far.waiting + [stroke]
  }

  // Someone who is right so far isn't told to go back, even partway through a sequence.
  claim if so_far.characters.size < goal.size
      and goal[..so_far.characters.size] == so_far.characters {
    result is :press(_, _) or not any binding in key_chart.layout.keymap.bindings {
      binding.character == goal[so_far.characters.size]
        and so_far.waiting.size < binding.strokes.size
        and begins_with(binding.strokes, so_far.waiting)
    }
  }

  correct = count_correct(goal, so_far.characters)
  if correct < so_far.characters.size { return :backspace }
  character = goal.get(correct)
    else return if so_far.waiting.is_empty() { :finished } else { :backspace }

  strokes = way_on(key_chart, character, so_far.waiting) else return :backspace
  :press(Binding { strokes, character }, strokes[so_far.waiting.size])
}

// A character may have two ways, and someone who has begun either one can finish it.
fn way_on(key_chart: Chart, character: Char, waiting: [Stroke]) -> List<Stroke>? {
  if waiting.is_empty() { return key_chart.way_to(character) }
  for binding in key_chart.layout.keymap.bindings {
    goes_on = binding.strokes.size > waiting.size and begins_with(binding.strokes, waiting)
    if goes_on and binding.character == character { return binding.strokes }
  }

  none
}
