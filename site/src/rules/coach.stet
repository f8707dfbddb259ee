// Says what to press next, to someone who is copying a text.
import ./chart { Chart }
import ./keymap { Binding, begins_with }
import ./keys { Stroke }
import ./typing { Typing }

// `press` has the whole sequence for the next character, and the stroke of it that's due.
pub type Hint = press(binding: Binding, stroke: Stroke) | backspace | finished

// How much of the goal has been typed without a mistake.
pub fn count_correct(goal: [Char], typed: [Char]) -> Size {
  claim result <= goal.size and result <= typed.size and goal[..result] == typed[..result]
  claim result == goal.size or result == typed.size or goal[result] != typed[result]

  var count = 0
  while count < goal.size and count < typed.size and goal[count] == typed[count] { count += 1 }
  count
}

// The goal has only characters that the chart can type.
pub fn next_hint(key_chart: Chart, goal: [Char], so_far: Typing) -> Hint {
  correct = count_correct(goal, so_far.characters)
  if correct < so_far.characters.size { return :backspace }
  character = goal.get(correct)
    else return if so_far.waiting.is_empty() { :finished } else { :backspace }

  strokes = way_on(key_chart, character, so_far.waiting) else return :backspace
  :press(Binding { strokes, character }, strokes[so_far.waiting.size])
}

// A character may have two ways, and someone who has begun either one can finish it.
fn way_on(key_chart: Chart, character: Char, waiting: [Stroke]) -> List<Stroke>? {
  if waiting.is_empty() { return key_chart.way_to(character) }
  for binding in key_chart.layout.keymap.bindings {
    goes_on = binding.strokes.size > waiting.size and begins_with(binding.strokes, waiting)
    if goes_on and binding.character == character { return binding.strokes }
  }

  none
}
