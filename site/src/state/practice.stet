// What has been typed in the practice box.
import ../rules/coach { Hint, next_hint }
import ../rules/keys { Stroke }
import ../rules/typing { Typing }
import ./setup

pub table Exercise | label: Str {
  copying          | "Copy the sample"
  free             | "Type freely"
}

pub var exercise = Exercise.copying

// Each exercise has its own text, so that a look at the other one loses nothing.
var texts = [Typing {}, Typing {}]

pub live typed = @texts[Int(@exercise)]

pub live hint: Hint? = if @exercise == :copying {
  next_hint(setup.current.chart, setup.goal, @typed)
} else {
  none
}

// A sequence that was begun on one layout means nothing on the next.
task forget_waiting {
  restart on setup.current

  stop_waiting()
}

task begin_new_sample {
  restart on setup.goal

  @texts[Int(Exercise.copying)] = Typing {}
}

pub fn choose(choice: Exercise) { @exercise = choice }

pub fn press(stroke: Stroke) {
  @texts[Int(@exercise)].press(setup.current.chart.layout.keymap, stroke)
}

pub fn backspace() { @texts[Int(@exercise)].backspace() }

pub fn stop_waiting() {
  for edit text in @texts { text.waiting = [] }
}

pub fn clear() { @texts[Int(@exercise)] = Typing {} }
