// What has been typed in the practice box.
import storage
import ../rules/coach { Hint, next_hint }
import ../rules/keys { Stroke }
import ../rules/typing { Typing }
import ./discarding { replace_with_undo }
import ./setup

pub table Exercise | label: Str {
  copying          | "Copy the sample"
  free             | "Type freely"
}

pub var exercise = Exercise.copying

// Each exercise has its own text, so that a look at the other one loses nothing. What's written
// freely is the student's own work, so it's saved.
var copy_so_far = Typing {}
live writing = storage.slot("accent-keyboard-writing", "")
var waiting_in_writing = List<Stroke>()

pub live typed: Typing = match @exercise {
  :copying => @copy_so_far
  :free => Typing { characters: @writing.value.char_list(), waiting: @waiting_in_writing }
}

pub live hint: Hint? = if @exercise == :copying {
  next_hint(setup.current.chart, setup.goal, @typed)
} else {
  none
}

// A sequence that was begun on one layout means nothing on the next.
task forget_waiting {
  restart on setup.current

  stop_waiting()
}

task begin_new_sample {
  restart on setup.goal

  @copy_so_far = Typing {}
}

pub fn choose(choice: Exercise) { @exercise = choice }

pub fn press(stroke: Stroke) {
  var typing = copy @typed
  typing.press(setup.current.chart.layout.keymap, stroke)
  keep(typing)
}

pub fn backspace() {
  var typing = copy @typed
  typing.backspace()
  keep(typing)
}

fn keep(typing: Typing) {
  match @exercise {
    :copying => @copy_so_far = typing
    :free => {
      @writing.set(typing.text())
      @waiting_in_writing = typing.waiting
    }
  }
}

pub fn stop_waiting() {
  @copy_so_far.waiting = []
  @waiting_in_writing = []
}

pub action clear() {
  overlap if running

  stop_waiting()
  match @exercise {
    :copying => @copy_so_far = Typing {}
    :free => await replace_with_undo("Your text was cleared.", "", text => {
      @writing.change(it => replace(edit it, text))
    })
  }
}
