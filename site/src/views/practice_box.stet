// The practice box, where the real keys behave as the new layout says.
import widgets/toasts
import ../rules/coach { Hint, count_correct }
import ../rules/letters { character_name }
import ../rules/typing { text_of }
import ../state/modifiers
import ../state/practice { Exercise }
import ../state/setup
import ./strokes { Strokes }

pub view Practice() {
  <header class="panel-bar">
    <div class="segmented" role="group" aria-label="Exercise">
      for choice in Exercise.all {
        <button class="small" aria-pressed={practice.exercise == choice} on.click={begin(choice)}>
          {choice.label}
        </button>
      }
    </div>
    is_empty = practice.typed.characters.is_empty()
    if practice.exercise == :free {
      <button class="small" disabled={is_empty} on.click={copy_text()}>"Copy my text"</button>
    }
    <button class="small" disabled={is_empty} on.click={start_over()}>"Start over"</button>
  </header>
  <div class="practice-frame">
    <Box/>
    <span class="nudge" aria-hidden="true">"Click here and type, or use the keys above"</span>
  </div>
  <p class="coach" role="status">
    if practice.hint is some(hint) {
      <Advice hint={hint}/>
    } else {
      <span class="muted">
        "Write anything with your new letters, and then copy it wherever you need it."
      </span>
    }
  </p>
}

// This isn't a text field, where the computer's own dead keys would act as well as the layout's.
view Box() {
  typed = practice.typed.characters
  is_copying = practice.exercise == :copying
  correct = if is_copying { count_correct(setup.goal, typed) } else { typed.size }

  <div
    id="practice-box"
    class="practice-box"
    role="textbox"
    aria-multiline="true"
    aria-label="Practice box"
    tabindex="0"
    on.keydown={key_down(event)}
    on.keyup={modifiers.key_up(event)}
    on.blur={modifiers.release_all()}
  >
    <span class="typed">{text_of(typed[..correct])}</span>
    <span class="mistyped">{text_of(typed[correct..]).replace("\n", "↵")}</span>
    for i, stroke in practice.typed.waiting key i {
      <span class="waiting">"{setup.start.sign_of(stroke) else '◌'}"</span>
    }
    <span id="caret" class="caret"></span>
    if is_copying {
      <span class="to-come">{text_of(setup.goal[correct..])}</span>
    }
  </div>
}

view Advice(hint: Hint) {
  match hint {
    :press(binding, _) => {
      "To type "
      <b>{spoken_name(binding.character)}</b>
      " press "
      <Strokes sequence={binding.strokes}/>
    }
    :backspace => <span class="harm">"That isn't in the sample. Press Backspace."</span>
    :finished if setup.goal.is_empty() => "There's nothing to copy. Write a sample text first."
    :finished if setup.missing.is_empty() => <b class="all-clear">
      "Well done! That's the sample, exactly."
    </b>
    :finished => <b class="all-clear">
      "Well done! That's all of the sample that this keyboard can type."
    </b>
  }
}

fn spoken_name(character: Char) -> Text {
  match character {
    ' ' => "a space"
    '\n' => "a new line"
    else => character_name(character)
  }
}

fn key_down(event: KeyEvent) {
  if modifiers.key_down(event) is some(stroke) {
    practice.press(stroke)
  } else if event.key == "Backspace" {
    event.prevent_default()
    practice.backspace()
  } else if event.key == "Escape" {
    practice.stop_waiting()
  } else {
    return
  }

  Window.scroll_into_view("caret")
}

fn begin(choice: Exercise) {
  practice.choose(choice)
  Window.focus("practice-box")
}

fn start_over() {
  practice.clear()
  Window.focus("practice-box")
}

action copy_text() {
  skip if running

  if await Clipboard.write(practice.typed.text()) {
    toasts.show("Your text was copied.", kind: :success)
  } else {
    toasts.show("This browser wouldn't copy it. Select the text, and copy that.", kind: :error)
  }
}
