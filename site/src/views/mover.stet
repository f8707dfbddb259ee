// The strip under the keyboard, from which the student moves things to keys that they prefer.
import ../methods/moves { Subject }
import ../state/modifiers
import ../state/moving
import ../state/setup
import ./method_picker { Figures }
import ./strokes { Disturbed }

// The strip takes the focus when the prompt or a button in it goes.
pub view Mover() {
  <div
    class="mover"
    class.active={moving.subject is not none}
    tabindex="-1"
    on.keydown.escape={moving.cancel()}
  >
    if moving.subject is some(subject) { <Prompt subject={subject}/> } else { <Movables/> }
  </div>
}

view Movables() {
  if setup.current.chart.added.is_empty() {
    <p class="muted">"Your keyboard needs no changes for these letters."</p>
    return
  }

  <span class="muted">"Move to another key:"</span>
  for placed in setup.current.placements key placed.subject {
    <button
      class="small"
      aria-label="Move {full_name(placed.subject)}"
      on.click={moving.begin(placed.subject)}
    >
      {short_name(placed.subject)}
    </button>
  }
  if not setup.chosen.moves_for(setup.method).is_empty() {
    <button class="ghost small" on.click={setup.put_back_moves()}>"Put them back"</button>
  }
}

view Prompt(subject: Subject) {
  <p
    class="prompt"
    tabindex="0"
    autofocus
    on.keydown={if modifiers.key_down(event) is some(stroke) { moving.finish_at(stroke) }}
    on.keyup={modifiers.key_up(event)}
    on.blur={modifiers.release_all()}
  >
    <b>"Click or press a key for {full_name(subject)}."</b>
    " "
    <span class="preview">
      if moving.preview is some(option) {
        <Disturbed characters={option.disturbed()}/>
        " · "
        <Figures option={option}/>
      } else if subject is :letter(_) {
        <span class="muted">"Point at one to see its cost."</span>
      } else {
        <span class="muted">"It can have Shift or AltGr. Point at one to see its cost."</span>
      }
    </span>
  </p>
  <button class="small" on.click={moving.cancel()}>"Cancel"</button>
}

fn short_name(subject: Subject) -> Text {
  match subject {
    :letter(small) => "{small}"
    :accent(:other) => "other letters"
    :accent(accent) => "{accent.glyph} {accent.label}"
    :compose_key => "compose key"
  }
}

fn full_name(subject: Subject) -> Text {
  match subject {
    :letter(small) => "{small}"
    :accent(accent) => "the {accent.label}"
    :compose_key => "the compose key"
  }
}
