// The keyboard that can be played. It follows the modifiers and any key that's waiting, and lights
// the next key to press.
import ../methods/legends { keycap_for, legend_for }
import ../rules/keys { Key, Stroke }
import ../rules/shapes { Place, Shape }
import ../rules/starting { key_name }
import ../state/modifiers
import ../state/moving
import ../state/panels
import ../state/practice
import ../state/setup
import ./board { Control, ControlKey, Corners, KeyButton, Printed, area_of, control_keys }
import ./steady_keys

live is_moving = moving.subject is not none
live is_practicing = panels.open == :practice and not @is_moving
live waiting: List<Stroke> = if @is_practicing { practice.typed.waiting } else { [] }

// While a modifier is down or a key waits, each key shows just what it would do next.
live shows_next = modifiers.shift or modifiers.alt_gr or not @waiting.is_empty()

live due: Stroke? = if @is_practicing and practice.hint is some(:press(_, stroke)) {
  stroke
} else {
  none
}

// Most keys are out of the Tab order, since the real ones do the same job. But the real keyboard
// may be an American one, so Tab stops at the keys that it lacks, and at the modifiers for them.
fn is_extra(key: Key) -> Bool { not Shape.ansi.has(key) }

live has_extra_keys = setup.keyboard.shape.keys().any(key => is_extra(key))

// A click on a key leaves the focus where it was, so that the modifiers aren't let go.
pub view LiveBoard() {
  <div
    class="board live"
    class.shows-next={@shows_next}
    role="group"
    aria-label="Keyboard"
    on.mousedown={event.prevent_default()}
  >
    for place in setup.keyboard.shape.places() key place.key { <CharacterKey place={place}/> }
    for i, spot in control_keys(setup.keyboard.shape) key i { <ControlButton spot={spot}/> }
  </div>
}

view CharacterKey(place: Place) {
  live name = key_name(setup.start, place.key)
  live cap = keycap_for(setup.current, place.key)
  live next = legend_for(setup.current, @waiting, modifiers.stroke_on(place.key))
  live is_idle = @shows_next and @next is none and not @is_moving

  <KeyButton
    area={area_of(place)}
    class="plain key {@cap.change.name}"
    class.due={@due?.key == place.key or moving.present_key == place.key}
    class.down={modifiers.down == place.key}
    class.idle={@is_idle}
    tabindex={if is_extra(place.key) { 0 } else { -1 }}
    aria-label="{@name} key"
    data-key={place.key.name}
    on.click={tap(place.key)}
    on.pointerenter={moving.point_at(place.key)}
    on.pointerleave={moving.point_at(none)}
  >
    <Corners cap={@cap}/>
    if @shows_next {
      <span class="next">
        if @next is none {
          <span class="vacant">{@name}</span>
        } else {
          <Printed legend={@next}/>
        }
      </span>
    }
  </KeyButton>
}

view ControlButton(spot: ControlKey) {
  <KeyButton
    area={spot.area}
    class="plain key control {spot.control.name}"
    class.due={is_due(spot.control)}
    tabindex={if @has_extra_keys and spot.control is :shift | :alt_gr { 0 } else { -1 }}
    disabled={spot.control == :unused or (@is_moving and is_latched(spot.control) is none)}
    aria-pressed={is_latched(spot.control)}
    on.click={tap_control(spot.control)}
  >
    {spot.label}
  </KeyButton>
}

fn is_latched(control: Control) -> Bool? {
  match control {
    :shift => modifiers.shift
    :alt_gr => modifiers.alt_gr
    else => none
  }
}

fn is_due(control: Control) -> Bool {
  stroke = @due else return control == :backspace and @is_practicing and practice.hint == :backspace
  match control {
    :shift => stroke.shift
    :alt_gr => stroke.alt_gr
    :space => stroke.key == :space
    :enter => stroke.key == :enter
    :backspace | :unused => false
  }
}

fn tap(key: Key) {
  stroke = modifiers.take_stroke(key)
  if @is_moving {
    moving.finish_at(stroke)
  } else {
    steady_keys.open_practice()
    practice.press(stroke)
  }
}

fn tap_control(control: Control) {
  match control {
    :shift => modifiers.latch_shift()
    :alt_gr => modifiers.latch_alt_gr()
    :space => tap(:space)
    :enter => tap(:enter)
    :backspace => {
      steady_keys.open_practice()
      practice.backspace()
    }
    :unused => {}
  }
}
