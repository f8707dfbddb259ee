// Shift and AltGr, as they're held on the real keyboard or latched on the drawn one.
import ../rules/keys { Key, Stroke }

var is_shift_held = false
var is_alt_held = false
var is_shift_latched = false
var is_alt_gr_latched = false

// Some systems don't report AltGr as Alt, so that key is followed by its code.
var is_right_alt_held = false

pub live shift = @is_shift_held or @is_shift_latched
pub live alt_gr = @is_alt_held or @is_right_alt_held or @is_alt_gr_latched

// The drawn key that's shown as pressed.
pub var down: Key? = none

pub fn latch_shift() { @is_shift_latched = not @is_shift_latched }

pub fn latch_alt_gr() { @is_alt_gr_latched = not @is_alt_gr_latched }

// The stroke that this key would make now. Space and Enter take no modifiers, since one is often
// still down from the stroke before.
pub fn stroke_on(key: Key) -> Stroke {
  if key is :space | :enter {
    Stroke { key }
  } else {
    Stroke { key, shift: @shift, alt_gr: @alt_gr }
  }
}

// A latch lasts for one stroke.
pub fn take_stroke(key: Key) -> Stroke {
  stroke = stroke_on(key)
  (@is_shift_latched, @is_alt_gr_latched) = (false, false)
  stroke
}

// The stroke that a real key makes. It's none for a modifier, or for a shortcut of the browser's.
pub fn key_down(event: KeyEvent) -> Stroke? {
  follow(event, is_down: true)

  // Windows reports AltGr as Ctrl and Alt together.
  if event.meta or (event.ctrl and not @is_alt_held and not @is_right_alt_held) { return none }
  key = try Key.with_code(event.code)
  event.prevent_default()
  @down = key
  take_stroke(key)
}

pub fn key_up(event: KeyEvent) {
  follow(event, is_down: false)
  @down = none
}

fn follow(event: KeyEvent, is_down: Bool = false) {
  (@is_shift_held, @is_alt_held) = (event.shift, event.alt)
  if event.code == "AltRight" {
    @is_right_alt_held = is_down

    // Otherwise a tap on Alt would open the browser's menu.
    event.prevent_default()
  }
}

// A key that comes up after the focus has left is never heard, so everything is let go then.
pub fn release_all() {
  (@is_shift_held, @is_alt_held, @is_right_alt_held) = (false, false, false)
  (@is_shift_latched, @is_alt_gr_latched) = (false, false)
  @down = none
}
