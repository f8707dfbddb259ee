// Shift and AltGr, as they're held on the real keyboard or latched on the drawn one.
import ../rules/keys { Key, Stroke }
import ./held { Held }

var real = Held {}
var is_shift_latched = false
var is_alt_gr_latched = false

pub live shift = @real.shift or @is_shift_latched
pub live alt_gr = @real.alt_gr() or @is_alt_gr_latched

// The drawn key that's shown as pressed.
pub var down: Key? = none

pub fn latch_shift() { @is_shift_latched = not @is_shift_latched }

pub fn latch_alt_gr() { @is_alt_gr_latched = not @is_alt_gr_latched }

// The stroke that this key would make now.
pub fn stroke_on(key: Key) -> Stroke { key.pressed_with(@shift, @alt_gr) }

// A latch lasts for one stroke.
pub fn take_stroke(key: Key) -> Stroke {
  stroke = stroke_on(key)
  (@is_shift_latched, @is_alt_gr_latched) = (false, false)
  stroke
}

// The stroke that a real key makes. It's none for a modifier, or for a shortcut of the browser's.
pub fn key_down(event: KeyEvent) -> Stroke? {
  @real = @real.after(event)
  keep_from_menu(event)
  if @real.is_shortcut() { return none }

  key = try Key.with_code(event.code)
  event.prevent_default()
  @down = key
  take_stroke(key)
}

pub fn key_up(event: KeyEvent) {
  @real = @real.after(event, is_down: false)
  keep_from_menu(event)
  @down = none
}

// Where the right Alt key is a plain Alt, a tap on it would open the browser's menu.
fn keep_from_menu(event: KeyEvent) {
  if event.code == "AltRight" { event.prevent_default() }
}

// A key that comes up after the focus has left is never heard, so everything is let go then.
pub fn release_all() {
  @real = Held {}
  (@is_shift_latched, @is_alt_gr_latched) = (false, false)
  @down = none
}
