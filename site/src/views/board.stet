// The drawing of the keyboard.
import ../methods/legends { Keycap, Legend, keycap_for }
import ../rules/shapes { Place, Shape }
import ../rules/typing { text_of }
import ../state/setup

// The keys that type no character of their own.
pub type Control = backspace | enter | shift | alt_gr | space | unused

// Where a key lies on the board's grid. Columns and widths are in quarters of a key.
pub data Area { row: Int, column: Int, width: Int, height: Int = 1 }

pub fn area_of(place: Place) -> Area {
  Area { row: place.row, column: place.column, width: place.width }
}

pub data ControlKey { control: Control, label: Text, area: Area }

pub fn control_keys(shape: Shape) -> List<ControlKey> {
  enter = match shape {
    :ansi => control_key(:enter, "Enter", 2, 51, 9)
    else => control_key(:enter, "Enter", 1, 55, 5, height: 2)
  }

  right_shift_width = if shape == :abnt { 7 } else { 11 }
  [
    control_key(:backspace, "Backspace", 0, 52, 8),
    control_key(:unused, "Tab", 1, 0, 6),
    control_key(:unused, "Caps", 2, 0, 7),
    enter,
    control_key(:shift, "Shift", 3, 0, if shape == :ansi { 9 } else { 5 }),
    control_key(:shift, "Shift", 3, 60 - right_shift_width, right_shift_width),
    control_key(:unused, "Ctrl", 4, 0, 7),
    control_key(:unused, "Alt", 4, 7, 8),
    control_key(:space, "Space", 4, 15, 28),
    control_key(:alt_gr, "AltGr", 4, 43, 8),
    control_key(:unused, "Ctrl", 4, 51, 9),
  ]
}

fn control_key(
  control: Control,
  label: Str,
  row: Int,
  column: Int,
  width: Int,
  height: Int = 1,
) -> ControlKey {
  ControlKey { control, label, area: Area { row, column, width, height } }
}

// Every key is put on the grid by one of these two. A view can't be given its tag, so there's one
// for a key that's only drawn, and one for a key that can be pressed.
view KeyPicture(area: Area, children: view(), ...div) {
  <div
    style.grid-area="{area.row + 1} / {area.column + 1} / span {area.height} / span {area.width}"
    ...
  >
    children()
  </div>
}

pub view KeyButton(area: Area, children: view(), ...button) {
  <button
    style.grid-area="{area.row + 1} / {area.column + 1} / span {area.height} / span {area.width}"
    ...
  >
    children()
  </button>
}

// The keyboard at rest, as the chart prints it.
pub view Board() {
  <div class="board" role="img" aria-label="Your keyboard with the new letters">
    for place in setup.keyboard.shape.places() key place.key {
      cap = keycap_for(setup.current, place.key)
      <KeyPicture area={area_of(place)} class="key {cap.change.name}" data-key={place.key.name}>
        <Corners cap={cap}/>
      </KeyPicture>
    }
    for i, spot in control_keys(setup.keyboard.shape) key i {
      <KeyPicture area={spot.area} class="key control {spot.control.name}">{spot.label}</KeyPicture>
    }
  </div>
}

// Shift's character is above the plain one, and AltGr's are on the right.
pub view Corners(cap: Keycap) {
  <span class="corners">
    <span class="corner shift-corner"><Printed legend={cap.shift}/></span>
    <span class="corner alt-gr-shift-corner"><Printed legend={cap.alt_gr_shift}/></span>
  </span>
  <span class="corners">
    <span class="corner plain-corner">
      <Printed legend={cap.plain}/>
      if not cap.endings.is_empty() { <span class="endings">{text_of(cap.endings)}</span> }
    </span>
    <span class="corner alt-gr-corner"><Printed legend={cap.alt_gr}/></span>
  </span>
}

pub view Printed(legend: Legend?) {
  shown = legend else return

  <span class="legend {shown.origin.name}" class.dead={shown.waits}>"{shown.character}"</span>
}

pub view ColorKey() {
  <ul class="color-key" aria-label="What the colors mean">
    <li><span class="swatch gains"></span>"Has a new letter"</li>
    <li><span class="swatch waits"></span>"Waits for the next key"</li>
    <li><span class="swatch disturbed"></span>"Lost a character, which has moved"</li>
    <li class="end">"Top: Shift. Right: AltGr. On a tile: a dead key."</li>
  </ul>
}
