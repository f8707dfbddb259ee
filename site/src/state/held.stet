// The modifiers that are down on the real keyboard, which each system reports in its own way.

// Some systems don't report AltGr as Alt, so the right Alt key is also followed by its code.
pub data Held {
  shift: Bool = false,
  alt: Bool = false,
  right_alt: Bool = false,
  ctrl: Bool = false,
  meta: Bool = false,
}

pub fn Held.after(self, event: KeyEvent, is_down: Bool = true) -> Held {
  right_alt = if event.code == "AltRight" { is_down } else { @right_alt }
  Held { shift: event.shift, alt: event.alt, right_alt, ctrl: event.ctrl, meta: event.meta }
}

// Either Alt key will do, as either Option key does on a Mac.
pub fn Held.alt_gr(self) -> Bool { @alt or @right_alt }

// Windows may report AltGr as Ctrl and Alt together, which is no shortcut.
pub fn Held.is_shortcut(self) -> Bool { @meta or (@ctrl and not @alt_gr()) }

test "AltGr is held from its key's way down to its way up, though no event says Alt" {
  alt_gr = KeyEvent { code: "AltRight", key: "AltGraph" }
  during = Held {}
    .after(alt_gr)
    .after(KeyEvent { code: "KeyE" })
    .after(KeyEvent { code: "KeyE" }, is_down: false)
  expect during.alt_gr()
  expect not during.after(alt_gr, is_down: false).alt_gr()
}

test "Ctrl makes a shortcut, unless it's part of AltGr" {
  ctrl = Held {}.after(KeyEvent { code: "ControlLeft", ctrl: true })
  expect ctrl.is_shortcut()
  expect not ctrl.after(KeyEvent { code: "AltRight", ctrl: true }).is_shortcut()
}
