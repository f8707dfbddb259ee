// What Caps Lock and AltGr do on an installed keyboard, whichever system it's on.
import unicode
import ../rules/keymap { Keymap }
import ../rules/keys { Key, Stroke }

// Whether Caps Lock reverses Shift on this key, or on its pair behind AltGr.
pub fn heeds_caps_lock(keymap: Keymap, key: Key, alt_gr: Bool) -> Bool {
  alone = keymap.character_for([Stroke { key, alt_gr }]) else return false
  shifted = keymap.character_for([Stroke { key, alt_gr, shift: true }]) else return false
  unicode.is_lower(alone) and is_capital(shifted)
}

// Unicode puts a few capitals, such as Greek ᾼ, in a case of their own.
fn is_capital(character: Char) -> Bool {
  unicode.is_upper(character) or unicode.category(character) == :titlecase_letter
}

pub fn needs_alt_gr(keymap: Keymap) -> Bool {
  keymap.bindings.any(binding => binding.strokes.any(stroke => stroke.alt_gr))
}
