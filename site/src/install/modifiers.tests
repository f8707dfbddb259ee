import ../catalog/keyboards { Keyboard }
import ../methods/design { Method }
import ../methods/moves { Move }
import ../rules/starting { starting_keymap }
import ../rules/typing { text_of }
import ../testing/fixtures { accent_on, chart_for, letter_on }

fn keymap_for(keyboard: Keyboard, letters: Str, method: Method, moves: [Move] = []) -> Keymap {
  chart_for(keyboard, letters, method, moves).layout.keymap
}

// What each key that heeds Caps Lock types alone.
fn heeding(keymap: Keymap, alt_gr: Bool) -> Text {
  keys = Key.all.filter(key => heeds_caps_lock(keymap, key, alt_gr))
  text_of(keys.filter_map(key => keymap.sign_of(Stroke { key, alt_gr })))
}

test "Caps Lock passes over a letter that shares its key with a digit, a sign or a small letter" {
  expect heeding(starting_keymap(:french), false) == "azertyuiopqsdfghjklmwxcvbn"
  expect heeding(starting_keymap(:italian), false) == "qwertyuiopasdfghjklzxcvbnm"
  expect heeding(starting_keymap(:turkish), false) == "qwertyuıopğüasdfghjklşizxcvbnmöç"
}

test "the pair behind AltGr is judged by itself" {
  expect heeding(starting_keymap(:turkish), true) == "æ"
  expect heeding(keymap_for(:us, "éß¿ᾳ", :held), true) == "éᾳ"

  guillemet = keymap_for(:us, "«", :own_keys, [letter_on('«', :q)])
  expect heeding(guillemet, false).starts_with("wer")
}

test "a small letter and another letter's capital are a pair, but a dead key is in none" {
  sharp_s = keymap_for(:us, "ß", :own_keys, [letter_on('ß', :q)])
  expect heeding(sharp_s, false).starts_with("ßwer")
  acute = keymap_for(:us, "é", :dead_keys, [accent_on(:acute, Stroke { key: :q })])
  expect heeding(acute, false).starts_with("wer")
}

test "AltGr is needed only if some stroke has it" {
  expect Keyboard.all.filter(keyboard => not needs_alt_gr(starting_keymap(keyboard)))
    == [Keyboard.us, :dvorak]
  expect Method.all.filter(method => needs_alt_gr(keymap_for(:us, "é", method)))
    == [Method.held, :own_keys]
}
