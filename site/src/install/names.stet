// What a layout is called. Layouts that differ in any of these three can be installed side by side.
import ../catalog/keyboards { Keyboard }
import ../catalog/languages { Language }
import ../methods/design { Method }

pub data Name { keyboard: Keyboard, language: Language, method: Method }

// As the system lists it.
pub fn Name.title(self) -> Text {
  "{@language.label} on {@keyboard.label}, {@method.label.lower_ascii()}"
}

// A file's name, without its ending.
pub fn Name.stem(self) -> Text {
  "{@language.name}-on-{@keyboard.name}-{@method.name}".replace("_", "-")
}

// This goes by the order of the three tables. Installed layouts keep their numbers, so a new
// keyboard, language or method belongs at the end of its table.
fn Name.number(self) -> Int {
  10_000 + Int(@keyboard) * 1_000 + Int(@language) * 10 + Int(@method)
}

// Windows allows eight ASCII letters and digits.
pub fn Name.windows_id(self) -> Text { "akc{@number()}" }

// A Mac gives the negative 16-bit numbers to Unicode layouts.
pub fn Name.mac_id(self) -> Int { -@number() }
