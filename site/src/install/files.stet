// The layout file for each system. It's made from the name and the keyboard alone, so it can't hold
// a student's sample or writing, and is the same each time.
import json { Json }
import ../methods/design { Design }
import ../rules/layout { Layout }
import ./keylayout { keylayout }
import ./klc { klc }
import ./modifiers { needs_alt_gr }
import ./names { Name }
import ./obstacles { Obstacle, judge_for_windows }

pub table System | label: Str | ending: Str {
  windows        | "Windows"  | "klc"
  mac            | "Mac"      | "keylayout"
}

pub System is Json

pub fn System.file_name(self, name: Name) -> Text { "{name.stem()}.{@ending}" }

pub fn System.obstacles(self, made: Design) -> List<Obstacle> {
  if self == :windows and judge_for_windows(made) is :blocked(found) { found } else { [] }
}

pub fn System.file(self, name: Name, made: Design) -> List<u8>? {
  claim (result is none) == not @obstacles(made).is_empty()

  if self == :mac { return keylayout(name, made.chart.layout) }
  :ready(tables) = judge_for_windows(made) else return none
  klc(name, made.chart.layout.keymap, tables)
}

// Whether another design has a file, and has keys for the characters that were in the way.
pub fn System.gets_past(self, in_the_way: [Obstacle], other: Design) -> Bool {
  characters = in_the_way.flat_map(obstacle => obstacle.characters)
  characters.all(character => other.chart.layout.keymap.can_type(character))
    and @obstacles(other).is_empty()
}

// Whether Windows turns a right Alt key that was plain Alt into AltGr.
pub fn takes_right_alt(layout: Layout) -> Bool {
  needs_alt_gr(layout.keymap) and not needs_alt_gr(layout.start)
}
