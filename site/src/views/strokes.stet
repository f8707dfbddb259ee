// Small pictures of keys and characters, for use in a line of text.
import ../rules/keys { Stroke }
import ../rules/starting { stroke_names }
import ../state/setup

// A sequence, by the names that are printed on the student's own keys.
pub view Strokes(sequence: [Stroke]) {
  <span class="strokes">
    for i, stroke in sequence key i {
      if i > 0 { <span class="joiner">" then "</span> }
      <span class="stroke">
        for j, name in stroke_names(setup.start, stroke) key j {
          if j > 0 { <span class="joiner">" + "</span> }
          <kbd>{name}</kbd>
        }
      </span>
    }
  </span>
}

const most_shown = 8

pub view Disturbed(characters: [Char]) {
  <span class="disturbs">
    if characters.is_empty() {
      <span class="all-clear">"Disturbs nothing"</span>
    } else {
      "Disturbs"
      for character in characters[..min(characters.size, most_shown)] {
        " "
        <span class="sign">"{character}"</span>
      }
      if characters.size > most_shown { " and {characters.size - most_shown} more" }
    }
  </span>
}
