// Adds a language's letters to a keyboard, by one of the methods.
import ../catalog/keyboards { Keyboard }
import ../rules/chart { Chart, has_cells, lists_in_order }
import ../rules/keymap { Keymap }
import ../rules/layout { Layout }
import ../rules/letters { Letter, are_distinct, merged }
import ../rules/shapes { Shape }
import ../rules/starting { starting_keymap }
import ./draft { Draft, Placement }
import ./moves { Move, moves_that_apply }
import ./one_stroke
import ./room { are_seats, is_compose_key_full, is_dead_key_full, is_out_of_keys, is_typeable }
import ./sequences
import ./short_ways { known_letters_dont_count, skips_if_lone, skips_only_if_lone }

pub table Method | label: Str          | summary: Str {
  held           | "Held modifier"     | "Hold AltGr, the right Alt key, and press a letter."
  dead_keys      | "Dead keys"         | "An accent's key waits, and marks the next letter."
  compose        | "Compose key"       | "Press one special key, then a letter. Some need an accent in between, as when two are on the same letter."
  own_keys       | "Keys of their own" | "The letters take over the keys that you use least."
}

// What the student has, and what they want.
pub type Brief {
  pub readonly start: Keymap,
  pub readonly shape: Shape,
  pub readonly letters: List<Letter>,
}
  claim @start.fits(@shape) and are_distinct(@letters)

pub fn Brief.new(keyboard: Keyboard, wanted: [Letter]) -> Brief {
  claim result.shape == keyboard.shape and result.letters == merged(wanted)

  Brief { start: starting_keymap(keyboard), shape: keyboard.shape, letters: merged(wanted) }
}

// Whether the student's keyboard lacks one of this letter's cases, or both.
pub fn Brief.lacks(self, letter: Letter) -> Bool {
  not letter.cases().all(case => @start.can_type(case))
}

// The letters that a method has to add.
pub fn Brief.needed(self) -> List<Letter> { @letters.filter(letter => @lacks(letter)) }

pub data Design { chart: Chart, placements: List<Placement> }

pub fn design(brief: Brief, method: Method, moves: [Move]) -> Design {
  // Whatever the method and the moves, every original character stays typeable.
  claim result.chart.layout.start == brief.start
  claim every original in brief.start.bindings {
    result.chart.layout.keymap.can_type(original.character)
  }

  // And every sequence can be pressed on the student's keyboard.
  claim result.chart.layout.shape == brief.shape and result.chart.layout.keymap.fits(brief.shape)

  // A letter is left out only if the method has run out of room.
  claim every letter in brief.letters {
    is_typeable(result.chart.layout.keymap, letter) or match method {
      :held | :own_keys => is_out_of_keys(result.chart.layout, result.placements)
      :dead_keys => is_dead_key_full(result.chart.layout, result.placements, letter)
      :compose => is_compose_key_full(result.chart.layout, result.placements, letter)
    }
  }

  // After the compose key, just the lone letters skip their accents.
  claim if method == :compose
      and not brief.letters.all(letter => is_typeable(brief.start, letter)) {
    any placed in result.placements {
      placed.subject == :compose_key
        and skips_if_lone(result.chart.layout, placed.stroke, brief.letters)
        and skips_only_if_lone(result.chart.layout, placed.stroke, brief.letters)
    }
  }

  // No key is kept for a letter that wasn't asked for.
  claim if method is :held | :own_keys { are_seats(result.placements, brief.shape, brief.letters) }

  // The chart lists each letter, in the order asked for, beside its own capital.
  claim every letter in brief.letters { has_cells(result.chart.letters, letter) }
  claim lists_in_order(result.chart.letters, brief.letters)

  needed = brief.needed()
  var draft = Draft {
    layout: Layout(brief.shape, brief.start),
    moves: moves_that_apply(moves, needed),
  }

  match method {
    :held => one_stroke.place_behind_alt_gr(edit draft, needed)
    :dead_keys => sequences.place_after_dead_keys(edit draft, needed)
    :compose => {
      sequences.place_after_compose_key(edit draft, needed)
      proof if draft.placements.first() is some(placed) {
        known_letters_dont_count(draft.layout, placed.stroke, needed, brief.letters)
      }
    }
    :own_keys => one_stroke.place_on_own_keys(edit draft, needed)
  }

  Design { chart: Chart(draft.layout, brief.letters), placements: draft.placements }
}
