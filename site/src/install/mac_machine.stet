// A keyboard as a Mac runs it. A state stands for the strokes that are waiting, and each stroke has
// an action, which says what it does in some of the states.
import ../rules/keymap { Keymap }
import ../rules/keys { Stroke }
import ../rules/layout { Layout }
import ../rules/typing { Typing, effect_of }

pub data When { state: List<Stroke>, effect: Typing }

// In a state that has no `when`, a Mac types the state's terminator, and then goes by `alone`.
pub data Action { stroke: Stroke, alone: Typing, whens: List<When> }

pub data Terminator { state: List<Stroke>, characters: List<Char> }

pub data Machine { actions: List<Action>, terminators: List<Terminator> }

pub fn Machine.new(layout: Layout) -> Machine {
  states = waiting_states(layout.keymap)
  Machine {
    actions: layout.shape.strokes().map(stroke => action_for(layout.keymap, states, stroke)),
    terminators: states.map(state => Terminator {
      state,
      characters: state.filter_map(stroke => layout.keymap.sign_of(stroke)),
    }),
  }
}

// The unfinished starts of the sequences, in an order that doesn't depend on which was added first.
fn waiting_states(keymap: Keymap) -> List<List<Stroke>> {
  var states = List<List<Stroke>>()
  for binding in keymap.bindings {
    for size in 1..binding.strokes.size {
      state = binding.strokes[..size].list()
      if not states.has(state) { states.push(state) }
    }
  }

  states.sorted_by(state => state.map(stroke => (Int(stroke.key), stroke.shift, stroke.alt_gr)))
}

// The terminator is enough for a stroke that gives up a sequence and types a character. Left to it,
// a dead key would begin another sequence, and an empty stroke might be passed over.
fn action_for(keymap: Keymap, states: [List<Stroke>], stroke: Stroke) -> Action {
  is_plain = keymap.character_for([stroke]) is not none
  special = states.filter(state => not is_plain or keymap.leads_anywhere(state + [stroke]))
  Action {
    stroke,
    alone: effect_of(keymap, [], stroke),
    whens: special.map(state => When { state, effect: effect_of(keymap, state, stroke) }),
  }
}
