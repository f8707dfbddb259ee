// A keyboard as a Mac runs it. A state stands for the strokes that are waiting, and each stroke has
// an action, which says what it does in some of the states.
import ../rules/keymap { Keymap }
import ../rules/keys { Stroke }
import ../rules/layout { Layout }
import ../rules/typing { Typed, Typing, after_stroke, after_strokes, effect_of }

part mac_machine_proofs

pub data When { state: List<Stroke>, effect: Typing }

// In a state that has no `when`, a Mac types the state's terminator, and then goes by `alone`.
pub data Action { stroke: Stroke, alone: Typing, whens: List<When> }

pub data Terminator { state: List<Stroke>, characters: List<Char> }

pub data Machine { actions: List<Action>, terminators: List<Terminator> }

// How a Mac types by a machine, for claims to go by.
spec fn Machine.after_stroke(self, so_far: Typed, stroke: Stroke) -> Typed {
  action = @actions.first_where(action => action.stroke == stroke) else return so_far
  if action.whens.first_where(when => when.state == so_far.waiting) is some(when) {
    return followed_by(so_far.characters, when.effect)
  }

  ending = @terminators.first_where(ending => ending.state == so_far.waiting)
    else return followed_by(so_far.characters, action.alone)
  followed_by(so_far.characters + ending.characters, action.alone)
}

spec fn followed_by(characters: [Char], effect: Typing) -> Typed {
  Typed { characters: characters + effect.characters, waiting: effect.waiting }
}

spec fn Machine.after_strokes(self, strokes: [Stroke]) -> Typed {
  last = strokes.last() else return Typed { characters: [], waiting: [] }
  @after_stroke(@after_strokes(strokes[..strokes.size - 1]), last)
}

pub fn Machine.new(layout: Layout) -> Machine {
  // Whatever is pressed, a Mac types what the practice box does.
  claim every strokes: List<Stroke> {
    if layout.shape.can_make_all(strokes) {
      result.after_strokes(strokes)
        == after_strokes(layout.keymap, Typed { characters: [], waiting: [] }, strokes)
    }
  }

  states = waiting_states(layout.keymap)
  machine = Machine {
    actions: layout.shape.strokes().map(stroke => action_for(layout.keymap, states, stroke)),
    terminators: states.map(state => Terminator {
      state,
      characters: state.filter_map(stroke => layout.keymap.sign_of(stroke)),
    }),
  }

  prove is_built_from(machine, layout)
  prove every strokes: List<Stroke> {
    if layout.shape.can_make_all(strokes) {
      machine.after_strokes(strokes)
        == after_strokes(layout.keymap, Typed { characters: [], waiting: [] }, strokes)
    }
  } by {
    if layout.shape.can_make_all(strokes) { all_strokes_agree(machine, layout, strokes) }
  }

  machine
}

// The unfinished starts of the sequences, in an order that doesn't depend on which was added first.
fn waiting_states(keymap: Keymap) -> List<List<Stroke>> {
  claim every state in result { not state.is_empty() }
  claim every binding in keymap.bindings {
    every size in 1..binding.strokes.size { result.has(binding.strokes[..size]) }
  }

  var states = List<List<Stroke>>()
  for binding in keymap.bindings {
    for size in 1..binding.strokes.size {
      state = binding.strokes[..size].list()
      if not states.has(state) { states.push(state) }
    }
  }

  states.sorted_by(state => state.map(stroke => (Int(stroke.key), stroke.shift, stroke.alt_gr)))
}

// The terminator is enough for a stroke that gives up a sequence and types a character. Left to it,
// a dead key would begin another sequence, and an empty stroke might be passed over.
fn action_for(keymap: Keymap, states: [List<Stroke>], stroke: Stroke) -> Action {
  proved require every state in states { not state.is_empty() }
  claim result.stroke == stroke and has_true_effects(result, keymap)
  claim every state in states { is_covered(result, keymap, state) }

  is_plain = keymap.character_for([stroke]) is not none
  special = states.filter(state => not is_plain or keymap.leads_anywhere(state + [stroke]))
  Action {
    stroke,
    alone: effect_of(keymap, [], stroke),
    whens: special.map(state => When { state, effect: effect_of(keymap, state, stroke) }),
  }
}
