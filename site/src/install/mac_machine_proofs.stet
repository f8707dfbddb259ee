// Why a Mac's machine types what the practice box does: it agrees for one stroke in any state that
// can be reached, and so for any number of them.
part of mac_machine

// Each effect that's written in the action is the practice box's.
spec fn has_true_effects(action: Action, keymap: Keymap) -> Bool {
  action.alone.typed() == after_stroke(keymap, Typed { characters: [], waiting: [] }, action.stroke)
    and every when in action.whens {
      not when.state.is_empty()
        and when.effect.typed()
          == after_stroke(keymap, Typed { characters: [], waiting: when.state }, action.stroke)
    }
}

// The action says what to do in this state, or else the stroke gives it up and types a character.
spec fn is_covered(action: Action, keymap: Keymap, state: [Stroke]) -> Bool {
  action.whens.any(when => when.state == state)
    or (keymap.bindings.any(binding => binding.strokes == [action.stroke])
      and not keymap.bindings.any(
        binding => (state + [action.stroke]).is_prefix_of(binding.strokes)
      ))
}

spec fn Machine.has_state(self, state: [Stroke]) -> Bool {
  @terminators.any(ending => ending.state == state)
}

spec fn is_built_from(machine: Machine, layout: Layout) -> Bool {
  keymap = layout.keymap
  (every stroke: Stroke {
    if layout.shape.can_make(stroke) { machine.actions.any(action => action.stroke == stroke) }
  })
    and (every action in machine.actions {
      has_true_effects(action, keymap)
        and every ending in machine.terminators { is_covered(action, keymap, ending.state) }
    })
    and (every ending in machine.terminators {
      not ending.state.is_empty()
        and ending.characters == ending.state.filter_map(stroke => keymap.sign_of(stroke))
    })
    and every binding in keymap.bindings {
      every size in 1..binding.strokes.size { machine.has_state(binding.strokes[..size]) }
    }
}

proof fn one_stroke_agrees(machine: Machine, layout: Layout, so_far: Typed, stroke: Stroke) {
  require is_built_from(machine, layout) and layout.shape.can_make(stroke)
  require so_far.waiting.is_empty() or machine.has_state(so_far.waiting)

  spec next = after_stroke(layout.keymap, so_far, stroke)
  claim machine.after_stroke(so_far, stroke) == next
  claim next.waiting.is_empty() or machine.has_state(next.waiting)
}

proof fn all_strokes_agree(machine: Machine, layout: Layout, strokes: [Stroke]) {
  require is_built_from(machine, layout)
  require every stroke in strokes { layout.shape.can_make(stroke) }

  spec typed = after_strokes(layout.keymap, Typed { characters: [], waiting: [] }, strokes)
  claim machine.after_strokes(strokes) == typed
  claim typed.waiting.is_empty() or machine.has_state(typed.waiting)

  last = strokes.last() else return
  earlier = strokes[..strokes.size - 1]
  all_strokes_agree(machine, layout, earlier)
  one_stroke_agrees(machine, layout, machine.after_strokes(earlier), last)
}
