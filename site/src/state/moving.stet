// Choosing another key for a letter, a dead key or the compose key.
import ../methods/design
import ../methods/moves { Move, Subject }
import ../methods/outcome { Outcome }
import ../rules/keys { Key, Stroke }
import ./modifiers
import ./setup

// What's being moved, and the key that the pointer is over.
pub var subject: Subject? = none
var pointed_at: Key? = none

pub live present_key =
  setup.current.placements.first_where(placed => placed.subject == @subject)?.stroke.key

// What would come of the key that the pointer is over.
pub live preview: Outcome? = if @pointed_at is some(key) {
  outcome_of(modifiers.stroke_on(key))
} else {
  none
}

fn outcome_of(stroke: Stroke) -> Outcome? {
  moved = try @subject
  var trying = copy setup.chosen
  trying.add_move(Move { subject: moved, stroke })
  Outcome(
    setup.method,
    design.design(setup.brief, setup.method, trying.moves_for(setup.method)),
    setup.sample,
  )
}

// Another keyboard, method or set of letters may not have the thing that was being moved.
task give_up {
  restart on setup.brief, setup.method

  cancel()
}

pub fn begin(choice: Subject) {
  @subject = choice
  @pointed_at = none
}

pub fn point_at(key: Key?) { @pointed_at = key }

// The prompt goes at once, so it won't hear the modifiers come up.
pub fn cancel() {
  @subject = none
  modifiers.release_all()
}

// Space, Enter and keys that this keyboard lacks can't be chosen, so they're passed over.
pub fn finish_at(stroke: Stroke) {
  moved = @subject else return
  if not setup.keyboard.shape.has(stroke.key) { return }
  setup.add_move(Move { subject: moved, stroke })
  cancel()
}
