// The steps that this tab has saved or undone. One account may have other screens, so the name on a
// step doesn't say that it was seen here.
import ../../src/history { Mark }
import ../../src/undo { Undoable }
import ./trails { OwnSteps }

pub var so_far = OwnSteps {}

pub fn note_made(steps: [Undoable]) {
  for step in steps { @so_far.made.add(key_of(step)) }
}

pub fn note_undone(steps: [Undoable]) {
  for step in steps { @so_far.undone.add(key_of(step)) }
}

fn key_of(step: Undoable) -> (Text, Mark) {
  (step.supply_id, Mark { number: step.number, at: step.at })
}
