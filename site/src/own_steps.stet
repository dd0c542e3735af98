// The steps that this tab has saved or undone. One account may have other screens, so the name on a
// step doesn't say that it was seen here.
import ../../src/history { Undoable }
import ./trails { OwnSteps }

pub var so_far = OwnSteps {}

pub fn note_made(steps: [Undoable]) {
  for step in steps { @so_far.made.add((step.supply_id, step.mark)) }
}

pub fn note_undone(steps: [Undoable]) {
  for step in steps { @so_far.undone.add((step.supply_id, step.mark)) }
}
