// A toast that says what a buyer has just done, with a button to undo it.
import calls { Seen }
import widgets/toasts
import ../../src/history { Undoable }
import ../../src/undo
import ./stopping

data Offer { message: Text, steps: List<Undoable> }

// This belongs to no view, so the toast outlasts the row that was pressed.
var offered: Offer? = none

// Notes the steps as this tab's own, so that they won't stop its next press, and offers Undo.
pub fn note_and_offer(message: Text, steps: List<Undoable>) {
  stopping.note_made(steps)
  @offered = Offer { message, steps }
}

// The page takes an action that waits before a save for unsent work, so this has to be a task.
task show_offer {
  run while @offered is some(shown)

  if await toasts.show_with_button(shown.message, "Undo", kind: :success) { take_back(shown.steps) }
  @offered = none
}

action take_back(steps: List<Undoable>) {
  overlap if running

  // allow(unchecked-edit): these came in the reply to a save, so no refresh can change them.
  await Server.undo.take_back_all(Seen.of(steps))
  stopping.note_undone(steps)
}
