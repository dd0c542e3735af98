// A toast that says what a buyer has just done, with a button to undo it.
import calls { Seen }
import widgets/toasts
import ../../src/undo { Undoable }

// This belongs to no view, so the toast outlasts the row that was pressed.
pub action offer(message: Text, steps: List<Undoable>) {
  restart if running

  if await toasts.show_with_button(message, "Undo", kind: :success) {
    // allow(unchecked-edit): these came in the reply to a save, so no refresh can change them.
    await Server.undo.take_back_all(Seen.of(steps))
  }
}
