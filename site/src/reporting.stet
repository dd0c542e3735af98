// Sending a report from a tile, and undoing one there.
import widgets/toasts
import ../../src/closet { Tile }
import ../../src/history { Undoable }
import ../../src/shelf { Report }
import ../../src/undo
import ./refusals
import ./report_questions
import ./stopping { watching }

// `undoable` has each report that the screen's tiles offer to undo.
pub helper reporting(undoable: List<Undoable>) {
  // No report can stand for another, whoever made or undid it, so this needs no latest steps.
  live watch = watching(stopping.by_supply(undoable))

  // The report goes with the tile as it was when they pressed, however long they take to answer.
  pub fn send(take tile: Tile, report: Report) {
    if not await report_questions.confirm(tile, report) { return }
    step = await Server.closet.send_report(tile.id, report, tile.view, tile.marks) catch refusal {
      return refusals.warn_of(refusal)
    }

    @watch.start_from(tile.id, step)
    toasts.show("Thanks. That's noted for {tile.name}.", kind: :success)
  }

  pub fn take_back(take step: Undoable) {
    await @watch.press(step.supply_id, step, seen => await Server.undo.take_back(seen))
    await @watch.start_afresh([step.supply_id])
  }
}
