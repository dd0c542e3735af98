// The buttons on Orders, and the calls that they make.
import unicode
import ../../src/history { Undoable }
import ../../src/orders { Batch, Board }
import ../../src/shelf { Packs }
import ./groups
import ./stopping { watching }

pub helper order_presses(board: Board) {
  live watch = watching(buttons_on(board), board.latest)

  pub fn order(batch: Batch, count: Packs) -> Undoable {
    await @watch.press(listed_key(batch), batch, seen => await Server.orders.order(seen, count))
  }

  pub fn receive(batch: Batch, count: Packs) -> Undoable {
    await @watch.press(coming_key(batch), batch, seen => await Server.orders.receive(seen, count))
  }

  pub fn cancel(batch: Batch, count: Packs) -> Undoable {
    await @watch.press(coming_key(batch), batch, seen => await Server.orders.cancel(seen, count))
  }

  pub fn order_all(supplier: Str, batches: List<Batch>) -> List<Undoable> {
    keys = [list_key(supplier)] + batches.map(listed_key)
    await @watch.press_for_all(keys, in_fixed_order(batches), (seen, is_stopped) => {
      await Server.orders.order_all(seen, is_stopped)
    })
  }
}

fn listed_key(batch: Batch) -> Text { "listed {batch.supply_id}" }
fn coming_key(batch: Batch) -> Text { "coming {batch.supply_id}" }
fn list_key(supplier: Str) -> Text { "all from {unicode.name_key(supplier)}" }

fn buttons_on(board: Board) -> Map<Text, List<Batch>> {
  var buttons = Map<Text, List<Batch>>()
  for line in board.to_order { buttons[listed_key(line.batch)] = [line.batch] }
  for line in board.on_the_way { buttons[coming_key(line.batch)] = [line.batch] }
  for supplier in groups.by_label(board.to_order, line => line.supply.details.supplier) {
    if supplier.items.size > 1 {
      buttons[list_key(supplier.title)] = in_fixed_order(supplier.items.map(line => line.batch))
    }
  }

  buttons
}

// Lines move as their shelves empty, and that alone doesn't make it another list.
fn in_fixed_order(batches: [Batch]) -> List<Batch> { batches.sorted_by(it => it.supply_id) }
