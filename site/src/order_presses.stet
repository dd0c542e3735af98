// What the buttons on Orders decide on, and the calls that they make.
import calls { Seen }
import unicode
import ../../src/history { Undoable }
import ../../src/orders { Batch, Board }
import ../../src/shelf { Packs }
import ./groups
import ./trails { Choice }
import ./watching { watching }

pub helper order_presses(board: Board) {
  live watch = watching(lines_by_button(board), board.latest)

  pub fn order(batch: Batch, count: Packs) -> Undoable {
    (keys, drawn) = ([listed_key(batch)], Lines([batch]))
    await @watch.decide(keys, drawn, seen => await Server.orders.order(only(seen), count))
  }

  pub fn receive(batch: Batch, count: Packs) -> Undoable {
    (keys, drawn) = ([coming_key(batch)], Lines([batch]))
    await @watch.decide(keys, drawn, seen => await Server.orders.receive(only(seen), count))
  }

  pub fn cancel(batch: Batch, count: Packs) -> Undoable {
    (keys, drawn) = ([coming_key(batch)], Lines([batch]))
    await @watch.decide(keys, drawn, seen => await Server.orders.cancel(only(seen), count))
  }

  pub fn order_all(supplier: Str, batches: List<Batch>) -> List<Undoable> {
    (keys, drawn) = ([list_key(supplier)] + batches.map(listed_key), Lines(batches))
    await @watch.decide(keys, drawn, seen => {
      // allow(unchecked-edit): `decide` has checked this.
      await Server.orders.order_all(Seen.of(drawn.batches), seen != drawn)
    })
  }
}

// One line, or all of a supplier's.
type Lines { batches: List<Batch> }

fn Lines.new(batches: [Batch]) -> Lines { Lines { batches: batches.sorted_by(it => it.supply_id) } }

Lines is Choice {
  fn supply_ids(self) -> List<Text> { @batches.map(batch => batch.supply_id) }

  // Each line has the same number, and at most has lost a buying step that's been undone.
  fn covers(self, later: Lines) -> Bool {
    if @supply_ids() != later.supply_ids() { return false }
    for i, batch in later.batches {
      (seen, last) = (@batches[i].last_buying_step, batch.last_buying_step)
      is_as_old = last == seen or (last.number < seen.number and last.at <= seen.at)
      if batch.packs != @batches[i].packs or not is_as_old { return false }
    }

    true
  }
}

fn listed_key(batch: Batch) -> Text { "listed {batch.supply_id}" }
fn coming_key(batch: Batch) -> Text { "coming {batch.supply_id}" }
fn list_key(supplier: Str) -> Text { "all from {unicode.name_key(supplier)}" }

fn lines_by_button(board: Board) -> Map<Text, Lines> {
  var shown = Map<Text, Lines>()
  for line in board.to_order { shown[listed_key(line.batch)] = Lines([line.batch]) }
  for line in board.on_the_way { shown[coming_key(line.batch)] = Lines([line.batch]) }
  for supplier in groups.by_label(board.to_order, line => line.supply.details.supplier) {
    if supplier.items.size > 1 {
      shown[list_key(supplier.title)] = Lines(supplier.items.map(line => line.batch))
    }
  }

  shown
}

fn only(seen: Lines) -> Seen<Batch> {
  // allow(unchecked-edit): this comes from `decide`.
  Seen.of(seen.batches[0])
}
