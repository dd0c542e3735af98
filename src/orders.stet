// The buyers' list of packs to replace, and marking them ordered and received.
import calls { Seen }
import server/backend { Staff, Tx }
import ./access
import ./history
import ./shelf { Event, Packs, Shelf }
import ./state { State }
import ./supplies { Listing }
import ./undo { Undoable }

// What a buyer decides on: some packs of one supply that are listed, or that are on order. The
// other fields tell it from a later batch of the same size.
pub data Batch {
  supply_id: Text,
  packs: Int,
  on_order: Int,
  deliveries: Int,
  last_buying_step: Int,
}

fn listed_batch(db: State, id: Str, current: Shelf) -> Batch {
  Batch { ..coming_batch(db, id, current), packs: current.to_order() }
}

fn coming_batch(db: State, id: Str, current: Shelf) -> Batch {
  Shelf { on_order, view, .. } = current
  last_buying_step = history.last_buying_step(db, id)
  Batch { supply_id: id, packs: on_order, on_order, deliveries: view.deliveries, last_buying_step }
}

// `since` is when the supply came on the list, or when the oldest of its packs was ordered.
pub data Line { supply: Listing, batch: Batch, since: Moment }
pub data Board { to_order: List<Line> = [], on_the_way: List<Line> = [] }

// The emptiest shelves come first.
export query board(staff: Staff, db: State) -> Board {
  var lines = Board {}
  for id, saved in access.supplies_to_buy(db, staff) {
    (supply, current) = (supplies.listing(db, staff, id, saved), history.shelf_now(db, id))
    if current.to_order() > 0 {
      lines.to_order.push(Line {
        supply,
        batch: listed_batch(db, id, current),
        since: listed_since(db, id),
      })
    }

    if current.on_order > 0 {
      since = ordered_since(db, id, current.on_order)
      lines.on_the_way.push(Line { supply, batch: coming_batch(db, id, current), since })
    }
  }

  lines.to_order.sort_by(urgency)
  lines.on_the_way.sort_by(urgency)
  lines
}

fn urgency(line: Line) -> (Bool, Int, Moment) {
  (not line.supply.stock.is_bare, line.supply.stock.spares_left, line.since)
}

fn listed_since(db: State, id: Str) -> Moment {
  var since = history.latest(db, id).0.at
  for row in db.history.all().under(id).reversed() {
    step = row.value()
    if step.shelf.to_order() == 0 { break }
    since = step.at
  }

  since
}

// Orders are taken to arrive in turn, so the packs that are still coming are the latest ones.
fn ordered_since(db: State, id: Str, on_order: Int) -> Moment {
  var left = on_order
  for row in db.history.all().under(id).reversed() {
    step = row.value()
    if step.event is :ordered(packs) { left -= packs }
    if left <= 0 { return step.at }
  }

  panic("packs are only on order if they were ordered")
}

// Orders just what's listed for each of these supplies, or nothing if any of them has changed.
export mutation order_all(
  staff: Staff,
  edit db: State,
  edit tx: Tx,
  seen: Seen<List<Batch>>,
) -> List<Undoable> {
  access.check_buyer(staff)
  var steps = List<Undoable>()
  for batch in seen.value {
    invariant db.has_grown_from(old db)

    packs = Packs.of(batch.packs) else fail calls.invalid("Order from 1 to 999 packs at a time.")
    steps.push(place_order(staff, edit db, tx, Seen.of(batch), packs))
  }

  steps
}

export mutation order(
  staff: Staff,
  edit db: State,
  edit tx: Tx,
  seen: Seen<Batch>,
  packs: Packs,
) -> Undoable {
  place_order(staff, edit db, tx, seen, packs)
}

export mutation receive(
  staff: Staff,
  edit db: State,
  edit tx: Tx,
  seen: Seen<Batch>,
  packs: Packs,
) -> Undoable {
  settle_order(staff, edit db, tx, seen, :received(packs))
}

// The packs go back on the list, if the shelf still lacks them.
export mutation cancel(
  staff: Staff,
  edit db: State,
  edit tx: Tx,
  seen: Seen<Batch>,
  packs: Packs,
) -> Undoable {
  settle_order(staff, edit db, tx, seen, :canceled(packs))
}

fn place_order(staff: Staff, edit db: State, tx: Tx, seen: Seen<Batch>, packs: Packs) -> Undoable {
  id = seen.value.supply_id
  batch = listed_batch(db, id, access.shelf_to_buy_for(db, staff, id))
  seen.check_unchanged(batch, message: "The list has changed since you saw it. Please look again.")
  if batch.packs == 0 { fail calls.invalid("That supply has nothing to order.") }
  history.record(edit db, id, :ordered(packs), tx.user_id, tx.now)
  undo.latest(db, id)
}

fn settle_order(staff: Staff, edit db: State, tx: Tx, seen: Seen<Batch>, event: Event) -> Undoable {
  id = seen.value.supply_id
  batch = coming_batch(db, id, access.shelf_to_buy_for(db, staff, id))
  seen.check_unchanged(
    batch,
    message: "That order has changed since you saw it. Please look again.",
  )
  history.record(edit db, id, event, tx.user_id, tx.now)
  undo.latest(db, id)
}
