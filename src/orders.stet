// The buyers' list of packs to replace, and marking them ordered and received.
import calls { Seen }
import server/backend { Staff, Tx }
import ./access
import ./history { Mark, Undoable }
import ./shelf { Event, Packs, Shelf }
import ./state { State, Step }
import ./strikes
import ./supplies { Listing }

// What a buyer decides on: some packs of one supply that are listed, or that are on order. The
// other fields tell it from a later batch of the same size.
pub data Batch {
  supply_id: Text,
  packs: Int,
  on_order: Int,
  deliveries: Int,
  last_buying_step: Mark,
}

// Whether these are just the supply's packs that are on the list now.
spec fn Batch.is_listed(self, db: State) -> Bool {
  @is_up_to_date(db) and db.last_shelf(@supply_id)?.short_by == @packs + @on_order and @packs > 0
}

// Whether they're just those that are on order now.
spec fn Batch.is_coming(self, db: State) -> Bool {
  @is_up_to_date(db) and @packs == @on_order and @packs > 0
}

spec fn Batch.is_up_to_date(self, db: State) -> Bool {
  db.is_in_closet(@supply_id)
    and db.last_shelf(@supply_id) is some(current)
    and @on_order == current.on_order
    and @deliveries == current.view.deliveries
    and history.is_last_of_kind(db, @supply_id, :buying, @last_buying_step)
}

fn listed_batch(db: State, id: Str, current: Shelf) -> Batch {
  Batch { ..coming_batch(db, id, current), packs: current.to_order() }
}

fn coming_batch(db: State, id: Str, current: Shelf) -> Batch {
  Shelf { on_order, view, .. } = current
  last_buying_step = history.last_of_kind(db, id, :buying) else panic("every history has one")
  Batch { supply_id: id, packs: on_order, on_order, deliveries: view.deliveries, last_buying_step }
}

// `since` is when the supply came on the list, or when the oldest of its packs was ordered.
pub data Line { supply: Listing, batch: Batch, since: Moment, may_have_come: Bool = false }

// `latest` has every supply's latest step, by which a page tells its own changes from others'.
pub data Board {
  to_order: List<Line> = [],
  on_the_way: List<Line> = [],
  latest: Map<Text, Mark> = Map(),
}

spec fn Board.is_up_to_date(self, db: State) -> Bool {
  (every line in @to_order {
    line.batch.is_listed(db) and line.batch.supply_id == line.supply.id
  })
    and every line in @on_the_way {
      line.batch.is_coming(db) and line.batch.supply_id == line.supply.id
    }
}

// Whether it leaves out none of the packs that this supply lacks or has on order.
spec fn Board.covers(self, db: State, id: Str) -> Bool {
  current = db.last_shelf(id) else return false
  (current.short_by <= current.on_order or any line in @to_order { line.supply.id == id })
    and (current.on_order == 0 or any line in @on_the_way { line.supply.id == id })
}

// The emptiest shelves come first.
export query board(staff: Staff, db: State) -> Board {
  claim succeeds == access.is_buyer(staff)
  claim if succeeds and db.is_valid() { result.is_up_to_date(db) }
  claim if succeeds {
    every id: Text {
      if db.is_in_closet(id) { result.covers(db, id) }
    }
  }

  closet = access.supplies_to_buy(db, staff)
  var lines = Board {}
  for id, saved in closet {
    invariant if db.is_valid() { lines.is_up_to_date(db) }
    invariant every done: Text {
      if db.is_in_closet(done) and not _rest.has(done) { lines.covers(db, done) }
    }

    (supply, current) = (supplies.listing(db, staff, id, saved), history.shelf_now(db, id))
    lines.latest[id] = history.latest(db, id).mark
    if current.to_order() > 0 {
      lines.to_order.push(Line {
        supply,
        batch: listed_batch(db, id, current),
        since: listed_since(db, staff, id),
      })
    }

    if current.on_order > 0 {
      lines.on_the_way.push(Line {
        supply,
        batch: coming_batch(db, id, current),
        since: ordered_since(db, id, current.on_order),
        may_have_come: history.delivery_may_have_come(db, id, current),
      })
    }
  }

  lines.to_order.sort_by(urgency)
  lines.on_the_way.sort_by(urgency)
  lines
}

fn urgency(line: Line) -> (Bool, Int, Moment) {
  (not line.supply.stock.is_bare, line.supply.stock.spares_left, line.since)
}

// When the supply came on the list. A replay always knows, but it reads the whole history.
fn listed_since(db: State, staff: Staff, id: Str) -> Moment {
  listed_since_as_saved(db, id) else listed_since_as_replayed(access.steps(db, staff, id))
}

// Reads just the latest steps, and returns none if it meets a strike. The shelves that were saved
// before that still count its report, so they may have packs listed that never should have been.
fn listed_since_as_saved(db: State, id: Str) -> Moment? {
  var since = history.latest(db, id).mark.at
  for row in db.history.all().under(id).reversed() {
    step = row.value()
    if step.shelf.to_order() == 0 { break }
    if step.event is :struck(_, _) { return none }
    since = step.at
  }

  since
}

fn listed_since_as_replayed(take saved: List<Step>) -> Moment {
  steps = strikes.standing(saved)
  unlisted = steps[..steps.size - 1].find_last_where(step => step.shelf.to_order() == 0)
  steps[(unlisted else panic("a shelf is full when it's added")) + 1].at
}

// Orders are taken to arrive in turn, so the packs that are still coming are the latest ones.
fn ordered_since(db: State, id: Str, on_order: Int) -> Moment {
  var left = on_order
  for row in db.history.all().under(id).reversed() {
    step = row.value()
    if step.event is :ordered(packs) { left -= packs }
    if left <= 0 { return step.at }
  }

  panic("packs are only on order if they were ordered")
}

// Whether a buyer has ordered, received or canceled any of this supply since the batch was drawn.
pub spec fn Batch.is_used_up(self, db: State) -> Bool {
  any number: Int {
    number > @last_buying_step.number and history.is_buying_step(db, @supply_id, number)
  }
}

spec fn Batch.was_ordered(self, db: State, earlier: State) -> Bool {
  if @is_used_up(earlier) { return false }
  any number: Int {
    number > @last_buying_step.number
      and db.history.row((@supply_id, number))?.event is some(:ordered(packs))
      and packs == @packs
  }
}

const list_has_changed = "The list has changed since you saw it. Please look again."

// Orders just what's listed for each of these supplies, or nothing if any of them has changed.
// Only the page knows if their list has gained a line meanwhile, and it then sets `is_stopped`.
export mutation order_all(
  staff: Staff,
  edit db: State,
  edit tx: Tx,
  seen: Seen<List<Batch>>,
  is_stopped: Bool = false,
) -> List<Undoable> {
  claim if is_stopped { fails }
  claim if succeeds and (old db).is_valid() {
    every batch in seen.value { batch.was_ordered(db, old db) }
  }

  access.check_buyer(staff)
  if is_stopped { fail calls.invalid(list_has_changed) }
  var steps = List<Undoable>()
  for done, batch in seen.value {
    invariant db.has_grown_from(old db)
    invariant if (old db).is_valid() {
      db.is_valid() and every at in 0..done { seen.value[at].was_ordered(db, old db) }
    }

    packs = Packs.of(batch.packs) else fail calls.invalid("Order from 1 to 999 packs at a time.")
    steps.push(place_order(staff, edit db, tx, Seen.of(batch), packs))
  }

  steps
}

export mutation order(
  staff: Staff,
  edit db: State,
  edit tx: Tx,
  seen: Seen<Batch>,
  packs: Packs,
) -> Undoable {
  claim if (old db).is_valid() {
    succeeds == (access.is_buyer(staff) and seen.value.is_listed(old db))
  }

  claim if succeeds {
    history.has_recorded(db, old db, seen.value.supply_id, :ordered(packs))
  }

  place_order(staff, edit db, tx, seen, packs)
}

export mutation receive(
  staff: Staff,
  edit db: State,
  edit tx: Tx,
  seen: Seen<Batch>,
  packs: Packs,
) -> Undoable {
  claim if (old db).is_valid() {
    succeeds
      == (access.is_buyer(staff) and seen.value.is_coming(old db) and packs <= seen.value.packs)
  }

  claim if succeeds {
    history.has_recorded(db, old db, seen.value.supply_id, :received(packs))
  }

  settle_order(staff, edit db, tx, seen, :received(packs))
}

// The packs go back on the list, if the shelf still lacks them.
export mutation cancel(
  staff: Staff,
  edit db: State,
  edit tx: Tx,
  seen: Seen<Batch>,
  packs: Packs,
) -> Undoable {
  claim if (old db).is_valid() {
    succeeds
      == (access.is_buyer(staff) and seen.value.is_coming(old db) and packs <= seen.value.packs)
  }

  claim if succeeds {
    history.has_recorded(db, old db, seen.value.supply_id, :canceled(packs))
  }

  settle_order(staff, edit db, tx, seen, :canceled(packs))
}

fn place_order(staff: Staff, edit db: State, tx: Tx, seen: Seen<Batch>, packs: Packs) -> Undoable {
  id = seen.value.supply_id
  batch = listed_batch(db, id, access.shelf_to_buy_for(db, staff, id))
  seen.check_unchanged(batch, message: list_has_changed)
  if batch.packs == 0 { fail calls.invalid("That supply has nothing to order.") }
  history.record(edit db, id, :ordered(packs), tx.user_id, tx.now)
}

fn settle_order(staff: Staff, edit db: State, tx: Tx, seen: Seen<Batch>, event: Event) -> Undoable {
  id = seen.value.supply_id
  batch = coming_batch(db, id, access.shelf_to_buy_for(db, staff, id))
  seen.check_unchanged(
    batch,
    message: "That order has changed since you saw it. Please look again.",
  )
  history.record(edit db, id, event, tx.user_id, tx.now)
}
