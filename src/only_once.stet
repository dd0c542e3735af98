// Proves that two people who press from the same screen are only counted once. Nothing calls this
// code: `stet prove` proves it of the exports themselves.
//
// The store makes one change at a time, so any race is a first call and then a second. `later` is
// the State that the second finds. Anything may have happened by then, including undos, so long as
// the first call's step hasn't been undone.
import calls { Seen }
import server/backend { Staff, Tx }
import ./closet { Marks }
import ./orders { Batch }
import ./shelf { Packs, Report, View }
import ./state { State }

spec fn still_stands(later: State, db: State, id: Str) -> Bool {
  later.is_valid() and every number: Int {
    db.history.row((id, number)) is none
      or identical(later.history.row((id, number)), db.history.row((id, number)))
  }
}

// ## Reports

// Once a report has been taken, nobody can make it again from the same view, whatever its marks.
pub fn a_report_is_taken_once(
  id: Text,
  report: Report,
  seen: View,
  first: Marks,
  ann: Staff,
  edit db: State,
  edit tx: Tx,
  seen_again: View,
  second: Marks,
  bo: Staff,
  edit later: State,
  edit later_tx: Tx,
) -> ProofOnly<Bool> fails nothing {
  claim result

  // A delivery doesn't make an opening a different one, and an opening doesn't refill a shelf.
  spec is_same_view = match report {
    :opened => seen_again.reports == seen.reports
    :found_bare =>
      seen_again.deliveries == seen.deliveries and seen_again.amendments == seen.amendments
  }

  spec number = db.last_number(id) + 1
  _ = closet.send_report(ann, edit db, edit tx, id, report, seen, first) catch _ {
    return proof_only(true)
  }

  spec stands = still_stands(later, db, id)
  proof if stands and number <= later.last_number(id) {
    state.earlier_steps_stand(later, id, number, later.last_number(id))
  }

  _ = closet.send_report(bo, edit later, edit later_tx, id, report, seen_again, second) catch _ {
    return proof_only(true)
  }

  proof_only(not (is_same_view and stands))
}

// ## Orders

// Every export that takes a Batch. Add a case for each new one.
pub type Press =
  | order(Batch, Packs)
  | order_all(List<Batch>)
  | receive(Batch, Packs)
  | cancel(Batch, Packs)

spec fn Press.names(self, batch: Batch) -> Bool {
  match self {
    :order(seen, _) | :receive(seen, _) | :cancel(seen, _) => seen == batch
    :order_all(seen) => seen.has(batch)
  }
}

fn Press.is_taken(self, buyer: Staff, edit db: State, edit tx: Tx) -> Bool {
  claim every batch: Batch {
    if result and (old db).is_valid() and @names(batch) {
      not batch.is_used_up(old db) and batch.is_used_up(db)
    }
  }

  {
    match self {
      :order(seen, packs) => _ = orders.order(buyer, edit db, edit tx, Seen.of(seen), packs)
      :order_all(seen) => _ = orders.order_all(buyer, edit db, edit tx, Seen.of(seen))
      :receive(seen, packs) => _ = orders.receive(buyer, edit db, edit tx, Seen.of(seen), packs)
      :cancel(seen, packs) => _ = orders.cancel(buyer, edit db, edit tx, Seen.of(seen), packs)
    }

    true
  } catch _ {
    false
  }
}

// Once a buyer has acted on a batch, nobody can act on it again, by any button or for any number.
pub fn a_batch_is_taken_once(
  batch: Batch,
  first: Press,
  bea: Staff,
  edit db: State,
  edit tx: Tx,
  second: Press,
  cy: Staff,
  edit later: State,
  edit later_tx: Tx,
) -> ProofOnly<Bool> fails nothing {
  claim result

  spec applies = db.is_valid() and first.names(batch) and second.names(batch)
  if not first.is_taken(bea, edit db, edit tx) { return proof_only(true) }
  spec stands = still_stands(later, db, batch.supply_id)
  is_taken_again = second.is_taken(cy, edit later, edit later_tx)
  proof_only(if applies and stands { not is_taken_again })
}
