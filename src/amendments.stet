// How a buyer puts right what people forgot to report.
import calls
import server/backend { Staff, Tx }
import ./access
import ./history { Mark }
import ./shelf { SparesFound }
import ./state { State }
import ./undo { Undoable }

// Whether they may amend the supply, from a form that opened when `latest` was its last step.
spec fn may_amend(db: State, staff: Staff, id: Str, latest: Mark) -> Bool {
  access.is_buyer(staff)
    and db.is_in_closet(id)
    and latest.number == db.last_number(id)
    and db.history.row((id, latest.number))?.at == latest.at
}

// Only the latest step can be undone, so two histories that end in the same step are the same.
fn check_may_amend(db: State, staff: Staff, id: Str, latest: Mark) {
  _ = access.shelf_to_buy_for(db, staff, id)
  if latest != history.last_step(db, id) {
    fail calls.invalid("This shelf has changed meanwhile, so nothing was saved. Please look again.")
  }
}

export mutation correct(
  staff: Staff,
  edit db: State,
  edit tx: Tx,
  id: Text,
  latest: Mark,
  found: SparesFound,
) -> Undoable {
  claim succeeds == may_amend(old db, staff, id, latest)
  claim if succeeds { history.has_recorded(db, old db, id, :corrected(found)) }

  check_may_amend(db, staff, id, latest)
  history.record(edit db, id, :corrected(found), tx.user_id, tx.now)
  undo.latest(db, id)
}
