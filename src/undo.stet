// Taking back a supply's latest step, for a button that was pressed by mistake.
import calls { Seen }
import server/backend { Staff, Tx }
import ./access
import ./history { Latest, Undoable }
import ./state { State }

spec fn key_of(shown: Undoable) -> (Text, Int) { (shown.supply_id, shown.mark.number) }

spec fn is_saved(db: State, shown: Undoable) -> Bool {
  db.history.row(key_of(shown)) is some(step)
    and step.at == shown.mark.at
    and step.event == shown.event
}

// Returns the supply's latest step, if this person may undo it.
pub fn offer(db: State, staff: Staff, id: Str, now: Moment) -> Undoable? {
  Latest { mark, step } = history.latest(db, id)
  if access.undo_refusal(staff.id, staff.role, step, mark.number, now) is not none { return none }
  Undoable { supply_id: id, mark, event: step.event }
}

export mutation take_back(staff: Staff, edit db: State, edit tx: Tx, seen: Seen<Undoable>) {
  // It removes just the step that they were shown.
  spec key = key_of(seen.value)
  claim if succeeds { is_saved(old db, seen.value) }
  claim if succeeds {
    db.history.row(key) is none and db.history.differs_only_at((old db).history, key)
  }

  check_may_undo(db, staff, tx, seen)
  db.history.remove((seen.value.supply_id, seen.value.mark.number))
}

// Takes back a press that changed several supplies, or nothing if any of them can't be undone.
export mutation take_back_all(
  staff: Staff,
  edit db: State,
  edit tx: Tx,
  seen: Seen<List<Undoable>>,
) {
  claim if succeeds {
    every step in seen.value {
      is_saved(old db, step) and db.history.row(key_of(step)) is none
    }
  }

  claim every key: (Text, Int) {
    identical(db.history.row(key), (old db).history.row(key))
      or (succeeds and any step in seen.value { key_of(step) == key })
  }

  for step in seen.value { check_may_undo(db, staff, tx, Seen.of(step)) }
  for step in seen.value { db.history.remove((step.supply_id, step.mark.number)) }
}

fn check_may_undo(db: State, staff: Staff, tx: Tx, seen: Seen<Undoable>) {
  id = seen.value.supply_id
  access.check_in_closet(db, staff, id)
  Latest { mark, step } = history.latest(db, id)
  seen.check_unchanged(
    Undoable { supply_id: id, mark, event: step.event },
    message: "That can't be undone, because more has happened since.",
  )
  if access.undo_refusal(tx.user_id, tx.role, step, mark.number, tx.now) is some(reason) {
    fail calls.forbidden(reason)
  }
}
