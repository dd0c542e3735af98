// Taking back a supply's latest step, for a button that was pressed by mistake.
import calls { Seen }
import server/backend { Staff, Tx }
import ./access
import ./history
import ./shelf { Event }
import ./state { State, Step }

// An undone step's number is used again, so the number alone wouldn't say which step is meant.
pub data Undoable { supply_id: Text, number: Int, at: Moment, event: Event }

pub fn latest(db: State, supply_id: Str) -> Undoable {
  (step, number) = history.latest(db, supply_id)
  Undoable { supply_id, number, at: step.at, event: step.event }
}

// Returns the supply's latest step, if this person may undo it.
pub fn offer(db: State, staff: Staff, id: Str, now: Moment) -> Undoable? {
  (step, number) = history.latest(db, id)
  if access.undo_refusal(staff.id, staff.role, step, number, now) is not none { return none }
  latest(db, id)
}

export mutation take_back(staff: Staff, edit db: State, edit tx: Tx, seen: Seen<Undoable>) {
  // It removes just the step that they were shown.
  spec key = (seen.value.supply_id, seen.value.number)
  claim if succeeds {
    (old db).history.row(key) is some(shown)
      and shown.at == seen.value.at
      and shown.event == seen.value.event
  }

  claim if succeeds {
    db.history.row(key) is none and db.history.differs_only_at((old db).history, key)
  }

  id = seen.value.supply_id
  access.check_in_closet(db, staff, id)
  (step, number) = history.latest(db, id)
  seen.check_unchanged(
    latest(db, id),
    message: "That can't be undone, because more has happened since.",
  )
  if access.undo_refusal(tx.user_id, tx.role, step, number, tx.now) is some(reason) {
    fail calls.forbidden(reason)
  }

  db.history.remove((id, number))
}
