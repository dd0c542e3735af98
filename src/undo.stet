// Taking back a supply's latest step, for a button that was pressed by mistake.
import calls { Seen }
import server/backend { Staff, Tx }
import ./access
import ./history
import ./shelf { Event }
import ./state { State, Step }

// An undone step's number is used again, so the number alone wouldn't say which step is meant.
pub data Undoable { supply_id: Text, number: Int, at: Moment, event: Event }

spec fn Undoable.key(self) -> (Text, Int) { (@supply_id, @number) }

spec fn Undoable.is_in(self, db: State) -> Bool {
  db.history.row(@key()) is some(step) and step.at == @at and step.event == @event
}

pub fn latest(db: State, supply_id: Str) -> Undoable {
  (step, number) = history.latest(db, supply_id)
  Undoable { supply_id, number, at: step.at, event: step.event }
}

// Returns the supply's latest step, if this person may undo it.
pub fn offer(db: State, staff: Staff, id: Str, now: Moment) -> Undoable? {
  (step, number) = history.latest(db, id)
  if access.undo_refusal(staff.id, staff.role, step, number, now) is not none { return none }
  latest(db, id)
}

export mutation take_back(staff: Staff, edit db: State, edit tx: Tx, seen: Seen<Undoable>) {
  // It removes just the step that they were shown.
  spec key = seen.value.key()
  claim if succeeds { seen.value.is_in(old db) }
  claim if succeeds {
    db.history.row(key) is none and db.history.differs_only_at((old db).history, key)
  }

  check_may_undo(db, staff, tx, seen)
  db.history.remove((seen.value.supply_id, seen.value.number))
}

// Takes back a press that changed several supplies, or nothing if any of them can't be undone.
export mutation take_back_all(
  staff: Staff,
  edit db: State,
  edit tx: Tx,
  seen: Seen<List<Undoable>>,
) {
  claim if succeeds {
    every step in seen.value { step.is_in(old db) and db.history.row(step.key()) is none }
  }

  claim every key: (Text, Int) {
    identical(db.history.row(key), (old db).history.row(key))
      or (succeeds and any step in seen.value { step.key() == key })
  }

  for step in seen.value { check_may_undo(db, staff, tx, Seen.of(step)) }
  for step in seen.value { db.history.remove((step.supply_id, step.number)) }
}

fn check_may_undo(db: State, staff: Staff, tx: Tx, seen: Seen<Undoable>) {
  id = seen.value.supply_id
  access.check_in_closet(db, staff, id)
  (step, number) = history.latest(db, id)
  seen.check_unchanged(
    latest(db, id),
    message: "That can't be undone, because more has happened since.",
  )
  if access.undo_refusal(tx.user_id, tx.role, step, number, tx.now) is some(reason) {
    fail calls.forbidden(reason)
  }
}
