// Reading a supply's history, and adding to it.
import calls
import ./account
import ./shelf { Event, Refusal, Report, Shelf, Spares }
import ./state { State, Step }

// Says which of a supply's steps is meant. An undone step's number is used again, but at another
// time.
pub data Mark { number: Int, at: Moment }

// All that has to be sent to undo a step.
pub data Undoable { supply_id: Text, mark: Mark, event: Event }

pub data Latest { mark: Mark, step: Step }

pub fn latest(db: State, id: Str) -> Latest {
  claim identical(db.history.row((id, result.mark.number)), some(result.step))
    and result.mark.number == db.last_number(id)
    and result.mark.at == result.step.at
  claim if db.is_valid() {
    every number: Int {
      (db.history.row((id, number)) is not none) == (0 <= number <= result.mark.number)
    }
  } by {
    state.a_history_has_no_gaps(db, id)
  }

  number = db.history.count_under(id) - 1
  is_last = number >= 0 and not db.history.has((id, number + 1))
  if is_last and db.history.get((id, number)) is some(step) {
    return Latest { mark: Mark { number, at: step.at }, step }
  }

  panic("a supply's steps are numbered from 0, with no gaps")
}

pub fn shelf_now(db: State, id: Str) -> Shelf { latest(db, id).step.shelf }

// This passes over reports that have been struck out.
pub fn latest_report(db: State, id: Str) -> (Step, Report)? {
  var struck = Set<Int>()
  for row in db.history.all().under(id).reversed() {
    step = row.value()
    if step.event is :struck(number, _) { struck.add(number) }
    if step.event is :reported(report, _) and not struck.has(row.key().1) { return (step, report) }
  }

  none
}

// Whether someone has opened a spare on a shelf that's still bare, with packs on order.
pub fn delivery_may_have_come(db: State, id: Str, current: Shelf) -> Bool {
  current.is_bare and current.on_order > 0 and latest_report(db, id) is some((_, :opened))
}

// Whether the step, if there was one, is still in the history.
spec fn stands(db: State, id: Str, shown: Mark?) -> Bool {
  mark = shown else return true
  db.history.row((id, mark.number))?.at == mark.at
}

// The kinds of step that a screen may have to have seen. Adding a supply counts as `buying`, as an
// order, a cancellation or a delivery does, so that every history has one.
pub type Kind = report | delivery | amendment | buying

pub spec fn is_buying_step(db: State, id: Str, number: Int) -> Bool {
  db.history.row((id, number))?.event is some(:ordered(_) | :canceled(_) | :received(_))
}

spec fn is_of_kind(db: State, id: Str, number: Int, kind: Kind) -> Bool {
  if kind is :buying { return number == 0 or is_buying_step(db, id, number) }
  (kind, db.history.row((id, number))?.event) is (:report, some(:reported(_, _)))
    | (:delivery, some(:received(_)))
    | (:amendment, some(:corrected(_) | :struck(_, _)))
}

// Whether `shown` is the supply's last step of this kind, or is none because there's been none.
pub spec fn is_last_of_kind(db: State, id: Str, kind: Kind, shown: Mark?) -> Bool {
  stands(db, id, shown)
    and (if shown is some(mark) {
      0 <= mark.number <= db.last_number(id) and is_of_kind(db, id, mark.number, kind)
    })
    and every later in 0..=db.last_number(id) {
      later <= (shown?.number else -1) or not is_of_kind(db, id, later, kind)
    }
}

pub fn last_of_kind(db: State, id: Str, kind: Kind) -> Mark? {
  claim is_last_of_kind(db, id, kind, result)

  for number in reverse 0..latest(db, id).mark.number + 1 {
    step = db.history.get((id, number)) else panic("a supply's steps have no gaps")
    is_match = match kind {
      :report => step.event is :reported(_, _)
      :delivery => step.event is :received(_)
      :amendment => step.event is :corrected(_) | :struck(_, _)
      :buying => number == 0 or step.event is :ordered(_) | :canceled(_) | :received(_)
    }

    if is_match { return Mark { number, at: step.at } }
  }

  none
}

pub fn check_is_last_of_kind(db: State, id: Str, kind: Kind, shown: Mark?) {
  if shown != last_of_kind(db, id, kind) { fail calls.invalid(explain(db, id, :out_of_date)) }
}

pub fn begin(edit db: State, id: Str, spares: Spares, user_id: Str, at: Moment) {
  db.history.insert((id, 0), Step {
    at,
    user_id,
    event: :spares_set(spares),
    shelf: Shelf { spares },
  })
}

// Whether `db` is `earlier` with one more step, for this supply and event.
pub spec fn has_recorded(db: State, earlier: State, id: Str, event: Event) -> Bool {
  next = earlier.last_number(id) + 1
  identical(db, State { ..earlier, history: db.history })
    and db.history.differs_only_at(earlier.history, (id, next))
    and earlier.history.row((id, next)) is none
    and earlier.last_shelf(id) is some(was)
    and db.history.row((id, next)) is some(step)
    and step.event == event
    and was.refusal(event) is none
    and step.shelf == was.after(event)
}

// Adds a step and returns it, or tells the caller why the event can't have happened.
pub fn record(edit db: State, id: Str, event: Event, user_id: Str, at: Moment) -> Undoable {
  spec next = (old db).last_number(id) + 1
  claim (old db).last_shelf(id) is some(was) and succeeds == (was.refusal(event) is none)
  claim db.has_grown_from(old db)
  claim if succeeds { has_recorded(db, old db, id, event) }
  claim if succeeds {
    db.history.row((id, next)) is some(step) and step.user_id == user_id and step.at == at
  }

  claim if succeeds {
    result.supply_id == id
      and result.mark.number == next
      and result.mark.at == at
      and result.event == event
  }

  check_can_happen(db, id, event)
  previous = latest(db, id)
  number = previous.mark.number + 1
  db.history.insert((id, number), Step {
    at,
    user_id,
    event,
    shelf: previous.step.shelf.after(event),
  })

  Undoable { supply_id: id, mark: Mark { number, at }, event }
}

pub fn check_can_happen(db: State, id: Str, event: Event) {
  refusal = shelf_now(db, id).refusal(event) else return
  fail calls.invalid(explain(db, id, refusal))
}

fn explain(db: State, id: Str, refusal: Refusal) -> Text {
  reporter =
    latest_report(db, id).map(((step, _)) => account.name_of(db, step.user_id)) else "Someone"
  match refusal {
    :already_reported => "{reporter} has already reported this, so it's only counted once. If you opened another pack, press again."
    :already_bare => "{who_found_bare(db, id)} has already found this shelf bare, so all its packs are being replaced."
    :out_of_date => "This shelf has changed since your screen showed it. Please look again."
    :not_on_order => "That's more packs than are on order."
  }
}

// Others may have opened spares since, so this isn't always the latest reporter.
fn who_found_bare(db: State, id: Str) -> Text {
  for row in db.history.all().under(id).reversed() {
    step = row.value()
    if step.event is :reported(:found_bare, _) { return account.name_of(db, step.user_id) }
  }

  panic("a shelf is only bare if someone found it so")
}
