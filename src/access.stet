// Who may see and do what. Queries and mutations get their rows from these functions, and don't
// test the user themselves. Having a `Staff` at all shows that the caller has been let in.
import calls
import server/backend { Staff }
import server/private_rows { Private }
import ./history { Mark }
import ./roles { Role }
import ./shelf { Shelf }
import ./state { Source, State, Step, Supply, time_to_undo }

pub spec fn is_buyer(staff: Staff) -> Bool { staff.role >= Role.buyer.rank() }
pub spec fn is_admin(staff: Staff) -> Bool { staff.role >= Role.admin.rank() }

pub fn check_buyer(staff: Staff) {
  claim succeeds == (staff.role >= Role.buyer.rank())

  if staff.role < Role.buyer.rank() { fail calls.forbidden("Only a buyer can do that.") }
}

pub fn check_admin(staff: Staff) {
  if staff.role < Role.admin.rank() { fail calls.forbidden("Only an admin can do that.") }
}

// The supplies that are in the closet, by id.
pub fn closet(db: State, _staff: Staff) -> Map<Text, Supply> {
  claim every id: Text {
    result.get(id) == if db.is_in_closet(id) { db.supplies.row(id) } else { none }
  }

  var supplies = db.supplies.all().to_map()
  supplies.retain((_, supply) => not supply.is_retired)
  supplies
}

pub fn check_in_closet(db: State, _staff: Staff, id: Str) {
  if db.supplies.get(id)?.is_retired != false {
    fail calls.not_found("That supply is no longer in the closet.")
  }
}

pub fn supplies_to_buy(db: State, staff: Staff) -> Map<Text, Supply> {
  check_buyer(staff)
  closet(db, staff)
}

pub fn shelf_to_buy_for(db: State, staff: Staff, id: Str) -> Shelf {
  check_buyer(staff)
  check_in_closet(db, staff, id)
  history.shelf_now(db, id)
}

// Whether they may correct the supply's shelf, or strike out its reports.
pub fn may_amend(db: State, staff: Staff, id: Str) -> Bool {
  claim result == (is_buyer(staff) and db.is_in_closet(id))

  staff.role >= Role.buyer.rank() and db.supplies.get(id)?.is_retired == false
}

pub fn all_supplies(db: State, staff: Staff) -> Map<Text, Supply> {
  check_buyer(staff)
  db.supplies.all().to_map()
}

pub fn supply_to_manage(db: State, staff: Staff, id: Str) -> Supply {
  check_buyer(staff)
  db.supplies.get(id) else fail calls.not_found("There's no such supply.")
}

// A supply's whole history, oldest first.
pub fn steps(db: State, staff: Staff, id: Str) -> List<Step> {
  claim succeeds == is_buyer(staff)
  claim if succeeds and db.is_valid() {
    every number: Int { db.history.row((id, number)) == result.get(number) }
  }

  check_buyer(staff)
  var found = List<Step>()
  for row in db.history.all().under(id) {
    invariant if db.is_valid() {
      every number: Int {
        if 0 <= number < found.size {
          db.history.row((id, number)) == found[number]
            and _rest.rows_left().get((id, number)) is none
        } else {
          db.history.row((id, number)) == _rest.rows_left().get((id, number))
        }
      }
    }

    prove if db.is_valid() { row.key().1 == found.size } by { state.a_history_has_no_gaps(db, id) }
    found.push(row.value())
  }

  found
}

// For a screen that everyone has. Staff aren't shown a history, so they get none.
pub fn visible_latest(db: State, staff: Staff, id: Str) -> Mark? {
  claim (result is not none) == is_buyer(staff)

  if staff.role < Role.buyer.rank() { none } else { history.latest(db, id).mark }
}

// Returns why they may not undo a supply's latest step, or none if they may. Queries ask this too,
// so the page offers only what the server would allow.
pub fn undo_refusal(user_id: Str, rank: Int, step: Step, number: Int, now: Moment) -> Str? {
  is_own_report = step.user_id == user_id and step.event is :reported(_, _)
  if rank < Role.buyer.rank() and not is_own_report { return "You can only undo your own reports." }

  if number <= 0 { return "Adding a supply can't be undone." }
  if now - step.at > time_to_undo { return "That was over a week ago, so it can't be undone." }
  none
}

// The buyers own their private rows together.
const buyers = "buyers"

pub fn for_buyers(take row: Source) -> Private<Source> { Private(buyers, row) }

pub fn source(db: State, staff: Staff, id: Str) -> Source {
  claim if succeeds { staff.role >= Role.buyer.rank() }

  check_buyer(staff)
  stored = db.sources.get(id) else panic("a supply is saved with its source")
  stored.read(private_rows.read_as(buyers)) else panic("every source is the buyers'")
}

// For a screen that everyone has. Staff get a blank source, as if none had been entered.
pub fn visible_source(db: State, staff: Staff, id: Str) -> Source {
  if staff.role < Role.buyer.rank() { return Source { supplier: "", note: "" } }
  source(db, staff, id)
}
