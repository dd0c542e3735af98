// The closet as staff see it, and the two things that they report.
import server/backend { Now, Staff, Tx }
import ./access
import ./account
import ./history { Mark, Undoable }
import ./shelf { Report, Stock, View }
import ./state { Source, State, Supply }
import ./undo

// Screens follow each other's reports, so the second of two people who saw one opening may have a
// fresh view by the time they press. So may someone who saw a shelf bare just before its delivery.
// For this long after an opening or a delivery, the page asks first.
const time_to_ask = 10m

// `is_recent` goes by the server's clock, since a device's may be wrong.
pub data LastReport { report: Report, reporter: Text, is_mine: Bool, at: Moment, is_recent: Bool }

// The latest report, delivery and amendment that a view counts. After an undo the same counts can
// come round again, and these tell an old view from the new one.
pub data Marks { report: Mark? = none, delivery: Mark? = none, amendment: Mark? = none }

pub data Tile {
  key id: Text,
  name: Text,
  pack: Text,
  place: Text,
  supplier: Text,  // This and the note are for the search, and are empty for staff.
  note: Text,
  stock: Stock,
  view: View,
  marks: Marks,
  is_delivery_recent: Bool,
  delivery_may_have_come: Bool,
  last_report: LastReport?,
  undoable: Undoable?,  // That report, if they may undo it.
  latest: Mark?,        // The supply's latest step, which staff aren't sent.
  may_amend: Bool,
}

export query tiles(staff: Staff, db: State, now: Now) -> List<Tile> {
  claim succeeds and every id: Text { result.any(shown => shown.id == id) == db.is_in_closet(id) }
  claim if succeeds and not access.is_buyer(staff) {
    every shown in result { shown.supplier == "" and shown.note == "" }
  }

  access.closet(db, staff).map((id, supply) => tile(db, staff, id, supply, now))
}

fn tile(db: State, staff: Staff, id: Str, supply: Supply, now: Moment) -> Tile {
  // So each button that a tile offers works from a screen that's up to date.
  claim succeeds and result.id == id and every report: Report {
    is_news(db, id, report, result.view, result.marks) == is_offered(report, result.stock)
  }

  Supply { name, pack, place, .. } = supply
  Source { supplier, note } = access.visible_source(db, staff, id)
  current = history.shelf_now(db, id)
  delivery = history.last_of_kind(db, id, :delivery)

  // Many supplies are never amended, and looking would walk the whole history.
  amendment = if current.view.amendments != 0 {
    history.last_of_kind(db, id, :amendment)
  } else {
    none
  }

  offer = undo.offer(db, staff, id, now)
  Tile {
    id,
    name,
    pack,
    place,
    supplier,
    note,
    stock: current.stock(),
    view: current.view,
    marks: Marks { report: history.last_of_kind(db, id, :report), delivery, amendment },
    is_delivery_recent: delivery is some(mark) and now - mark.at <= time_to_ask,
    delivery_may_have_come: history.delivery_may_have_come(db, id, current),
    last_report: last_report(db, staff, id, now),
    undoable: if offer?.event is some(:reported(_, _)) { offer } else { none },
    latest: access.visible_latest(db, staff, id),
    may_amend: access.may_amend(db, staff, id),
  }
}

fn last_report(db: State, staff: Staff, id: Str, now: Moment) -> LastReport? {
  (step, report) = try history.latest_report(db, id)
  reporter = account.name_of(db, step.user_id)
  is_recent = now - step.at <= time_to_ask
  LastReport { report, reporter, is_mine: step.user_id == staff.id, at: step.at, is_recent }
}

spec fn is_offered(report: Report, stock: Stock) -> Bool {
  not stock.is_bare or (report is :opened and stock.on_order > 0)
}

// Whether the reporter's screen had shown all that could make this report a repeat or out of date.
spec fn is_news(db: State, id: Str, report: Report, seen: View, marks: Marks) -> Bool {
  current = db.last_shelf(id) else return false
  has_seen_amendments = seen.amendments == current.view.amendments
    and (seen.amendments == 0 or history.is_last_of_kind(db, id, :amendment, marks.amendment))
  has_seen_amendments and match report {
    :opened => (not current.is_bare or current.on_order > 0)
      and seen.reports == current.view.reports
      and history.is_last_of_kind(db, id, :report, marks.report)
    :found_bare => not current.is_bare
      and seen.deliveries == current.view.deliveries
      and history.is_last_of_kind(db, id, :delivery, marks.delivery)
  }
}

// `seen` and `marks` are the tile's, as they were when the button was pressed.
export mutation send_report(
  staff: Staff,
  edit db: State,
  edit tx: Tx,
  id: Text,
  report: Report,
  seen: View,
  marks: Marks,
) -> Undoable {
  claim succeeds == ((old db).is_in_closet(id) and is_news(old db, id, report, seen, marks))
  claim if succeeds {
    history.has_recorded(db, old db, id, :reported(report, seen))
  }

  access.check_in_closet(db, staff, id)
  if seen.amendments != 0 {
    history.check_is_last_of_kind(db, id, :amendment, marks.amendment)
  }

  history.check_can_happen(db, id, :reported(report, seen))  // It says who has already reported.
  match report {
    :opened => history.check_is_last_of_kind(db, id, :report, marks.report)
    :found_bare => history.check_is_last_of_kind(db, id, :delivery, marks.delivery)
  }

  history.record(edit db, id, :reported(report, seen), tx.user_id, tx.now)
}
