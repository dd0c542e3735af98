// The closet as staff see it, and the two things that they report.
import server/backend { Staff, Tx }
import ./access
import ./account
import ./history
import ./shelf { Report, Stock, View }
import ./state { State, Supply }

pub data LastReport { report: Report, reporter: Text, is_mine: Bool, at: Moment }

pub data Tile {
  key id: Text,
  name: Text,
  pack: Text,
  place: Text,
  stock: Stock,
  view: View,
  last_report: LastReport?,
}

export query tiles(staff: Staff, db: State) -> List<Tile> {
  access.closet(db, staff).map((id, supply) => tile(db, staff, id, supply))
}

fn tile(db: State, staff: Staff, id: Str, supply: Supply) -> Tile {
  Supply { name, pack, place, .. } = supply
  current = history.shelf_now(db, id)
  Tile {
    id,
    name,
    pack,
    place,
    stock: current.stock(),
    view: current.view,
    last_report: last_report(db, staff, id),
  }
}

fn last_report(db: State, staff: Staff, id: Str) -> LastReport? {
  (step, report) = try history.latest_report(db, id)
  reporter = account.name_of(db, step.user_id)
  LastReport { report, reporter, is_mine: step.user_id == staff.id, at: step.at }
}

// `seen` is the tile's view, as it was when the button was pressed.
export mutation send_report(
  staff: Staff,
  edit db: State,
  edit tx: Tx,
  id: Text,
  report: Report,
  seen: View,
) {
  access.check_in_closet(db, staff, id)
  history.record(edit db, id, :reported(report, seen), tx.user_id, tx.now)
}
