// The supplies that the closet keeps, as buyers set them up.
import calls { Edit }
import fields
import unicode
import server/backend { Staff, Tx }
import ./access
import ./history
import ./shelf { Event, Spares, Stock }
import ./state { Label, Note, Source, State, Supply, SupplyName }

pub data Details {
  name: SupplyName,
  pack: Label = "",
  place: Label = "",
  spares: Spares = 2,
  supplier: Label = "",
  note: Note = "",
}

pub data Listing { key id: Text, details: Details, stock: Stock, is_retired: Bool }

pub Listing is fields.Fields

export query list(staff: Staff, db: State) -> List<Listing> {
  claim if succeeds { access.is_buyer(staff) }

  access.all_supplies(db, staff).map((id, supply) => listing(db, staff, id, supply))
}

pub fn listing(db: State, staff: Staff, id: Str, supply: Supply) -> Listing {
  Supply { name, pack, place, is_retired } = supply
  Source { supplier, note } = access.source(db, staff, id)
  stock = history.shelf_now(db, id).stock()
  Listing {
    id,
    details: Details { name, pack, place, spares: stock.spares, supplier, note },
    stock,
    is_retired,
  }
}

export mutation add(staff: Staff, edit db: State, edit tx: Tx, details: Details) -> Text {
  access.check_buyer(staff)
  id = tx.new_id()
  save(edit db, id, details, is_retired: false)
  history.begin(edit db, id, details.spares, tx.user_id, tx.now)
  id
}

export mutation update(
  staff: Staff,
  edit db: State,
  edit tx: Tx,
  id: Text,
  change: Edit<Details>,
) -> Details {
  claim if succeeds {
    if (old db).last_shelf(id)?.spares == result.spares {
      identical(db.history, (old db).history)
    } else {
      db.history.row((id, (old db).last_number(id) + 1))?.event == Event.spares_set(result.spares)
    }
  }

  supply = access.supply_to_manage(db, staff, id)
  saved = listing(db, staff, id, supply).details
  details = change.over(saved)
  save(edit db, id, details, supply.is_retired)
  if details.spares != saved.spares {
    _ = history.record(edit db, id, :spares_set(details.spares), tx.user_id, tx.now)
  }

  details
}

// A retired supply leaves the closet and the buyers' list, so a delivery of it couldn't be
// received.
export mutation set_retired(
  staff: Staff,
  edit db: State,
  edit _tx: Tx,
  id: Text,
  is_retired: Bool,
) {
  claim if succeeds and is_retired { db.last_shelf(id)?.on_order == 0 }

  supply = access.supply_to_manage(db, staff, id)
  if not is_retired {
    check_name_is_free(db, id, supply.name, field: none)
  } else if history.shelf_now(db, id).on_order > 0 {
    fail calls.invalid("{supply.name} is on order. Receive or cancel that first.")
  }

  db.supplies.put(id, Supply { ..supply, is_retired })
}

// Saves all but the number of spares, which belongs to the supply's history.
pub fn save(edit db: State, id: Str, details: Details, is_retired: Bool) {
  Details { name, pack, place, supplier, note, .. } = details
  if not is_retired { check_name_is_free(db, id, name, field: "name") }
  db.supplies.put(id, Supply { name, pack, place, is_retired })
  db.sources.put(id, access.for_buyers(Source { supplier, note }))
}

fn check_name_is_free(db: State, id: Str, name: Str, field: Str?) {
  (other_id, other) = db.supplies.find(it => it.name, unicode.name_key(name)) else return
  if other_id != id {
    fail calls.invalid("The closet already has {other.name}.", field: field)
  }
}
