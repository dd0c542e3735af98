// All that a buyer is shown about one supply: its shelf, its advice and its history.
import fields
import server/backend { Now, Staff }
import ./access
import ./account
import ./advice { Advice }
import ./history { Mark }
import ./replay { Wait }
import ./state { State, Step }
import ./supplies { Listing }
import ./undo { Undoable }

pub data Entry { number: Int, at: Moment, who: Text, what: Text, unreplaced: Int }

pub Entry is fields.Fields

pub data Story {
  supply: Listing,
  advice: Advice,
  waits: List<Wait>,
  times_bare: Int,
  entries: List<Entry>,  // The newest is first.
  undoable: Undoable?,
  amendable: Mark?,  // The latest step, unless the supply is retired.
}

export query of_supply(staff: Staff, db: State, now: Now, id: Text) -> Story {
  claim succeeds == (access.is_buyer(staff) and db.supplies.has(id))
  claim if succeeds and db.is_valid() { result.advice.is_right_for(db, id) }

  supply = supplies.listing(db, staff, id, access.supply_to_manage(db, staff, id))
  (given, waits) = advice.for_supply(db, staff, id)
  steps = access.steps(db, staff, id)
  times_bare = steps.count(step => step.event is :reported(:found_bare, _))
  var entries = List<Entry>()
  for number, step in reverse steps {
    (who, what) = (account.name_of(db, step.user_id), describe(db, steps, number))
    entries.push(Entry { number, at: step.at, who, what, unreplaced: step.shelf.unreplaced })
  }

  undoable = if supply.is_retired { none } else { undo.offer(db, staff, id, now) }
  amendable = access.amendable(db, staff, id)
  Story { supply, advice: given, waits, times_bare, entries, undoable, amendable }
}

fn describe(db: State, steps: [Step], number: Int) -> Text {
  match steps[number].event {
    :reported(:opened, _) => "Opened a spare"
    :reported(:found_bare, _) => "Found the shelf bare"
    :ordered(packs) => "Ordered {packs}"
    :canceled(packs) => "Canceled {packs}"
    :received(packs) => "Received {packs}"
    :spares_set(spares) if number == 0 => "Added it, with {spares.with_noun("spare", "spares")}"
    :spares_set(spares) => "Set its spares to {spares}"
    :corrected(found) =>
      "Corrected the shelf: {steps[number - 1].shelf.spares_left()} shown, {found} found"
    :struck(report, _) => "Struck out {account.name_of(db, steps[report].user_id)}'s report"
  }
}
