// All that a buyer is shown about one supply: its shelf, its advice and its history.
import fields
import server/backend { Now, Staff }
import ./access
import ./account
import ./advice { Advice }
import ./history { Mark, Undoable }
import ./replay { Wait }
import ./state { State, Step }
import ./supplies { Listing }
import ./undo
import ./waiting

pub data Struck { who: Text, at: Moment }

pub data Entry {
  mark: Mark,
  who: Text,
  what: Text,
  unreplaced: Int,
  is_report: Bool,
  struck: Struck?,
}

pub Entry is fields.Fields

pub data Story {
  supply: Listing,
  advice: Advice,
  waits: List<Wait>,
  times_bare: Int,
  entries: List<Entry>,  // The newest is first.
  latest: Mark,
  undoable: Undoable?,
  may_amend: Bool,
}

export query of_supply(staff: Staff, db: State, now: Now, id: Text) -> Story {
  claim succeeds == (access.is_buyer(staff) and db.supplies.has(id))
  claim if succeeds and db.is_valid() { result.advice.is_right_for(db, id) }

  // The advice equals the highest count in the history that's shown with it.
  claim if succeeds and db.is_valid() {
    advised = result.advice.advised
    (every entry in result.entries { entry.unreplaced <= advised })
      and any entry in result.entries { entry.unreplaced == advised }
  }

  claim if succeeds and db.is_valid() {
    any saved: List<Step> {
      db.has_steps(id, saved)
        and result.entries.size == saved.size
        and every at, entry in result.entries {
          entry.mark.number == saved.size - 1 - at
            and entry.unreplaced == waiting.count_at(saved, none, entry.mark.number)
        }
    }
  }

  supply = supplies.listing(db, staff, id, access.supply_to_manage(db, staff, id))
  (given, replayed) = advice.for_supply(db, staff, id)
  steps = access.steps(db, staff, id)
  entries = entries_of(db, steps, replayed.counts)
  prove if db.is_valid() { steps.size > 0 and replayed.counts.has(given.advised) }
  prove every number, count in replayed.counts {
    entries[steps.size - 1 - number].unreplaced == count
  }

  times_bare = entries.count(
    it => it.struck is none and steps[it.mark.number].event is :reported(:found_bare, _)
  )
  Story {
    supply,
    advice: given,
    waits: replayed.waits,
    times_bare,
    entries,
    latest: history.latest(db, id).mark,
    undoable: if supply.is_retired { none } else { undo.offer(db, staff, id, now) },
    may_amend: access.may_amend(db, staff, id),
  }
}

fn entries_of(db: State, steps: [Step], counts: [Int]) -> List<Entry> {
  require counts.size == steps.size
  claim result.size == steps.size and every at, entry in result {
    entry.mark.number == steps.size - 1 - at and entry.unreplaced == counts[entry.mark.number]
  }

  var entries = List<Entry>(), struck = Map<Int, Struck>()
  for number, step in reverse steps {
    who = account.name_of(db, step.user_id)
    if step.event is :struck(report, _) { struck[report] = Struck { who, at: step.at } }
    entries.push(Entry {
      mark: Mark { number, at: step.at },
      who,
      what: describe(db, steps, number),
      unreplaced: counts[number],
      is_report: step.event is :reported(_, _),
      struck: struck.get(number),
    })
  }

  entries
}

// These are the steps as they were saved, so a correction gives the number that was really shown.
fn describe(db: State, steps: [Step], number: Int) -> Text {
  match steps[number].event {
    :reported(:opened, _) => "Opened a spare"
    :reported(:found_bare, _) => "Found the shelf bare"
    :ordered(packs) => "Ordered {packs}"
    :canceled(packs) => "Canceled {packs}"
    :received(packs) => "Received {packs}"
    :spares_set(spares) if number == 0 => "Added it, with {spares.with_noun("spare", "spares")}"
    :spares_set(spares) => "Set its spares to {spares}"
    :corrected(found) =>
      "Corrected the shelf: {steps[number - 1].shelf.spares_left()} shown, {found} found"
    :struck(report, _) => "Struck out {account.name_of(db, steps[report].user_id)}'s report"
  }
}
