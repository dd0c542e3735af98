// Which supplies need more spares, and which have too many.
import calls { Seen }
import server/backend { Staff, Tx }
import ./access
import ./history
import ./replay { Verdict, Wait }
import ./shelf { Spares }
import ./state { State }
import ./undo { Undoable }

// `kept` is how many spares the supply keeps now.
pub data Advice { supply_id: Text, kept: Int, advised: Int, verdict: Verdict }

// Returns the advice, and the waits that it comes from.
pub fn for_supply(db: State, staff: Staff, id: Str) -> (Advice, List<Wait>) {
  (replayed, kept) = (replay.run(access.steps(db, staff, id)), history.shelf_now(db, id).spares)
  advice = Advice {
    supply_id: id,
    kept,
    advised: replayed.advised,
    verdict: replayed.verdict(kept),
  }

  (advice, replayed.waits)
}

pub data Finding { name: Text, advice: Advice, wait_count: Int, recent_waits: List<Wait> }

const waits_in_a_finding = 12

// The supplies that are furthest from their advice come first.
export query findings(staff: Staff, db: State) -> List<Finding> {
  found = access.supplies_to_buy(db, staff).map((id, supply) => {
    (advice, waits) = for_supply(db, staff, id)
    recent_waits = waits[max(0, waits.size - waits_in_a_finding)..]
    Finding { name: supply.name, advice, wait_count: waits.size, recent_waits }
  })

  found.sorted_by(it => -(it.advice.advised - it.advice.kept).abs())
}

export mutation follow(staff: Staff, edit db: State, edit tx: Tx, seen: Seen<Advice>) -> Undoable {
  id = seen.value.supply_id
  _ = access.shelf_to_buy_for(db, staff, id)
  (advice, _) = for_supply(db, staff, id)
  seen.check_unchanged(
    advice,
    message: "That advice has changed since you saw it. Please look again.",
  )
  if advice.verdict is :just_right | :too_early {
    fail calls.invalid("No change is advised for that supply.")
  }

  spares = Spares.of(advice.advised) else fail calls.invalid("A supply keeps from 1 to 99 spares.")
  history.record(edit db, id, :spares_set(spares), tx.user_id, tx.now)
  undo.latest(db, id)
}
