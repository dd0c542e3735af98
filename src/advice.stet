// Which supplies need more spares, and which have too many.
import calls { Seen }
import server/backend { Staff, Tx }
import ../share/charts { waits_drawn }
import ./access
import ./history { Mark, Undoable }
import ./replay { Replay, Verdict, Wait, has_run_bare_with }
import ./shelf { Spares }
import ./state { State, Step }
import ./strikes
import ./waiting { is_most_ever }

// `kept` is how many spares the supply keeps now.
pub data Advice { supply_id: Text, kept: Int, advised: Int, verdict: Verdict }

// What a buyer may rely on: the number comes from all of the supply's saved history and from no
// other's, with only its struck reports' packs left out, and the verdict fits it.
pub spec fn Advice.is_right_for(self, db: State, id: Str) -> Bool {
  opaque

  @supply_id == id
    and db.last_shelf(id)?.spares == @kept
    and any steps: List<Step> { db.has_steps(id, steps) and @fits(steps) }
}

spec fn Advice.fits(self, steps: [Step]) -> Bool {
  has_spares_to_cut = 1 <= @advised < @kept and has_had_a_replacement(steps)
  is_most_ever(steps, none, @advised) and match @verdict {
    :too_few => @advised > @kept
    :too_many => has_spares_to_cut and not has_run_bare_with(steps, none, @advised)
    :just_right => @advised == @kept and has_had_a_replacement(steps)
    :too_early(:nothing_replaced) => @advised <= @kept and not has_had_a_replacement(steps)
    :too_early(:found_bare(spares)) => has_spares_to_cut
      and spares >= @advised
      and replay.is_most_kept_when_bare(steps, none, spares)
  }
}

spec fn waiting_at(steps: [Step], number: Int) -> Int { waiting.count_at(steps, none, number) }

spec fn has_had_a_replacement(steps: [Step]) -> Bool {
  any number in 1..steps.size {
    steps[number].event is :received(_)
      and waiting_at(steps, number) < waiting_at(steps, number - 1)
  }
}

pub proof fn a_correction_keeps_the_advice(steps: [Step], next: Step, advised: Int) {
  require strikes.is_sound(steps) and is_most_ever(steps, none, advised)
  require next.event is :corrected(_) and next.follows(steps[steps.size - 1])
  require strikes.never_overflows(steps + [next], none)

  claim is_most_ever(steps + [next], none, advised)

  prove every number in 0..steps.size {
    waiting_at(steps + [next], number) == waiting_at(steps, number)
  } by {
    waiting.only_a_strike_changes_past_counts(steps, next, number)
  }

  strikes.each_step_keeps_it_sound(steps, next)
}

// Returns the advice, and the replay that it comes from.
pub fn for_supply(db: State, staff: Staff, id: Str) -> (Advice, Replay) {
  claim succeeds == access.is_buyer(staff)
  claim if succeeds { result.0.supply_id == id }
  claim if succeeds and db.is_valid() { result.0.is_right_for(db, id) }

  steps = access.steps(db, staff, id)
  (replayed, kept) = (replay.run(steps), history.shelf_now(db, id).spares)
  advice = Advice {
    supply_id: id,
    kept,
    advised: replayed.advised,
    verdict: replayed.verdict(kept),
  }

  (advice, replayed)
}

pub data Finding {
  name: Text,
  advice: Advice,
  wait_count: Int,
  recent_waits: List<Wait>,
  latest: Mark,  // The supply's latest step.
}

// The supplies that are furthest from their advice come first.
export query findings(staff: Staff, db: State) -> List<Finding> {
  claim succeeds == access.is_buyer(staff)
  claim if succeeds and db.is_valid() {
    every finding in result {
      id = finding.advice.supply_id
      db.is_in_closet(id)
        and db.supplies.row(id)?.name == finding.name
        and finding.advice.is_right_for(db, id)
    }
  }

  claim every id: Text {
    if succeeds and db.is_in_closet(id) {
      any finding in result { finding.advice.supply_id == id }
    }
  }

  supplies = access.supplies_to_buy(db, staff)
  var found = List<Finding>()
  for id, supply in supplies {
    invariant every other, _ in supplies {
      _rest.has(other) or any finding in found { finding.advice.supply_id == other }
    }

    invariant every finding in found {
      supplies.get(finding.advice.supply_id)?.name == finding.name
        and (not db.is_valid() or finding.advice.is_right_for(db, finding.advice.supply_id))
    }

    (advice, replayed) = for_supply(db, staff, id)
    waits = replayed.waits
    recent_waits = waits_drawn(waits)
    latest = history.latest(db, id).mark
    found.push(Finding { name: supply.name, advice, wait_count: waits.size, recent_waits, latest })
  }

  found.sorted_by(it => -(it.advice.advised - it.advice.kept).abs())
}

export mutation follow(staff: Staff, edit db: State, edit tx: Tx, seen: Seen<Advice>) -> Undoable {
  // The supply gets the number that the buyer saw, and only if that's still the advice.
  spec shown = seen.value
  claim if succeeds and (old db).is_valid() { shown.is_right_for(old db, shown.supply_id) }
  claim if succeeds {
    Spares.of(shown.advised) is some(count)
      and history.has_recorded(db, old db, shown.supply_id, :spares_set(count))
  }

  // It's never cut to a number that has been too few.
  claim if succeeds and (old db).is_valid() and shown.advised < shown.kept {
    any steps: List<Step> {
      (old db).has_steps(shown.supply_id, steps)
        and not has_run_bare_with(steps, none, shown.advised)
    }
  }

  id = seen.value.supply_id
  _ = access.shelf_to_buy_for(db, staff, id)
  (advice, _) = for_supply(db, staff, id)
  seen.check_unchanged(
    advice,
    message: "That advice has changed since you saw it. Please look again.",
  )
  if advice.verdict is :just_right | :too_early(_) {
    fail calls.invalid("No change is advised for that supply.")
  }

  spares = Spares.of(advice.advised) else fail calls.invalid("A supply keeps from 1 to 99 spares.")
  history.record(edit db, id, :spares_set(spares), tx.user_id, tx.now)
}
