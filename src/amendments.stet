// How a buyer puts right what people forgot to report, or reported by mistake.
import calls
import server/backend { Staff, Tx }
import ./access
import ./history { Mark, Undoable }
import ./replay
import ./shelf { SparesFound }
import ./state { State, Step }
import ./strikes
import ./waiting { is_most_ever }

const look_again = "This shelf has changed meanwhile, so nothing was saved. Please look again."

// Whether they may amend the supply, from a form that opened when `latest` was its last step.
spec fn may_amend(db: State, staff: Staff, id: Str, latest: Mark) -> Bool {
  access.is_buyer(staff)
    and db.is_in_closet(id)
    and latest.number == db.last_number(id)
    and db.history.row((id, latest.number))?.at == latest.at
}

// Only the latest step can be undone, so two histories that end in the same step are the same.
fn check_may_amend(db: State, staff: Staff, id: Str, latest: Mark) {
  _ = access.shelf_to_buy_for(db, staff, id)
  if latest != history.latest(db, id).mark { fail calls.invalid(look_again) }
}

export mutation correct(
  staff: Staff,
  edit db: State,
  edit tx: Tx,
  id: Text,
  latest: Mark,
  found: SparesFound,
) -> Undoable {
  claim succeeds == may_amend(old db, staff, id, latest)
  claim if succeeds { history.has_recorded(db, old db, id, :corrected(found)) }

  check_may_amend(db, staff, id, latest)
  history.record(edit db, id, :corrected(found), tx.user_id, tx.now)
}

pub data Outcome { spares_left: Int, to_order: Int, advised: Int }

// What a strike would change, for as long as `latest` is the supply's last step.
pub data StrikeQuestion { latest: Mark, before: Outcome, after: Outcome }

export query strike_question(staff: Staff, db: State, id: Text, shown: Mark) -> StrikeQuestion {
  claim if succeeds { may_amend(db, staff, id, result.latest) }
  claim if succeeds and db.is_valid() {
    any saved: List<Step> {
      db.has_steps(id, saved)
        and is_most_ever(saved, none, result.before.advised)
        and is_most_ever(saved, shown.number, result.after.advised)
    }
  }

  _ = access.shelf_to_buy_for(db, staff, id)
  steps = access.steps(db, staff, id)
  if steps.get(shown.number)?.at != shown.at { fail calls.invalid(look_again) }
  if strikes.refusal(steps, shown.number) is some(reason) { fail calls.invalid(reason) }
  StrikeQuestion {
    latest: history.latest(db, id).mark,
    before: outcome_of(steps, none),
    after: outcome_of(steps, shown.number),
  }
}

fn outcome_of(steps: [Step], to_strike: Int?) -> Outcome {
  last = strikes.standing(steps, to_strike)[steps.size - 1].shelf
  Outcome {
    spares_left: last.spares_left(),
    to_order: last.to_order(),
    advised: replay.run(steps, to_strike).advised,
  }
}

// `number` is the report's.
export mutation strike(
  staff: Staff,
  edit db: State,
  edit tx: Tx,
  id: Text,
  latest: Mark,
  number: Int,
) -> Undoable {
  claim if succeeds { may_amend(old db, staff, id, latest) }
  claim if (old db).is_valid() and may_amend(old db, staff, id, latest) {
    any saved: List<Step> {
      (old db).has_steps(id, saved)
        and succeeds == strikes.can_be_struck(saved, number)
        and if succeeds {
          left = strikes.shelf_at(saved, number, saved.size - 1).recount()
          history.has_recorded(db, old db, id, :struck(number, left))
        }
    }
  }

  check_may_amend(db, staff, id, latest)
  steps = access.steps(db, staff, id)
  if strikes.refusal(steps, number) is some(reason) { fail calls.invalid(reason) }
  history.record(edit db, id, strikes.strike_of(steps, number), tx.user_id, tx.now)
}
