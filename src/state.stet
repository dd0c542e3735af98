// What the server saves, and the rules that every change has to follow. Rows are held in memory,
// and each change is synced to a log on disk before the reply is sent.
import unicode
import server/members
import server/private_rows { Private }
import server/saved_state { Tx }
import server/store
import ./roles { Role }
import ./shelf { Event, Shelf }
import ./strikes

// A form shows the message that follows each `where`.
pub type UserName = Text
  where not it.is_blank() and it.char_count() <= 100, "Enter a name of up to 100 characters."

pub type SupplyName = Text
  where not it.is_blank() and it.char_count() <= 60, "Enter a name of up to 60 characters."

pub type Label = Text where it.char_count() <= 60, "Keep this to 60 characters."
pub type Note = Text where it.char_count() <= 300, "Keep the note to 300 characters."

// `pack` says what one pack is, such as "Box of 12", and `place` is where it's kept.
pub data Supply { name: SupplyName, pack: Label, place: Label, is_retired: Bool = false }

pub data SupplyIndexes { name: store.Index<Text> }

pub SupplyIndexes is store.Indexes<Text, Supply> {
  fn add_keys(edit self, _id: Text, supply: Supply) {
    if not supply.is_retired { @name.add_unique(unicode.name_key(supply.name)) }
  }
}

// Where a supply is bought. The note may have a price or an account number, so it's private.
pub data Source { supplier: Label, note: Note }

// One thing that happened to a supply, and its shelf as that left it.
pub data Step { at: Moment, user_id: Text, event: Event, shelf: Shelf }

pub data StepIndexes { opening: store.Index<(Text, Int)> }

pub StepIndexes is store.Indexes<(Text, Int), Step> {
  // The store refuses a second opening from one view of a shelf, whatever `Shelf.refusal` says.
  fn add_keys(edit self, key: (Text, Int), step: Step) {
    if step.event is :reported(:opened, seen) { @opening.add_unique((key.0, seen.reports)) }
  }
}

pub type State {
  // By user id. Show these to others, and not email addresses.
  pub names: store.Table<Text, UserName> = store.Table(),
  pub supplies: store.Table<Text, Supply, store.InMemory, SupplyIndexes> = store.Table(),
  pub sources: store.Table<Text, Private<Source>> = store.Table(),  // by supply id

  // By the supply's id and the step's number. Step 0 sets up the shelf.
  pub history: store.Table<(Text, Int), Step, store.InMemory, StepIndexes> = store.Table(),
}

pub State is store.Tables

pub const database = saved_state.Database<State>.new()

// Users sign in with an email address that they've shown is theirs. Their session is in a cookie.
pub const store_options: saved_state.Options = saved_state.Options {
  members: members.Options {
    token_transport: :cookie,
    names: :confirmed_emails,
    // So that an admin who leaves can be removed by another.
    top_role: Role.admin.rank(),
  },
}

pub const time_to_undo = 24h * 7

pub State is saved_state.Stored {
  keeps_members = true
  keeps_jobs = true
  staff_role = Role.staff.rank()  // The lowest rank for an export that takes `Staff`.

  // This runs after every change, whichever mutation, job or sign-up made it. If a rule is broken,
  // nothing is saved.
  fn rules(before: State, after: State, edit tx: Tx) {
    State { names, supplies, sources, history } = after
    is_buyer = tx.role >= Role.buyer.rank()

    only_own_name = names.all_changes(before.names, (member_id, _, _) => member_id == tx.user_id)
    tx.guard_rule("only a buyer can set someone else's name", only_own_name or is_buyer)

    same_supplies = supplies.all_changes(before.supplies, (_, _, _) => false)
      and sources.all_changes(before.sources, (_, _, _) => false)
    kept_supplies =
      tx.keeps_rule("only a buyer can add or change a supply", is_buyer or same_supplies)
    proved require kept_supplies

    only_own_reports = history.all_changes(before.history, (_, old_step, new_step) => {
      step = new_step else old_step else return true
      tx.role >= Role.staff.rank() and step.user_id == tx.user_id and step.event is :reported(_, _)
    })

    kept_roles =
      tx.keeps_rule("staff can only make and undo their own reports", is_buyer or only_own_reports)
    proved require kept_roles

    is_signed = history.all_new_values(before.history, step => step.user_id, id => id == tx.user_id)
    kept_names = tx.keeps_rule("nobody can act in someone else's name", is_signed)
    proved require kept_names

    steps_follow = history.all_changes(before.history, (key, _, new_step) => {
      step = new_step else return true
      if key.1 == 0 { return is_first_step(step) }
      history.get((key.0, key.1 - 1)) is some(previous) and step.follows(previous)
    })

    kept_shelves = tx.keeps_rule("each shelf follows from the one before", steps_follow)
    proved require kept_shelves

    strikes_are_right = history.all_changes(before.history, (key, _, new_step) => {
      step = new_step else return true
      number = step.event.struck_number() else return true
      steps = before.history.all().under(key.0).values()
      steps.size == key.1
        and strikes.refusal(steps, number) is none
        and step.event == strikes.strike_of(steps, number)
    })

    tx.guard_rule("a strike recounts the shelf without one more report", strikes_are_right)

    only_undone = history.all_changes(before.history, (key, old_step, new_step) => {
      step = old_step else return true
      is_latest = not before.history.has((key.0, key.1 + 1))
      new_step is none and key.1 > 0 and is_latest and tx.now - step.at <= time_to_undo
    })

    kept_history = tx.keeps_rule("only the latest step can be undone, for a week", only_undone)
    proved require kept_history
  }

  // These are tested after every change too, and on the rows that a new release starts with.
  fn invariants(before: State, after: State, edit checks: saved_state.Checks) {
    are_whole = after.supplies.all_changes(before.supplies, (id, _, _) => after.is_whole(id))
      and after.sources.all_changes(before.sources, (id, _, _) => after.is_whole(id))
      and after.history.all_changes(before.history, (key, _, _) => after.is_whole(key.0))
    checks.guard_rule("a supply, its source and its history stay together", are_whole)

    // Each change is proved to keep this true, so it's tested only where there were no rows before.
    starts_valid = before.history.size() > 0 or after.has_valid_histories()
    checks.guard_rule("a history has no gaps, and its shelves forget no report", starts_valid)
    proved require if before.is_valid() and starts_valid and checks.have_passed() {
      after.is_valid()
    }
  }
}

fn State.is_whole(self, id: Str) -> Bool {
  @supplies.has(id) and @sources.has(id) and @history.has((id, 0))
}

fn is_first_step(step: Step) -> Bool {
  step.event is :spares_set(spares) and step.shelf == Shelf { spares }
}

pub fn Step.follows(self, previous: Step) -> Bool {
  previous.shelf.refusal(@event) is none and @shelf == previous.shelf.after(@event)
}

fn Step.remembers(self, previous: Step?) -> Bool {
  if @event is :reported(report, seen) and not @shelf.has_heard(report, seen) { return false }
  earlier = previous else return true
  @shelf.has_heard_as_much_as(earlier.shelf)
}

// This is true of every saved State, whatever has been undone, so other proofs can rest on it.
pub spec fn State.is_valid(self) -> Bool {
  every key: (Text, Int) {
    if @history.row(key) is some(step) {
      key.1 >= 0
        and (key.1 == 0 or @history.row((key.0, key.1 - 1)) is not none)
        and step.remembers(@history.row((key.0, key.1 - 1)))
    }
  }
}

fn State.has_valid_histories(self) -> Bool {
  claim if result { @is_valid() }

  @history.all().to_list().all(((key, step)) => {
    key.1 >= 0
      and (key.1 == 0 or @history.has((key.0, key.1 - 1)))
      and step.remembers(@history.get((key.0, key.1 - 1)))
  })
}

pub proof fn a_new_state_is_valid() { claim State {}.is_valid() }

// A step has every earlier one before it, and has heard all that they had.
pub proof fn earlier_steps_stand(db: State, id: Str, earlier: Int, later: Int) {
  require db.is_valid() and 0 <= earlier <= later

  claim if db.history.row((id, later)) is some(step) {
    db.history.row((id, earlier)) is some(first) and step.shelf.has_heard_as_much_as(first.shelf)
  }

  if earlier < later { earlier_steps_stand(db, id, earlier, later - 1) }
}

pub proof fn a_history_has_no_gaps(db: State, id: Str) {
  claim every later: Int {
    every earlier in 0..later {
      if db.is_valid() and db.history.row((id, later)) is not none {
        db.history.row((id, earlier)) is not none
      }
    }
  }
}

pub spec fn State.is_in_closet(self, id: Str) -> Bool { @supplies.row(id)?.is_retired == false }

// How a claim names a supply's latest step. `history.latest` proves that none comes after it.
pub spec fn State.last_number(self, id: Str) -> Int { @history.count_under(id) - 1 }

pub spec fn State.last_shelf(self, id: Str) -> Shelf? {
  @history.row((id, @last_number(id)))?.shelf
}

// Whether these are all of the supply's saved steps, oldest first.
pub spec fn State.has_steps(self, id: Str, steps: [Step]) -> Bool {
  every number: Int { @history.row((id, number)) == steps.get(number) }
}

// What a loop that adds several steps has to keep true, for the rules about histories to be proved.
pub spec fn State.has_grown_from(self, earlier: State) -> Bool {
  every key: (Text, Int) {
    if earlier.history.row(key) is not none {
      identical(@history.row(key), earlier.history.row(key))
    } else if @history.row(key) is some(step) {
      if key.1 == 0 {
        is_first_step(step)
      } else {
        key.1 > 0 and @history.row((key.0, key.1 - 1)) is some(previous) and step.follows(previous)
      }
    }
  }
}
