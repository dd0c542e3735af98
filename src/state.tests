// These tests break each rule in `State.rules` on purpose. The mutations never do, so nothing else
// would notice if a rule were weakened or removed.

const paper = Supply { name: "Paper", pack: "Ream", place: "" }

const opening = Event.reported(:opened, shelf.View {})

// Bea has added paper, with two spares, and Ann has opened one.
fn sample_state() -> State {
  var db = State {}
  add_supply(edit db, "paper", Shelf { spares: 2 })
  add_step(edit db, "ann", opening)
  db
}

fn add_supply(edit db: State, id: Str, first: Shelf) {
  db.supplies.insert(id, Supply { ..paper, name: id })
  db.sources.insert(id, Private("buyers", Source { supplier: "", note: "" }))
  db.history.insert((id, 0), step_by("bea", :spares_set(2), first))
}

fn step_by(user_id: Str, event: Event, left: Shelf) -> Step {
  Step { at: Moment.epoch(), user_id, event, shelf: left }
}

fn latest_shelf(db: State) -> Shelf {
  (db.history.get(("paper", db.history.size() - 1)) else panic("the sample has steps")).shelf
}

fn add_step(edit db: State, user_id: Str, event: Event) {
  db.history.put(
    ("paper", db.history.size()),
    step_by(user_id, event, latest_shelf(db).after(event)),
  )
}

// Returns whether the rules let someone make this edit to the sample, some time `later`.
fn is_allowed(user_id: Str, role: Role, later: Duration = 0s, make_edit: fn(edit State)) -> Bool {
  before = sample_state()
  var after = copy before, tx = saved_state.fake_tx(user_id, Moment.epoch() + later, role.rank())
  make_edit(edit after)
  saved_state.run_rules(before, after, edit tx)
  tx.broken_rule is none
}

test "only a buyer can set someone else's name" {
  expect is_allowed("ann", :waiting, db => db.names.put("ann", "Ann"))
  expect not is_allowed("bo", :staff, db => db.names.put("ann", "Ann"))
  expect is_allowed("bo", :buyer, db => db.names.put("ann", "Ann"))
}

test "only a buyer can add or change a supply" {
  role = each(Role.waiting, Role.staff, Role.buyer)
  expect is_allowed("bea", role, db => add_supply(edit db, "card", Shelf { spares: 2 }))
    == (role is :buyer)
  renamed = Supply { ..paper, name: "Card" }
  expect is_allowed("bo", role, db => db.supplies.put("paper", renamed)) == (role is :buyer)
  source = Private("buyers", Source { supplier: "Acme", note: "" })
  expect is_allowed("bo", role, db => db.sources.put("paper", source)) == (role is :buyer)
}

test "staff can only make and undo their own reports" {
  bare = Event.reported(:found_bare, shelf.View {})
  expect is_allowed("bo", :staff, db => add_step(edit db, "bo", bare))
  expect not is_allowed("bo", :waiting, db => add_step(edit db, "bo", bare))
  expect not is_allowed("bo", :staff, db => add_step(edit db, "bo", :ordered(1)))
  expect is_allowed("ann", :staff, db => db.history.remove(("paper", 1)))
  expect not is_allowed("bo", :staff, db => db.history.remove(("paper", 1)))
}

test "nobody can act in someone else's name" {
  expect is_allowed("bea", :buyer, db => add_step(edit db, "bea", :ordered(1)))
  expect not is_allowed("bea", :buyer, db => add_step(edit db, "ann", :ordered(1)))
}

test "each shelf follows from the one before" {
  now = latest_shelf(sample_state())
  (number, step) = each(
    (2, step_by("bea", :ordered(1), now.after(:ordered(2)))),
    (2, step_by("bea", :received(1), Shelf { spares: 2 })),
    (3, step_by("bea", :ordered(1), now.after(:ordered(1)))),
  )
  expect not is_allowed("bea", :buyer, db => db.history.put(("paper", number), step))
  expect not is_allowed("bea", :buyer, db => add_supply(edit db, "card", now))
}

test "a strike recounts the shelf without one more report" {
  (full, opened) = (Shelf { spares: 2 }.recount(), latest_shelf(sample_state()).recount())
  expect is_allowed("bea", :buyer, db => add_step(edit db, "bea", :struck(1, full)))
  expect not is_allowed("ann", :staff, db => add_step(edit db, "ann", :struck(1, full)))
  number = each(0, 1, 2)
  expect not is_allowed("bea", :buyer, db => add_step(edit db, "bea", :struck(number, opened)))
  expect not is_allowed("bea", :buyer, db => {
    for _ in 0..2 { add_step(edit db, "bea", :struck(1, full)) }
  })
}

test "the store itself refuses a second opening from one view" {
  db = sample_state()
  again = step_by("bo", opening, latest_shelf(db))
  expect db.history.has_conflict(("paper", 2), again)
  expect not db.history.has_conflict(("card", 1), again)
}

test "only the latest step can be undone, for a week" {
  expect is_allowed("bea", :buyer, later: 168h, db => db.history.remove(("paper", 1)))
  expect not is_allowed("bea", :buyer, later: 168h + 1s, db => db.history.remove(("paper", 1)))
  expect not is_allowed("bea", :buyer, db => db.history.remove(("paper", 0)))
  expect not is_allowed("bea", :buyer, db => {
    db.history.remove(("paper", 1))
    add_step(edit db, "bea", :ordered(1))
  })
}

test "a supply, its source and its history stay together" {
  expect not is_allowed("bea", :buyer, db => db.supplies.remove("paper"))
  expect not is_allowed("bea", :buyer, db => db.sources.remove("paper"))
  expect not is_allowed("bea", :buyer, db => db.supplies.put("card", Supply {
    ..paper,
    name: "Card",
  }))
}

test "a start finds a history that has a gap, or that forgets a report" {
  var db = sample_state()
  expect db.has_valid_histories()
  now = latest_shelf(db)
  (number, step) = each(
    (3, step_by("bea", :ordered(1), now)),
    (-1, step_by("bea", :ordered(1), Shelf { spares: 2 })),
    (2, step_by("bea", :ordered(1), Shelf { spares: 2 })),
    (2, step_by("bo", :reported(:opened, now.view), now)),
    (2, step_by("bo", :reported(:found_bare, now.view), now)),
  )
  db.history.put(("paper", number), step)
  expect not db.has_valid_histories()
}
