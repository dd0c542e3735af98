// These tests break each rule in `State.rules` on purpose. The mutations never do, so nothing else
// would notice if a rule were weakened or removed.

const paper = Supply { name: "Paper", pack: "Ream", place: "" }

fn sample_state() -> State {
  var sample = State {}
  sample.supplies.insert("paper", paper)
  sample
}

// Returns whether the rules let someone make this edit to the sample.
fn is_allowed(user_id: Str, role: Role, make_edit: fn(edit State)) -> Bool {
  before = sample_state()
  var after = copy before, tx = saved_state.fake_tx(user_id, Moment.epoch(), role.rank())
  make_edit(edit after)
  saved_state.run_rules(before, after, edit tx)
  tx.broken_rule is none
}

test "only a buyer can set someone else's name" {
  expect is_allowed("ann", :waiting, db => db.names.put("ann", "Ann"))
  expect not is_allowed("bo", :staff, db => db.names.put("ann", "Ann"))
  expect is_allowed("bo", :buyer, db => db.names.put("ann", "Ann"))
}

test "only a buyer can add or change a supply" {
  role = each(Role.waiting, Role.staff, Role.buyer)
  renamed = Supply { ..paper, name: "Card" }
  expect is_allowed("bo", role, db => db.supplies.put(each("paper", "card"), renamed))
    == (role is :buyer)
}
