// These tests break each rule in `State.rules` on purpose. The mutations never do, so nothing else
// would notice if a rule were weakened or removed.

// Returns the rule that stops this edit, if one does.
fn broken_rule(user_id: Str, role: Role, make_edit: fn(edit State)) -> Text? {
  before = State {}
  var after = copy before, tx = saved_state.fake_tx(user_id, Moment.epoch(), role.rank())
  make_edit(edit after)
  saved_state.run_rules(before, after, edit tx)
  tx.broken_rule.map(rule => "{rule.text()}")
}

test "only a caretaker can set someone else's profile" {
  ann = Profile { name: "Ann", apartment: "4B" }
  expect broken_rule("ann", :resident, db => db.set_profile("ann", ann)) is none
  expect broken_rule("bo", :caretaker, db => db.set_profile("ann", ann)) is none
  expect broken_rule("bo", :resident, db => db.set_profile("ann", ann))
    == "only a caretaker can set someone else's profile"
}

test "only a caretaker can change the room or its machines" {
  rule = "only a caretaker can change the room or its machines"
  added = Machine { id: "new", kind: :washer, name: "New", minutes: 30 }
  expect broken_rule("cy", :caretaker, db => db.machines.put("new", added)) is none
  expect broken_rule("ann", :resident, db => db.machines.put("new", added)) == rule
  expect broken_rule("ann", :resident, db => db.room.load_limit = 12) == rule
}
