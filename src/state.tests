// These tests break each rule in `State.rules` on purpose. The mutations never do, so nothing else
// would notice if a rule were weakened or removed. The same works for a rule that you add.

fn bowl_of(added_by: Str) -> SavedVessel {
  SavedVessel { details: VesselDetails { name: "Bowl", kind: :bowl, color: :blue }, added_by }
}

// Returns whether the rules let `user_id` make this edit, starting from a State in which Ann has
// added a bowl.
fn is_allowed(user_id: Str, role: Int = 0, make_edit: fn(edit State)) -> Bool {
  var before = State {}
  before.vessels.insert("bowl", bowl_of("ann"))
  var after = copy before, tx = saved_state.fake_tx(user_id, Moment.epoch(), role)
  make_edit(edit after)
  saved_state.run_rules(before, after, edit tx)
  tx.broken_rule is none  // It's an Error, whose text() is the rule's message, or else its name.
}

test "only a head cook can set someone else's name" {
  expect is_allowed("ann", current => current.names.put("ann", "Ann"))
  expect not is_allowed("bo", current => current.names.put("ann", "Ann"))
  expect is_allowed("bo", Role.head_cook.rank(), current => current.names.put("ann", "Ann"))
}

test "a vessel stays in the name of the cook who added it" {
  expect is_allowed("bo", db => db.vessels.put("new", bowl_of("bo")))
  expect not is_allowed("bo", db => db.vessels.put("new", bowl_of("ann")))
  expect not is_allowed("ann", db => db.vessels.put("bowl", bowl_of("bo")))
}
