// These tests break each rule in `State.rules` on purpose. The routes never do, so nothing else
// would notice if a rule were weakened or removed.

// Returns the name of the rule that refuses this edit, if any does.
fn broken_rule(user_id: Str, make_edit: fn(edit State)) -> Text? {
  before = State {}
  role = if user_id == "manager" { manager_role } else { 0 }
  var after = copy before, tx = saved_state.fake_tx(user_id, Moment.epoch(), role)
  make_edit(edit after)
  saved_state.run_rules(before, after, edit tx)
  tx.broken_rule.map(e => "{e.text()}")
}

test "only the manager changes the station's records" {
  tree = Tree { position: Position { bearing: 10, distance: 20 } }
  expect broken_rule("manager", state => state.trees.put("fig", tree)) is none
  expect broken_rule("ann", state => state.trees.put("fig", tree))
    == "only the manager changes the station's records"
}
