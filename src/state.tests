// These tests break each rule in `State.rules` on purpose. The routes never do, so nothing else
// would notice if a rule were weakened or removed.

// Returns the name of the rule that refuses this edit, if any does.
fn broken_rule(user_id: Str, make_edit: fn(edit State)) -> Text? {
  before = State {}
  role = if user_id == "manager" { manager_role } else { 0 }
  var after = copy before, tx = saved_state.fake_tx(user_id, Moment.epoch(), role)
  make_edit(edit after)
  saved_state.run_rules(before, after, edit tx)
  tx.broken_rule.map(e => "{e.text()}")
}

const slight = Disturbance { reach: 5, lingers: 10 }
const fig = Tree { position: Position { bearing: 10, distance: 20 } }

type Record = crane | tree | activity

fn change_record(edit state: State, record: Record) {
  match record {
    :crane => state.crane = Crane { parking: 0, swing: slight }
    :tree => state.trees.put("new", fig)
    :activity => state.activities.put("new", Activity { takes: :nothing, work: slight })
  }
}

test "only the manager changes the station's records" {
  record = each(Record.all)
  expect broken_rule("manager", state => change_record(edit state, record)) is none
  expect broken_rule("ann", state => change_record(edit state, record))
    == "only the manager changes the station's records"
}
