// The manager has to get an answer on a full calendar, whatever its shape. These calendars are
// written straight into the State, since booking them takes minutes. A test counts CPU time in
// steps, so the results don't depend on the machine.
import random
import tasks
import server/saved_state
import ./clashes { Disturbance, longest_wait, Quiet, Wait }
import ./geometry { Bearing, Meters, Position, Tenths }
import ./state { Activity, manager_role, Name, Season, Study, Tree }

fn tree_at(tenths: Int, meters: Int) -> Tree {
  bearing = Bearing(Tenths.units(tenths % 3_600))
  position = Position { bearing, distance: Meters(Tenths.units(10 * meters)) }
  Tree { position, is_set_aside: false, cuttings_per_season: 1_000_000 }
}

const snip = Activity { takes: :cuttings, work: Disturbance { reach: 3, lingers: 0 } }

fn empty_station() -> State {
  var state = State { crane: Crane { parking: 340, swing: Disturbance { reach: 2, lingers: 10 } } }
  state.activities.put("snip", snip)
  state.seasons.put("all", Season { from: 0, until: last_minute })
  state
}

fn State.add_study(edit self, id: Str, quiet: Quiet?) {
  study = Study { name: "a study", researcher_id: "", researcher_name: "", quiet }
  @studies.put(id, Study { ..study, is_confirmed: true })
}

fn State.add_visit(edit self, study_id: Str, take trees: List<Name>, minutes: Int, start: Int) {
  trip = Trip { study_id, activity: "snip", trees, minutes, cuttings_per_tree: 1 }
  @visits.put("{start}", Visit { trip, start: 1_440 + start, season: "all" })
}

// Studies take turns, eight visits a day, and each needs 15 minutes of quiet on either side.
fn shared_trees(studies: Int, trees: Int, visits: Int, trees_of: fn(Int) -> List<Int>) -> State {
  var state = empty_station()
  for n in 0..trees { state.trees.put("t{n}", tree_at(1_375 * n, 10 + n % 40)) }
  for n in 0..studies { state.add_study("{n}", Quiet { before: 15, after: 15 }) }
  for i in 0..visits {
    names = trees_of(i).map(n => Name("t{n}"))
    state.add_visit("{i % studies}", names, 60, i / 8 * 1_440 + i % 8 * 90)
  }

  state
}

// Each of 40 studies gets around all 600 trees.
fn two_busy_years() -> State {
  shared_trees(40, 600, 5_840, i => List.filled_by(10, n => 10 * (i / 40) % 600 + n))
}

// One study keeps 990 trees quiet, while others make 4,000 visits to 30 more.
fn long_quiet() -> State {
  var state = empty_station()
  for n in 0..990 {
    state.trees.put("q{n}", tree_at(900 + n / 30 * 10, 20 + n % 30))
  }

  for n in 0..30 { state.trees.put("t{n}", tree_at(3_000 + n * 10, 30)) }
  state.add_study("quiet", Quiet { before: longest_wait, after: longest_wait })
  for n in 0..4 { state.add_study("{n}", none) }
  for i in 0..33 {
    state.add_visit("quiet", List.filled_by(30, n => Name("q{30 * i + n}")), 10, 10 * i)
  }

  for i in 33..4_033 {
    state.add_visit("{i % 4}", List.filled_by(30, n => Name("t{n}")), 10, 10 * i)
  }

  state
}

// Does what a route and then the store would, and returns whether the change is accepted.
fn is_accepted(before: State, after: State, record: Record, cpu: Duration) -> Bool {
  tasks.isolated(tasks.Limits { cpu: :total(cpu) }, () => {
    if not stranded_by(before, after, record, 0).is_empty() { return false }
    var tx = saved_state.fake_tx("manager", Moment.epoch(), manager_role)
    saved_state.run_rules(before, after, edit tx)
    expect tx.broken_rule is none
    true
  })
}

type Correction = crane(Crane) | work(Disturbance) | move(Position)

fn State.accepts(self, correction: Correction) -> Bool {
  var after = copy self
  record: Record = match correction {
    :crane(crane) => {
      after.crane = crane
      :crane
    }
    :work(work) => {
      after.activities.put("snip", Activity { ..snip, work })
      :activity("snip")
    }
    :move(position) => {
      after.trees.put("t0", Tree { ..@tree("t0"), position })
      :tree("t0")
    }
  }

  // A route allows ten seconds, but a real machine may be slow, and other writers have to wait.
  is_accepted(self, after, record, cpu: 2s)
}

fn swings_linger(lingers: Wait) -> Correction {
  :crane(Crane { parking: 340, swing: Disturbance { reach: 2, lingers } })
}

test "corrections are answered with two busy years booked" {
  set_time_limit(120s)
  state = two_busy_years()
  expect state.accepts(:move(Position { bearing: 0, distance: 10.5 }))
  expect state.accepts(:work(Disturbance { reach: 4, lingers: 0 }))
  expect state.accepts(:work(Disturbance { reach: 1_000, lingers: 15 }))
  expect not state.accepts(:work(Disturbance { reach: 0, lingers: longest_wait }))
  expect state.accepts(swings_linger(15)) and not state.accepts(swings_linger(16))
}

test "corrections are answered while 990 trees need quiet" {
  set_time_limit(120s)
  state = long_quiet()
  expect state.accepts(:move(Position { bearing: 300, distance: 30.5 }))
  expect not state.accepts(:move(Position { bearing: 100, distance: 30 }))
  expect state.accepts(:work(Disturbance { reach: 4, lingers: 0 }))
  expect state.accepts(:work(Disturbance { reach: 43.7, lingers: longest_wait }))
  expect not state.accepts(:work(Disturbance { reach: 43.8, lingers: 0 }))
  expect state.accepts(swings_linger(15))
}

test "any correction is answered, however the studies share the trees" (
  seed: u64,
  correction: Correction,
) {
  set_time_limit(120s)
  var rng = random.new(seed)
  for (studies, trees, trees_per_visit) in [(2, 30, 30), (40, 600, 30), (400, 3_000, 10)] {
    numbers = List.filled_by(trees, n => n)
    state = shared_trees(studies, trees, 2_000, _ => rng.sample(numbers, trees_per_visit))
    expect state.accepts(swings_linger(15))
    _ = state.accepts(correction)
  }
}

test "adding a record doesn't read the calendar" {
  set_time_limit(120s)
  before = two_busy_years()
  var with_tree = copy before, with_activity = copy before
  with_tree.trees.put("kapok", Tree { ..tree_at(50, 5), is_set_aside: true })
  with_activity.activities.put("prune", snip)
  for (after, record) in [
    (with_tree, Record.tree("kapok")),
    (with_activity, Record.activity("prune")),
  ] {
    too_little_to_read_it = tasks.Limits { cpu: :total(1ms) }
    expect tasks.isolated(
      too_little_to_read_it,
      () => stranded_by(before, after, record, 0).is_empty(),
    )

    // In a test, the store itself looks at every row before it runs the rules.
    expect is_accepted(before, after, record, cpu: 100ms)
  }
}
