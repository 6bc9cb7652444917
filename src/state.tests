// These tests break each rule in `State.rules` on purpose. The routes never do, so nothing else
// would notice if a rule were weakened or removed.

const slight = Disturbance { reach: 5, lingers: 10 }

const fig = Tree {
  position: Position { bearing: 10, distance: 20 },
  is_set_aside: false,
  cuttings_per_season: 5,
}

fn study_of(researcher: Str, is_confirmed: Bool) -> Study {
  quiet = Quiet { before: 60, after: 0 }
  Study {
    name: "birds",
    researcher_id: researcher,
    researcher_name: researcher,
    quiet,
    is_confirmed,
  }
}

fn visit(study_id: Str, start: Minute) -> Visit {
  Visit { trip: Trip { study_id, activity: "watch", trees: ["fig"], minutes: 30 }, start }
}

// Each study's id is its researcher's, and only Cy's isn't confirmed. Ann has made one visit,
// and booked another.
fn station() -> State {
  var state = State { crane: Crane { parking: 90, swing: slight } }
  state.trees.put("fig", fig)
  state.activities.put("watch", Activity { takes: :nothing, work: slight })
  state.activities.put("fog", Activity { takes: :samples, work: slight })
  state.visits.put("begun", visit("ann", 0))
  state.visits.put("booked", visit("ann", 1_000))
  for id in ["ann", "bo", "cy"] { state.studies.put(id, study_of(id, id != "cy")) }
  state
}

// Returns the name of the rule that refuses this edit, if any does.
fn broken_rule(user_id: Str, make_edit: fn(edit State)) -> Text? {
  broken_rule_from(_ => {}, user_id, make_edit)
}

fn broken_rule_from(prepare: fn(edit State), user_id: Str, make_edit: fn(edit State)) -> Text? {
  broken_rule_at(0s, prepare, user_id, make_edit)
}

fn broken_rule_at(
  time: Duration,
  prepare: fn(edit State),
  user_id: Str,
  make_edit: fn(edit State),
) -> Text? {
  var before = station()
  prepare(edit before)
  role = if user_id == "manager" { manager_role } else { 0 }
  var after = copy before, tx = saved_state.fake_tx(user_id, Moment.epoch() + time, role)
  make_edit(edit after)
  saved_state.run_rules(before, after, edit tx)
  tx.broken_rule.map(e => "{e.text()}")
}

type Record = crane | tree | activity

fn change_record(edit state: State, record: Record) {
  match record {
    :crane => state.crane = Crane { parking: 0, swing: slight }
    :tree => state.trees.put("new", fig)
    :activity => state.activities.put("new", Activity { takes: :nothing, work: slight })
  }
}

test "only the manager changes the station's records" {
  record = each(Record.all)
  expect broken_rule("manager", state => change_record(edit state, record)) is none
  expect broken_rule("ann", state => change_record(edit state, record))
    == "only the manager changes the station's records"
}

test "a researcher changes only their own studies" {
  rule = "a researcher changes only their own studies"
  expect broken_rule(each("cy", "manager"), state => state.studies.remove("cy")) is none
  expect broken_rule("bo", state => state.studies.remove("cy")) == rule
  expect broken_rule("bo", state => state.studies.put("new", study_of("ann", false))) == rule
}

test "only the manager confirms a study" {
  expect broken_rule("manager", state => state.studies.put("cy", study_of("cy", true))) is none
  expect broken_rule("cy", state => state.studies.put(each("cy", "new"), study_of("cy", true)))
    == "only the manager confirms a study"
}

test "the quiet that a study needs never changes" {
  careless = Study { ..study_of("ann", true), quiet: none }
  expect broken_rule("manager", state => state.studies.put("ann", careless))
    == "the quiet that a study needs never changes"
}

fn propose_many(edit state: State, count: Int) {
  for i in 0..count { state.studies.put("{i}", study_of("ann", false)) }
}

test "a researcher has at most 1,000 studies" {
  expect broken_rule("ann", state => propose_many(edit state, 999)) is none
  expect broken_rule("ann", state => propose_many(edit state, 1_000))
    == "You have too many studies."
}

test "only a confirmed study has visits" {
  rule = "only a confirmed study has visits"
  expect broken_rule("cy", state => state.visits.put("new", visit("cy", 5_000))) == rule
  expect broken_rule("manager", state => state.studies.put("ann", study_of("ann", false))) == rule
  expect broken_rule("ann", state => state.studies.remove("ann")) == rule
}

test "a new visit clashes with no other" {
  rule = "a new visit clashes with no other"
  expect broken_rule("bo", state => state.visits.put("new", visit("bo", each(900, 1_100)))) is none
  expect broken_rule("bo", state => state.visits.put("new", visit("bo", each(901, 1_099)))) == rule
  expect broken_rule("ann", state => state.visits.put("new", visit("ann", 1_029))) == rule
}

test "only its researcher or the manager books or cancels a visit" {
  rule = "only its researcher or the manager books, hands over, ends or cancels a visit"
  expect broken_rule(each("ann", "manager"), state => state.visits.remove("booked")) is none
  expect broken_rule("bo", state => state.visits.remove("booked")) == rule
  expect broken_rule("bo", state => state.visits.put("new", visit("ann", 5_000))) == rule
}

test "a visit that has begun stays on the calendar" {
  rule = "a visit that has begun can only be ended, at the present minute"
  expect broken_rule("manager", state => state.visits.remove("begun")) == rule
  expect broken_rule("ann", state => state.visits.put("begun", visit("ann", 5_000))) == rule
}

fn hand_to_bo(edit state: State) { state.visits.put("booked", visit("bo", 1_000)) }

test "only the manager, or a researcher who has both studies, hands a visit over" {
  expect broken_rule("manager", hand_to_bo) is none
  expect broken_rule_from(
    state => state.studies.put("bo", study_of("ann", true)),
    "ann",
    hand_to_bo,
  ) is none
  expect broken_rule(each("ann", "bo"), hand_to_bo)
    == "only its researcher or the manager books, hands over, ends or cancels a visit"
}

test "a visit that has begun stays with its study" {
  expect broken_rule("manager", state => state.visits.put("begun", visit("bo", 0)))
    == "a visit that has begun can only be ended, at the present minute"
}

test "a visit changes only by a hand-over or an ending" {
  handed = visit("bo", 1_000)
  edited = each(visit("bo", 1_001), Visit { ..handed, trip: Trip { ..handed.trip, minutes: 31 } })
  expect broken_rule("manager", state => state.visits.put("booked", edited))
    == "a visit changes only by a hand-over or an ending"
}

fn lasting(visit: Visit, minutes: Length) -> Visit {
  Visit { ..visit, trip: Trip { ..visit.trip, minutes } }
}

// It's minute 9 of the visit that has begun.
fn broken_by_ending(user_id: Str, ended: Visit) -> Text? {
  broken_rule_at(9m, _ => {}, user_id, state => state.visits.put("begun", ended))
}

test "only its researcher or the manager ends a visit" {
  ended = lasting(visit("ann", 0), 10)
  expect broken_by_ending(each("ann", "manager"), ended) is none
  expect broken_by_ending("bo", ended)
    == "only its researcher or the manager books, hands over, ends or cancels a visit"
}

test "a visit is ended just when the present minute is, and nothing else about it changes" {
  wrong = each(
    lasting(visit("ann", 0), 9),
    lasting(visit("ann", 0), 11),
    lasting(visit("bo", 0), 10),
    lasting(visit("ann", 1), 9),
  )
  expect broken_by_ending("manager", wrong)
    == "a visit that has begun can only be ended, at the present minute"
}

test "ending a visit that's over doesn't lengthen it" {
  longer = lasting(visit("ann", 0), 31)
  expect broken_rule_at(30m, _ => {}, "manager", state => state.visits.put("begun", longer))
    == "a visit that has begun can only be ended, at the present minute"
}

test "a visit is booked before it begins" {
  start = each(0, 1)
  broken = broken_rule_from(
    state => state.visits.remove("begun"),
    "ann",
    state => state.visits.put("new", visit("ann", start)),
  )
  expect broken == if start == 0 { some("a visit is booked before it begins") } else { none }
}

// They're a year apart, so that each is quick to check.
fn book_many(edit state: State, count: Int) {
  for year in 1..=count { state.visits.put("{year}", visit("ann", year * 525_600)) }
}

test "a study has at most 1,000 visits to come" {
  expect broken_rule("ann", state => book_many(edit state, 999)) is none
  expect broken_rule("ann", state => book_many(edit state, 1_000))
    == "The study has too many visits to come."
}

fn set_aside(edit state: State) { state.trees.put("fig", Tree { ..fig, is_set_aside: true }) }

fn book_fogging(edit state: State) {
  watching = visit("bo", 5_000)
  state.visits.put("new", Visit { ..watching, trip: Trip { ..watching.trip, activity: "fog" } })
}

test "a tree that's set aside isn't sampled" {
  rule = "a tree that's set aside isn't sampled"
  expect broken_rule("manager", set_aside) is none and broken_rule("bo", book_fogging) is none
  expect broken_rule_from(set_aside, "bo", book_fogging) == rule
  expect broken_rule_from(book_fogging, "manager", set_aside) == rule
}

test "what a booked activity takes never changes" {
  cutting = Activity { takes: :cuttings, work: slight }
  expect broken_rule("manager", state => state.activities.put("fog", cutting)) is none
  expect broken_rule("manager", state => state.activities.put("watch", cutting))
    == "what a booked activity takes never changes"
}

const fog = Activity { takes: :samples, work: slight }

fn retire_fog(edit state: State) {
  state.activities.put("fog", Activity { ..fog, is_retired: true })
}

test "no visit is booked with a retired activity" {
  expect broken_rule_from(book_fogging, "manager", retire_fog) is none
  expect broken_rule_from(retire_fog, each("bo", "manager"), book_fogging)
    == "no visit is booked with a retired activity"
}

test "a retired activity never comes back" {
  rule = "a retired activity never comes back"
  expect broken_rule_from(retire_fog, "manager", state => state.activities.put("fog", fog)) == rule
  expect broken_rule_from(retire_fog, "manager", state => state.activities.remove("fog")) == rule
}

// Bo is in the palm just before Ann's visit to the fig, which is out of his reach.
fn book_palm(edit state: State) {
  state.trees.put("palm", Tree { ..fig, position: Position { bearing: 100, distance: 20 } })
  trip = Trip { study_id: "dee", activity: "watch", trees: ["palm"], minutes: 30 }
  state.studies.put("dee", Study { ..study_of("bo", true), quiet: none })
  state.visits.put("palm", Visit { trip, start: 970 })
}

test "a tree that a visit names is never removed" {
  rule = "a tree that a visit names is never removed"
  expect broken_rule_from(
    state => state.trees.put("palm", fig),
    "manager",
    state => state.trees.remove("palm"),
  ) is none
  expect broken_rule_from(book_palm, "manager", state => state.trees.remove("palm")) == rule
  expect broken_rule_from(
    state => state.visits.remove("booked"),
    "manager",
    state => state.trees.remove("fig"),
  ) == rule
}

fn correct(edit state: State, record: Record, is_harmful: Bool) {
  work = Disturbance { ..slight, reach: if is_harmful { 50 } else { 6 } }
  position = Position { bearing: if is_harmful { 10 } else { 101 }, distance: 20 }
  match record {
    :crane => state.crane = Crane { parking: 90, swing: work }
    :tree => state.trees.put("palm", Tree { ..fig, position })
    :activity => state.activities.put("watch", Activity { takes: :nothing, work })
  }
}

test "a correction makes no visits clash" {
  record = each(Record.all)
  expect broken_rule_from(book_palm, "manager", state => correct(edit state, record, false)) is none
  expect broken_rule_from(book_palm, "manager", state => correct(edit state, record, true))
    == "a correction makes no visits clash"
}

fn add_season(edit state: State, name: Str, from: Minute, until: Minute) {
  state.seasons.put(name, Season { from, until })
}

fn add_wet_season(edit state: State) { add_season(edit state, "wet", 2_000, 9_000) }

test "only the manager changes the seasons, and they don't overlap" {
  expect broken_rule("ann", add_wet_season) == "only the manager changes the station's records"
  for (from, until, is_apart) in [(0, 2_000, true), (0, 2_001, false), (8_999, 9_999, false)] {
    broken = broken_rule_from(
      add_wet_season,
      "manager",
      state => add_season(edit state, "dry", from, until),
    )
    expect broken == if is_apart { none } else { some("seasons don't overlap") }
  }
}

fn cut_fig(edit state: State, start: Minute, cuttings_per_tree: Cuttings, season: Text?) {
  trip = Trip { study_id: "bo", activity: "cut", trees: ["fig"], minutes: 30, cuttings_per_tree }
  state.visits.put("{start}", Visit { trip, start, season })
}

// Three of the fig's five cuttings are booked, at minute 3,000.
fn start_cutting(edit state: State) {
  add_wet_season(edit state)
  state.activities.put("cut", Activity { takes: :cuttings, work: slight })
  cut_fig(edit state, 3_000, 3, "wet")
}

fn after_cutting(make_edit: fn(edit State)) -> Text? {
  broken_rule_from(start_cutting, "manager", make_edit)
}

test "cuttings are within a tree's seasonal count" {
  rule = "cuttings are within a tree's seasonal count"
  expect after_cutting(state => cut_fig(edit state, 8_970, 2, "wet")) is none
  expect after_cutting(state => cut_fig(edit state, 8_970, each(0, 3), "wet")) == rule
  expect after_cutting(state => cut_fig(edit state, 8_971, 2, "wet")) == rule
  expect after_cutting(state => cut_fig(edit state, 8_970, 2, none)) == rule
  expect after_cutting(state => state.trees.put("fig", Tree { ..fig, cuttings_per_season: 3 }))
    is none
  expect after_cutting(state => state.trees.put("fig", Tree { ..fig, cuttings_per_season: 2 }))
    == rule
}

test "a season holds the visits that count toward it" {
  rule = "a season holds the visits that count toward it"
  expect after_cutting(state => add_season(edit state, "wet", 3_000, 3_030)) is none
  expect after_cutting(state => add_season(edit state, "wet", 3_001, 9_000)) == rule
  expect after_cutting(state => add_season(edit state, "wet", 2_000, 3_029)) == rule
  expect after_cutting(state => state.seasons.remove("wet")) == rule
}

// As if the count had been lowered while the season was over.
fn overcut(edit state: State) {
  start_cutting(edit state)
  state.trees.put("fig", Tree { ..fig, cuttings_per_season: 2 })
}

test "a season is only reopened within its trees' counts" {
  expect after_cutting(state => add_season(edit state, "wet", 2_000, 9_500)) is none
  expect broken_rule_from(overcut, "manager", state => add_season(edit state, "wet", 2_000, 9_500))
    == "a season is only reopened within its trees' counts"
}

// ## Quiet zones

// The fig is quiet from minute 6,000 to 6,100, and again a day later.
fn zone_of(study_id: Str, is_confirmed: Bool = false) -> Zone {
  schedule = Schedule { start: 6_000, minutes: 100, days: 2 }
  Zone { study_id, trees: ["fig"], schedule, is_confirmed }
}

fn propose_zone(edit state: State) { state.zones.put("dawn", zone_of("bo")) }

fn confirm_zone(edit state: State) { state.zones.put("dawn", zone_of("bo", is_confirmed: true)) }

fn remove_zone(edit state: State) { state.zones.remove("dawn") }

test "only its researcher or the manager proposes or removes a zone" {
  rule = "only its researcher or the manager proposes or removes a zone"
  allowed = each("bo", "manager")
  expect broken_rule(allowed, propose_zone) is none
  expect broken_rule_from(confirm_zone, allowed, remove_zone) is none
  expect broken_rule("ann", propose_zone) == rule
  expect broken_rule_from(confirm_zone, "ann", remove_zone) == rule
}

test "only the manager confirms a zone" {
  rule = "only the manager confirms a zone"
  expect broken_rule_from(propose_zone, "manager", confirm_zone) is none
  expect broken_rule_from(propose_zone, "bo", confirm_zone) == rule
  expect broken_rule("bo", confirm_zone) == rule
}

test "a zone is never edited" {
  edited = each(zone_of("bo"), zone_of("ann", is_confirmed: true))
  expect broken_rule_from(confirm_zone, "manager", state => state.zones.put("dawn", edited))
    == "a zone is never edited"
}

test "only a confirmed study has zones" {
  rule = "only a confirmed study has zones"
  expect broken_rule("cy", state => state.zones.put("new", zone_of("cy"))) == rule
  expect broken_rule_from(propose_zone, "bo", state => state.studies.remove("bo")) == rule
}

fn propose_palm(edit state: State) {
  state.zones.put("palm", Zone { ..zone_of("bo"), trees: ["fig", "palm"] })
}

test "a zone's trees are on record" {
  rule = "a zone's trees are on record"
  expect broken_rule("bo", propose_palm) == rule
  expect broken_rule_from(
    state => {
      state.trees.put("palm", fig)
      propose_palm(edit state)
    },
    "manager",
    state => state.trees.remove("palm"),
  ) == rule
}

test "no visit disturbs a confirmed zone, whichever comes first" {
  (start, is_clear) = each((5_960, true), (5_961, false), (7_539, false), (7_540, true))
  wanted: Text? = if is_clear { none } else { "no visit disturbs a confirmed zone" }
  new = visit("ann", start)
  expect broken_rule_from(confirm_zone, "ann", state => state.visits.put("new", new)) == wanted
  expect broken_rule_from(state => state.visits.put("new", new), "manager", confirm_zone) == wanted
  expect broken_rule_from(propose_zone, "ann", state => state.visits.put("new", new)) is none
}

// Dee is in the palm during Bo's zone, and Ann has nothing booked.
fn book_palm_in_zone(edit state: State) {
  book_palm(edit state)
  confirm_zone(edit state)
  state.visits.remove("booked")
  expect state.visits.update("palm", it => { it.start = 6_000 })
}

test "a correction makes no visit clash with a zone" {
  (record, is_harmful) = (each(Record.all), each(false, true))
  broken =
    broken_rule_from(book_palm_in_zone, "manager", state => correct(edit state, record, is_harmful))
  expect broken == if is_harmful { some("a correction makes no visits clash") } else { none }
}
