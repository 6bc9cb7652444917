// The routes for the station's records, which the manager keeps and every researcher may read.
import error
import format { Flat }
import json { Json }
import server/http { Request, Response, SignedIn, Staff }
import server/saved_state { Tx }
import server/verbs { Verbs }
import ./clashes { Crane, Disturbance, Wait }
import ./conflicts
import ./corrections { Record }
import ./geometry { Bearing, Meters, Position }
import ./promises
import ./seasons
import ./spelling
import ./state { Activity, Cuttings, database, Name, Season, State, Takes, Tree }
import ./wire { Listing, Paging, WholeMinute }

pub fn add_routes(edit router: http.Router<Text>) {
  router.read("GET /crane", show_crane)
  router.read("GET /trees", list_trees)
  router.write("DELETE /trees/:name", remove_tree)
  router.read("GET /activities", list_activities)
  router.write("POST /activities/:name/retire", retire_activity)
  router.read("GET /seasons", list_seasons)
  router.write("PUT /seasons/:name", put_season)
  router.write("DELETE /seasons/:name", remove_season)

  // A correction is checked against the whole calendar, so it gets more than the usual second.
  router.with(http.Options { cpu: 10s }, group => {
    group.write("PUT /crane", put_crane)
    group.write("PUT /trees/:name", put_tree)
    group.write("PUT /activities/:name", put_activity)
  })
}

// A mistyped name adds a record, and `added` is how the manager can tell that from a correction.
data Recorded<View> { record: Flat<View>, added: Bool }
Recorded<View: Json> is Json

// Makes a change to one record, unless it would put booked visits in the wrong.
fn correct<T: Json>(
  edit state: State,
  tx: Tx,
  record: Record,
  view: T,
  change: fn(edit State),
) -> Response {
  before = copy state
  change(edit state)
  stranded = corrections.stranded_by(before, state, record, clashes.minute_of(tx.now))
  if stranded.is_empty() { return http.json_of(200, view) }

  // The store would undo a refused change anyway, but the proofs of the rules don't count on that.
  refusal = conflicts.refuse_correction(state, stranded)
  state = before
  refusal
}

// ## The crane

data CraneForm is Json { parking_bearing: Bearing, swing_reach: Meters, swing_linger_minutes: Wait }

fn show_crane(_: SignedIn<Text>) -> CraneForm {
  Crane { parking, swing } = error.found(database.state().crane)
  CraneForm {
    parking_bearing: parking,
    swing_reach: swing.reach,
    swing_linger_minutes: swing.lingers,
  }
}

fn put_crane(manager: Staff<Text>, request: Request, form: CraneForm) -> Response {
  swing = Disturbance { reach: form.swing_reach, lingers: form.swing_linger_minutes }
  crane = Crane { parking: form.parking_bearing, swing }
  database.write(request, manager, (state, tx) => {
    correct(edit state, tx, :crane, form, it => it.crane = crane)
  })
}

// ## Trees

// No field has a default, so that correcting a position can't lift a tree's protection.
data TreeForm is Json {
  bearing: Bearing,
  distance: Meters,
  set_aside: Bool,
  cuttings_per_season: Cuttings,
}

data TreeView is Json {
  name: Text,
  bearing: Bearing,
  distance: Meters,
  set_aside: Bool,
  cuttings_per_season: Int,
}

fn tree_view(name: Str, tree: Tree) -> TreeView {
  Tree { position: Position { bearing, distance }, is_set_aside, cuttings_per_season } = tree
  TreeView { name, bearing, distance, set_aside: is_set_aside, cuttings_per_season }
}

fn list_trees(_: SignedIn<Text>, request: Request, paging: Paging) -> Listing<TreeView> {
  database.read(request, state => {
    wire.listing(
      state.trees.all().page(paging.cursor, paging.limit, (name, tree) => tree_view(name, tree))
    )
  })
}

fn put_tree(manager: Staff<Text>, request: Request, name: Name, form: TreeForm) -> Response {
  position = Position { bearing: form.bearing, distance: form.distance }
  tree = Tree {
    position,
    is_set_aside: form.set_aside,
    cuttings_per_season: form.cuttings_per_season,
  }

  database.write(request, manager, (state, tx) => {
    if spelling.find_twin(state.trees, name) is some(other) { return spelling.refuse(other) }
    reply = Recorded { record: Flat(tree_view(name, tree)), added: not state.trees.has(name) }
    correct(edit state, tx, :tree(name), reply, it => it.trees.put(name, tree))
  })
}

// The proof that the route keeps the promises needs this claim.
fn remove_unvisited_tree(edit state: State, name: Str) {
  proved require every id: Text {
    if state.visits.row(id) is some(visit) {
      every tree in visit.trip.trees { tree != name }
    }
  }

  claim every now: Int {
    if promises.has_no_clash(old state, now) { promises.has_no_clash(state, now) }
  }

  state.trees.remove(name)
}

fn remove_tree(manager: Staff<Text>, request: Request, name: Name) -> Response {
  database.write(request, manager, (state, _) => {
    if not state.trees.has(name) { fail error.not_found() }
    if state.is_visited(name) {
      fail error.conflict("a visit names the tree", code: "has_visits")
    }

    if state.is_in_a_zone(name) {
      fail error.conflict("a quiet zone names the tree", code: "has_zones")
    }

    remove_unvisited_tree(edit state, name)
    http.empty(204)
  })
}

// ## Activities

data ActivityForm is Json { takes: Takes, reach: Meters, linger_minutes: Wait }

data ActivityView is Json {
  name: Text,
  takes: Takes,
  reach: Meters,
  linger_minutes: Wait,
  retired: Bool,
}

fn activity_view(name: Str, activity: Activity) -> ActivityView {
  Activity { takes, work, is_retired } = activity
  ActivityView { name, takes, reach: work.reach, linger_minutes: work.lingers, retired: is_retired }
}

fn list_activities(_: SignedIn<Text>, request: Request, paging: Paging) -> Listing<ActivityView> {
  database.read(request, state => {
    rows = state.activities.all()
    wire.listing(rows.page(paging.cursor, paging.limit, (name, row) => activity_view(name, row)))
  })
}

fn put_activity(
  manager: Staff<Text>,
  request: Request,
  name: Name,
  form: ActivityForm,
) -> Response {
  work = Disturbance { reach: form.reach, lingers: form.linger_minutes }
  database.write(request, manager, (state, tx) => {
    if spelling.find_twin(state.activities, name) is some(other) { return spelling.refuse(other) }

    // Otherwise visits that were booked to watch could turn into ones that sample.
    if state.activities.get(name)?.takes != form.takes and state.is_booked(name) {
      fail error.conflict(
        "Visits have been booked for this activity, so what it takes can't change."
      )
    }

    is_retired = state.activities.get(name)?.is_retired == true
    activity = Activity { takes: form.takes, work, is_retired }
    view = activity_view(name, activity)
    reply = Recorded { record: Flat(view), added: not state.activities.has(name) }
    correct(edit state, tx, :activity(name), reply, it => it.activities.put(name, activity))
  })
}

data Retired is Json { activity: Flat<ActivityView>, visits_to_come: List<Text> }

fn retire_activity(manager: Staff<Text>, request: Request, name: Name) -> Response {
  database.write(request, manager, (state, tx) => {
    activity = Activity { ..error.found(state.activities.get(name)), is_retired: true }
    state.activities.put(name, activity)
    visits_to_come = state.visits_to_come_with(name, clashes.minute_of(tx.now))
    http.json_of(200, Retired { activity: Flat(activity_view(name, activity)), visits_to_come })
  })
}

// ## Seasons

data SeasonForm is Json { from: WholeMinute, until: WholeMinute }
data SeasonView is Json { name: Text, from: Moment, until: Moment }

fn season_view(name: Str, season: Season) -> SeasonView {
  SeasonView { name, from: wire.moment(season.from), until: wire.moment(season.until) }
}

fn list_seasons(_: SignedIn<Text>, request: Request, paging: Paging) -> Listing<SeasonView> {
  database.read(request, state => {
    rows = state.seasons.all()
    wire.listing(rows.page(paging.cursor, paging.limit, (name, row) => season_view(name, row)))
  })
}

fn explain(refusal: seasons.Refusal) -> error.Error {
  match refusal {
    :overlaps_another => error.conflict("That overlaps another season.")
    :strands_cuttings => error.conflict("That would leave booked cuttings outside their season.")
    :over_a_count => error.conflict("That season has more cuttings than a tree's count now allows.")
  }
}

fn put_season(manager: Staff<Text>, request: Request, name: Name, form: SeasonForm) -> Response {
  (from, until) = (wire.minute(form.from), wire.minute(form.until))
  if until <= from {
    fail error.with_field(error.bad_request("must be after `from`"), "until")
  }

  season = Season { from, until }
  database.write(request, manager, (state, tx) => {
    if spelling.find_twin(state.seasons, name) is some(other) { return spelling.refuse(other) }
    reply = Recorded { record: Flat(season_view(name, season)), added: not state.seasons.has(name) }
    seasons.put(edit state, name, season, clashes.minute_of(tx.now)) catch e { fail explain(e) }
    http.json_of(200, reply)
  })
}

fn remove_season(manager: Staff<Text>, request: Request, name: Name) -> Response {
  database.write(request, manager, (state, _) => {
    if not state.seasons.has(name) { fail error.not_found() }
    seasons.remove(edit state, name) catch e { fail explain(e) }
    http.empty(204)
  })
}
