// The routes for finding times, for booking, handing over and ending visits, and for reading the
// calendar.
import error
import json { Json }
import server/http { Request, Response, SignedIn }
import server/verbs { Verbs }
import ./access
import ./bookings
import ./calendar
import ./checks
import ./clashes { Length, minutes_per_day }
import ./conflicts { Conflict, StudyInTheWay }
import ./spans { Span }
import ./state {
  Activity, Cuttings, database, max_visits_to_come, Name, State, too_many_visits, TreeNames, Trip,
  Visit,
}
import ./trips
import ./wire { Listing, PageSize, WholeMinute }

pub fn add_routes(edit router: http.Router<Text>) {
  router.read("GET /visits", list)
  router.read("GET /visits/:id", show)
  router.read("POST /workable-times", search)
  router.write("POST /visits", book)
  router.write("POST /visits/:id/hand-over", hand_over)
  router.write("POST /visits/:id/end", end)
  router.write("DELETE /visits/:id", cancel)
}

// ## Reading the calendar

data Period { from: Moment, until: Moment }

data VisitView {
  id: Text,
  study: Text,
  activity: Text,
  trees: List<Text>,
  start: Moment,
  minutes: Int,
  cuttings_per_tree: Int,
  season: Text?,
  quiet_period: Period?,
}

VisitView is Json { writes_null = true }

fn view(state: State, id: Str, visit: Visit) -> VisitView {
  Visit { trip, start, season } = visit
  quiet = calendar.plan(state, trip).quiet_period(start)
  VisitView {
    id,
    study: trip.study_id,
    activity: trip.activity,
    trees: trip.trees,
    start: wire.moment(start),
    minutes: trip.minutes,
    cuttings_per_tree: trip.cuttings_per_tree,
    season,
    quiet_period: quiet.map(it => Period {
      from: wire.moment(it.from),
      until: wire.moment(it.until),
    }),
  }
}

data Wanted is http.Query { from: WholeMinute?, cursor: Text = "", limit: PageSize = 50 }

fn list(_: SignedIn<Text>, request: Request, wanted: Wanted) -> Listing<VisitView> {
  from = wanted.from.map(it => wire.minute(it)) else 0
  database.read(request, state => {
    rows = state.visits.all_by(it => it.start).from(from)
    wire.listing(rows.page(wanted.cursor, wanted.limit, (id, visit) => view(state, id, visit)))
  })
}

fn show(_: SignedIn<Text>, id: Str) -> VisitView {
  state = database.state()
  view(state, id, error.found(state.visits.get(id)))
}

// ## Booking

fn check_not_retired(activity: Activity) {
  if activity.is_retired {
    fail error.conflict("the manager has retired this activity", code: "retired")
  }
}

// Refuses a trip that's wrong at any time, whatever else is booked.
fn check_trip(state: State, trip: Trip) {
  study = state.studies.get(trip.study_id) else fail checks.unknown("study")
  activity = state.activities.get(trip.activity) else fail checks.unknown("activity")
  checks.check_trees(state, trip.trees)

  if (activity.takes is :cuttings) != (trip.cuttings_per_tree > 0) {
    problem =
      error.bad_request("must be at least 1 if the activity takes cuttings, and otherwise 0")
    fail error.with_field(problem, "cuttings_per_tree")
  }

  check_not_retired(activity)
  checks.check_confirmed(study)
  if state.crane is none {
    fail error.conflict("the manager hasn't recorded the crane's swing", code: "no_crane")
  }
}

const longest_search = 366 * minutes_per_day

data Search is Json {
  study: Text,
  activity: Name,
  trees: TreeNames,
  minutes: Length,
  cuttings_per_tree: Cuttings = 0,
  from: WholeMinute,
  until: WholeMinute,
}

data Starts { first_start: Moment, last_start: Moment }

data Found is Json {
  workable: List<Starts>,
  conflicts: List<Conflict>,
  conflict_count: Int,
  studies_in_the_way: List<StudyInTheWay>,
}

fn search(_: SignedIn<Text>, request: Request, asked: Search) -> Found {
  Search { study, activity, trees, minutes, cuttings_per_tree, from, until } = asked
  trip = Trip { study_id: study, activity, trees, minutes, cuttings_per_tree }
  window = Span { from: wire.minute(from), until: wire.minute(until) }
  if not (minutes <= window.until - window.from <= longest_search) {
    problem = error.bad_request("the window must hold the visit, and be at most 366 days long")
    fail error.with_field(problem, "until")
  }

  now = clashes.minute_of(Clock.now())
  database.read(request, state => {
    check_trip(state, trip)
    options = trips.search(state, trip, window, now)
    workable = options.workable.map(starts => {
      (first_start, last_start) = wire.first_and_last(starts)
      Starts { first_start, last_start }
    })

    Found {
      workable,
      conflicts: conflicts.list(state, options.obstacles),
      conflict_count: options.obstacles.size,
      studies_in_the_way: conflicts.studies_in_the_way(state, options.obstacles),
    }
  })
}

data NewVisit is Json {
  study: Text,
  activity: Name,
  trees: TreeNames,
  minutes: Length,
  cuttings_per_tree: Cuttings = 0,
  start: WholeMinute,
}

fn book(caller: SignedIn<Text>, request: Request, new: NewVisit) -> Response {
  NewVisit { study, activity, trees, minutes, cuttings_per_tree, start } = new
  trip = Trip { study_id: study, activity, trees, minutes, cuttings_per_tree }
  database.write(request, caller, (state, tx) => {
    check_trip(state, trip)
    access.check_may_act_for(tx, state.study(trip.study_id))
    id = tx.new_id()
    obstacles = bookings.book(edit state, id, trip, wire.minute(start), clashes.minute_of(tx.now))
    if not obstacles.is_empty() {
      return conflicts.refuse(state, obstacles, "the visit can't be booked")
    }

    visit = state.visits.get(id) else panic("it has just been booked")
    http.json_of(201, view(state, id, visit))
  })
}

// ## Handing over, ending and canceling

fn check_not_begun(visit: Visit, now: Moment) {
  if visit.has_begun(now) {
    fail error.conflict("the visit has begun", code: "has_begun")
  }
}

// `State.rules` keeps the quota too, but only once a hand-over's conflicts would have been sent.
fn check_has_room(state: State, study_id: Str, visit: Visit, now: Int) {
  added = if visit.trip.study_id == study_id { 0 } else { 1 }
  if state.count_visits_to_come(study_id, now) + added > max_visits_to_come {
    fail error.conflict(too_many_visits)
  }
}

data HandOver is Json { study: Text }

fn hand_over(caller: SignedIn<Text>, request: Request, id: Str, asked: HandOver) -> Response {
  database.write(request, caller, (state, tx) => {
    visit = error.found(state.visits.get(id))
    study = state.studies.get(asked.study) else fail checks.unknown("study")
    access.check_may_act_for(tx, state.study(visit.trip.study_id))
    access.check_may_act_for(tx, study)
    check_not_begun(visit, tx.now)
    check_not_retired(state.activity(visit.trip.activity))
    checks.check_confirmed(study)
    now = clashes.minute_of(tx.now)
    check_has_room(state, asked.study, visit, now)
    obstacles = bookings.hand_over(edit state, id, asked.study, now)
    if not obstacles.is_empty() {
      return conflicts.refuse(state, obstacles, "the visit can't be handed over")
    }

    handed = state.visits.get(id) else panic("it's still booked")
    http.json_of(200, view(state, id, handed))
  })
}

fn end(caller: SignedIn<Text>, request: Request, id: Str) -> Response {
  database.write(request, caller, (state, tx) => {
    visit = error.found(state.visits.get(id))
    access.check_may_act_for(tx, state.study(visit.trip.study_id))
    if not visit.has_begun(tx.now) {
      fail error.conflict("the visit hasn't begun", code: "not_begun")
    }

    ended = bookings.end(edit state, id, clashes.minute_of(tx.now))
    http.json_of(200, view(state, id, ended))
  })
}

fn cancel(caller: SignedIn<Text>, request: Request, id: Str) -> Response {
  database.write(request, caller, (state, tx) => {
    visit = error.found(state.visits.get(id))
    access.check_may_act_for(tx, state.study(visit.trip.study_id))
    check_not_begun(visit, tx.now)
    state.visits.remove(id)
    http.empty(204)
  })
}
