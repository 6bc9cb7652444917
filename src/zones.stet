// The routes for quiet zones, which keep trees quiet with nobody in the basket.
import error
import format { Flat }
import json { Json }
import server/http { Request, Response, SignedIn, Staff }
import server/verbs { Verbs }
import ./access
import ./checks
import ./clashes { minutes_per_day }
import ./conflicts { IntruderView }
import ./promises
import ./schedules { Days, QuietLength, Schedule }
import ./state { database, State, TreeNames, Zone }
import ./wire { Listing, Paging, WholeMinute }

pub fn add_routes(edit router: http.Router<Text>) {
  router.read("GET /quiet-zones", list)
  router.read("GET /quiet-zones/:id", show)
  router.write("POST /quiet-zones", propose)
  router.write("POST /quiet-zones/:id/confirm", confirm)
  router.write("DELETE /quiet-zones/:id", remove)
}

data ZoneView is Json {
  id: Text,
  study: Text,
  trees: List<Text>,
  start: Moment,
  minutes: Int,
  days: Int,
  confirmed: Bool,
}

fn view(id: Str, zone: Zone) -> ZoneView {
  Schedule { start, minutes, days } = zone.schedule
  ZoneView {
    id,
    study: zone.study_id,
    trees: zone.trees,
    start: wire.moment(start),
    minutes,
    days,
    confirmed: zone.is_confirmed,
  }
}

data FullView is Json { zone: Flat<ZoneView>, visits_in_the_way: List<IntruderView> }

fn full_view(state: State, id: Str, zone: Zone, now: Int) -> FullView {
  visits_in_the_way = conflicts.list_intruders(state, zone, now)
  FullView { zone: Flat(view(id, zone)), visits_in_the_way }
}

fn list(_: SignedIn<Text>, request: Request, paging: Paging) -> Listing<ZoneView> {
  database.read(request, state => {
    rows = state.zones.all_by(it => it.start)
    wire.listing(rows.page(paging.cursor, paging.limit, (id, zone) => view(id, zone)))
  })
}

fn show(_: SignedIn<Text>, request: Request, id: Str) -> FullView {
  now = clashes.minute_of(Clock.now())
  database.read(request, state => full_view(state, id, error.found(state.zones.get(id)), now))
}

data NewZone is Json {
  study: Text,
  trees: TreeNames,
  start: WholeMinute,
  minutes: QuietLength,
  days: Days = 1,
}

fn propose(caller: SignedIn<Text>, request: Request, new: NewZone) -> Response {
  NewZone { study: study_id, trees, start, minutes, days } = new
  if days > 1 and minutes >= minutes_per_day {
    fail error.with_field(error.bad_request("must be under 1440 if the zone repeats"), "minutes")
  }

  zone = Zone { study_id, trees, schedule: Schedule { start: wire.minute(start), minutes, days } }
  database.write(request, caller, (state, tx) => {
    study = state.studies.get(zone.study_id) else fail checks.unknown("study")
    checks.check_trees(state, zone.trees)
    checks.check_confirmed(study)
    access.check_may_act_for(tx, study)
    now = clashes.minute_of(tx.now)
    if zone.schedule.is_over(now) {
      fail error.conflict("none of the zone's quiet is still to come", code: "is_over")
    }

    id = tx.new_id()
    spec before = state
    state.zones.insert(id, zone)
    proof promises.zones_disturb_nothing(before, state, now)
    http.json_of(201, full_view(state, id, zone, now))
  })
}

fn confirm(manager: Staff<Text>, request: Request, id: Str) -> Response {
  database.write(request, manager, (state, tx) => {
    zone = Zone { ..error.found(state.zones.get(id)), is_confirmed: true }
    in_the_way = conflicts.list_intruders(state, zone, clashes.minute_of(tx.now))
    if not in_the_way.is_empty() { return conflicts.refuse_zone(in_the_way) }

    state.zones.put(id, zone)
    http.json_of(200, FullView { zone: Flat(view(id, zone)), visits_in_the_way: [] })
  })
}

fn remove(caller: SignedIn<Text>, request: Request, id: Str) -> Response {
  database.write(request, caller, (state, tx) => {
    zone = error.found(state.zones.get(id))
    access.check_may_act_for(tx, state.study(zone.study_id))
    state.zones.remove(id)
    http.empty(204)
  })
}
