// Runs the built server on real sockets and files, with the largest visit, the longest quiet and a
// study's whole quota. Tests of behavior, races and failures are in src/main.tests.
import exec
import json { Json }
import time
import unix
import web
import ./service { add_study, hour, log_in, put, start }

const most_trees = 30
const most_visits = 1_000

data Starts { first_start: Moment, last_start: Moment }
data InTheWay { id: Text, conflict_count: Int, trees: List<Text> }

data Found is Json {
  workable: List<Starts>,
  conflicts: List<json.RawJson>,
  conflict_count: Int,
  studies_in_the_way: List<InTheWay>,
}

fn record_station(api: web.Client) {
  put(api, "/crane", `{"parking_bearing":340,"swing_reach":2,"swing_linger_minutes":10}`)
  put(api, "/activities/cut", `{"takes":"cuttings","reach":5,"linger_minutes":129600}`)
  put(api, "/seasons/all", `{"from":"2100-01-01T00:00:00Z","until":"2102-01-01T00:00:00Z"}`)
  for i in 0..most_trees {
    tree = json.object().put("bearing", i * 12).put("distance", 1_000).put("set_aside", false)
    put(api, "/trees/{i}", tree.put("cuttings_per_season", 1_000_000).finish())
  }
}

fn trip(study: Str) -> json.Writer {
  json.object()
    .put("study", study)
    .put("activity", "cut")
    .put("trees", List.filled_by(most_trees, i => "{i}"))
    .put("minutes", 60)
    .put("cuttings_per_tree", 1)
}

// Returns false if it's refused with 409.
fn book(api: web.Client, study: Str, at: Moment) -> Bool {
  visit = trip(study).put("start", time.format(at)).finish()
  match api.send("/visits", web.Request { method: "POST", body: :json(visit) }) {
    :response(reply) if reply.status == 201 => true
    :response(reply) if reply.status == 409 => false
    else => panic("a visit was neither booked nor refused")
  }
}

data Visit is Json { id: Text, study: Text }
data Calendar is Json { items: List<Visit> }
data Refused is Json { conflict_count: Int }

fn hand_over(api: web.Client, at: Moment, study: Str) -> web.Response {
  visit = api.get_json<Calendar>("/visits?from={time.format(at)}").items[0]
  request = web.Request { method: "POST", body: :json(json.object().put("study", study).finish()) }
  sent = api.send("/visits/{visit.id}/hand-over", request)
  :response(reply) = sent else panic("a hand-over wasn't answered")
  reply
}

fn main() {
  var server = start()
  api = log_in()
  record_station(api)

  (busy, other) = (add_study(api, quiet_days: 90), add_study(api, quiet_days: 90))
  for i in 0..most_visits {
    if not book(api, busy, hour(i)) { panic("a visit was refused") }
  }

  if book(api, busy, hour(most_visits)) { panic("the quota wasn't kept") }

  // The visits are really on the disk.
  _ = exec.stop(server, :kill, 0s)
  server = start()

  // The last one's work lingers for 90 days, and then the other study needs 90 days of quiet.
  year = trip(other).put("from", time.format(hour(0))).put("until", time.format(hour(366 * 24)))
  found = api.post_json<Found>("/workable-times", year.finish())
  free = Starts { first_start: hour(most_visits + 180 * 24), last_start: hour(366 * 24 - 1) }
  if found.workable != [free] { panic("the wrong times were offered") }
  if found.conflicts.size != 200 or found.conflict_count != 5 * most_visits {
    panic("the wrong conflicts were listed")
  }

  trees = List.filled_by(most_trees, i => "{i}").sorted()
  if found.studies_in_the_way != [InTheWay { id: busy, conflict_count: 5 * most_visits, trees }] {
    panic("the wrong studies were named")
  }

  if book(api, other, free.first_start - 1m) { panic("a visit was booked too early") }
  if not book(api, other, free.first_start) { panic("a time that was offered was refused") }

  // The busy study's first visit would disturb each of its others, and be disturbed, by both
  // causes.
  third = add_study(api, quiet_days: 90)
  refused = json.decode<Refused>(hand_over(api, hour(0), third).body)
  if refused.conflict_count != 4 * (most_visits - 1) { panic("the wrong conflicts were counted") }
  handed = json.decode<Visit>(hand_over(api, free.first_start, third).body)
  if handed.study != third { panic("a visit wasn't handed over") }

  // This compares every visit with every other.
  put(api, "/crane", `{"parking_bearing":0,"swing_reach":3,"swing_linger_minutes":20}`)

  // On Windows, :term is a kill.
  stopped = exec.stop(server, :term, 10s)
  if stopped is not :exited(0) and Process.system() is not :windows {
    panic("the server didn't stop cleanly")
  }
}
