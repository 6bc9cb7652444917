// Runs the built server on real sockets and files, with the largest visit, the longest quiet and a
// study's whole quota. Tests of behavior, races and failures are in src/scenes/.
import exec
import json { Json }
import time
import unix
import web
import ./service { activity, add_study, book, crane, hour, log_in, put, send, start, tree, trip }

const most_trees = 30
const most_visits = 1_000

data Starts { first_start: Moment, last_start: Moment }
data InTheWay { id: Text, conflict_count: Int, trees: List<Text> }

data Found is Json {
  workable: List<Starts>,
  conflicts: List<json.RawJson>,
  conflict_count: Int,
  studies_in_the_way: List<InTheWay>,
}

fn record_station(api: web.Client) {
  put(api, "/crane", crane(parking: 340, reach: 2, lingers: 10))
  put(api, "/activities/cut", activity(reach: 5, lingers: 129_600, takes: "cuttings"))
  put(api, "/seasons/all", `{"from":"2100-01-01T00:00:00Z","until":"2102-01-01T00:00:00Z"}`)
  for i in 0..most_trees { put(api, "/trees/{i}", tree(F64(i * 12), 1_000.0)) }
}

fn cut_every_tree(study: Str) -> json.Writer {
  trip(study, List.filled_by(most_trees, i => "{i}"), doing: "cut").put("cuttings_per_tree", 1)
}

data Visit is Json { id: Text, study: Text }
data Calendar is Json { items: List<Visit> }
data Refused is Json { conflict_count: Int }

fn hand_over(api: web.Client, at: Moment, study: Str, status: Int) -> web.Response {
  visit = api.get_json<Calendar>("/visits?from={time.format(at)}").items[0]
  body = json.object().put("study", study).finish()
  send(api, "POST", "/visits/{visit.id}/hand-over", body, status)
}

fn main() {
  var server = start()
  api = log_in()
  record_station(api)

  (busy, other) = (add_study(api, quiet_days: 90), add_study(api, quiet_days: 90))
  for i in 0..most_visits { book(api, cut_every_tree(busy), hour(i)) }

  book(api, cut_every_tree(busy), hour(most_visits), status: 409)  // Its quota is full.

  // The visits are really on the disk.
  _ = exec.stop(server, :kill, 0s)
  server = start()

  // The last one's work lingers for 90 days, and then the other study needs 90 days of quiet.
  year = cut_every_tree(other)
    .put("from", time.format(hour(0)))
    .put("until", time.format(hour(366 * 24)))
  found = api.post_json<Found>("/workable-times", year.finish())
  free = Starts { first_start: hour(most_visits + 180 * 24), last_start: hour(366 * 24 - 1) }
  if found.workable != [free] { panic("the wrong times were offered") }
  if found.conflicts.size != 200 or found.conflict_count != 5 * most_visits {
    panic("the wrong conflicts were listed")
  }

  trees = List.filled_by(most_trees, i => "{i}").sorted()
  if found.studies_in_the_way != [InTheWay { id: busy, conflict_count: 5 * most_visits, trees }] {
    panic("the wrong studies were named")
  }

  book(api, cut_every_tree(other), free.first_start - 1m, status: 409)
  book(api, cut_every_tree(other), free.first_start)

  // The busy study's first visit would disturb each of its others, and be disturbed, by both
  // causes.
  third = add_study(api, quiet_days: 90)
  refused = json.decode<Refused>(hand_over(api, hour(0), third, status: 409).body)
  if refused.conflict_count != 4 * (most_visits - 1) { panic("the wrong conflicts were counted") }
  handed = json.decode<Visit>(hand_over(api, free.first_start, third, status: 200).body)
  if handed.study != third { panic("a visit wasn't handed over") }

  // This compares every visit with every other.
  put(api, "/crane", crane(parking: 0, reach: 3, lingers: 20))

  // On Windows, :term is a kill.
  stopped = exec.stop(server, :term, 10s)
  if stopped is not :exited(0) and Process.system() is not :windows {
    panic("the server didn't stop cleanly")
  }
}
