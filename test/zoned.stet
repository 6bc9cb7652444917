// Runs the built server with 50 daily, year-long zones of 30 trees each, and 2,000 visits.
import exec
import json { Json }
import random
import time
import web
import ./service { activity, add_study, book, crane, hour, log_in, put, send, start, tree, trip }

const zone_count = 50
const visit_count = 2_000
const most_trees = 30

data Zone is Json { id: Text, visits_in_the_way: List<json.RawJson> }

// It leaves only the last minute of each day free.
fn propose(api: web.Client, study: Str, trees: List<Text>) -> Zone {
  zone = json.object()
    .put("study", study)
    .put("trees", trees)
    .put("start", time.format(hour(0)))
    .put("minutes", 1_439)
    .put("days", 366)
  api.post_json<Zone>("/quiet-zones", zone.finish())
}

// The names take about as many bytes as names can.
fn trees_of_zone(number: Int) -> List<Text> {
  List.filled_by(most_trees, i => "{"🌴".repeat(75)}{number}-{i}")
}

// The crane parks at north. No two zones share a tree, and each is spread over the whole south.
fn add_southern_trees(api: web.Client) {
  var rng = random.new(1)
  for number in 0..zone_count {
    for name in trees_of_zone(number) {
      put(api, "/trees/{name}", tree(F64(rng.between(100, 260)), F64(rng.between(40, 90))))
    }
  }
}

fn add_zones(api: web.Client) {
  for number in 0..zone_count {
    zone = propose(api, add_study(api, quiet_days: 0), trees_of_zone(number))
    _ = api.post("/quiet-zones/{zone.id}/confirm", :empty)
  }
}

data InTheWay { conflict_count: Int, trees: List<Text> }
data Found is Json { conflict_count: Int, studies_in_the_way: List<InTheWay> }

fn search_a_year(api: web.Client) {
  put(api, "/activities/blast", activity(reach: 1_000, lingers: 0))
  year = trip(add_study(api, quiet_days: 0), trees_of_zone(0), doing: "blast")
    .put("from", time.format(hour(0)))
    .put("until", time.format(hour(366 * 24)))
  found = api.post_json<Found>("/workable-times", year.finish())
  named = found.studies_in_the_way.count(
    it => it.conflict_count == 2 * 366 and it.trees.size == most_trees
  )
  if found.conflict_count != found.studies_in_the_way.sum(it => it.conflict_count)
      or named != zone_count {
    panic("the wrong conflicts were found")
  }
}

// The visits keep to the north. They're all made while every zone needs quiet.
fn add_visits(api: web.Client) {
  var rng = random.new(2)
  put(api, "/activities/watch", activity(reach: 1, lingers: 0))
  put(api, "/trees/favorite", tree(0.0, 50.0))
  trees = List.filled_by(300, i => "north-{i}")
  for name in trees {
    put(
      api,
      "/trees/{name}",
      tree(F64(rng.between(-80, 80).floor_mod(360)), F64(rng.between(40, 90))),
    )
  }

  studies = List.filled_by(2, _ => add_study(api, quiet_days: 0))
  for i in 0..visit_count {
    book(api, trip(studies[i % 2], rng.sample(trees, most_trees - 1) + ["favorite"]), hour(4 * i))
  }
}

fn propose_and_confirm(api: web.Client) {
  study = add_study(api, quiet_days: 0)
  clear = propose(api, study, trees_of_zone(0))
  disturbed = propose(api, study, List.filled_by(most_trees, i => "north-{i}"))
  for (zone, in_the_way, status) in [(clear, 0, 200), (disturbed, visit_count, 409)] {
    if zone.visits_in_the_way.size != in_the_way { panic("the wrong visits were listed") }
    _ = send(api, "POST", "/quiet-zones/{zone.id}/confirm", `{}`, status)
  }
}

// The visits are three hours apart, so none of these makes them clash with each other.
fn correct_records(api: web.Client) {
  put(api, "/crane", crane(parking: 1, reach: 2))
  put(api, "/activities/watch", activity(reach: 2, lingers: 180))
  put(api, "/trees/favorite", tree(5.0, 60.0))
  put(api, "/trees/{trees_of_zone(0)[0]}", tree(180.0, 60.0))
  put(api, "/crane", crane(parking: 180, reach: 2), status: 409)
  put(api, "/activities/watch", activity(reach: 1_000, lingers: 180), status: 409)
  put(api, "/trees/favorite", tree(180.0, 60.0), status: 409)
  put(api, "/trees/{trees_of_zone(zone_count - 1)[0]}", tree(5.0, 60.0), status: 409)
}

fn main() {
  server = start()
  api = log_in()
  put(api, "/crane", crane(parking: 0, reach: 1))
  add_southern_trees(api)
  add_visits(api)
  add_zones(api)
  search_a_year(api)
  propose_and_confirm(api)
  correct_records(api)
  _ = exec.stop(server, :kill, 0s)
}
