// Runs the built server with 50 daily, year-long zones of 30 trees each.
import exec
import json { Json }
import random
import time
import web
import ./crowded { activity, crane, tree }
import ./service { add_study, hour, log_in, put, start }

const zone_count = 50
const most_trees = 30

data Zone is Json { id: Text, visits_in_the_way: List<json.RawJson> }

// It leaves only the last minute of each day free.
fn propose(api: web.Client, study: Str, trees: List<Text>) -> Zone {
  zone = json.object()
    .put("study", study)
    .put("trees", trees)
    .put("start", time.format(hour(0)))
    .put("minutes", 1_439)
    .put("days", 366)
  api.post_json<Zone>("/quiet-zones", zone.finish())
}

// The names take about as many bytes as names can.
fn trees_of_zone(number: Int) -> List<Text> {
  List.filled_by(most_trees, i => "{"🌴".repeat(75)}{number}-{i}")
}

// The crane parks at north. No two zones share a tree, and each is spread over the whole south.
fn add_zones(api: web.Client) {
  var rng = random.new(1)
  for number in 0..zone_count {
    trees = trees_of_zone(number)
    for name in trees {
      put(api, "/trees/{name}", tree(rng.between(100, 260), rng.between(40, 90)))
    }

    zone = propose(api, add_study(api, quiet_days: 0), trees)
    _ = api.post("/quiet-zones/{zone.id}/confirm", :empty)
  }
}

data InTheWay { conflict_count: Int, trees: List<Text> }
data Found is Json { conflict_count: Int, studies_in_the_way: List<InTheWay> }

fn search_a_year(api: web.Client) {
  put(api, "/activities/blast", activity(reach: 1_000, lingers: 0))
  year = json.object()
    .put("study", add_study(api, quiet_days: 0))
    .put("activity", "blast")
    .put("trees", trees_of_zone(0))
    .put("minutes", 60)
    .put("from", time.format(hour(0)))
    .put("until", time.format(hour(366 * 24)))
  found = api.post_json<Found>("/workable-times", year.finish())
  named = found.studies_in_the_way.count(
    it => it.conflict_count == 2 * 366 and it.trees.size == most_trees
  )
  if found.conflict_count != zone_count * 2 * 366 or named != zone_count {
    panic("the wrong conflicts were found")
  }
}

fn main() {
  server = start()
  api = log_in()
  put(api, "/crane", crane(parking: 0, reach: 1))
  add_zones(api)
  search_a_year(api)
  _ = exec.stop(server, :kill, 0s)
}
