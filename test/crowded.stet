// The built server has to check a correction in the time that its route allows.
// This draws full calendars of several shapes, and makes each kind of correction to them.
import exec
import json { Json }
import random
import time
import web
import ./service { add_study, hour, log_in, put, start }

pub data Shape {
  name: Literal,  // also that of the server's data folder
  studies: Size,
  trees_per_study: Size,
  visits_per_study: Size,
  trees_per_visit: Size,
  quiet_days: Size,
  hours_apart: Size = 1,
}

// The studies take turns.
fn Shape.start(self, study: Int, round: Int) -> Moment {
  hour((round * @studies + study) * @hours_apart)
}

const shapes: List<Shape> = [
  Shape {
    name: "daily",
    studies: 2,
    trees_per_study: 30,
    visits_per_study: 365,
    trees_per_visit: 30,
    quiet_days: 90,
  },
  Shape {
    name: "varied",
    studies: 4,
    trees_per_study: 60,
    visits_per_study: 150,
    trees_per_visit: 30,
    quiet_days: 90,
  },
]

pub fn crane(parking: Int, reach: Int) -> Text {
  json.object()
    .put("parking_bearing", parking)
    .put("swing_reach", reach)
    .put("swing_linger_minutes", 0)
    .finish()
}

pub fn activity(reach: Int, lingers: Int) -> Text {
  json.object().put("takes", "nothing").put("reach", reach).put("linger_minutes", lingers).finish()
}

pub fn tree(bearing: Int, distance: Int) -> Text {
  json.object()
    .put("bearing", bearing)
    .put("distance", distance)
    .put("set_aside", false)
    .put("cuttings_per_season", 0)
    .finish()
}

pub fn book(api: web.Client, study: Str, trees: List<Text>, at: Moment) {
  visit = json.object()
    .put("study", study)
    .put("activity", "watch")
    .put("trees", trees)
    .put("minutes", 60)
    .put("start", time.format(at))
  _ = api.post("/visits", :json(visit.finish()))
}

// The crane parks at north, and the studies' plots are east and west of it by turns. The first two
// are furthest south, where nobody else swings, so they're the ones that can have long quiet.
fn fill_calendar(api: web.Client, shape: Shape) {
  var rng = random.new(1)
  put(api, "/crane", crane(parking: 0, reach: 1))
  put(api, "/activities/watch", activity(reach: 1, lingers: 0))
  put(api, "/trees/by-the-mast", tree(170, 10))
  for number in 0..shape.studies {
    side = if number % 2 == 0 { 1 } else { -1 }
    trees = List.filled_by(shape.trees_per_study, i => "{number}-{i}")
    for name in trees {
      bearing = side * (170 - number / 2 * 16 - rng.below(8))
      put(api, "/trees/{name}", tree(bearing.floor_mod(360), rng.between(40, 90)))
    }

    study = add_study(api, quiet_days: if number < 2 { shape.quiet_days } else { 0 })
    for i in 0..shape.visits_per_study {
      book(api, study, rng.sample(trees, shape.trees_per_visit), shape.start(number, i))
    }

    if number == 0 {
      book(api, study, ["by-the-mast"], shape.start(number, shape.visits_per_study))
    }
  }
}

// Each has its path, its body and the status that it should get.
fn corrections() -> List<(Url, Text, Int)> {
  [
    ("/crane", crane(parking: 1, reach: 2), 200),
    ("/activities/watch", activity(reach: 2, lingers: 129_600), 200),
    ("/trees/0-0", tree(166, 95), 200),
    ("/trees/new", tree(180, 40), 200),
    ("/crane", crane(parking: 1, reach: 5), 409),  // This disturbs only the very last visit.
    ("/activities/watch", activity(reach: 1_000, lingers: 0), 409),
    ("/trees/0-0", tree(194, 60), 409),
  ]
}

data Retired is Json { visits_to_come: List<Text> }

// Each of these reads the whole calendar.
fn undo_records(api: web.Client, shape: Shape) {
  _ = api.request("/trees/new", web.Request { method: "DELETE" })
  listed = api.post_json<Retired>("/activities/watch/retire", `{}`).visits_to_come
  if listed.size != shape.studies * shape.visits_per_study + 1 {
    panic("the wrong visits were listed")
  }
}

// Prints each correction that gets the wrong status, and returns how many did.
pub fn count_wrong_answers(shape: Shape) -> Int {
  server = start(data_folder: "{shape.name}")
  api = log_in()
  fill_calendar(api, shape)
  var wrong = 0
  for at, (path, body, wanted) in corrections() {
    sent = api.send(path, web.Request { method: "PUT", body: :json(body) })
    :response(reply) = sent else panic("a correction wasn't answered")
    if reply.status != wanted {
      Console.print("{shape.name}: correction {at} got {reply.status}, and not {wanted}")
      wrong += 1
    }
  }

  undo_records(api, shape)
  _ = exec.stop(server, :kill, 0s)
  wrong
}

fn main() -> u8 {
  if shapes.sum(shape => count_wrong_answers(shape)) == 0 { 0 } else { 1 }
}
