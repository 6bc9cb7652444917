// Fills the built server's calendar in a given shape, and makes each kind of correction to it. The
// shapes are in crowded.stet and slow/many_visits.stet.
import exec
import json { Json }
import random
import web
import ./service { activity, add_study, book, crane, hour, log_in, put, start, tree, trip }

pub data Shape {
  name: Literal,  // also that of the server's data folder
  studies: Size,
  trees_per_study: Size,
  visits_per_study: Size,
  trees_per_visit: Size,
  quiet_days: Size,
  hours_apart: Size = 1,
}

// The studies take turns.
fn Shape.start(self, study: Int, round: Int) -> Moment {
  hour((round * @studies + study) * @hours_apart)
}

// The crane parks at north, and the studies' plots are east and west of it by turns. The first two
// are furthest south, where nobody else swings, so they're the ones that can have long quiet.
fn fill_calendar(api: web.Client, shape: Shape) {
  var rng = random.new(1)
  put(api, "/crane", crane(parking: 0, reach: 1))
  put(api, "/activities/watch", activity(reach: 1, lingers: 0))
  put(api, "/trees/by-the-mast", tree(170.0, 10.0))
  for number in 0..shape.studies {
    side = if number % 2 == 0 { 1 } else { -1 }
    trees = List.filled_by(shape.trees_per_study, i => "{number}-{i}")
    for name in trees {
      bearing = side * (170 - number / 2 * 16 - rng.below(8))
      put(api, "/trees/{name}", tree(F64(bearing.floor_mod(360)), F64(rng.between(40, 90))))
    }

    study = add_study(api, quiet_days: if number < 2 { shape.quiet_days } else { 0 })
    for i in 0..shape.visits_per_study {
      book(api, trip(study, rng.sample(trees, shape.trees_per_visit)), shape.start(number, i))
    }

    if number == 0 {
      book(api, trip(study, ["by-the-mast"]), shape.start(number, shape.visits_per_study))
    }
  }
}

data Retired is Json { visits_to_come: List<Text> }

// Each of these reads the whole calendar.
fn undo_records(api: web.Client, shape: Shape) {
  _ = api.request("/trees/new", web.Request { method: "DELETE" })
  listed = api.post_json<Retired>("/activities/watch/retire", `{}`).visits_to_come
  if listed.size != shape.studies * shape.visits_per_study + 1 {
    panic("the wrong visits were listed")
  }
}

fn correct_records(api: web.Client) {
  put(api, "/crane", crane(parking: 1, reach: 2))
  put(api, "/activities/watch", activity(reach: 2, lingers: 129_600))
  put(api, "/trees/0-0", tree(166.0, 95.0))
  put(api, "/trees/new", tree(180.0, 40.0))
  put(api, "/crane", crane(parking: 1, reach: 5), status: 409)  // It disturbs only the last visit.
  put(api, "/activities/watch", activity(reach: 1_000, lingers: 0), status: 409)
  put(api, "/trees/0-0", tree(194.0, 60.0), status: 409)
}

pub fn fill_and_correct(shape: Shape) {
  Console.print("the {shape.name} calendar")
  server = start(data_folder: "{shape.name}")
  api = log_in()
  fill_calendar(api, shape)
  correct_records(api)
  undo_records(api, shape)
  _ = exec.stop(server, :kill, 0s)
}
