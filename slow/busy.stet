// Adds and corrects records in the built server, with two years of eight visits a day booked by 40
// studies that share 600 trees. It takes about a minute. Run it as many_visits.stet says.
import exec
import web
import /test/service { activity, add_confirmed, book, crane, hour, log_in, put, start, tree, trip }

fn fill_calendar(api: web.Client) {
  put(api, "/crane", crane(parking: 340, reach: 2, lingers: 10))
  put(api, "/activities/watch", activity(reach: 3, lingers: 0))
  for n in 0..600 {
    put(api, "/trees/t{n}", tree(F64(1_375 * n % 3_600) / 10.0, F64(10 + n % 40)))
  }

  study = `{"name":"birds","quiet":{"before_minutes":15,"after_minutes":15}}`
  studies = List.filled_by(40, _ => add_confirmed(api, study))
  for i in 0..5_840 {
    trees = List.filled_by(10, n => "t{10 * (i / 40) % 600 + n}")
    book(api, trip(studies[i % 40], trees), hour(i / 8 * 24) + i % 8 * 90m)
  }
}

fn main() {
  server = start()
  api = log_in()
  fill_calendar(api)

  put(api, "/trees/kapok", tree(5.0, 5.0, is_set_aside: true), containing: `"added":true`)
  put(api, "/activities/listen", activity(reach: 3, lingers: 0), containing: `"added":true`)
  put(api, "/trees/t0", tree(0.0, 10.5))
  put(api, "/activities/watch", activity(reach: 4, lingers: 0))
  put(api, "/crane", crane(parking: 340, reach: 2, lingers: 15))
  put(
    api,
    "/crane",
    crane(parking: 340, reach: 2, lingers: 16),
    status: 409,
    containing: `"stranded":[{`,
  )
  if not api.get("/crane").body.contains(`"swing_linger_minutes":15`) { panic("the crane changed") }

  _ = exec.stop(server, :kill, 0s)
}
