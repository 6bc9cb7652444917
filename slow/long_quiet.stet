// Corrects records with 4,000 visits of 30 trees booked while 990 other trees need quiet, which
// takes over a minute to set up. Run it as many_visits.stet says.
import exec
import web
import /test/service {
  activity, add_confirmed, add_study, book, crane, hour, log_in, put, start, tree, trip,
}

fn fill_calendar(api: web.Client) {
  put(api, "/crane", crane(parking: 340, reach: 2, lingers: 10))
  put(api, "/activities/watch", activity(reach: 3, lingers: 0))
  for n in 0..990 {
    put(api, "/trees/q{n}", tree(F64(90 + n / 30), F64(20 + n % 30)))
  }

  for n in 0..30 { put(api, "/trees/t{n}", tree(F64(300 + n), 30.0)) }

  quiet = add_study(api, quiet_days: 90)
  for i in 0..33 {
    book(api, trip(quiet, List.filled_by(30, n => "q{30 * i + n}"), minutes: 10), hour(0) + i * 10m)
  }

  others = List.filled_by(4, _ => add_confirmed(api, `{"name":"leaves"}`))
  for i in 33..4_033 {
    book(api, trip(others[i % 4], List.filled_by(30, n => "t{n}"), minutes: 10), hour(0) + i * 10m)
  }
}

fn main() {
  server = start()
  api = log_in()
  fill_calendar(api)

  put(api, "/crane", crane(parking: 340, reach: 2, lingers: 15))
  put(api, "/activities/watch", activity(reach: 4, lingers: 0))
  put(api, "/trees/t0", tree(300.0, 30.5))
  put(api, "/trees/t0", tree(100.0, 30.0), status: 409, containing: `"stranded":[{`)
  _ = exec.stop(server, :kill, 0s)
}
