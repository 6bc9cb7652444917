// Adds and corrects records in the built server, with two years of eight visits a day booked by 40
// studies that share 600 trees. It takes about a minute. Run it as many_visits.stet says.
import exec
import json
import time
import web
import /test/crowded { activity }
import /test/service { add_confirmed, hour, log_in, put, start }

pub fn crane(lingers: Int) -> Text {
  json.object()
    .put("parking_bearing", 340)
    .put("swing_reach", 2)
    .put("swing_linger_minutes", lingers)
    .finish()
}

pub fn tree(bearing: F64, distance: F64, is_set_aside: Bool = false) -> Text {
  json.object()
    .put("bearing", bearing)
    .put("distance", distance)
    .put("set_aside", is_set_aside)
    .put("cuttings_per_season", 20)
    .finish()
}

pub fn book(api: web.Client, study: Str, trees: List<Text>, minutes: Int, at: Moment) {
  visit = json.object()
    .put("study", study)
    .put("activity", "watch")
    .put("trees", trees)
    .put("minutes", minutes)
    .put("start", time.format(at))
  _ = api.post("/visits", :json(visit.finish()))
}

// The PUT has to get this status within 10 seconds, in a reply that contains `wanted`.
pub fn expect_put(api: web.Client, path: Url, body: Text, status: Int, wanted: Str = "") {
  sent_at = Clock.monotonic()
  sent = api.send(path, web.Request { method: "PUT", body: :json(body) })
  :response(reply) = sent else panic("a PUT wasn't answered")
  if reply.status != status { panic("a PUT got {reply.status}, and not {status}") }
  if not reply.body.contains(wanted) { panic("a PUT got the wrong reply") }
  if Clock.monotonic() - sent_at > 10s { panic("a PUT took too long") }
}

fn fill_calendar(api: web.Client) {
  put(api, "/crane", crane(lingers: 10))
  put(api, "/activities/watch", activity(reach: 3, lingers: 0))
  for n in 0..600 {
    put(api, "/trees/t{n}", tree(F64(1_375 * n % 3_600) / 10.0, F64(10 + n % 40)))
  }

  study = `{"name":"birds","quiet":{"before_minutes":15,"after_minutes":15}}`
  studies = List.filled_by(40, _ => add_confirmed(api, study))
  for i in 0..5_840 {
    trees = List.filled_by(10, n => "t{10 * (i / 40) % 600 + n}")
    book(api, studies[i % 40], trees, 60, hour(i / 8 * 24) + i % 8 * 90m)
  }
}

fn main() {
  server = start()
  api = log_in()
  fill_calendar(api)

  expect_put(api, "/trees/kapok", tree(5.0, 5.0, is_set_aside: true), 200, `"added":true`)
  expect_put(api, "/activities/listen", activity(reach: 3, lingers: 0), 200, `"added":true`)
  expect_put(api, "/trees/t0", tree(0.0, 10.5), 200)
  expect_put(api, "/activities/watch", activity(reach: 4, lingers: 0), 200)
  expect_put(api, "/crane", crane(lingers: 15), 200)
  expect_put(api, "/crane", crane(lingers: 16), 409, `"stranded":[{`)
  if not api.get("/crane").body.contains(`"swing_linger_minutes":15`) { panic("the crane changed") }

  _ = exec.stop(server, :kill, 0s)
}
