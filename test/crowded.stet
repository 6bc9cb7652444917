// The store gives a change about a second, so the built server has to check a correction in that
// time, however full the calendar is.
import exec
import json
import time
import ./service { add_study, hour, log_in, put, start }

// Two studies, east and west of the mast, each visit their 30 trees daily for a year.
fn main() {
  server = start()
  api = log_in()
  put(api, "/crane", `{"parking_bearing":0,"swing_reach":1,"swing_linger_minutes":0}`)
  put(api, "/activities/watch", `{"takes":"nothing","reach":1,"linger_minutes":0}`)
  for side in 0..2 {
    trees = List.filled_by(30, i => "{side}-{i}")
    for i, name in trees {
      tree = json.object().put("bearing", 90 + 150 * side + i).put("distance", 40)
      put(api, "/trees/{name}", tree.put("set_aside", false).put("cuttings_per_season", 0).finish())
    }

    study = add_study(api, quiet_days: 90)
    for day in 0..365 {
      visit = json.object()
        .put("study", study)
        .put("activity", "watch")
        .put("trees", trees)
        .put("minutes", 240)
        .put("start", time.format(hour(24 * day + 12 * side)))
      _ = api.post("/visits", :json(visit.finish()))
    }
  }

  put(api, "/crane", `{"parking_bearing":0,"swing_reach":1.1,"swing_linger_minutes":0}`)
  _ = exec.stop(server, :kill, 0s)
}
