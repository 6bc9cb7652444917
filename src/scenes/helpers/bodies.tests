// The times and the bodies that the scenes send.
import json
import server/scenarios
import /src/state { Takes }

// ## Times

// A time on the day after the clock starts.
pub fn tomorrow(time: Str) -> Text { "2027-03-02T{time}:00.000Z" }

// Takes a time such as "03-02T12:00".
pub fn in_2040(time: Str) -> Text { "2040-{time}:00Z" }

// ## Bodies

pub fn crane_parked_at(bearing: Int) -> Text {
  json.object()
    .put("parking_bearing", bearing)
    .put("swing_reach", 2)
    .put("swing_linger_minutes", 10)
    .finish()
}

pub fn tree_at(
  bearing: Int,
  distance: Int = 40,
  is_set_aside: Bool = false,
  cuttings: Int = 20,
) -> Text {
  json.object()
    .put("bearing", bearing)
    .put("distance", distance)
    .put("set_aside", is_set_aside)
    .put("cuttings_per_season", cuttings)
    .finish()
}

// An activity.
pub fn taking(takes: Takes, reach: Int, lingers: Int = 0) -> Text {
  json.object().put("takes", takes.name).put("reach", reach).put("linger_minutes", lingers).finish()
}

pub fn season(from: Str, until: Str) -> Text {
  json.object().put("from", from).put("until", until).finish()
}

pub fn season_in_2040() -> Text { season(in_2040("01-01T00:00"), in_2040("06-01T00:00")) }

// A study. If it needs quiet, that's two hours before each visit and 15 minutes after.
pub fn proposal(name: Str, needs_quiet: Bool = false) -> Text {
  study = json.object().put("name", name)
  if not needs_quiet { return study.finish() }
  study.object("quiet", json.object().put("before_minutes", 120).put("after_minutes", 15)).finish()
}

// A hand-over.
pub fn naming(study: Str) -> Text { json.object().put("study", study).finish() }
