// Booking a visit, handing it over and ending it. Their routes are in visits.stet.
import ./booking_spec
import ./clashes { Cause, Minute }
import ./promises
import ./reasons { Obstacle, Reason }
import ./sampling
import ./spans
import ./state { State, Trip, Visit, Zone }
import ./trips

// Books a visit unless something is in its way, and returns what is.
pub fn book(edit state: State, id: Str, trip: Trip, start: Minute, now: Int) -> List<Obstacle> {
  claim result.is_empty() == booking_spec.is_workable(old state, trip, start, now)
  claim reasons.explains(result, old state, trip, spans.just(start), now)
  claim every obstacle in result { obstacle.starts.has(start) }
  claim if result.is_empty() {
    state.visits.row(id) is some(visit)
      and visit.trip == trip
      and visit.start == start
      and state.visits.differs_only_at(old state.visits, id)
  } else {
    identical(state, old state)
  }

  claim if result.is_empty() and trip.cuttings_per_tree > 0 {
    state.visits.row(id)?.season is some(name)
      and state.seasons.row(name) is some(season)
      and sampling.is_inside(season, trip, start)
      and every tree in trip.trees {
        state.trees.row(tree) is some(record)
          and sampling.total_booked(state, tree, name) <= record.cuttings_per_season
      }
  }

  claim if promises.visits_are_on_record(old state) and promises.has_no_clash(old state, now) {
    promises.has_no_clash(state, now)
  }

  claim if promises.keeps_zones_quiet(old state, now) { promises.keeps_zones_quiet(state, now) }

  found = trips.obstacles(state, trip, spans.just(start), now)
  if found.is_empty() {
    state.visits.insert(id, Visit { trip, start, season: sampling.season_for(state, trip, start) })
  }

  found
}

// ## Handing a visit over

// Whether `new` would be clear of the confirmed zones, and of every visit but the one with this id.
spec fn can_replace(state: State, id: Str, new: Visit, now: Int) -> Bool {
  booking_spec.spares_zones(state, new.trip, new.start, now) and every other_id: Text {
    if other_id != id and state.visits.row(other_id) is some(other) {
      booking_spec.is_clear_of(state, new.trip, new.start, other)
    }
  }
}

// Each obstacle is a real one with another visit or a zone, and each such reason is listed.
spec fn explains_replacing(found: [Obstacle], state: State, id: Str, new: Visit, now: Int) -> Bool {
  (every it in found {
    it.reason.is_with_another(id) and it.starts.has(new.start) and it.is_real(state, new.trip, now)
  })
    and every reason: Reason {
      if reason.is_with_another(id) and reason.rules_out(state, new.trip, new.start, now) {
        reasons.lists(found, reason, new.start)
      }
    }
}

// Gives a visit to a study unless that would break someone's quiet, and returns what's in the way.
// The visit takes on that study's quiet, and may now disturb its old study's visits and zones.
pub fn hand_over(edit state: State, id: Str, study_id: Str, now: Int) -> List<Obstacle> {
  claim (old state).visits.row(id) is some(was)
    and result.is_empty()
      == (was.trip.study_id == study_id or can_replace(old state, id, was.handed_to(study_id), now))
  claim if (old state).visits.row(id) is some(was) and was.trip.study_id != study_id {
    explains_replacing(result, old state, id, was.handed_to(study_id), now)
  }

  claim if result.is_empty() {
    (old state).visits.row(id) is some(was)
      and state.visits.row(id) == some(Visit { ..was, trip: Trip { ..was.trip, study_id } })
  } else {
    identical(state, old state)
  }

  // The harms: a visit that's moved or lost, or a change in the cuttings booked on a tree.
  claim every any_id: Text {
    state.visits.row(any_id)?.start == (old state).visits.row(any_id)?.start
  }

  claim every tree: Text, season: Text {
    sampling.total_booked(state, tree, season) == sampling.total_booked(old state, tree, season)
  }

  visit = state.visits.get(id) else panic("the visit is booked")
  if visit.trip.study_id == study_id { return [] }

  handed = visit.handed_to(study_id)
  found = obstacles_to_replacing(state, id, handed, now)
  if found.is_empty() { state.visits.put(id, handed) }

  found
}

// The visits and zones that `new` would clash with, if it took the place of the visit with this id.
fn obstacles_to_replacing(state: State, id: Str, new: Visit, now: Int) -> List<Obstacle> {
  claim result.is_empty() == can_replace(state, id, new, now)
  claim explains_replacing(result, state, id, new, now)

  wanted = spans.just(new.start)
  visits = trips.visits_in_the_way(state, new.trip, wanted, except: id)
  zones = trips.zones_in_the_way(state, new.trip, wanted, now)
  visits + zones
}

// ## Ending a visit

// Makes a visit that has begun end when the present minute does, unless it's over, and returns it.
pub fn end(edit state: State, id: Str, now: Int) -> Visit {
  proved require state.visits.row(id) is some(was) and was.start <= now
  claim state.visits.row(id) == some(result) and state.visits.differs_only_at(old state.visits, id)
  claim (old state).visits.row(id) is some(was)
    and result == Visit { ..was, trip: Trip { ..was.trip, minutes: result.trip.minutes } }
    and was.start + result.trip.minutes == min(was.start + was.trip.minutes, now + 1)

  // The harm: cuttings that are given back, though they may have been taken.
  claim every tree: Text, season: Text {
    sampling.total_booked(state, tree, season) == sampling.total_booked(old state, tree, season)
  }

  claim if promises.keeps_zones_quiet(old state, now) { promises.keeps_zones_quiet(state, now) }

  visit = state.visits.get(id) else panic("the visit is booked")
  minutes = now + 1 - visit.start
  if minutes >= visit.trip.minutes { return visit }

  prove every zone: Zone, cause: Cause {
    if booking_spec.disturbs_zone(
      state,
      Trip { ..visit.trip, minutes },
      visit.start,
      zone,
      cause,
      now,
    ) {
      booking_spec.disturbs_zone(state, visit.trip, visit.start, zone, cause, now)
    }
  }

  ended = Visit { ..visit, trip: Trip { ..visit.trip, minutes } }
  state.visits.put(id, ended)
  ended
}
