// Reads the visits and zones around a time, and what the station's records say of each.
import ./areas { Area }
import ./booking_spec
import ./clashes { longest_visit, longest_wait, Place, Plan }
import ./spans { Span }
import ./state { State, Trip, Visit, Zone }

// ## Visits

// Visits keep only names, so the manager's corrections apply to those that are already booked.
pub fn plan(state: State, trip: Trip) -> Plan {
  claim booking_spec.plan_of(state, trip) == some(result)

  study = state.study(trip.study_id)
  activity = state.activity(trip.activity)
  places = trip.trees.map(name => Place { tree: name, position: state.tree(name).position })
  Plan {
    study: trip.study_id,
    minutes: trip.minutes,
    places,
    work: activity.work,
    quiet: study.quiet,
  }
}

// Two visits that start this far apart can't clash: one lasts, then lingers, and only then does the
// other's quiet begin.
pub const safe_gap = longest_visit + 2 * longest_wait

// The visits that are near enough in time to clash with one that starts in this span, by id.
pub fn visits_near(state: State, starts: Span) -> List<(Text, Visit)> {
  claim every (id, visit) in result { state.visits.row(id) == some(visit) }
  claim every id: Text {
    if state.visits.row(id) is some(visit)
        and starts.from - safe_gap <= visit.start < starts.until + safe_gap {
      result.has((id, visit))
    }
  }

  by_start = state.visits.all_by(it => it.start)
  by_start.from(starts.from - safe_gap).before(starts.until + safe_gap).to_list()
}

// ## Quiet zones

// Zones keep only names too.
pub fn area(state: State, zone: Zone) -> Area {
  claim booking_spec.area_of(state, zone) == some(result)

  places = zone.trees.map(name => Place { tree: name, position: state.tree(name).position })
  Area { study: zone.study_id, places, schedule: zone.schedule }
}

// The confirmed zones that end after this minute, by id.
pub fn zones_in_force(state: State, minute: Int) -> List<(Text, Zone)> {
  claim every (id, zone) in result { state.zones.row(id) == some(zone) and zone.is_confirmed }
  claim every id: Text {
    if state.zones.row(id) is some(zone) and zone.is_confirmed and zone.schedule.end() > minute {
      result.has((id, zone))
    }
  }

  state.zones.all_by(it => it.confirmed_until).after(minute).to_list()
}
