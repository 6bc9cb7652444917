// When a trip may be booked, given all that's stored. Searches and bookings are proved against
// `is_workable`. Nothing here runs, and it's kept apart from the code so that one slip can't change
// both.
import ./areas { Area }
import ./clashes { Cause, Place, Plan }
import ./geometry { Position }
import ./sampling
import ./state { State, Trip, Visit, Zone }

pub spec fn plan_of(state: State, trip: Trip) -> Plan? {
  study = try state.studies.row(trip.study_id)
  activity = try state.activities.row(trip.activity)
  if not trip.trees.all(name => state.trees.row(name) is not none) { return none }
  places = trip.trees.map(name => Place { tree: name, position: position_of(state, name) })
  Plan {
    study: trip.study_id,
    minutes: trip.minutes,
    places,
    work: activity.work,
    quiet: study.quiet,
  }
}

spec fn position_of(state: State, tree: Str) -> Position {
  state.trees.row(tree)?.position else Position { bearing: 0, distance: 0 }
}

pub spec fn is_clear_of(state: State, trip: Trip, start: Int, booked: Visit) -> Bool {
  crane = state.crane else return false
  new = plan_of(state, trip) else return false
  other = plan_of(state, booked.trip) else return true
  clashes.can_both_go(crane, new, start, other, booked.start)
}

pub spec fn area_of(state: State, zone: Zone) -> Area? {
  if not zone.trees.all(name => state.trees.row(name) is not none) { return none }
  places = zone.trees.map(name => Place { tree: name, position: position_of(state, name) })
  Area { study: zone.study_id, places, schedule: zone.schedule }
}

pub spec fn disturbs_zone(
  state: State,
  trip: Trip,
  start: Int,
  zone: Zone,
  cause: Cause,
  now: Int,
) -> Bool {
  crane = state.crane else return false
  visit = plan_of(state, trip) else return false
  quiet = area_of(state, zone) else return false
  quiet.is_disturbed_by(crane, cause, visit, start, now)
}

pub spec fn reaches_in_zone(state: State, trip: Trip, zone: Zone, cause: Cause, tree: Str) -> Bool {
  crane = state.crane else return false
  visit = plan_of(state, trip) else return false
  quiet = area_of(state, zone) else return false
  clashes.reaches_tree_of(crane, visit, cause, quiet.places, tree)
}

pub spec fn spares_zones(state: State, trip: Trip, start: Int, now: Int) -> Bool {
  every id: Text, cause: Cause {
    if state.zones.row(id) is some(zone) and zone.is_confirmed {
      not disturbs_zone(state, trip, start, zone, cause, now)
    }
  }
}

pub spec fn is_workable(state: State, trip: Trip, start: Int, now: Int) -> Bool {
  start > now
    and sampling.spares_trees_set_aside(state, trip)
    and sampling.may_cut(state, trip, start)
    and spares_zones(state, trip, start, now)
    and every id: Text {
      if state.visits.row(id) is some(booked) { is_clear_of(state, trip, start, booked) }
    }
}
