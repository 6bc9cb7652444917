// What the station promises of its whole calendar. `State.rules` has each of these proved for every
// route: if it holds before a change, it holds after it. Nothing here runs.
import ./state { State, Trip }

// ## What a visit names

spec fn is_on_record(state: State, trip: Trip) -> Bool {
  state.crane is not none
    and state.studies.row(trip.study_id)?.is_confirmed == true
    and state.activities.row(trip.activity) is some(activity)
    and (activity.takes is :cuttings) == (trip.cuttings_per_tree > 0)
    and every name in trip.trees { state.trees.row(name) is not none }
}

// Each visit is a confirmed study's, names only what's on record, and has cuttings just if its
// activity takes them.
pub spec fn visits_are_on_record(state: State) -> Bool {
  every id: Text {
    if state.visits.row(id) is some(visit) { is_on_record(state, visit.trip) }
  }
}

pub proof fn a_new_station_keeps_them() { claim visits_are_on_record(State {}) }
