// What the station promises of its whole calendar. `State.rules` has each of these proved for every
// route: if it holds before a change, it holds after it. Nothing here runs.
import server/store
import ./booking_spec
import ./clashes { Cause }
import ./geometry
import ./sampling
import ./spelling
import ./state { Season, State, Tree, Trip, Visit, Zone }

// ## The names of records

// No record is added under another spelling of a name that's in use. The other promises go by exact
// names, so a tree with two records could be set aside in one, and sampled through the other.
pub spec fn adds_no_twin<Row: Copy + Owned>(
  before: store.Table<Text, Row>,
  after: store.Table<Text, Row>,
) -> Bool {
  every name: Text, other: Text {
    if name != other
        and before.row(name) is none
        and after.row(name) is not none
        and after.row(other) is not none {
      spelling.key(name) != spelling.key(other)
    }
  }
}

// ## What a visit names

pub spec fn is_on_record(state: State, trip: Trip) -> Bool {
  state.crane is not none
    and state.studies.row(trip.study_id)?.is_confirmed == true
    and state.activities.row(trip.activity) is some(activity)
    and (activity.takes is :cuttings) == (trip.cuttings_per_tree > 0)
    and every name in trip.trees { state.trees.row(name) is not none }
}

// Each visit is a confirmed study's, names only what's on record, and has cuttings just if its
// activity takes them.
pub spec fn visits_are_on_record(state: State) -> Bool {
  every id: Text {
    if state.visits.row(id) is some(visit) { is_on_record(state, visit.trip) }
  }
}

// ## Quiet periods and the crane

// No two visits clash, unless both have begun. Those may, once a record has been corrected.
pub spec fn has_no_clash(state: State, now: Int) -> Bool {
  every id: Text, other_id: Text {
    if id != other_id
        and state.visits.row(id) is some(one)
        and state.visits.row(other_id) is some(other)
        and max(one.start, other.start) > now {
      booking_spec.is_clear_of(state, one.trip, one.start, other)
    }
  }
}

// This holds of the past too, and whatever the clock does.
pub spec fn never_shares_the_crane(state: State) -> Bool {
  every id: Text, other_id: Text {
    if id != other_id
        and state.visits.row(id) is some(one)
        and state.visits.row(other_id) is some(other) {
      one.start + one.trip.minutes <= other.start or other.start + other.trip.minutes <= one.start
    }
  }
}

// ## Quiet zones

// Each zone is a confirmed study's, and names only trees that are on record.
pub spec fn zones_are_on_record(state: State) -> Bool {
  every id: Text {
    if state.zones.row(id) is some(zone) {
      state.studies.row(zone.study_id)?.is_confirmed == true
        and every name in zone.trees { state.trees.row(name) is not none }
    }
  }
}

// No other study's visit disturbs the quiet that's still to come, even one that has begun.
pub spec fn is_left_quiet(state: State, zone: Zone, now: Int) -> Bool {
  every id: Text, cause: Cause {
    if state.visits.row(id) is some(visit) {
      not booking_spec.disturbs_zone(state, visit.trip, visit.start, zone, cause, now)
    }
  }
}

pub spec fn keeps_zones_quiet(state: State, now: Int) -> Bool {
  every id: Text {
    if state.zones.row(id) is some(zone) and zone.is_confirmed { is_left_quiet(state, zone, now) }
  }
}

// ## Trees that are set aside

// No visit that's to come or under way takes anything from a tree that's set aside.
pub spec fn spares_trees_set_aside(state: State, now: Int) -> Bool {
  every id: Text {
    if state.visits.row(id) is some(visit) and now < visit.start + visit.trip.minutes {
      every name in visit.trip.trees {
        if state.trees.row(name)?.is_set_aside == true {
          state.activities.row(visit.trip.activity)?.takes == :nothing
        }
      }
    }
  }
}

// ## Cuttings

pub spec fn seasons_are_apart(state: State) -> Bool {
  every name: Text, other_name: Text {
    if name != other_name
        and state.seasons.row(name) is some(one)
        and state.seasons.row(other_name) is some(other) {
      one.until <= other.from or other.until <= one.from
    }
  }
}

// A visit that cuts counts toward a season, and is wholly inside it.
pub spec fn cuttings_are_in_season(state: State) -> Bool {
  every id: Text {
    if state.visits.row(id) is some(visit) {
      match visit.season {
        none => visit.trip.cuttings_per_tree == 0
        some(name) => state.seasons.row(name) is some(season)
          and sampling.is_inside(season, visit.trip, visit.start)
      }
    }
  }
}

// A count may be lowered once a season is over, so this leaves those out.
pub spec fn no_tree_is_overbooked(state: State, now: Int) -> Bool {
  every tree: Text, season: Text { not sampling.is_overbooked(state, tree, season, now) }
}

pub spec fn keeps_seasonal_counts(state: State, now: Int) -> Bool {
  seasons_are_apart(state) and cuttings_are_in_season(state) and no_tree_is_overbooked(state, now)
}

// ## From one change to the next

pub proof fn a_new_station_keeps_them(now: Int) {
  claim visits_are_on_record(State {})
  claim has_no_clash(State {}, now) and never_shares_the_crane(State {})
  claim spares_trees_set_aside(State {}, now) and keeps_seasonal_counts(State {}, now)
  claim zones_are_on_record(State {}) and keeps_zones_quiet(State {}, now)
}

// So a promise that one change kept still holds when the next begins, unless the clock is set back.
pub proof fn time_breaks_none(state: State, now: Int, later: Int) {
  require now <= later
  claim if has_no_clash(state, now) { has_no_clash(state, later) }
  claim if spares_trees_set_aside(state, now) { spares_trees_set_aside(state, later) }
  claim if keeps_seasonal_counts(state, now) { keeps_seasonal_counts(state, later) }
  claim if keeps_zones_quiet(state, now) { keeps_zones_quiet(state, later) }
}

pub proof fn zones_disturb_nothing(before: State, after: State, now: Int) {
  require identical(after, State { ..before, zones: after.zones })
  claim every zone: Zone {
    if is_left_quiet(before, zone, now) { is_left_quiet(after, zone, now) }
  }
}

// ## The harms, in a researcher's words

// Going by the dates alone, and not by the season that each visit is filed under.
pub proof fn no_tree_is_cut_too_much(
  state: State,
  now: Int,
  name: Text,
  season_name: Text,
  tree: Tree,
  season: Season,
) {
  require keeps_seasonal_counts(state, now) and now < season.until
  require state.trees.row(name) == some(tree) and state.seasons.row(season_name) == some(season)
  claim state.visits.entries().sum(((_, visit)) => {
    is_during = visit.start < season.until and season.from < visit.start + visit.trip.minutes
    if is_during { sampling.taken_by(visit, name) } else { 0 }
  }) <= tree.cuttings_per_season
}

pub proof fn nothing_is_cut_from_a_tree_set_aside(
  state: State,
  now: Int,
  id: Text,
  visit: Visit,
  name: Text,
) {
  require visits_are_on_record(state) and spares_trees_set_aside(state, now)
  require state.visits.row(id) == some(visit) and now < visit.start + visit.trip.minutes
  require state.trees.row(name)?.is_set_aside == true
  claim sampling.taken_by(visit, name) == 0
}

// Going by the clock and the names alone: at no quiet minute that's to come is another study in one
// of a confirmed zone's trees.
pub proof fn nobody_climbs_into_a_quiet_zone(
  state: State,
  now: Int,
  zone_id: Text,
  zone: Zone,
  id: Text,
  visit: Visit,
  name: Text,
  minute: Int,
) {
  require visits_are_on_record(state)
    and zones_are_on_record(state)
    and keeps_zones_quiet(state, now)
  require state.zones.row(zone_id) == some(zone) and zone.is_confirmed and zone.includes(name)
  require state.visits.row(id) == some(visit) and visit.trip.includes(name)
  require now < minute and visit.start <= minute < visit.start + visit.trip.minutes
  require any day in 0..zone.schedule.days {
    0 <= minute - zone.schedule.start - day * 24 * 60 < zone.schedule.minutes
  }

  claim visit.trip.study_id == zone.study_id

  plan = booking_spec.plan_of(state, visit.trip) else return
  tree = state.trees.row(name) else return
  geometry.work_reaches_its_own_tree(tree.position, plan.work.reach)
  prove zone.schedule.has_quiet_in(visit.start, visit.start + plan.minutes + plan.work.lingers, now)
  prove not booking_spec.disturbs_zone(state, visit.trip, visit.start, zone, :work, now)
}
