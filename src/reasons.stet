// The reasons why a trip can't begin at some time.
import ./booking_spec
import ./clashes { Cause, ClashKind }
import ./sampling
import ./spans { Span }
import ./state { State, Trip }

pub type Reason =
  | in_the_past
  | set_aside
  | out_of_season
  | too_many_cuttings(season: Text)
  | clash(visit_id: Text, kind: ClashKind)
  | zone(zone_id: Text, cause: Cause)

// The trip can't begin at any of `starts`. A zone's repeats share their list of trees, since a copy
// for each would take more memory than a request may use.
pub data Obstacle { reason: Reason, trees: Frozen<List<Text>>, starts: Span }

// ## What each reason means, for the claims

pub spec fn has_clash(state: State, trip: Trip, start: Int, id: Str, kind: ClashKind) -> Bool {
  crane = state.crane else return false
  booked = state.visits.row(id) else return false
  new = booking_spec.plan_of(state, trip) else return false
  other = booking_spec.plan_of(state, booked.trip) else return false
  clashes.has_clash(crane, kind, new, start, other, booked.start)
}

pub spec fn is_out_of_season(state: State, trip: Trip, start: Int) -> Bool {
  trip.cuttings_per_tree > 0 and every name: Text {
    if state.seasons.row(name) is some(season) { not sampling.is_inside(season, trip, start) }
  }
}

pub spec fn cuts_too_much(state: State, trip: Trip, start: Int, name: Str) -> Bool {
  trip.cuttings_per_tree > 0
    and state.seasons.row(name) is some(season)
    and sampling.is_inside(season, trip, start)
    and not sampling.has_room(state, trip, name)
}

pub spec fn Reason.rules_out(self, state: State, trip: Trip, start: Int, now: Int) -> Bool {
  match self {
    :in_the_past => start <= now
    :set_aside => not sampling.spares_trees_set_aside(state, trip)
    :out_of_season => is_out_of_season(state, trip, start)
    :too_many_cuttings(season) => cuts_too_much(state, trip, start, season)
    :clash(id, kind) => has_clash(state, trip, start, id, kind)
    :zone(id, cause) => state.zones.row(id) is some(zone)
      and zone.is_confirmed
      and booking_spec.disturbs_zone(state, trip, start, zone, cause, now)
  }
}

pub spec fn Reason.involves(self, state: State, trip: Trip, tree: Str) -> Bool {
  match self {
    :in_the_past | :out_of_season => false
    :set_aside => sampling.samples_set_aside(state, trip, tree)
    :too_many_cuttings(season) => sampling.would_exhaust(state, trip, season, tree)
    :clash(id, kind) => state.crane is some(crane)
      and state.visits.row(id) is some(booked)
      and booking_spec.plan_of(state, trip) is some(new)
      and booking_spec.plan_of(state, booked.trip) is some(other)
      and clashes.involves(crane, kind, new, other, tree)
    :zone(id, cause) => state.zones.row(id) is some(zone)
      and booking_spec.reaches_in_zone(state, trip, zone, cause, tree)
  }
}

// Its reason holds at each of its starts, and it names just the trees that the reason is about.
pub spec fn Obstacle.is_real(self, state: State, trip: Trip, now: Int) -> Bool {
  (every start: Int {
    if @starts.has(start) { @reason.rules_out(state, trip, start, now) }
  })
    and every tree: Text {
      @trees.value.has(tree) == @reason.involves(state, trip, tree)
    }
}

pub spec fn lists(found: [Obstacle], reason: Reason, start: Int) -> Bool {
  any obstacle in found { obstacle.reason == reason and obstacle.starts.has(start) }
}

// Each obstacle is real, and each reason that rules out a wanted start is listed for that start.
pub spec fn explains(found: [Obstacle], state: State, trip: Trip, wanted: Span, now: Int) -> Bool {
  (every obstacle in found { obstacle.is_real(state, trip, now) })
    and every reason: Reason, start: Int {
      if wanted.has(start) and reason.rules_out(state, trip, start, now) {
        lists(found, reason, start)
      }
    }
}

// Whether it's a zone, or a visit other than this one.
pub spec fn Reason.is_with_another(self, visit_id: Str) -> Bool {
  self is :zone(_, _) or (self is :clash(id, _) and id != visit_id)
}
