// Finds what stands in the way of a trip, and so when it could be made.
import ./areas { Area }
import ./booking_spec
import ./calendar
import ./clashes { Cause, ClashKind, Crane, Plan }
import ./reasons { Obstacle, Reason }
import ./sampling
import ./spans { Span }
import ./state { State, Trip }

// ## Other visits

// `except` is the id of a visit to leave out.
pub fn visits_in_the_way(
  state: State,
  trip: Trip,
  wanted: Span,
  except: Text? = none,
) -> List<Obstacle> {
  claim every start in wanted.from..wanted.until {
    result.any(obstacle => obstacle.starts.has(start)) == any id: Text {
      except != id
        and state.visits.row(id) is some(booked)
        and not booking_spec.is_clear_of(state, trip, start, booked)
    }
  }

  claim every obstacle in result { obstacle.starts.overlaps(wanted) }
  claim every now: Int {
    every obstacle in result { obstacle.is_real(state, trip, now) }
  }

  claim every obstacle in result { obstacle.reason is :clash(id, _) and except != id }
  claim every id: Text, kind: ClashKind, start: Int {
    if except != id and wanted.has(start) and reasons.has_clash(state, trip, start, id, kind) {
      reasons.lists(result, :clash(id, kind), start)
    }
  }

  crane = state.crane else panic("a trip has a crane")
  new = calendar.plan(state, trip)
  nearby = calendar.visits_near(state, wanted)
  var found = List<Obstacle>()
  for done, (id, booked) in nearby {
    invariant every start in wanted.from..wanted.until {
      found.any(obstacle => obstacle.starts.has(start))
        == any (earlier_id, earlier) in nearby[..done] {
          except != earlier_id and not booking_spec.is_clear_of(state, trip, start, earlier)
        }
    }

    invariant every (earlier, _) in nearby[..done] {
      every kind: ClashKind, start: Int {
        if except != earlier
            and wanted.has(start)
            and reasons.has_clash(state, trip, start, earlier, kind) {
          reasons.lists(found, :clash(earlier, kind), start)
        }
      }
    }

    if except == id { continue }
    found += clashes.find(crane, new, wanted, calendar.plan(state, booked.trip), booked.start)
      .map(clash => {
        Obstacle {
          reason: :clash(id, clash.kind),
          trees: Frozen.of(clash.trees),
          starts: clash.starts,
        }
      })
  }

  found
}

// ## Quiet zones

// One for each repeat.
fn zone_in_the_way(
  crane: Crane,
  cause: Cause,
  new: Plan,
  wanted: Span,
  id: Str,
  quiet: Area,
  now: Int,
) -> List<Obstacle> {
  claim every obstacle in result {
    obstacle.reason == :zone(id, cause) and obstacle.starts.overlaps(wanted)
  }

  claim every obstacle in result {
    every start: Int {
      if obstacle.starts.has(start) { quiet.is_disturbed_by(crane, cause, new, start, now) }
    }
  }

  claim every obstacle in result {
    every tree: Text {
      obstacle.trees.value.has(tree)
        == clashes.reaches_tree_of(crane, new, cause, quiet.places, tree)
    }
  }

  claim every start: Int {
    if wanted.has(start) and quiet.is_disturbed_by(crane, cause, new, start, now) {
      reasons.lists(result, :zone(id, cause), start)
    }
  }

  minded = quiet.starts_minded(crane, cause, new, wanted, now)
  if minded.is_empty() { return [] }
  trees = Frozen.of(new.trees_reached(crane, cause, quiet.places))
  if trees.value.is_empty() { return [] }
  minded.map(starts => Obstacle { reason: :zone(id, cause), trees, starts })
}

pub fn zones_in_the_way(state: State, trip: Trip, wanted: Span, now: Int) -> List<Obstacle> {
  claim every start in wanted.from..wanted.until {
    result.any(obstacle => obstacle.starts.has(start))
      == not booking_spec.spares_zones(state, trip, start, now)
  }

  claim every obstacle in result {
    obstacle.starts.overlaps(wanted) and obstacle.is_real(state, trip, now)
  }

  claim every obstacle in result { obstacle.reason is :zone(_, _) }
  claim every id: Text, cause: Cause, start: Int {
    if wanted.has(start) and Reason.zone(id, cause).rules_out(state, trip, start, now) {
      reasons.lists(result, :zone(id, cause), start)
    }
  }

  crane = state.crane else panic("a trip has a crane")
  new = calendar.plan(state, trip)
  var found = List<Obstacle>()
  zones = calendar.zones_in_force(state, wanted.from)
  for done, (id, zone) in zones {
    invariant every obstacle in found {
      obstacle.reason is :zone(_, _)
        and obstacle.starts.overlaps(wanted)
        and obstacle.is_real(state, trip, now)
    }

    invariant every (earlier_id, earlier) in zones[..done] {
      every cause: Cause, start: Int {
        if wanted.has(start)
            and booking_spec.disturbs_zone(state, trip, start, earlier, cause, now) {
          reasons.lists(found, :zone(earlier_id, cause), start)
        }
      }
    }

    quiet = calendar.area(state, zone)
    found += zone_in_the_way(crane, :work, new, wanted, id, quiet, now)
    found += zone_in_the_way(crane, :swing, new, wanted, id, quiet, now)
  }

  // A reply lists only the first few, so those should be the earliest, whichever zones they're of.
  found.sort_by(obstacle => obstacle.starts.until)
  found
}

// ## Seasons

fn seasons_in_the_way(state: State, trip: Trip, wanted: Span) -> List<Obstacle> {
  claim every start in wanted.from..wanted.until {
    result.any(obstacle => obstacle.starts.has(start)) == not sampling.may_cut(state, trip, start)
  }

  claim every obstacle in result { obstacle.starts.overlaps(wanted) }
  claim every now: Int {
    every obstacle in result { obstacle.is_real(state, trip, now) }
  }

  claim every start: Int {
    if wanted.has(start) and reasons.is_out_of_season(state, trip, start) {
      reasons.lists(result, :out_of_season, start)
    }
  }

  claim every name: Text, start: Int {
    if wanted.has(start) and reasons.cuts_too_much(state, trip, start, name) {
      reasons.lists(result, :too_many_cuttings(name), start)
    }
  }

  if trip.cuttings_per_tree == 0 { return [] }

  seasons = state.seasons.all().to_list()
  gaps = wanted.without(seasons.map(((_, season)) => sampling.starts_inside(season, trip)))
  prove every start in wanted.from..wanted.until {
    gaps.any(gap => gap.has(start))
      == not any (_, season) in seasons { sampling.is_inside(season, trip, start) }
  }

  prove every (name, season) in seasons { state.seasons.row(name) == some(season) }

  var found = gaps.map(starts => Obstacle { reason: :out_of_season, trees: Frozen.of([]), starts })
  for done, (name, season) in seasons {
    invariant every start in wanted.from..wanted.until {
      found.any(obstacle => obstacle.starts.has(start))
        == (gaps.any(gap => gap.has(start)) or any (earlier_name, earlier) in seasons[..done] {
          sampling.is_inside(earlier, trip, start)
            and not sampling.has_room(state, trip, earlier_name)
        })
    }

    invariant every (earlier, _) in seasons[..done] {
      every start: Int {
        if wanted.has(start) and reasons.cuts_too_much(state, trip, start, earlier) {
          reasons.lists(found, :too_many_cuttings(earlier), start)
        }
      }
    }

    starts = sampling.starts_inside(season, trip)
    if not starts.overlaps(wanted) { continue }
    trees = sampling.exhausted_trees(state, trip, name)
    if not trees.is_empty() {
      found.push(Obstacle { reason: :too_many_cuttings(name), trees: Frozen.of(trees), starts })
    }
  }

  found
}

// ## Everything together

// Each thing that keeps a trip from beginning at one of the `wanted` minutes.
pub fn obstacles(state: State, trip: Trip, wanted: Span, now: Int) -> List<Obstacle> {
  claim every start in wanted.from..wanted.until {
    result.any(obstacle => obstacle.starts.has(start))
      == not booking_spec.is_workable(state, trip, start, now)
  }

  claim every obstacle in result { obstacle.starts.overlaps(wanted) }
  claim reasons.explains(result, state, trip, wanted, now)

  var found = List<Obstacle>()
  past = Span { from: wanted.from, until: now + 1 }
  if past.overlaps(wanted) {
    found.push(Obstacle { reason: :in_the_past, trees: Frozen.of([]), starts: past })
  }

  forbidden = sampling.forbidden_trees(state, trip)
  if wanted.from < wanted.until and not forbidden.is_empty() {
    found.push(Obstacle { reason: :set_aside, trees: Frozen.of(forbidden), starts: wanted })
  }

  others = found + seasons_in_the_way(state, trip, wanted) + visits_in_the_way(state, trip, wanted)
  prove every reason: Reason, start: Int {
    if reason is not :zone(_, _)
        and wanted.has(start)
        and reason.rules_out(state, trip, start, now) {
      reasons.lists(others, reason, start)
    }
  }

  others + zones_in_the_way(state, trip, wanted, now)
}

// The starts that would work, in order, and what rules out the others.
pub data Options { workable: List<Span>, obstacles: List<Obstacle> }

// Finds when a trip could be made, so that all of it is inside the window.
pub fn search(state: State, trip: Trip, window: Span, now: Int) -> Options {
  claim every start: Int {
    result.workable.any(span => span.has(start))
      == (window.from <= start
        and start + trip.minutes <= window.until
        and booking_spec.is_workable(state, trip, start, now))
  }

  claim every obstacle in result.obstacles { obstacle.is_real(state, trip, now) }
  claim every obstacle in result.obstacles {
    obstacle.starts.overlaps(Span { from: window.from, until: window.until - trip.minutes + 1 })
  }

  claim every reason: Reason, start: Int {
    if window.from <= start
        and start + trip.minutes <= window.until
        and reason.rules_out(state, trip, start, now) {
      reasons.lists(result.obstacles, reason, start)
    }
  }

  wanted = Span { from: window.from, until: window.until - trip.minutes + 1 }
  found = obstacles(state, trip, wanted, now)
  Options { workable: wanted.without(found.map(obstacle => obstacle.starts)), obstacles: found }
}
