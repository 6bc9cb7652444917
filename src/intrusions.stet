// Finds which visits disturb which quiet zones.
import ./areas { Area }
import ./booking_spec
import ./calendar
import ./clashes { Cause, Crane, Plan }
import ./disturbers { Booked, enough }
import ./geometry { Sweep, Work }
import ./promises
import ./spans { Span }
import ./state { State, Zone }

// ## One zone, when it's shown or confirmed

// A visit that disturbs a zone, and the zone's trees that it disturbs, in order.
pub data Intruder { visit_id: Text, trees: List<Text> }

pub spec fn intrudes(state: State, visit_id: Str, zone: Zone, now: Int) -> Bool {
  visit = state.visits.row(visit_id) else return false
  any cause: Cause {
    booking_spec.disturbs_zone(state, visit.trip, visit.start, zone, cause, now)
  }
}

pub spec fn intrudes_at(state: State, visit_id: Str, zone: Zone, tree: Str, now: Int) -> Bool {
  visit = state.visits.row(visit_id) else return false
  any cause: Cause {
    booking_spec.disturbs_zone(state, visit.trip, visit.start, zone, cause, now)
      and booking_spec.reaches_in_zone(state, visit.trip, zone, cause, tree)
  }
}

// Earliest first, whether or not they've begun.
pub fn intruders(state: State, zone: Zone, now: Int) -> List<Intruder> {
  claim every id: Text {
    (any it in result { it.visit_id == id }) == intrudes(state, id, zone, now)
  }

  claim every it in result {
    every tree: Text {
      it.trees.has(tree) == intrudes_at(state, it.visit_id, zone, tree, now)
    }
  }

  claim if result.is_empty() { promises.is_left_quiet(state, zone, now) }

  crane = state.crane else return []  // Nothing is booked without one.
  quiet = calendar.area(state, zone)
  to_come = Span { from: max(zone.schedule.start, now), until: zone.schedule.end() }
  var found = List<Intruder>()
  nearby = calendar.visits_near(state, to_come)
  for done, (id, visit) in nearby {
    invariant every it in found { intrudes(state, it.visit_id, zone, now) }
    invariant every it in found {
      every tree: Text {
        it.trees.has(tree) == intrudes_at(state, it.visit_id, zone, tree, now)
      }
    }

    invariant every (earlier, _) in nearby[..done] {
      if intrudes(state, earlier, zone, now) {
        any it in found { it.visit_id == earlier }
      }
    }

    booked = calendar.plan(state, visit.trip)
    trees =
      Cause.all.flat_map(cause => quiet.trees_disturbed(crane, cause, booked, visit.start, now))
    if not trees.is_empty() {
      found.push(Intruder { visit_id: id, trees: Set.of(trees).keys().sorted() })
    }
  }

  found
}

// ## Every confirmed zone, after a correction
// Comparing every visit's trees with every zone's would take longer than the routes in records.stet
// allow. So a visit's swings are taken as one sweep, and a tree that's worked in again isn't
// compared with the same zone again.

// A confirmed zone. `is_corrected` says that it names the tree that's being corrected.
pub data Guarded { id: Text, area: Area, is_corrected: Bool }

// `visit` and `zone` are indexes in the lists that were searched.
pub data Intrusion { visit: Int, zone: Int, cause: Cause }

pub spec fn Guarded.is_harmed_by(self, crane: Crane, cause: Cause, one: Booked, now: Int) -> Bool {
  (@is_corrected or one.is_corrected)
    and @area.is_disturbed_by(crane, cause, one.plan, one.visit.start, now)
}

pub spec fn Intrusion.is_real(
  self,
  crane: Crane,
  all: [Booked],
  zones: [Guarded],
  now: Int,
) -> Bool {
  all.get(@visit) is some(one)
    and zones.get(@zone) is some(zone)
    and zone.is_harmed_by(crane, @cause, one, now)
}

fn Guarded.minds(self, crane: Crane, cause: Cause, one: Booked, now: Int) -> Bool {
  (@is_corrected or one.is_corrected) and @area.minds(crane, cause, one.plan, one.visit.start, now)
}

fn is_in_reach(area: Area, work: Work) -> Bool {
  area.places.any(tree => work.reaches(tree.position))
}

// `harmless` has the work that's been found not to reach this area.
fn work_reaches(plan: Plan, area: Area, edit harmless: Set<Work>) -> Bool {
  proved require every work in harmless { not is_in_reach(area, work) }
  claim every work in harmless { not is_in_reach(area, work) }
  claim result == any place in plan.places {
    is_in_reach(area, Work { position: place.position, reach: plan.work.reach })
  }

  for place in plan.places {
    work = Work { position: place.position, reach: plan.work.reach }
    if harmless.has(work) { continue }
    if is_in_reach(area, work) { return true }
    harmless.add(work)
  }

  false
}

fn working_near(crane: Crane, all: [Booked], zone: Guarded, now: Int) -> List<Int> {
  claim every at: Int {
    result.has(at) == (all.get(at) is some(one) and zone.is_harmed_by(crane, :work, one, now))
  }

  var found = List<Int>(), harmless = Set<Work>()
  for at, one in all {
    if zone.minds(crane, :work, one, now) and work_reaches(one.plan, zone.area, edit harmless) {
      found.push(at)
    }
  }

  found
}

// `sweeps` has each visit's. They only rule visits out, and the usual test decides on the rest.
fn swinging_near(
  crane: Crane,
  all: [Booked],
  sweeps: [Sweep],
  zone: Guarded,
  now: Int,
) -> List<Int> {
  proved require sweeps.size == all.size
    and every at, one in all { one.plan.stays_in(crane, sweeps[at]) }
  claim every at: Int {
    result.has(at) == (all.get(at) is some(one) and zone.is_harmed_by(crane, :swing, one, now))
  }

  var found = List<Int>()
  for at, one in all {
    if not zone.minds(crane, :swing, one, now) { continue }
    is_reached = zone.area.places.any(tree => {
      sweeps[at].comes_within(crane.swing.reach, tree.position)
        and one.plan.reaches(crane, :swing, tree.position)
    })

    if is_reached { found.push(at) }
  }

  found
}

// Finds every one that has to do with the corrected record, or `enough` of them.
pub fn find(crane: Crane, all: [Booked], zones: [Guarded], now: Int) -> List<Intrusion> {
  claim every it in result { it.is_real(crane, all, zones, now) }
  claim if result.is_empty() {
    every zone in zones {
      every one in all {
        every cause: Cause { not zone.is_harmed_by(crane, cause, one, now) }
      }
    }
  }

  if zones.is_empty() { return [] }
  sweeps = all.map(one => one.plan.sweep(crane))
  var found = List<Intrusion>()
  for zone, guarded in zones {
    found += working_near(crane, all, guarded, now)
      .map(visit => Intrusion { visit, zone, cause: :work })
    found += swinging_near(crane, all, sweeps, guarded, now)
      .map(visit => Intrusion { visit, zone, cause: :swing })
    if found.size >= enough { return found }
  }

  found
}
