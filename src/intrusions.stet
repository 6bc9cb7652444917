// Finds which visits disturb which quiet zones, across a whole calendar. Comparing every visit's
// trees with every zone's would take longer than the store allows a change. So a visit's swings are
// taken as one sweep, and a tree that's worked in again isn't compared with the same zone again.
import ./areas { Area }
import ./clashes { Cause, Crane, Plan }
import ./disturbers { Booked, enough }
import ./geometry { Meters, Position, Sweep }

// A confirmed zone. `is_corrected` says that it names the tree that's being corrected.
pub data Guarded { id: Text, area: Area, is_corrected: Bool }

// `visit` and `zone` are indexes in the lists that were searched.
pub data Intrusion { visit: Int, zone: Int, cause: Cause }

fn Guarded.minds(self, crane: Crane, cause: Cause, one: Booked, now: Int) -> Bool {
  (@is_corrected or one.is_corrected) and @area.minds(crane, cause, one.plan, one.visit.start, now)
}

data Work { position: Position, reach: Meters }

// `harmless` has the work that's been found not to reach this area.
fn work_reaches(plan: Plan, area: Area, edit harmless: Set<Work>) -> Bool {
  for place in plan.places {
    work = Work { position: place.position, reach: plan.work.reach }
    if harmless.has(work) { continue }
    if area.places.any(tree => work.position.is_within(work.reach, tree.position)) { return true }
    harmless.add(work)
  }

  false
}

fn working_near(crane: Crane, all: [Booked], zone: Guarded, now: Int) -> List<Int> {
  var found = List<Int>(), harmless = Set<Work>()
  for at, one in all {
    if zone.minds(crane, :work, one, now) and work_reaches(one.plan, zone.area, edit harmless) {
      found.push(at)
    }
  }

  found
}

// `sweeps` has each visit's. They only rule visits out, and the usual test decides on the rest.
fn swinging_near(
  crane: Crane,
  all: [Booked],
  sweeps: [Sweep],
  zone: Guarded,
  now: Int,
) -> List<Int> {
  var found = List<Int>()
  for at, one in all {
    if not zone.minds(crane, :swing, one, now) { continue }
    is_reached = zone.area.places.any(tree => {
      sweeps[at].comes_within(crane.swing.reach, tree.position)
        and one.plan.reaches(crane, :swing, tree.position)
    })

    if is_reached { found.push(at) }
  }

  found
}

// Finds every one that has to do with the corrected record, or at least 200 of them.
pub fn find(crane: Crane, all: [Booked], zones: [Guarded], now: Int) -> List<Intrusion> {
  if zones.is_empty() { return [] }
  sweeps = all.map(one => one.plan.sweep(crane))
  var found = List<Intrusion>()
  for zone, guarded in zones {
    found += working_near(crane, all, guarded, now)
      .map(visit => Intrusion { visit, zone, cause: :work })
    found += swinging_near(crane, all, sweeps, guarded, now)
      .map(visit => Intrusion { visit, zone, cause: :swing })
    if found.size >= enough { return found }
  }

  found
}
