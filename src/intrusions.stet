// Finds which visits disturb which quiet zones, across a whole calendar. Comparing every visit's
// trees with every zone's would take longer than the store allows a change. So a visit's swings are
// taken as one sweep, and a tree that's worked in again isn't compared with the same zone again.
import ./areas { Area }
import ./clashes { Cause, Crane, Plan }
import ./disturbers { Booked, enough }
import ./geometry { Meters, Position, Sweep }

// A confirmed zone. `is_corrected` says that it names the tree that's being corrected.
pub data Guarded { id: Text, area: Area, is_corrected: Bool }

// `visit` and `zone` are indexes in the lists that were searched.
pub data Intrusion { visit: Int, zone: Int, cause: Cause }

pub spec fn Guarded.is_harmed_by(self, crane: Crane, cause: Cause, one: Booked, now: Int) -> Bool {
  (@is_corrected or one.is_corrected)
    and @area.is_disturbed_by(crane, cause, one.plan, one.visit.start, now)
}

pub spec fn Intrusion.is_real(
  self,
  crane: Crane,
  all: [Booked],
  zones: [Guarded],
  now: Int,
) -> Bool {
  all.get(@visit) is some(one)
    and zones.get(@zone) is some(zone)
    and zone.is_harmed_by(crane, @cause, one, now)
}

fn Guarded.minds(self, crane: Crane, cause: Cause, one: Booked, now: Int) -> Bool {
  (@is_corrected or one.is_corrected) and @area.minds(crane, cause, one.plan, one.visit.start, now)
}

data Work { position: Position, reach: Meters }

fn Work.reaches(self, area: Area) -> Bool {
  area.places.any(tree => @position.is_within(@reach, tree.position))
}

// `harmless` has the work that's been found not to reach this area.
fn work_reaches(plan: Plan, area: Area, edit harmless: Set<Work>) -> Bool {
  proved require every work in harmless { not work.reaches(area) }
  claim every work in harmless { not work.reaches(area) }
  claim result == any place in plan.places {
    Work { position: place.position, reach: plan.work.reach }.reaches(area)
  }

  for place in plan.places {
    work = Work { position: place.position, reach: plan.work.reach }
    if harmless.has(work) { continue }
    if work.reaches(area) { return true }
    harmless.add(work)
  }

  false
}

fn working_near(crane: Crane, all: [Booked], zone: Guarded, now: Int) -> List<Int> {
  claim every at: Int {
    result.has(at) == (all.get(at) is some(one) and zone.is_harmed_by(crane, :work, one, now))
  }

  var found = List<Int>(), harmless = Set<Work>()
  for at, one in all {
    if zone.minds(crane, :work, one, now) and work_reaches(one.plan, zone.area, edit harmless) {
      found.push(at)
    }
  }

  found
}

// `sweeps` has each visit's. They only rule visits out, and the usual test decides on the rest.
fn swinging_near(
  crane: Crane,
  all: [Booked],
  sweeps: [Sweep],
  zone: Guarded,
  now: Int,
) -> List<Int> {
  proved require sweeps.size == all.size
    and every at, one in all { one.plan.stays_in(crane, sweeps[at]) }
  claim every at: Int {
    result.has(at) == (all.get(at) is some(one) and zone.is_harmed_by(crane, :swing, one, now))
  }

  var found = List<Int>()
  for at, one in all {
    if not zone.minds(crane, :swing, one, now) { continue }
    is_reached = zone.area.places.any(tree => {
      sweeps[at].comes_within(crane.swing.reach, tree.position)
        and one.plan.reaches(crane, :swing, tree.position)
    })

    if is_reached { found.push(at) }
  }

  found
}

// Finds every one that has to do with the corrected record, or at least 200 of them.
pub fn find(crane: Crane, all: [Booked], zones: [Guarded], now: Int) -> List<Intrusion> {
  claim every it in result { it.is_real(crane, all, zones, now) }
  claim if result.is_empty() {
    every zone in zones {
      every one in all {
        every cause: Cause { not zone.is_harmed_by(crane, cause, one, now) }
      }
    }
  }

  if zones.is_empty() { return [] }
  sweeps = all.map(one => one.plan.sweep(crane))
  var found = List<Intrusion>()
  for zone, guarded in zones {
    found += working_near(crane, all, guarded, now)
      .map(visit => Intrusion { visit, zone, cause: :work })
    found += swinging_near(crane, all, sweeps, guarded, now)
      .map(visit => Intrusion { visit, zone, cause: :swing })
    if found.size >= enough { return found }
  }

  found
}
