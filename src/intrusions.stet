// Finds which visits disturb which quiet zones, across a whole calendar.
import ./areas { Area }
import ./clashes { Cause, Crane }
import ./disturbers { Booked, enough }

// A confirmed zone. `is_corrected` says that it names the tree that's being corrected.
pub data Guarded { id: Text, area: Area, is_corrected: Bool }

// `visit` and `zone` are indexes in the lists that were searched.
pub data Intrusion { visit: Int, zone: Int, cause: Cause, trees: List<Text> }

// Finds every one that has to do with the corrected record, or at least 200 of them.
pub fn find(crane: Crane, all: [Booked], zones: [Guarded], now: Int) -> List<Intrusion> {
  var found = List<Intrusion>()
  for visit, one in all {
    for zone, guarded in zones {
      if not (one.is_corrected or guarded.is_corrected) { continue }
      for cause in Cause.all {
        trees = guarded.area.trees_disturbed(crane, cause, one.plan, one.visit.start, now)
        if not trees.is_empty() { found.push(Intrusion { visit, zone, cause, trees }) }
      }
    }

    if found.size >= enough { return found }
  }

  found
}
