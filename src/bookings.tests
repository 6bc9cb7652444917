import ./clashes { Crane, Disturbance, longest_visit, longest_wait, Quiet }
import ./geometry { Position }
import ./state { Activity, Study, Tree }

// It has one tree, and every time is as long as it may be.
fn slow_station() -> State {
  lasting = Disturbance { reach: 0, lingers: longest_wait }
  var state = State { crane: Crane { parking: 0, swing: Disturbance { reach: 0, lingers: 0 } } }
  state.trees.put("fig", Tree {
    position: Position { bearing: 90, distance: 20 },
    is_set_aside: false,
    cuttings_per_season: 0,
  })

  state.activities.put("climb", Activity { takes: :nothing, work: lasting })
  leaves = Study { name: "a study", researcher_id: "ann", researcher_name: "ann", quiet: none }
  state.studies.put("leaves", leaves)
  state.studies.put("birds", Study { ..leaves, quiet: Quiet { before: longest_wait, after: 0 } })
  state
}

fn climb(study_id: Str) -> Trip {
  Trip { study_id, activity: "climb", trees: ["fig"], minutes: longest_visit }
}

test "a clash is found at the longest range, whichever visit is booked first" {
  is_far_enough = each(false, true)
  days_187 = 187 * 24 * 60
  leaves = (climb("leaves"), 100)
  birds = (climb("birds"), 100 + days_187 - if is_far_enough { 0 } else { 1 })
  (first, second) = each((leaves, birds), (birds, leaves))
  var state = slow_station()
  expect book(edit state, "first", first.0, first.1, 0).is_empty()
  expect book(edit state, "second", second.0, second.1, 0).is_empty() == is_far_enough
  expect state.visits.has("second") == is_far_enough
}

test "a visit begins after the present minute" {
  var state = slow_station()
  expect book(edit state, "late", climb("birds"), 100, 100).map(it => it.reason) == [:in_the_past]
  expect book(edit state, "soon", climb("birds"), 101, 100).is_empty()
}
