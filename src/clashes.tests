const crane = Crane { parking: 340, swing: Disturbance { reach: 2, lingers: 10 } }
const any_time = Span { from: 0, until: 10_000 }

fn place(tree: Str, bearing: Bearing, distance: Meters) -> Place {
  Place { tree, position: Position { bearing, distance } }
}

fn cutting(take places: List<Place>) -> Plan {
  work = Disturbance { reach: 10, lingers: 240 }
  Plan { study: "leaves", minutes: 30, places, work, quiet: none }
}

fn watching(take places: List<Place>) -> Plan {
  work = Disturbance { reach: 0, lingers: 0 }
  Plan { study: "birds", minutes: 60, places, work, quiet: Quiet { before: 120, after: 15 } }
}

// The clashes with a visit that's booked for minute 1,000, apart from sharing the crane.
fn disturbances(new: Plan, booked: Plan) -> List<(ClashKind, List<Text>, Int, Int)> {
  find(crane, new, any_time, booked, 1_000)
    .filter(clash => clash.kind is not :crane_in_use)
    .map(clash => (clash.kind, clash.trees, clash.starts.from, clash.starts.until))
}

test "work keeps clear of a quiet period on both sides, whichever is booked first" {
  leaves = cutting([place("fig", 300, 40)])
  birds = watching([place("kapok", 295, 45), place("palm", 200, 45)])
  expect disturbances(leaves, birds) == [(:disturbs(:work), ["kapok"], 611, 1_075)]
  expect disturbances(birds, leaves) == [(:is_disturbed(:work), ["kapok"], 926, 1_390)]
}

test "a swing across north disturbs a tree that's far from the work" {
  birds = watching([place("nest", 0, 50)])
  expect disturbances(cutting([place("fig", 40, 50)]), birds)
    == [(:disturbs(:swing), ["nest"], 841, 1_075)]
  expect disturbances(cutting([place("fig", 200, 50)]), birds).is_empty()
}

test "the swing back to parking counts, so the order of the trees matters" {
  birds = watching([place("nest", 30, 50)])
  (west, south, east) = (place("w", 240, 50), place("s", 180, 50), place("e", 120, 50))
  expect disturbances(cutting([west, east, south]), birds).is_empty()
  expect disturbances(cutting([west, south, east]), birds).size == 1
}

test "a study doesn't disturb itself, but it has only one crane" {
  birds = watching([place("nest", 0, 50)])
  expect find(crane, birds, any_time, birds, 1_000)
    == [Clash { kind: :crane_in_use, trees: [], starts: Span { from: 941, until: 1_060 } }]
}
