// What may be taken from a tree.
import ./state { State, Trip }

// ## Trees that are set aside

pub spec fn spares_trees_set_aside(state: State, trip: Trip) -> Bool {
  state.activities.row(trip.activity)?.takes == :nothing
    or every name in trip.trees { state.trees.row(name)?.is_set_aside == false }
}

// The trees that this trip would sample although they're set aside.
pub fn forbidden_trees(state: State, trip: Trip) -> List<Text> {
  claim result.is_empty() == spares_trees_set_aside(state, trip)

  if state.activity(trip.activity).takes is :nothing { return [] }
  trip.trees.filter(name => state.tree(name).is_set_aside).map(name => copy name)
}
