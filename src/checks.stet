// The checks on what a request names, which the routes for visits and for zones share.
import error
import ./state { State, Study, TreeNames }

pub fn unknown(field: Str) -> error.Error {
  error.with_field(error.bad_request("that isn't on record", code: "unknown"), field)
}

pub fn check_trees(state: State, trees: TreeNames) {
  for index, name in trees {
    if not state.trees.has(name) { fail unknown("trees[{index}]") }
  }
}

pub fn check_confirmed(study: Study) {
  if not study.is_confirmed {
    fail error.conflict("the manager hasn't confirmed this study", code: "not_confirmed")
  }
}
