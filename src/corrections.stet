// Finds the booked visits that a change to the station's records would put in the wrong. Each
// function is given the State with that change made.
import ./calendar { Obstacle, Reason }
import ./clashes { longest_visit }
import ./sampling
import ./spans
import ./state { State, Visit }

pub data Stranded { visit_id: Text, obstacle: Obstacle }

fn strand(id: Str, visit: Visit, take reason: Reason, take trees: List<Text>) -> Stranded {
  Stranded { visit_id: id, obstacle: Obstacle { reason, trees, starts: spans.just(visit.start) } }
}

// The visits that aren't over, and that sample this tree although it's set aside.
pub fn sampling_set_aside(state: State, tree: Str, now: Int) -> List<Stranded> {
  if not state.tree(tree).is_set_aside { return [] }

  recent = state.visits.all_by(it => it.start).from(now - longest_visit).to_list()
  recent.filter_map(((id, visit)) => {
    is_over = visit.start + visit.trip.minutes <= now
    if is_over or not sampling.forbidden_trees(state, visit.trip).has(tree) { return none }
    strand(id, visit, :set_aside, [tree])
  })
}
