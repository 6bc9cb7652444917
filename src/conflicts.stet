// Tells a caller what's in the way: which trees, which studies, and for which starts.
import json { Json }
import server/http { Response }
import ./calendar { Obstacle }
import ./clashes { Cause }
import ./state { State }
import ./wire

// A long search can meet thousands, so a reply has this many, and a count of them all.
const max_listed = 200

data OtherStudy { id: Text, name: Text, researcher: Text }

// It rules out every start from `first_start` to `last_start`.
pub data Conflict {
  reason: Text,
  cause: Cause? = none,
  trees: List<Text>,
  study: OtherStudy? = none,
  visit: Text? = none,
  first_start: Moment,
  last_start: Moment,
}

pub Conflict is Json

fn describe(state: State, obstacle: Obstacle) -> Conflict {
  (first_start, last_start) = wire.first_and_last(obstacle.starts)
  common = Conflict { reason: "", trees: obstacle.trees, first_start, last_start }
  match obstacle.reason {
    :in_the_past => Conflict { ..common, reason: "in_the_past" }
    :clash(visit, kind) => {
      with_visit = Conflict { ..common, study: study_of(state, visit), visit }
      match kind {
        :crane_in_use => Conflict { ..with_visit, reason: "crane_in_use" }
        :disturbs(cause) => Conflict { ..with_visit, reason: "would_disturb", cause }
        :is_disturbed(cause) => Conflict { ..with_visit, reason: "would_be_disturbed", cause }
      }
    }
  }
}

fn study_of(state: State, visit_id: Str) -> OtherStudy {
  id = state.visits.get(visit_id)?.trip.study_id else panic("a clash is with a booked visit")
  study = state.study(id)
  OtherStudy { id, name: study.name, researcher: study.researcher_name }
}

pub fn list(state: State, obstacles: [Obstacle]) -> List<Conflict> {
  obstacles.first_items(max_listed).map(obstacle => describe(state, obstacle))
}

data Refusal is Json { error: Text, message: Text, conflicts: List<Conflict>, conflict_count: Int }

pub fn refuse(state: State, message: Str, obstacles: [Obstacle]) -> Response {
  refusal = Refusal {
    error: "conflict",
    message,
    conflicts: list(state, obstacles),
    conflict_count: obstacles.size,
  }

  http.json(409, json.encode(refusal))
}
