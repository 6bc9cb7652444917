// Tells a caller what's in the way: which trees, which studies, and for which starts.
import json { Json }
import server/http { Response }
import ./calendar { Obstacle }
import ./clashes { Cause }
import ./corrections { Stranded }
import ./state { State }
import ./wire

// A long search can meet thousands, so a reply has this many, and a count of them all.
const max_listed = 200

data StudyName { id: Text, name: Text, researcher: Text }

// It rules out every start from `first_start` to `last_start`.
pub data Conflict {
  reason: Text,
  cause: Cause? = none,
  trees: List<Text>,
  season: Text? = none,
  study: StudyName? = none,
  visit: Text? = none,
  first_start: Moment,
  last_start: Moment,
}

pub Conflict is Json

fn describe(state: State, obstacle: Obstacle) -> Conflict {
  (first_start, last_start) = wire.first_and_last(obstacle.starts)
  common = Conflict { reason: "", trees: obstacle.trees, first_start, last_start }
  match obstacle.reason {
    :in_the_past => Conflict { ..common, reason: "in_the_past" }
    :set_aside => Conflict { ..common, reason: "set_aside" }
    :out_of_season => Conflict { ..common, reason: "out_of_season" }
    :too_many_cuttings(season) => Conflict { ..common, reason: "too_many_cuttings", season }
    :clash(visit, kind) => {
      with_visit = Conflict { ..common, study: study_of(state, visit), visit }
      match kind {
        :crane_in_use => Conflict { ..with_visit, reason: "crane_in_use" }
        :disturbs(cause) => Conflict { ..with_visit, reason: "would_disturb", cause }
        :is_disturbed(cause) => Conflict { ..with_visit, reason: "would_be_disturbed", cause }
      }
    }
  }
}

fn study_of(state: State, visit_id: Str) -> StudyName {
  id = state.visits.get(visit_id)?.trip.study_id else panic("the visit is booked")
  study = state.study(id)
  StudyName { id, name: study.name, researcher: study.researcher_name }
}

pub fn list(state: State, obstacles: [Obstacle]) -> List<Conflict> {
  obstacles.first_items(max_listed).map(obstacle => describe(state, obstacle))
}

data Refusal is Json { error: Text, message: Text, conflicts: List<Conflict>, conflict_count: Int }

pub fn refuse(state: State, obstacles: [Obstacle]) -> Response {
  refusal = Refusal {
    error: "conflict",
    message: "the visit can't be booked",
    conflicts: list(state, obstacles),
    conflict_count: obstacles.size,
  }

  http.json(409, json.encode(refusal))
}

// ## The manager's corrections

data StrandedView { visit: Text, study: StudyName, conflict: Conflict }
data RefusedCorrection is Json { error: Text, message: Text, stranded: List<StrandedView> }

pub fn refuse_correction(state: State, stranded: [Stranded]) -> Response {
  views = stranded.first_items(max_listed).map(it => StrandedView {
    visit: it.visit_id,
    study: study_of(state, it.visit_id),
    conflict: describe(state, it.obstacle),
  })

  message = "visits that are booked would break the rules"
  http.json(409, json.encode(RefusedCorrection { error: "conflict", message, stranded: views }))
}
