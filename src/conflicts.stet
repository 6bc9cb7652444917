// Tells a caller what's in the way: which trees, which studies, and for which starts.
import json { Json }
import server/http { Response }
import ./calendar { Obstacle }
import ./clashes { Cause }
import ./corrections { Stranded }
import ./state { State }
import ./wire

// A long search can meet thousands, so a reply has this many, and a count of them all.
const max_listed = 200

data StudyName { id: Text, name: Text, researcher: Text }

// It rules out every start from `first_start` to `last_start`.
pub data Conflict {
  reason: Text,
  cause: Cause? = none,
  trees: List<Text>,
  season: Text? = none,
  study: StudyName? = none,
  visit: Text? = none,
  first_start: Moment,
  last_start: Moment,
}

pub Conflict is Json

spec fn StudyName.is_study_of(self, state: State, visit_id: Str) -> Bool {
  state.visits.row(visit_id)?.trip.study_id == @id
    and state.studies.row(@id) is some(study)
    and @name == study.name
    and @researcher == study.researcher_name
}

// It has the obstacle's reason, trees and starts, and names a study only if it's that of the visit
// in the way.
spec fn Conflict.tells(self, state: State, obstacle: Obstacle) -> Bool {
  is_bare = @visit is none and @study is none and @cause is none
  has_reason = match obstacle.reason {
    :in_the_past => @reason == "in_the_past" and is_bare
    :set_aside => @reason == "set_aside" and is_bare
    :out_of_season => @reason == "out_of_season" and is_bare
    :too_many_cuttings(season) => @reason == "too_many_cuttings" and @season == season and is_bare
    :clash(id, kind) => @visit == id
      and @study is some(study)
      and study.is_study_of(state, id)
      and match kind {
        :crane_in_use => @reason == "crane_in_use" and @cause is none
        :disturbs(cause) => @reason == "would_disturb" and @cause == cause
        :is_disturbed(cause) => @reason == "would_be_disturbed" and @cause == cause
      }
  }

  has_reason
    and @trees == obstacle.trees
    and wire.stands_for(@first_start, obstacle.starts.from)
    and wire.stands_for(@last_start, obstacle.starts.until - 1)
}

fn describe(state: State, obstacle: Obstacle) -> Conflict {
  claim result.tells(state, obstacle)

  (first_start, last_start) = wire.first_and_last(obstacle.starts)
  common = Conflict { reason: "", trees: obstacle.trees, first_start, last_start }
  match obstacle.reason {
    :in_the_past => Conflict { ..common, reason: "in_the_past" }
    :set_aside => Conflict { ..common, reason: "set_aside" }
    :out_of_season => Conflict { ..common, reason: "out_of_season" }
    :too_many_cuttings(season) => Conflict { ..common, reason: "too_many_cuttings", season }
    :clash(visit, kind) => {
      with_visit = Conflict { ..common, study: study_of(state, visit), visit }
      match kind {
        :crane_in_use => Conflict { ..with_visit, reason: "crane_in_use" }
        :disturbs(cause) => Conflict { ..with_visit, reason: "would_disturb", cause }
        :is_disturbed(cause) => Conflict { ..with_visit, reason: "would_be_disturbed", cause }
      }
    }
  }
}

fn study_id_of(state: State, visit_id: Str) -> Text {
  state.visits.get(visit_id)?.trip.study_id else panic("the visit is booked")
}

fn study_of(state: State, visit_id: Str) -> StudyName {
  id = study_id_of(state, visit_id)
  study = state.study(id)
  StudyName { id, name: study.name, researcher: study.researcher_name }
}

pub fn list(state: State, obstacles: [Obstacle]) -> List<Conflict> {
  claim result.size == min(obstacles.size, 200)
  claim every i, conflict in result { conflict.tells(state, obstacles[i]) }

  obstacles.first_items(max_listed).map(obstacle => describe(state, obstacle))
}

// ## The same conflicts, a study at a time

pub data StudyInTheWay {
  id: Text,
  name: Text,
  researcher: Text,
  conflict_count: Int,
  trees: List<Text>,
}

pub StudyInTheWay is Json

data Tally { count: Int = 0, trees: Set<Text> = Set() }

// By the study's id.
fn tally_by_study(state: State, obstacles: [Obstacle]) -> Map<Text, Tally> {
  var tallies = Map<Text, Tally>()
  for obstacle in obstacles {
    :clash(visit_id, _) = obstacle.reason else continue
    edit tally = tallies.get_or_insert(study_id_of(state, visit_id), Tally {})
    tally.count += 1
    tally.trees.extend(obstacle.trees)
  }

  tallies
}

// Unlike `list`, this is never cut short, so a busy study can't hide another.
pub fn studies_in_the_way(state: State, obstacles: [Obstacle]) -> List<StudyInTheWay> {
  entries = tally_by_study(state, obstacles).map((id, tally) => {
    study = state.study(id)
    StudyInTheWay {
      id,
      name: study.name,
      researcher: study.researcher_name,
      conflict_count: tally.count,
      trees: tally.trees.keys().sorted(),
    }
  })

  entries.sorted_by(entry => (entry.name[..], entry.id[..]))
}

// ## A refused booking

data Refusal is Json {
  error: Text,
  message: Text,
  conflicts: List<Conflict>,
  conflict_count: Int,
  studies_in_the_way: List<StudyInTheWay>,
}

pub fn refuse(state: State, obstacles: [Obstacle]) -> Response {
  refusal = Refusal {
    error: "conflict",
    message: "the visit can't be booked",
    conflicts: list(state, obstacles),
    conflict_count: obstacles.size,
    studies_in_the_way: studies_in_the_way(state, obstacles),
  }

  http.json(409, json.encode(refusal))
}

// ## The manager's corrections

data StrandedView { visit: Text, study: StudyName, conflict: Conflict }
data RefusedCorrection is Json { error: Text, message: Text, stranded: List<StrandedView> }

pub fn refuse_correction(state: State, stranded: [Stranded]) -> Response {
  views = stranded.first_items(max_listed).map(it => StrandedView {
    visit: it.visit_id,
    study: study_of(state, it.visit_id),
    conflict: describe(state, it.obstacle),
  })

  message = "visits that are booked would break the rules"
  http.json(409, json.encode(RefusedCorrection { error: "conflict", message, stranded: views }))
}

data RefusedName is Json { error: Text, message: Text, recorded_as: Text }

pub fn refuse_name(recorded_as: Str) -> Response {
  message = "that name is on record with another spelling"
  http.json(409, json.encode(RefusedName { error: "other_spelling", message, recorded_as }))
}
