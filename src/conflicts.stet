// Tells a caller what's in the way: which trees, which studies, and for which starts.
import json { Json }
import server/http { Response }
import ./clashes { Cause }
import ./corrections { Stranded }
import ./intrusions
import ./reasons { Obstacle, Reason }
import ./spans { Span }
import ./state { State, Trip, Zone }
import ./wire

// A long search can meet thousands, so a reply has this many, and a count of them all.
pub const max_listed = 200

data StudyName { id: Text, name: Text, researcher: Text }

// It rules out every start from `first_start` to `last_start`.
pub data Conflict {
  reason: Text,
  cause: Cause? = none,
  trees: List<Text>,
  season: Text? = none,
  study: StudyName? = none,
  visit: Text? = none,
  zone: Text? = none,
  first_start: Moment,
  last_start: Moment,
}

pub Conflict is Json

spec fn StudyName.names(self, state: State, study_id: Text?) -> Bool {
  study_id == @id
    and state.studies.row(@id) is some(study)
    and @name == study.name
    and @researcher == study.researcher_name
}

// It has the obstacle's reason, trees and starts, and names a study only if it's that of the visit
// or the zone in the way.
spec fn Conflict.tells(self, state: State, obstacle: Obstacle) -> Bool {
  is_bare = @visit is none and @zone is none and @study is none and @cause is none
  has_reason = match obstacle.reason {
    :in_the_past => @reason == "in_the_past" and is_bare
    :set_aside => @reason == "set_aside" and is_bare
    :out_of_season => @reason == "out_of_season" and is_bare
    :too_many_cuttings(season) => @reason == "too_many_cuttings" and @season == season and is_bare
    :clash(id, kind) => @visit == id
      and @zone is none
      and @study is some(study)
      and study.names(state, state.visits.row(id)?.trip.study_id)
      and match kind {
        :crane_in_use => @reason == "crane_in_use" and @cause is none
        :disturbs(cause) => @reason == "would_disturb" and @cause == cause
        :is_disturbed(cause) => @reason == "would_be_disturbed" and @cause == cause
      }
    :zone(id, cause) => @zone == id
      and @visit is none
      and @study is some(study)
      and study.names(state, state.zones.row(id)?.study_id)
      and @reason == "would_disturb"
      and @cause == cause
  }

  has_reason
    and @trees == obstacle.trees.value
    and wire.stands_for(@first_start, obstacle.starts.from)
    and wire.stands_for(@last_start, obstacle.starts.until - 1)
}

fn describe(state: State, obstacle: Obstacle) -> Conflict {
  claim result.tells(state, obstacle)

  (first_start, last_start) = wire.first_and_last(obstacle.starts)
  common = Conflict { reason: "", trees: obstacle.trees.value, first_start, last_start }
  match obstacle.reason {
    :in_the_past => Conflict { ..common, reason: "in_the_past" }
    :set_aside => Conflict { ..common, reason: "set_aside" }
    :out_of_season => Conflict { ..common, reason: "out_of_season" }
    :too_many_cuttings(season) => Conflict { ..common, reason: "too_many_cuttings", season }
    :clash(visit, kind) => {
      with_visit = Conflict { ..common, study: study_of(state, visit), visit }
      match kind {
        :crane_in_use => Conflict { ..with_visit, reason: "crane_in_use" }
        :disturbs(cause) => Conflict { ..with_visit, reason: "would_disturb", cause }
        :is_disturbed(cause) => Conflict { ..with_visit, reason: "would_be_disturbed", cause }
      }
    }
    :zone(zone, cause) => {
      study = study_name(state, study_id_of_zone(state, zone))
      Conflict { ..common, reason: "would_disturb", cause, study, zone }
    }
  }
}

fn study_id_of(state: State, visit_id: Str) -> Text {
  state.visits.get(visit_id)?.trip.study_id else panic("the visit is booked")
}

fn study_id_of_zone(state: State, zone_id: Str) -> Text {
  state.zones.get(zone_id)?.study_id else panic("the zone exists")
}

fn study_of(state: State, visit_id: Str) -> StudyName {
  study_name(state, study_id_of(state, visit_id))
}

fn study_name(state: State, id: Str) -> StudyName {
  study = state.study(id)
  StudyName { id, name: study.name, researcher: study.researcher_name }
}

pub fn list(state: State, obstacles: [Obstacle]) -> List<Conflict> {
  claim result.size == min(obstacles.size, 200)
  claim every i, conflict in result { conflict.tells(state, obstacles[i]) }

  obstacles.first_items(max_listed).map(obstacle => describe(state, obstacle))
}

// ## The same conflicts, a study at a time

pub data StudyInTheWay {
  id: Text,
  name: Text,
  researcher: Text,
  conflict_count: Int,
  trees: List<Text>,
}

pub StudyInTheWay is Json

// It has its study's name and researcher, and its trees are in order, each once.
spec fn StudyInTheWay.is_well_formed(self, state: State) -> Bool {
  state.studies.row(@id) is some(study)
    and @name == study.name
    and @researcher == study.researcher_name
    and every i in 1..@trees.size { @trees[i - 1] < @trees[i] }
}

// Whether the reason is one of this study's visits or zones.
spec fn is_with(state: State, reason: Reason, study_id: Str) -> Bool {
  match reason {
    :clash(visit_id, _) => state.visits.row(visit_id)?.trip.study_id == study_id
    :zone(zone_id, _) => state.zones.row(zone_id)?.study_id == study_id
    else => false
  }
}

spec fn count_with(state: State, obstacles: [Obstacle], study_id: Str) -> Int {
  obstacles.count(obstacle => is_with(state, obstacle.reason, study_id))
}

spec fn concerns_tree(state: State, obstacles: [Obstacle], study_id: Str, tree: Text) -> Bool {
  any obstacle in obstacles {
    is_with(state, obstacle.reason, study_id) and obstacle.trees.value.has(tree)
  }
}

data Tally { count: Int = 0, trees: Set<Text> = Set() }

// By the study's id.
fn tally_by_study(state: State, obstacles: [Obstacle]) -> Map<Text, Tally> {
  claim every id: Text {
    result.has(id) == any it in obstacles { is_with(state, it.reason, id) }
  }

  claim every id, tally in result { tally.count == count_with(state, obstacles, id) }
  claim every id, tally in result {
    every tree: Text {
      tally.trees.has(tree) == concerns_tree(state, obstacles, id, tree)
    }
  }

  var tallies = Map<Text, Tally>()
  for done, obstacle in obstacles {
    invariant every id: Text {
      (tallies.get(id)?.count else 0) == count_with(state, obstacles[..done], id)
    }

    invariant every id: Text, tree: Text {
      (tallies.get(id) is some(it) and it.trees.has(tree))
        == concerns_tree(state, obstacles[..done], id, tree)
    }

    study_id = match obstacle.reason {
      :clash(visit_id, _) => study_id_of(state, visit_id)
      :zone(zone_id, _) => study_id_of_zone(state, zone_id)
      else => continue
    }

    edit tally = tallies.get_or_insert(study_id, Tally {})
    tally.count += 1
    tally.trees.extend(obstacle.trees.value)
  }

  tallies
}

fn Tally.entry(self, state: State, id: Str) -> StudyInTheWay {
  claim result.id == id and result.conflict_count == @count and result.is_well_formed(state)
  claim every tree: Text { result.trees.has(tree) == @trees.has(tree) }

  study = state.study(id)
  StudyInTheWay {
    id,
    name: study.name,
    researcher: study.researcher_name,
    conflict_count: @count,
    trees: @trees.keys().sorted(),
  }
}

// Unlike `list`, this is never cut short, so a busy study can't hide another.
pub fn studies_in_the_way(state: State, obstacles: [Obstacle]) -> List<StudyInTheWay> {
  claim every id: Text {
    (any entry in result { entry.id == id })
      == any it in obstacles { is_with(state, it.reason, id) }
  }

  claim every entry in result {
    entry.is_well_formed(state) and entry.conflict_count == count_with(state, obstacles, entry.id)
  }

  claim every entry in result {
    every tree: Text {
      entry.trees.has(tree) == concerns_tree(state, obstacles, entry.id, tree)
    }
  }

  claim result.all_distinct(entry => entry.id)
  claim every i in 1..result.size {
    (result[i - 1].name, result[i - 1].id) <= (result[i].name, result[i].id)
  }

  tallies = tally_by_study(state, obstacles)
  var entries = List<StudyInTheWay>()
  for id, tally in tallies {
    invariant every done: Text {
      (any entry in entries { entry.id == done }) == (tallies.has(done) and not _rest.has(done))
    }

    invariant entries.all_distinct(entry => entry.id)
    invariant every entry in entries {
      every tree: Text {
        entry.trees.has(tree) == concerns_tree(state, obstacles, entry.id, tree)
      }
    }

    entries.push(tally.entry(state, id))
  }

  entries.sorted_by(entry => (entry.name[..], entry.id[..]))
}

// The harm, going by the calendar and not by the obstacles: a study or a tree that's blamed for
// nothing, or that's in the way and isn't named. Searches and bookings claim what this requires.
pub proof fn names_just_the_studies_in_conflict(
  state: State,
  trip: Trip,
  wanted: Span,
  now: Int,
  obstacles: [Obstacle],
  study_id: Text,
  tree: Text,
) {
  require reasons.explains(obstacles, state, trip, wanted, now)
  require every obstacle in obstacles { obstacle.starts.overlaps(wanted) }
  claim if studies_in_the_way(state, obstacles) returns entries {
    (any entry in entries { entry.id == study_id }) == any reason: Reason, start: Int {
      is_with(state, reason, study_id)
        and wanted.has(start)
        and reason.rules_out(state, trip, start, now)
    }
  }

  claim if studies_in_the_way(state, obstacles) returns entries {
    (any entry in entries { entry.id == study_id and entry.trees.has(tree) })
      == any reason: Reason, start: Int {
        is_with(state, reason, study_id)
          and wanted.has(start)
          and reason.rules_out(state, trip, start, now)
          and reason.involves(state, trip, tree)
      }
  }

  prove every it in obstacles {
    first = max(it.starts.from, wanted.from)
    wanted.has(first) and it.starts.has(first) and it.reason.rules_out(state, trip, first, now)
  }
}

// ## A refused booking or hand-over

data Refusal is Json {
  error: Text,
  message: Text,
  conflicts: List<Conflict>,
  conflict_count: Int,
  studies_in_the_way: List<StudyInTheWay>,
}

pub fn refuse(state: State, obstacles: [Obstacle], message: Str) -> Response {
  refusal = Refusal {
    error: "conflict",
    message,
    conflicts: list(state, obstacles),
    conflict_count: obstacles.size,
    studies_in_the_way: studies_in_the_way(state, obstacles),
  }

  http.json(409, json.encode(refusal))
}

// ## The visits that disturb a zone

pub data IntruderView { visit: Text, study: StudyName, trees: List<Text> }
pub IntruderView is Json

// This is never cut short either.
pub fn list_intruders(state: State, zone: Zone, now: Int) -> List<IntruderView> {
  intrusions.intruders(state, zone, now).map(it => IntruderView {
    visit: it.visit_id,
    study: study_of(state, it.visit_id),
    trees: it.trees,
  })
}

data RefusedZone is Json { error: Text, message: Text, visits_in_the_way: List<IntruderView> }

pub fn refuse_zone(take visits: List<IntruderView>) -> Response {
  message = "visits that are booked disturb the zone"
  http.json(409, json.encode(RefusedZone {
    error: "disturbed",
    message,
    visits_in_the_way: visits,
  }))
}

// ## The manager's corrections

data StrandedView { visit: Text, study: StudyName, conflict: Conflict }
data RefusedCorrection is Json { error: Text, message: Text, stranded: List<StrandedView> }

pub fn refuse_correction(state: State, stranded: [Stranded]) -> Response {
  views = stranded.first_items(max_listed).map(it => StrandedView {
    visit: it.visit_id,
    study: study_of(state, it.visit_id),
    conflict: describe(state, it.obstacle),
  })

  message = "visits that are booked would break the rules"
  http.json(409, json.encode(RefusedCorrection { error: "conflict", message, stranded: views }))
}
