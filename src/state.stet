// The stored data. rules.stet has the rules that every change to it has to follow.
part rules, guarded_rules

import server/saved_state { Tx }
import server/store
import ./clashes { Crane, Disturbance, Length, Minute, Quiet }
import ./corrections
import ./geometry { Position }
import ./intrusions
import ./promises
import ./sampling
import ./schedules { Schedule }
import ./spans { Span }
import ./trips

// Researchers have role 0. The first manager has this one, and later managers have higher ones.
pub const manager_role = 1

pub type Name = Text
  where not it.is_blank() and it.char_count() <= 80, "must have 1 to 80 characters"

pub type Cuttings = Int where 0 <= it <= 1_000_000, "must be from 0 to 1000000"

// A tree is set aside to be compared with those that are sampled.
pub data Tree { position: Position, is_set_aside: Bool, cuttings_per_season: Cuttings }

// What an activity takes from a tree. Cuttings are the kind of sample that's counted.
pub type Takes = nothing | samples | cuttings

// A retired activity can't be booked, but stays on record for the visits that have it.
pub data Activity { takes: Takes, work: Disturbance, is_retired: Bool = false }

// Cuttings are counted afresh in each season.
pub data Season { from: Minute, until: Minute } where @from < @until

pub fn Season.span(self) -> Span { Span { from: @from, until: @until } }

// A study with no `quiet` doesn't mind being disturbed.
pub data Study {
  name: Name,
  researcher_id: Text,
  researcher_name: Text,
  quiet: Quiet?,
  is_confirmed: Bool = false,
}

pub data StudyIndexes { researcher: store.Index<Text> }

pub StudyIndexes is store.Indexes<Text, Study> {
  fn add_keys(edit self, _id: Text, study: Study) { @researcher.add(study.researcher_id) }
}

// In the order that they're visited.
pub type TreeNames = List<Name>
  where 1 <= it.size <= 30 and it.all(name => it.count(other => other == name) == 1),
    "must name 1 to 30 different trees"

// What a researcher asks for, apart from when.
pub data Trip {
  study_id: Text,
  activity: Name,
  trees: TreeNames,
  minutes: Length,
  cuttings_per_tree: Cuttings = 0,
}

pub fn Trip.includes(self, tree: Str) -> Bool { @trees.any(name => name == tree) }

// `season` is the one that its cuttings count toward, if it takes any.
pub data Visit { trip: Trip, start: Minute, season: Text? = none }

pub fn Visit.has_begun(self, now: Moment) -> Bool {
  claim result == (now.micros() >= @start * 60_000_000)

  @start <= clashes.minute_of(now)
}

pub fn Visit.handed_to(self, study_id: Str) -> Visit {
  Visit { ..self, trip: Trip { ..@trip, study_id } }
}

pub data VisitIndexes {
  start: store.Index<Int>,
  study: store.Index<(Text, Int)>,
  activity: store.Index<Text>,
  season: store.Index<Text>,
}

pub VisitIndexes is store.Indexes<Text, Visit> {
  fn add_keys(edit self, _id: Text, visit: Visit) {
    @start.add(visit.start)
    @study.add((visit.trip.study_id, visit.start))
    @activity.add(visit.trip.activity)
    if visit.season is some(season) { @season.add(season) }
  }
}

// Trees that a study needs quiet, with nobody in the basket. It protects nothing until it's
// confirmed.
pub data Zone { study_id: Text, trees: TreeNames, schedule: Schedule, is_confirmed: Bool = false }

pub fn Zone.includes(self, tree: Str) -> Bool { @trees.any(name => name == tree) }

pub data ZoneIndexes {
  start: store.Index<Int>,
  study: store.Index<Text>,
  confirmed_until: store.Index<Int>,
}

pub ZoneIndexes is store.Indexes<Text, Zone> {
  fn add_keys(edit self, _id: Text, zone: Zone) {
    @start.add(zone.schedule.start)
    @study.add(zone.study_id)
    if zone.is_confirmed { @confirmed_until.add(zone.schedule.end()) }
  }
}

pub type State {
  pub crane: Crane? = none,
  pub trees: store.Table<Text, Tree> = store.Table(),           // by name
  pub activities: store.Table<Text, Activity> = store.Table(),  // by name
  pub seasons: store.Table<Text, Season> = store.Table(),       // by name
  pub studies: store.Table<Text, Study, store.InMemory, StudyIndexes> = store.Table(),
  pub visits: store.Table<Text, Visit, store.InMemory, VisitIndexes> = store.Table(),
  pub zones: store.Table<Text, Zone, store.InMemory, ZoneIndexes> = store.Table(),
}

pub State is store.Tables

pub const database = saved_state.Database<State>.new()

// Names are checked as they come in, and nothing that a visit or a zone names is ever removed.
pub fn State.tree(self, name: Str) -> Tree { @trees.get(name) else panic("a trip's trees exist") }

pub fn State.activity(self, name: Str) -> Activity {
  @activities.get(name) else panic("a trip's activity exists")
}

pub fn State.study(self, id: Str) -> Study { @studies.get(id) else panic("a trip's study exists") }

pub fn State.has_visits(self, study_id: Str) -> Bool {
  claim result == any id: Text { @visits.row(id)?.trip.study_id == study_id }

  ids = @visits.all_by(it => it.study).under(study_id).keys()
  prove every id in ids { @visits.row(id)?.trip.study_id == study_id }
  prove every id: Text {
    if @visits.row(id) is some(visit) and visit.trip.study_id == study_id { ids.has(id) }
  }

  not ids.is_empty()
}

pub fn State.count_visits_to_come(self, study_id: Str, now: Int) -> Int {
  @visits.all_by(it => it.study).under(study_id).after((study_id, now)).count()
}

pub fn State.is_booked(self, activity: Str) -> Bool {
  claim result == any id: Text { @visits.row(id)?.trip.activity == activity }

  @visits.count_by(it => it.activity, activity) > 0
}

// The ids of an activity's visits that haven't begun, earliest first.
pub fn State.visits_to_come_with(self, activity: Str, now: Int) -> List<Text> {
  claim every id: Text {
    result.has(id)
      == (@visits.row(id) is some(visit) and visit.trip.activity == activity and visit.start > now)
  }

  claim every i in 1..result.size {
    @visits.row(result[i - 1]) is some(earlier)
      and @visits.row(result[i]) is some(later)
      and earlier.start <= later.start
  }

  coming = @visits.all_by(it => it.start).after(now).keys()
  prove every i in 0..coming.size {
    every j in i..coming.size {
      @visits.row(coming[i]) is some(earlier)
        and @visits.row(coming[j]) is some(later)
        and earlier.start <= later.start
    }
  }

  coming.filter(id => @visits.get(id)?.trip.activity == activity)
}

// This reads the whole calendar, since removing a tree is too rare to be worth an index.
pub fn State.is_visited(self, tree: Str) -> Bool {
  claim result == any id: Text {
    @visits.row(id) is some(visit) and any name in visit.trip.trees { name == tree }
  }

  for row in @visits.all() {
    if row.value().trip.includes(tree) { return true }
  }

  false
}

pub fn State.has_zones(self, study_id: Str) -> Bool {
  claim result == any id: Text { @zones.row(id)?.study_id == study_id }

  @zones.count_by(it => it.study, study_id) > 0
}

pub fn State.is_in_a_zone(self, tree: Str) -> Bool {
  claim result == any id: Text {
    @zones.row(id) is some(zone) and any name in zone.trees { name == tree }
  }

  for row in @zones.all() {
    if row.value().includes(tree) { return true }
  }

  false
}
