// The stored data. rules.stet has the rules that every change to it has to follow.
part rules

import server/saved_state { Tx }
import server/store
import ./clashes { Crane, Disturbance, Length, Minute, Quiet }
import ./corrections
import ./geometry { Position }
import ./promises
import ./sampling
import ./schedules { Schedule }
import ./spans { Span }

// Researchers have role 0. The first manager has this one, and later managers have higher ones.
pub const manager_role = 1

// Each study's quota.
pub const max_visits_to_come = 1_000
pub const too_many_visits = "The study has too many visits to come."

pub type Name = Text
  where not it.is_blank() and it.char_count() <= 80, "must have 1 to 80 characters"

pub type Cuttings = Int where 0 <= it <= 1_000_000, "must be from 0 to 1000000"

// A tree is set aside to be compared with those that are sampled.
pub data Tree { position: Position, is_set_aside: Bool, cuttings_per_season: Cuttings }

// What an activity takes from a tree. Cuttings are the kind of sample that's counted.
pub type Takes = nothing | samples | cuttings

// A retired activity can't be booked, but stays on record for the visits that have it.
pub data Activity { takes: Takes, work: Disturbance, is_retired: Bool = false }

// Cuttings are counted afresh in each season.
pub data Season { from: Minute, until: Minute } where @from < @until

pub fn Season.span(self) -> Span { Span { from: @from, until: @until } }

// A study with no `quiet` doesn't mind being disturbed.
pub data Study {
  name: Name,
  researcher_id: Text,
  researcher_name: Text,
  quiet: Quiet?,
  is_confirmed: Bool = false,
}

pub data StudyIndexes { researcher: store.Index<Text> }

pub StudyIndexes is store.Indexes<Text, Study> {
  fn add_keys(edit self, _id: Text, study: Study) { @researcher.add(study.researcher_id) }
}

// In the order that they're visited.
pub type TreeNames = List<Name>
  where 1 <= it.size <= 30 and it.all(name => it.count(other => other == name) == 1),
    "must name 1 to 30 different trees"

// What a researcher asks for, apart from when.
pub data Trip {
  study_id: Text,
  activity: Name,
  trees: TreeNames,
  minutes: Length,
  cuttings_per_tree: Cuttings = 0,
}

pub fn Trip.includes(self, tree: Str) -> Bool { @trees.any(name => name == tree) }

// `season` is the one that its cuttings count toward, if it takes any.
pub data Visit { trip: Trip, start: Minute, season: Text? = none }

pub fn Visit.has_begun(self, now: Moment) -> Bool {
  claim result == (now.micros() >= @start * 60_000_000)

  @start <= clashes.minute_of(now)
}

pub fn Visit.handed_to(self, study_id: Str) -> Visit {
  Visit { ..self, trip: Trip { ..@trip, study_id } }
}

pub data VisitIndexes {
  start: store.Index<Int>,
  study: store.Index<(Text, Int)>,
  activity: store.Index<Text>,
  season: store.Index<Text>,
}

pub VisitIndexes is store.Indexes<Text, Visit> {
  fn add_keys(edit self, _id: Text, visit: Visit) {
    @start.add(visit.start)
    @study.add((visit.trip.study_id, visit.start))
    @activity.add(visit.trip.activity)
    if visit.season is some(season) { @season.add(season) }
  }
}

// Trees that a study needs quiet, with nobody in the basket. It protects nothing until it's
// confirmed.
pub data Zone { study_id: Text, trees: TreeNames, schedule: Schedule, is_confirmed: Bool = false }

pub fn Zone.includes(self, tree: Str) -> Bool { @trees.any(name => name == tree) }

pub data ZoneIndexes {
  start: store.Index<Int>,
  study: store.Index<Text>,
  confirmed_until: store.Index<Int>,
}

pub ZoneIndexes is store.Indexes<Text, Zone> {
  fn add_keys(edit self, _id: Text, zone: Zone) {
    @start.add(zone.schedule.start)
    @study.add(zone.study_id)
    if zone.is_confirmed { @confirmed_until.add(zone.schedule.end()) }
  }
}

pub type State {
  pub crane: Crane? = none,
  pub trees: store.Table<Text, Tree> = store.Table(),           // by name
  pub activities: store.Table<Text, Activity> = store.Table(),  // by name
  pub seasons: store.Table<Text, Season> = store.Table(),       // by name
  pub studies: store.Table<Text, Study, store.InMemory, StudyIndexes> = store.Table(),
  pub visits: store.Table<Text, Visit, store.InMemory, VisitIndexes> = store.Table(),
  pub zones: store.Table<Text, Zone, store.InMemory, ZoneIndexes> = store.Table(),
}

pub State is store.Tables

pub const database = saved_state.Database<State>.new()

// Names are checked as they come in, and nothing that a visit or a zone names is ever removed.
pub fn State.tree(self, name: Str) -> Tree { @trees.get(name) else panic("a trip's trees exist") }

pub fn State.activity(self, name: Str) -> Activity {
  @activities.get(name) else panic("a trip's activity exists")
}

pub fn State.study(self, id: Str) -> Study { @studies.get(id) else panic("a trip's study exists") }

pub fn State.has_visits(self, study_id: Str) -> Bool {
  claim result == any id: Text { @visits.row(id)?.trip.study_id == study_id }

  ids = @visits.all_by(it => it.study).under(study_id).keys()
  prove every id in ids { @visits.row(id)?.trip.study_id == study_id }
  prove every id: Text {
    if @visits.row(id) is some(visit) and visit.trip.study_id == study_id { ids.has(id) }
  }

  not ids.is_empty()
}

pub fn State.count_visits_to_come(self, study_id: Str, now: Int) -> Int {
  @visits.all_by(it => it.study).under(study_id).after((study_id, now)).count()
}

pub fn State.is_booked(self, activity: Str) -> Bool {
  claim result == any id: Text { @visits.row(id)?.trip.activity == activity }

  @visits.count_by(it => it.activity, activity) > 0
}

// The ids of an activity's visits that haven't begun, earliest first.
pub fn State.visits_to_come_with(self, activity: Str, now: Int) -> List<Text> {
  claim every id: Text {
    result.has(id)
      == (@visits.row(id) is some(visit) and visit.trip.activity == activity and visit.start > now)
  }

  claim every i in 1..result.size {
    @visits.row(result[i - 1]) is some(earlier)
      and @visits.row(result[i]) is some(later)
      and earlier.start <= later.start
  }

  coming = @visits.all_by(it => it.start).after(now).keys()
  prove every i in 0..coming.size {
    every j in i..coming.size {
      @visits.row(coming[i]) is some(earlier)
        and @visits.row(coming[j]) is some(later)
        and earlier.start <= later.start
    }
  }

  coming.filter(id => @visits.get(id)?.trip.activity == activity)
}

// This reads the whole calendar, since removing a tree is too rare to be worth an index.
pub fn State.is_visited(self, tree: Str) -> Bool {
  claim result == any id: Text {
    @visits.row(id) is some(visit) and any name in visit.trip.trees { name == tree }
  }

  for row in @visits.all() {
    if row.value().trip.includes(tree) { return true }
  }

  false
}

pub fn State.has_zones(self, study_id: Str) -> Bool {
  claim result == any id: Text { @zones.row(id)?.study_id == study_id }

  @zones.count_by(it => it.study, study_id) > 0
}

pub fn State.is_in_a_zone(self, tree: Str) -> Bool {
  claim result == any id: Text {
    @zones.row(id) is some(zone) and any name in zone.trees { name == tree }
  }

  for row in @zones.all() {
    if row.value().includes(tree) { return true }
  }

  false
}

pub State is saved_state.Stored {
  keeps_members = true

  fn rules(before: State, after: State, edit tx: Tx) {
    // A new table won't compile until it's listed here, as a reminder to give it rules.
    State { crane: _, trees: _, activities: _, seasons: _, studies: _, visits: _, zones: _ } = after

    kept_quiet =
      tx.keeps_rule("the quiet that a study needs never changes", keeps_quiet(before, after))
    proved require kept_quiet

    is_own = changes_own_visits(before, after, tx)
    kept_own = tx.keeps_rule("only its researcher or the manager books or cancels a visit", is_own)
    proved require kept_own

    is_kept = keeps_history(before, after, tx.now)
    kept_history = tx.keeps_rule("a visit that has begun stays on the calendar", is_kept)
    proved require kept_history

    is_fair_edit = only_hands_over_or_ends(before, after, tx.now)
    kept_visits = tx.keeps_rule("a visit changes only by a hand-over or an ending", is_fair_edit)
    proved require kept_visits

    kept_ahead =
      tx.keeps_rule("a visit is booked before it begins", books_ahead(before, after, tx.now))
    proved require kept_ahead

    kept_retired =
      tx.keeps_rule("a retired activity never comes back", keeps_retired(before, after))
    proved require kept_retired

    is_in_use = books_none_retired(before, after, tx.now)
    kept_in_use = tx.keeps_rule("no visit is booked with a retired activity", is_in_use)
    proved require kept_in_use

    kept_trees = tx.keeps_rule(
      "a tree that a visit names is never removed",
      keeps_visited_trees(before, after),
    )
    proved require kept_trees

    is_manager = tx.role >= manager_role
    may_record = is_manager or keeps_records(before, after)
    kept_records = tx.keeps_rule("only the manager changes the station's records", may_record)
    proved require kept_records

    may_change = is_manager or changes_own_studies(before, after, tx)
    kept_studies = tx.keeps_rule("a researcher changes only their own studies", may_change)
    proved require kept_studies

    may_confirm = is_manager or confirms_none(before, after)
    kept_confirming = tx.keeps_rule("only the manager confirms a study", may_confirm)
    proved require kept_confirming

    is_own_zone = changes_own_zones(before, after, tx)
    kept_own_zones =
      tx.keeps_rule("only its researcher or the manager proposes or removes a zone", is_own_zone)
    proved require kept_own_zones

    may_confirm_zone = is_manager or confirms_no_zone(before, after)
    kept_confirming_zones = tx.keeps_rule("only the manager confirms a zone", may_confirm_zone)
    proved require kept_confirming_zones

    kept_zones = tx.keeps_rule("a zone is never edited", edits_no_zone(before, after))
    proved require kept_zones

    season_rules(before, after, edit tx)
    study_rules(before, after, edit tx)
    visit_rules(before, after, edit tx)
    zone_rules(before, after, edit tx)
    clash_rules(before, after, edit tx)
    sampling_rules(before, after, edit tx)

    // Only the tests that break a rule on purpose skip these (see package.stet).
    if not tx.skips_proof {
      proved require promises.adds_no_twin(before.trees, after.trees)
      proved require promises.adds_no_twin(before.activities, after.activities)
      proved require promises.adds_no_twin(before.seasons, after.seasons)

      proved require if promises.visits_are_on_record(before) {
        promises.visits_are_on_record(after)
      }

      proved require if promises.visits_are_on_record(before)
          and promises.never_shares_the_crane(before) {
        promises.never_shares_the_crane(after)
      }

      spec now = clashes.minute_of(tx.now)
      proved require if promises.visits_are_on_record(before)
          and promises.has_no_clash(before, now) {
        promises.has_no_clash(after, now)
      }

      proved require if promises.zones_are_on_record(before) { promises.zones_are_on_record(after) }

      proved require if promises.visits_are_on_record(before)
          and promises.zones_are_on_record(before)
          and promises.keeps_zones_quiet(before, now) {
        promises.keeps_zones_quiet(after, now)
      }

      proved require if promises.visits_are_on_record(before)
          and promises.spares_trees_set_aside(before, now) {
        promises.spares_trees_set_aside(after, now)
      }

      proved require if promises.visits_are_on_record(before)
          and promises.keeps_seasonal_counts(before, now) {
        promises.keeps_seasonal_counts(after, now)
      }
    }
  }
}
