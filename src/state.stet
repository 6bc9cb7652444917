// The stored data, and the rules that every change to it has to follow.
import server/saved_state { Tx }
import server/store
import ./clashes { Crane, Disturbance, Length, Minute, Quiet }
import ./geometry { Position }
import ./calendar
import ./spans { Span }
import ./sampling
import ./corrections

// Researchers have role 0.
pub const manager_role = 1

pub type Name = Text
  where not it.is_blank() and it.char_count() <= 80, "must have 1 to 80 characters"

pub type Cuttings = Int where 0 <= it <= 1_000_000, "must be from 0 to 1000000"

// A tree is set aside to be compared with those that are sampled.
pub data Tree { position: Position, is_set_aside: Bool, cuttings_per_season: Cuttings }

// What an activity takes from a tree. Cuttings are the kind of sample that's counted.
pub type Takes = nothing | samples | cuttings

pub data Activity { takes: Takes, work: Disturbance }

// Cuttings are counted afresh in each season.
pub data Season { from: Minute, until: Minute } where @from < @until

pub fn Season.span(self) -> Span { Span { from: @from, until: @until } }

// A study with no `quiet` doesn't mind being disturbed.
pub data Study {
  name: Name,
  researcher_id: Text,
  researcher_name: Text,
  quiet: Quiet?,
  is_confirmed: Bool = false,
}

pub data StudyIndexes { researcher: store.Index<Text> }

pub StudyIndexes is store.Indexes<Text, Study> {
  fn add_keys(edit self, _id: Text, study: Study) { @researcher.add(study.researcher_id) }
}

// In the order that they're visited.
pub type TreeNames = List<Name>
  where 1 <= it.size <= 30 and it.all(name => it.count(other => other == name) == 1),
    "must name 1 to 30 different trees"

// What a researcher asks for, apart from when.
pub data Trip {
  study_id: Text,
  activity: Name,
  trees: TreeNames,
  minutes: Length,
  cuttings_per_tree: Cuttings = 0,
}

pub fn Trip.includes(self, tree: Str) -> Bool { @trees.any(name => name == tree) }

// `season` is the one that its cuttings count toward, if it takes any.
pub data Visit { trip: Trip, start: Minute, season: Text? = none }

pub fn Visit.has_begun(self, now: Moment) -> Bool { @start <= clashes.minute_of(now) }

pub data VisitIndexes {
  start: store.Index<Int>,
  study: store.Index<(Text, Int)>,
  activity: store.Index<Text>,
  season: store.Index<Text>,
}

pub VisitIndexes is store.Indexes<Text, Visit> {
  fn add_keys(edit self, _id: Text, visit: Visit) {
    @start.add(visit.start)
    @study.add((visit.trip.study_id, visit.start))
    @activity.add(visit.trip.activity)
    if visit.season is some(season) { @season.add(season) }
  }
}

pub type State {
  pub crane: Crane? = none,
  pub trees: store.Table<Text, Tree> = store.Table(),           // by name
  pub activities: store.Table<Text, Activity> = store.Table(),  // by name
  pub seasons: store.Table<Text, Season> = store.Table(),       // by name
  pub studies: store.Table<Text, Study, store.InMemory, StudyIndexes> = store.Table(),
  pub visits: store.Table<Text, Visit, store.InMemory, VisitIndexes> = store.Table(),
}

pub State is store.Tables

pub const database = saved_state.Database<State>.new()

// A trip's names are checked as it comes in, and nothing that a visit names is ever removed.
pub fn State.tree(self, name: Str) -> Tree { @trees.get(name) else panic("a trip's trees exist") }

pub fn State.activity(self, name: Str) -> Activity {
  @activities.get(name) else panic("a trip's activity exists")
}

pub fn State.study(self, id: Str) -> Study { @studies.get(id) else panic("a trip's study exists") }

pub fn State.visit_count(self, study_id: Str) -> Size {
  @visits.all_by(it => it.study).under(study_id).count()
}

fn State.may_act_for(self, tx: Tx, study_id: Str) -> Bool {
  tx.role >= manager_role or @studies.get(study_id)?.researcher_id == tx.user_id
}

pub State is saved_state.Stored {
  keeps_members = true

  fn rules(before: State, after: State, edit tx: Tx) {
    // A new table won't compile until it's listed here.
    State { crane, trees, activities, seasons, studies, visits } = after
    is_manager = tx.role >= manager_role
    now = clashes.minute_of(tx.now)

    keeps_records = crane == before.crane
      and trees.all_changes(before.trees, (_, _, _) => false)
      and activities.all_changes(before.activities, (_, _, _) => false)
      and seasons.all_changes(before.seasons, (_, _, _) => false)
    tx.guard_rule("only the manager changes the station's records", keeps_records or is_manager)

    seasons_are_apart = seasons.all_changes(before.seasons, (_, _, row) => {
      season = row else return true
      seasons.all().values().count(other => other.span().overlaps(season.span())) == 1
    })

    tx.guard_rule(
      "seasons don't overlap",
      seasons_are_apart,
      message: "That overlaps another season.",
    )

    only_own_studies = studies.all_old_rows(before.studies, it => it.researcher_id == tx.user_id)
      and studies.all_new_values(before.studies, it => it.researcher_id, id => id == tx.user_id)
    tx.guard_rule("a researcher changes only their own studies", only_own_studies or is_manager)

    confirms_none = studies.all_new_values(before.studies, it => it.is_confirmed, it => not it)
    tx.guard_rule("only the manager confirms a study", confirms_none or is_manager)

    // The manager confirmed it for that much quiet, and others have booked around it.
    keeps_quiet = studies.all_changes(before.studies, (_, was, row) => match (was, row) {
      (some(earlier), some(later)) => earlier.quiet == later.quiet
      else => true
    })

    kept_quiet = tx.keeps_rule("the quiet that a study needs never changes", keeps_quiet)
    proved require kept_quiet

    within_quota = studies.all_new_values(
      before.studies,
      it => it.researcher_id,
      id => studies.count_by(it => it.researcher, id) <= 1_000,
    )
    tx.guard_rule(
      "a researcher has at most 1,000 studies",
      within_quota,
      message: "You have too many studies.",
    )

    is_confirmed = visits.all_new_values(
      before.visits,
      visit => visit.trip.study_id,
      id => studies.get(id)?.is_confirmed == true,
    )
      and studies.all_changes(before.studies, (id, _, study) => {
        study?.is_confirmed == true or after.visit_count(id) == 0
      })

    tx.guard_rule("only a confirmed study has visits", is_confirmed)

    only_own_visits = visits.all_old_rows(
      before.visits,
      it => before.may_act_for(tx, it.trip.study_id),
    )
      and visits.all_new_values(
        before.visits,
        it => it.trip.study_id,
        id => before.may_act_for(tx, id),
      )
    kept_own_visits =
      tx.keeps_rule("only its researcher or the manager books or cancels a visit", only_own_visits)
    proved require kept_own_visits

    // What it disturbed and what it cut still count.
    keeps_history = visits.all_old_rows(before.visits, visit => not visit.has_begun(tx.now))
    kept_history = tx.keeps_rule("a visit that has begun stays on the calendar", keeps_history)
    proved require kept_history

    // A booked visit always clashes with itself, over the crane.
    is_clear = visits.all_changes(before.visits, (_, _, row) => {
      visit = row else return true
      calendar.visits_in_the_way(after, visit.trip, spans.just(visit.start)).size == 1
    })

    tx.guard_rule("a new visit clashes with no other", is_clear)

    leaves_clear = corrections.new_clashes(before, after, :crane, now).is_empty()
      and trees.all_changes(before.trees, (name, _, _) => {
        corrections.new_clashes(before, after, :tree(name), now).is_empty()
      })
      and activities.all_changes(before.activities, (name, _, _) => {
        corrections.new_clashes(before, after, :activity(name), now).is_empty()
      })

    tx.guard_rule("a correction makes no visits clash", leaves_clear)

    spares_set_aside = visits.all_new_values(
      before.visits,
      visit => visit.trip,
      trip => sampling.forbidden_trees(after, trip).is_empty(),
    )
      and trees.all_changes(before.trees, (name, _, _) => {
        corrections.sampling_set_aside(after, name, now).is_empty()
      })

    tx.guard_rule("a tree that's set aside isn't sampled", spares_set_aside)

    within_counts = visits.all_changes(before.visits, (_, _, row) => {
      visit = row else return true
      sampling.is_counted_and_allowed(after, visit)
    })
      and trees.all_changes(before.trees, (name, _, _) => {
        corrections.cutting_too_much(after, name, now).is_empty()
      })

    tx.guard_rule("cuttings are within a tree's seasonal count", within_counts)

    holds_its_cuttings = seasons.all_changes(before.seasons, (name, _, _) => {
      sampling.visits_in(after, name).all(visit => sampling.is_in_its_season(after, visit))
    })

    tx.guard_rule(
      "a season holds the visits that count toward it",
      holds_its_cuttings,
      message: "That would leave booked cuttings outside their season.",
    )

    // Otherwise visits that were booked to watch could turn into ones that sample.
    keeps_takes = activities.all_changes(before.activities, (name, was, row) => {
      was?.takes == row?.takes or visits.count_by(it => it.activity, name) == 0
    })

    tx.guard_rule(
      "what a booked activity takes never changes",
      keeps_takes,
      message: "Visits have been booked for this activity, so what it takes can't change.",
    )

    within_visit_quota = visits.all_new_values(
      before.visits,
      visit => visit.trip.study_id,
      id => visits.all_by(it => it.study).under(id).after((id, now)).count() <= 1_000,
    )
    tx.guard_rule(
      "a study has at most 1,000 visits to come",
      within_visit_quota,
      message: "The study has too many visits to come.",
    )
  }
}
