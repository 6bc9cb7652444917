// The rules that every change to the State has to follow, whichever route makes it. A change that
// breaks one saves nothing. It gets 409 if the rule has a message, and otherwise 500, since the
// route should have refused it.
part of state

import ./intrusions
import ./trips

pub State is saved_state.Stored {
  keeps_members = true

  fn rules(before: State, after: State, edit tx: Tx) {
    // A new table won't compile until it's listed here, as a reminder to give it rules.
    State { crane: _, trees: _, activities: _, seasons: _, studies: _, visits: _, zones: _ } = after

    kept_quiet =
      tx.keeps_rule("the quiet that a study needs never changes", keeps_quiet(before, after))
    proved require kept_quiet

    is_own = changes_own_visits(before, after, tx)
    kept_own = tx.keeps_rule("only its researcher or the manager books or cancels a visit", is_own)
    proved require kept_own

    is_kept = keeps_history(before, after, tx.now)
    kept_history = tx.keeps_rule("a visit that has begun stays on the calendar", is_kept)
    proved require kept_history

    is_fair_edit = only_hands_over_or_ends(before, after, tx.now)
    kept_visits = tx.keeps_rule("a visit changes only by a hand-over or an ending", is_fair_edit)
    proved require kept_visits

    kept_ahead =
      tx.keeps_rule("a visit is booked before it begins", books_ahead(before, after, tx.now))
    proved require kept_ahead

    kept_retired =
      tx.keeps_rule("a retired activity never comes back", keeps_retired(before, after))
    proved require kept_retired

    is_in_use = books_none_retired(before, after, tx.now)
    kept_in_use = tx.keeps_rule("no visit is booked with a retired activity", is_in_use)
    proved require kept_in_use

    kept_trees = tx.keeps_rule(
      "a tree that a visit names is never removed",
      keeps_visited_trees(before, after),
    )
    proved require kept_trees

    is_manager = tx.role >= manager_role
    may_record = is_manager or keeps_records(before, after)
    kept_records = tx.keeps_rule("only the manager changes the station's records", may_record)
    proved require kept_records

    may_change = is_manager or changes_own_studies(before, after, tx)
    kept_studies = tx.keeps_rule("a researcher changes only their own studies", may_change)
    proved require kept_studies

    may_confirm = is_manager or confirms_none(before, after)
    kept_confirming = tx.keeps_rule("only the manager confirms a study", may_confirm)
    proved require kept_confirming

    is_own_zone = changes_own_zones(before, after, tx)
    kept_own_zones =
      tx.keeps_rule("only its researcher or the manager proposes or removes a zone", is_own_zone)
    proved require kept_own_zones

    may_confirm_zone = is_manager or confirms_no_zone(before, after)
    kept_confirming_zones = tx.keeps_rule("only the manager confirms a zone", may_confirm_zone)
    proved require kept_confirming_zones

    kept_zones = tx.keeps_rule("a zone is never edited", edits_no_zone(before, after))
    proved require kept_zones

    season_rules(before, after, edit tx)
    study_rules(before, after, edit tx)
    visit_rules(before, after, edit tx)
    zone_rules(before, after, edit tx)
    clash_rules(before, after, edit tx)
    sampling_rules(before, after, edit tx)

    // Only the tests that break a rule on purpose skip these (see package.stet).
    if not tx.skips_proof {
      proved require promises.adds_no_twin(before.trees, after.trees)
      proved require promises.adds_no_twin(before.activities, after.activities)
      proved require promises.adds_no_twin(before.seasons, after.seasons)

      proved require if promises.visits_are_on_record(before) {
        promises.visits_are_on_record(after)
      }

      proved require if promises.visits_are_on_record(before)
          and promises.never_shares_the_crane(before) {
        promises.never_shares_the_crane(after)
      }

      spec now = clashes.minute_of(tx.now)
      proved require if promises.visits_are_on_record(before)
          and promises.has_no_clash(before, now) {
        promises.has_no_clash(after, now)
      }

      proved require if promises.zones_are_on_record(before) { promises.zones_are_on_record(after) }

      proved require if promises.visits_are_on_record(before)
          and promises.zones_are_on_record(before)
          and promises.keeps_zones_quiet(before, now) {
        promises.keeps_zones_quiet(after, now)
      }

      proved require if promises.visits_are_on_record(before)
          and promises.spares_trees_set_aside(before, now) {
        promises.spares_trees_set_aside(after, now)
      }

      proved require if promises.visits_are_on_record(before)
          and promises.keeps_seasonal_counts(before, now) {
        promises.keeps_seasonal_counts(after, now)
      }
    }
  }
}

// ## The rules that are proved of every route, as well as checked

fn keeps_records(before: State, after: State) -> Bool {
  after.crane == before.crane
    and after.trees.all_changes(before.trees, (_, _, _) => false)
    and after.activities.all_changes(before.activities, (_, _, _) => false)
    and after.seasons.all_changes(before.seasons, (_, _, _) => false)
}

fn changes_own_studies(before: State, after: State, tx: Tx) -> Bool {
  (was, studies) = (before.studies, after.studies)
  studies.all_old_rows(was, it => it.researcher_id == tx.user_id)
    and studies.all_new_values(was, it => it.researcher_id, id => id == tx.user_id)
}

fn confirms_none(before: State, after: State) -> Bool {
  after.studies.all_new_values(before.studies, it => it.is_confirmed, it => not it)
}

// The manager confirmed it for that much quiet, and others have booked around it.
fn keeps_quiet(before: State, after: State) -> Bool {
  after.studies.all_changes(before.studies, (_, was, row) => match (was, row) {
    (some(earlier), some(later)) => earlier.quiet == later.quiet
    else => true
  })
}

fn State.may_act_for(self, tx: Tx, study_id: Str) -> Bool {
  tx.role >= manager_role or @studies.get(study_id)?.researcher_id == tx.user_id
}

// A hand-over counts as canceling the old study's visit and booking the new one's.
fn changes_own_visits(before: State, after: State, tx: Tx) -> Bool {
  (was, visits) = (before.visits, after.visits)
  visits.all_old_rows(was, it => before.may_act_for(tx, it.trip.study_id))
    and visits.all_new_values(was, it => it.trip.study_id, id => before.may_act_for(tx, id))
}

// What a visit disturbed and what it cut still count.
fn keeps_history(before: State, after: State, now: Moment) -> Bool {
  after.visits.all_changes(before.visits, (_, was, row) => {
    visit = was else return true
    not visit.has_begun(now) or is_an_ending(was, row, clashes.minute_of(now))
  })
}

fn only_hands_over_or_ends(before: State, after: State, now: Moment) -> Bool {
  after.visits.all_changes(before.visits, (_, was, row) => match (was, row) {
    (some(earlier), some(later)) => is_an_ending(was, row, clashes.minute_of(now))
      or later == Visit { ..earlier, trip: Trip { ..earlier.trip, study_id: later.trip.study_id } }
    else => true
  })
}

// The promises leave out some of the past, so a visit that was booked there would escape them.
fn books_ahead(before: State, after: State, now: Moment) -> Bool {
  after.visits.all_new_values(
    before.visits,
    it => it.start,
    start => start > clashes.minute_of(now),
  )
}

// Nor is it removed, since its name could then be recorded afresh.
fn keeps_retired(before: State, after: State) -> Bool {
  after.activities.all_changes(before.activities, (_, was, row) => {
    was?.is_retired != true or row?.is_retired == true
  })
}

fn books_none_retired(before: State, after: State, now: Moment) -> Bool {
  all_bookings(before, after, clashes.minute_of(now), visit => {
    after.activities.get(visit.trip.activity)?.is_retired != true
  })
}

fn keeps_visited_trees(before: State, after: State) -> Bool {
  after.trees.all_changes(
    before.trees,
    (name, _, row) => row is not none or not before.is_visited(name),
  )
}

fn changes_own_zones(before: State, after: State, tx: Tx) -> Bool {
  (was, zones) = (before.zones, after.zones)
  zones.all_old_rows(was, it => before.may_act_for(tx, it.study_id))
    and zones.all_new_values(was, it => it.study_id, id => before.may_act_for(tx, id))
}

fn confirms_no_zone(before: State, after: State) -> Bool {
  after.zones.all_new_values(before.zones, it => it.is_confirmed, it => not it)
}

// The manager confirms just what was proposed, and that's all that ever changes.
fn edits_no_zone(before: State, after: State) -> Bool {
  after.zones.all_changes(before.zones, (_, was, row) => match (was, row) {
    (some(earlier), some(later)) => later == earlier
      or later == Zone { ..earlier, is_confirmed: true }
    else => true
  })
}

// Tests each visit that's booked or handed over. One that's ended only gives up time, so it needn't
// pass as a new one would: its activity may be retired, or a correction may have left it clashing.
fn all_bookings(before: State, after: State, now: Int, is_allowed: fn(Visit) -> Bool) -> Bool {
  after.visits.all_changes(before.visits, (_, was, row) => {
    visit = row else return true
    is_an_ending(was, row, now) or is_allowed(visit)
  })
}

// Whether the visit is just shortened, so as to end when the present minute does.
fn is_an_ending(was: Visit?, row: Visit?, now: Int) -> Bool {
  (some(earlier), some(later)) = (was, row) else return false
  minutes = later.trip.minutes
  later == Visit { ..earlier, trip: Trip { ..earlier.trip, minutes } }
    and minutes < earlier.trip.minutes
    and later.start + minutes - 1 == now
}
