// The rules that every change to the State has to follow, whichever route makes it. A change that
// breaks one saves nothing. It gets 409 if the rule has a message, and otherwise 500, since the
// route should have refused it.
part of state

pub State is saved_state.Stored {
  keeps_members = true

  fn rules(before: State, after: State, edit tx: Tx) {
    // A new table won't compile until it's listed here, as a reminder to give it rules.
    State { crane: _, trees: _, activities: _, seasons: _, studies: _, visits: _, zones: _ } = after

    // Who may change what, and how. These are checked at run time, and proved of every route.
    only_owners_change_visits(before, after, edit tx)
    begun_visits_are_only_ended(before, after, edit tx)
    visits_are_only_handed_over_or_ended(before, after, edit tx)
    visits_are_booked_ahead(before, after, edit tx)
    retired_activities_are_not_booked(before, after, edit tx)

    retired_activities_stay_retired(before, after, edit tx)
    visited_trees_stay(before, after, edit tx)
    only_managers_change_records(before, after, edit tx)

    studies_keep_their_quiet(before, after, edit tx)
    only_owners_change_studies(before, after, edit tx)
    only_managers_confirm_studies(before, after, edit tx)

    only_owners_change_zones(before, after, edit tx)
    only_managers_confirm_zones(before, after, edit tx)
    zones_are_not_edited(before, after, edit tx)

    // These are only checked at run time (guarded_rules.stet).
    guard_seasons(before, after, edit tx)
    guard_studies(before, after, edit tx)
    guard_visits(before, after, edit tx)
    guard_zones(before, after, edit tx)
    guard_clashes(before, after, edit tx)
    guard_sampling(before, after, edit tx)

    // These are only proved. Just the tests that break a rule on purpose skip them (package.stet).
    if not tx.skips_proof {
      proved require promises.adds_no_twin(before.trees, after.trees)
      proved require promises.adds_no_twin(before.activities, after.activities)
      proved require promises.adds_no_twin(before.seasons, after.seasons)
      promises_still_hold(before, after, tx)
    }
  }
}

// ## Visits

fn State.may_act_for(self, tx: Tx, study_id: Str) -> Bool {
  tx.role >= manager_role or @studies.get(study_id)?.researcher_id == tx.user_id
}

// A hand-over counts as canceling the old study's visit and booking the new one's.
fn only_owners_change_visits(before: State, after: State, edit tx: Tx) {
  (was, visits) = (before.visits, after.visits)
  holds = visits.all_old_rows(was, it => before.may_act_for(tx, it.trip.study_id))
    and visits.all_new_values(was, it => it.trip.study_id, id => before.may_act_for(tx, id))
  kept = tx.keeps_rule(
    "only its researcher or the manager books, hands over, ends or cancels a visit",
    holds,
  )
  proved require kept
}

// Whether the visit is just shortened, so as to end when the present minute does.
fn is_an_ending(was: Visit?, row: Visit?, now: Int) -> Bool {
  (some(earlier), some(later)) = (was, row) else return false
  minutes = later.trip.minutes
  later == Visit { ..earlier, trip: Trip { ..earlier.trip, minutes } }
    and minutes < earlier.trip.minutes
    and later.start + minutes - 1 == now
}

// What a visit disturbed and what it cut still count.
fn begun_visits_are_only_ended(before: State, after: State, edit tx: Tx) {
  now = clashes.minute_of(tx.now)
  holds = after.visits.all_changes(before.visits, (_, was, row) => {
    visit = was else return true
    not visit.has_begun(tx.now) or is_an_ending(was, row, now)
  })

  kept = tx.keeps_rule("a visit that has begun can only be ended, at the present minute", holds)
  proved require kept
}

fn visits_are_only_handed_over_or_ended(before: State, after: State, edit tx: Tx) {
  now = clashes.minute_of(tx.now)
  holds = after.visits.all_changes(before.visits, (_, was, row) => match (was, row) {
    (some(earlier), some(later)) => is_an_ending(was, row, now)
      or later == Visit { ..earlier, trip: Trip { ..earlier.trip, study_id: later.trip.study_id } }
    else => true
  })

  kept = tx.keeps_rule("a visit changes only by a hand-over or an ending", holds)
  proved require kept
}

// The promises leave out some of the past, so a visit that was booked there would escape them.
fn visits_are_booked_ahead(before: State, after: State, edit tx: Tx) {
  now = clashes.minute_of(tx.now)
  holds = after.visits.all_new_values(before.visits, it => it.start, start => start > now)
  kept = tx.keeps_rule("a visit is booked before it begins", holds)
  proved require kept
}

// Tests each visit that's booked or handed over. One that's ended only gives up time, so it needn't
// pass as a new one would: its activity may be retired, or a correction may have left it clashing.
fn all_bookings(before: State, after: State, now: Int, is_allowed: fn(Visit) -> Bool) -> Bool {
  after.visits.all_changes(before.visits, (_, was, row) => {
    visit = row else return true
    is_an_ending(was, row, now) or is_allowed(visit)
  })
}

fn retired_activities_are_not_booked(before: State, after: State, edit tx: Tx) {
  now = clashes.minute_of(tx.now)
  holds = all_bookings(before, after, now, visit => {
    after.activities.get(visit.trip.activity)?.is_retired != true
  })

  kept = tx.keeps_rule("no visit is booked with a retired activity", holds)
  proved require kept
}

// ## The station's records

// It isn't removed either, since its name could then be recorded afresh.
fn retired_activities_stay_retired(before: State, after: State, edit tx: Tx) {
  holds = after.activities.all_changes(before.activities, (_, was, row) => {
    was?.is_retired != true or row?.is_retired == true
  })

  kept = tx.keeps_rule("a retired activity never comes back", holds)
  proved require kept
}

fn visited_trees_stay(before: State, after: State, edit tx: Tx) {
  holds = after.trees.all_changes(
    before.trees,
    (name, _, row) => row is not none or not before.is_visited(name),
  )
  kept = tx.keeps_rule("a tree that a visit names is never removed", holds)
  proved require kept
}

fn only_managers_change_records(before: State, after: State, edit tx: Tx) {
  holds = tx.role >= manager_role
    or (after.crane == before.crane
      and after.trees.all_changes(before.trees, (_, _, _) => false)
      and after.activities.all_changes(before.activities, (_, _, _) => false)
      and after.seasons.all_changes(before.seasons, (_, _, _) => false))
  kept = tx.keeps_rule("only the manager changes the station's records", holds)
  proved require kept
}

// ## Studies

// The manager confirmed it for that much quiet, and others have booked around it.
fn studies_keep_their_quiet(before: State, after: State, edit tx: Tx) {
  holds = after.studies.all_changes(before.studies, (_, was, row) => match (was, row) {
    (some(earlier), some(later)) => earlier.quiet == later.quiet
    else => true
  })

  kept = tx.keeps_rule("the quiet that a study needs never changes", holds)
  proved require kept
}

fn only_owners_change_studies(before: State, after: State, edit tx: Tx) {
  (was, studies) = (before.studies, after.studies)
  holds = tx.role >= manager_role
    or (studies.all_old_rows(was, it => it.researcher_id == tx.user_id)
      and studies.all_new_values(was, it => it.researcher_id, id => id == tx.user_id))
  kept = tx.keeps_rule("a researcher changes only their own studies", holds)
  proved require kept
}

fn only_managers_confirm_studies(before: State, after: State, edit tx: Tx) {
  holds = tx.role >= manager_role
    or after.studies.all_new_values(before.studies, it => it.is_confirmed, it => not it)
  kept = tx.keeps_rule("only the manager confirms a study", holds)
  proved require kept
}

// ## Quiet zones

fn only_owners_change_zones(before: State, after: State, edit tx: Tx) {
  (was, zones) = (before.zones, after.zones)
  holds = zones.all_old_rows(was, it => before.may_act_for(tx, it.study_id))
    and zones.all_new_values(was, it => it.study_id, id => before.may_act_for(tx, id))
  kept = tx.keeps_rule("only its researcher or the manager proposes or removes a zone", holds)
  proved require kept
}

fn only_managers_confirm_zones(before: State, after: State, edit tx: Tx) {
  holds = tx.role >= manager_role
    or after.zones.all_new_values(before.zones, it => it.is_confirmed, it => not it)
  kept = tx.keeps_rule("only the manager confirms a zone", holds)
  proved require kept
}

// The manager confirms just what was proposed, and that's all that ever changes.
fn zones_are_not_edited(before: State, after: State, edit tx: Tx) {
  holds = after.zones.all_changes(before.zones, (_, was, row) => match (was, row) {
    (some(earlier), some(later)) => later == earlier
      or later == Zone { ..earlier, is_confirmed: true }
    else => true
  })

  kept = tx.keeps_rule("a zone is never edited", holds)
  proved require kept
}

// ## The promises about the whole calendar

// Each that held before the change holds after it.
fn promises_still_hold(before: State, after: State, tx: Tx) {
  now = clashes.minute_of(tx.now)

  proved require if promises.visits_are_on_record(before) { promises.visits_are_on_record(after) }

  proved require if promises.visits_are_on_record(before)
      and promises.never_shares_the_crane(before) {
    promises.never_shares_the_crane(after)
  }

  proved require if promises.visits_are_on_record(before) and promises.has_no_clash(before, now) {
    promises.has_no_clash(after, now)
  }

  proved require if promises.zones_are_on_record(before) { promises.zones_are_on_record(after) }

  proved require if promises.visits_are_on_record(before)
      and promises.zones_are_on_record(before)
      and promises.keeps_zones_quiet(before, now) {
    promises.keeps_zones_quiet(after, now)
  }

  proved require if promises.visits_are_on_record(before)
      and promises.spares_trees_set_aside(before, now) {
    promises.spares_trees_set_aside(after, now)
  }

  proved require if promises.visits_are_on_record(before)
      and promises.keeps_seasonal_counts(before, now) {
    promises.keeps_seasonal_counts(after, now)
  }
}
