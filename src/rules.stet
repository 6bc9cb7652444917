// The rules that every change to the State has to follow, whichever route makes it. A change that
// breaks one saves nothing. It gets 409 if the rule has a message, and otherwise 500, since the
// route should have refused it.
part of state

import ./intrusions
import ./trips

fn season_rules(before: State, after: State, edit tx: Tx) {
  State { seasons, .. } = after

  seasons_are_apart = seasons.all_changes(before.seasons, (_, _, row) => {
    season = row else return true
    seasons.all().values().count(other => other.span().overlaps(season.span())) == 1
  })

  tx.guard_rule("seasons don't overlap", seasons_are_apart)
}

fn study_rules(before: State, after: State, edit tx: Tx) {
  State { studies, .. } = after

  within_quota = studies.all_new_values(
    before.studies,
    it => it.researcher_id,
    id => studies.count_by(it => it.researcher, id) <= 1_000,
  )
  tx.guard_rule(
    "a researcher has at most 1,000 studies",
    within_quota,
    message: "You have too many studies.",
  )
}

fn visit_rules(before: State, after: State, edit tx: Tx) {
  State { studies, visits, .. } = after
  now = clashes.minute_of(tx.now)

  is_confirmed = visits.all_new_values(
    before.visits,
    visit => visit.trip.study_id,
    id => studies.get(id)?.is_confirmed == true,
  )
    and studies.all_changes(before.studies, (id, _, study) => {
      study?.is_confirmed == true or not after.has_visits(id)
    })

  tx.guard_rule("only a confirmed study has visits", is_confirmed)

  within_visit_quota = visits.all_new_values(
    before.visits,
    visit => visit.trip.study_id,
    id => after.count_visits_to_come(id, now) <= max_visits_to_come,
  )
  tx.guard_rule(
    "a study has at most 1,000 visits to come",
    within_visit_quota,
    message: too_many_visits,
  )
}

fn zone_rules(before: State, after: State, edit tx: Tx) {
  State { trees, studies, zones, .. } = after

  is_confirmed = zones.all_new_values(
    before.zones,
    zone => zone.study_id,
    id => studies.get(id)?.is_confirmed == true,
  )
    and studies.all_changes(before.studies, (id, _, study) => {
      study?.is_confirmed == true or not after.has_zones(id)
    })

  tx.guard_rule("only a confirmed study has zones", is_confirmed)

  has_its_trees = zones.all_new_values(
    before.zones,
    zone => zone.trees,
    names => names.all(name => trees.has(name)),
  )
    and trees.all_changes(before.trees, (name, _, row) => {
      row is not none or not after.is_in_a_zone(name)
    })

  tx.guard_rule("a zone's trees are on record", has_its_trees)

  within_quota = zones.all_new_values(
    before.zones,
    zone => zone.study_id,
    id => zones.count_by(it => it.study, id) <= 100,
  )
  tx.guard_rule(
    "a study has at most 100 zones",
    within_quota,
    message: "The study has too many zones.",
  )
}

// Tests each visit that's booked or handed over. One that's ended only gives up time, so it needn't
// pass as a new one would: its activity may be retired, or a correction may have left it clashing.
fn all_bookings(before: State, after: State, now: Int, is_allowed: fn(Visit) -> Bool) -> Bool {
  after.visits.all_changes(before.visits, (_, was, row) => {
    visit = row else return true
    is_an_ending(was, row, now) or is_allowed(visit)
  })
}

// Whether the visit is just shortened, so as to end when the present minute does.
fn is_an_ending(was: Visit?, row: Visit?, now: Int) -> Bool {
  (some(earlier), some(later)) = (was, row) else return false
  minutes = later.trip.minutes
  later == Visit { ..earlier, trip: Trip { ..earlier.trip, minutes } }
    and minutes < earlier.trip.minutes
    and later.start + minutes - 1 == now
}

fn clash_rules(before: State, after: State, edit tx: Tx) {
  State { trees, activities, zones, .. } = after
  now = clashes.minute_of(tx.now)

  // A booked visit always clashes with itself, over the crane.
  is_clear = all_bookings(before, after, now, visit => {
    trips.visits_in_the_way(after, visit.trip, spans.just(visit.start)).size == 1
  })

  tx.guard_rule("a new visit clashes with no other", is_clear)

  spares_zones = all_bookings(before, after, now, visit => {
    trips.zones_in_the_way(after, visit.trip, spans.just(visit.start), now).is_empty()
  })
    and zones.all_changes(before.zones, (_, _, row) => {
      zone = row else return true
      not zone.is_confirmed or intrusions.intruders(after, zone, now).is_empty()
    })

  tx.guard_rule("no visit disturbs a confirmed zone", spares_zones)

  leaves_clear = corrections.new_clashes(before, after, :crane, now).is_empty()
    and trees.all_changes(before.trees, (name, _, row) => {
      row is none or corrections.new_clashes(before, after, :tree(name), now).is_empty()
    })
    and activities.all_changes(before.activities, (name, _, _) => {
      corrections.new_clashes(before, after, :activity(name), now).is_empty()
    })

  tx.guard_rule("a correction makes no visits clash", leaves_clear)
}

fn sampling_rules(before: State, after: State, edit tx: Tx) {
  State { trees, activities, seasons, visits, .. } = after
  now = clashes.minute_of(tx.now)

  spares_set_aside = all_bookings(before, after, now, visit => {
    sampling.forbidden_trees(after, visit.trip).is_empty()
  })
    and trees.all_changes(before.trees, (name, was, row) => {
      was is none or row is none or corrections.sampling_set_aside(after, name, now).is_empty()
    })

  tx.guard_rule("a tree that's set aside isn't sampled", spares_set_aside)

  within_counts = all_bookings(before, after, now, it => sampling.is_counted_and_allowed(after, it))
    and trees.all_changes(before.trees, (name, was, row) => {
      was is none or row is none or corrections.cutting_too_much(after, name, now).is_empty()
    })

  tx.guard_rule("cuttings are within a tree's seasonal count", within_counts)

  holds_its_cuttings = seasons.all_changes(before.seasons, (name, _, _) => {
    sampling.holds_its_cuttings(after, name)
  })

  tx.guard_rule("a season holds the visits that count toward it", holds_its_cuttings)

  reopens_within_counts = seasons.all_changes(before.seasons, (name, _, row) => {
    season = row else return true
    season.until <= now or sampling.is_within_counts(after, name)
  })

  tx.guard_rule("a season is only reopened within its trees' counts", reopens_within_counts)

  keeps_takes = activities.all_changes(before.activities, (name, was, row) => {
    was?.takes == row?.takes or visits.count_by(it => it.activity, name) == 0
  })

  tx.guard_rule("what a booked activity takes never changes", keeps_takes)
}

// ## The rules that are proved of every route, as well as checked

fn keeps_records(before: State, after: State) -> Bool {
  after.crane == before.crane
    and after.trees.all_changes(before.trees, (_, _, _) => false)
    and after.activities.all_changes(before.activities, (_, _, _) => false)
    and after.seasons.all_changes(before.seasons, (_, _, _) => false)
}

fn changes_own_studies(before: State, after: State, tx: Tx) -> Bool {
  (was, studies) = (before.studies, after.studies)
  studies.all_old_rows(was, it => it.researcher_id == tx.user_id)
    and studies.all_new_values(was, it => it.researcher_id, id => id == tx.user_id)
}

fn confirms_none(before: State, after: State) -> Bool {
  after.studies.all_new_values(before.studies, it => it.is_confirmed, it => not it)
}

// The manager confirmed it for that much quiet, and others have booked around it.
fn keeps_quiet(before: State, after: State) -> Bool {
  after.studies.all_changes(before.studies, (_, was, row) => match (was, row) {
    (some(earlier), some(later)) => earlier.quiet == later.quiet
    else => true
  })
}

fn State.may_act_for(self, tx: Tx, study_id: Str) -> Bool {
  tx.role >= manager_role or @studies.get(study_id)?.researcher_id == tx.user_id
}

// A hand-over counts as canceling the old study's visit and booking the new one's.
fn changes_own_visits(before: State, after: State, tx: Tx) -> Bool {
  (was, visits) = (before.visits, after.visits)
  visits.all_old_rows(was, it => before.may_act_for(tx, it.trip.study_id))
    and visits.all_new_values(was, it => it.trip.study_id, id => before.may_act_for(tx, id))
}

// What a visit disturbed and what it cut still count.
fn keeps_history(before: State, after: State, now: Moment) -> Bool {
  after.visits.all_changes(before.visits, (_, was, row) => {
    visit = was else return true
    not visit.has_begun(now) or is_an_ending(was, row, clashes.minute_of(now))
  })
}

fn only_hands_over_or_ends(before: State, after: State, now: Moment) -> Bool {
  after.visits.all_changes(before.visits, (_, was, row) => match (was, row) {
    (some(earlier), some(later)) => is_an_ending(was, row, clashes.minute_of(now))
      or later == Visit { ..earlier, trip: Trip { ..earlier.trip, study_id: later.trip.study_id } }
    else => true
  })
}

// The promises leave out some of the past, so a visit that was booked there would escape them.
fn books_ahead(before: State, after: State, now: Moment) -> Bool {
  after.visits.all_new_values(
    before.visits,
    it => it.start,
    start => start > clashes.minute_of(now),
  )
}

// Nor is it removed, since its name could then be recorded afresh.
fn keeps_retired(before: State, after: State) -> Bool {
  after.activities.all_changes(before.activities, (_, was, row) => {
    was?.is_retired != true or row?.is_retired == true
  })
}

fn books_none_retired(before: State, after: State, now: Moment) -> Bool {
  all_bookings(before, after, clashes.minute_of(now), visit => {
    after.activities.get(visit.trip.activity)?.is_retired != true
  })
}

fn keeps_visited_trees(before: State, after: State) -> Bool {
  after.trees.all_changes(
    before.trees,
    (name, _, row) => row is not none or not before.is_visited(name),
  )
}

fn changes_own_zones(before: State, after: State, tx: Tx) -> Bool {
  (was, zones) = (before.zones, after.zones)
  zones.all_old_rows(was, it => before.may_act_for(tx, it.study_id))
    and zones.all_new_values(was, it => it.study_id, id => before.may_act_for(tx, id))
}

fn confirms_no_zone(before: State, after: State) -> Bool {
  after.zones.all_new_values(before.zones, it => it.is_confirmed, it => not it)
}

// The manager confirms just what was proposed, and that's all that ever changes.
fn edits_no_zone(before: State, after: State) -> Bool {
  after.zones.all_changes(before.zones, (_, was, row) => match (was, row) {
    (some(earlier), some(later)) => later == earlier
      or later == Zone { ..earlier, is_confirmed: true }
    else => true
  })
}
