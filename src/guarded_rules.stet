// The run-time checks that `State.rules` makes of the calendar. They keep the quotas, and are a
// second defense for promises.stet, so they're written apart from it.
part of state

// The names of the quotas' rules give these numbers too.
const max_studies_per_researcher = 1_000
const max_zones_per_study = 100
pub const max_visits_to_come = 1_000  // for each study

pub const too_many_visits = "The study has too many visits to come."

fn guard_seasons(before: State, after: State, edit tx: Tx) {
  State { seasons, .. } = after

  seasons_are_apart = seasons.all_changes(before.seasons, (_, _, row) => {
    season = row else return true
    seasons.all().values().count(other => other.span().overlaps(season.span())) == 1
  })

  tx.guard_rule("seasons don't overlap", seasons_are_apart)
}

fn guard_studies(before: State, after: State, edit tx: Tx) {
  State { studies, .. } = after

  within_quota = studies.all_new_values(
    before.studies,
    it => it.researcher_id,
    id => studies.count_by(it => it.researcher, id) <= max_studies_per_researcher,
  )
  tx.guard_rule(
    "a researcher has at most 1,000 studies",
    within_quota,
    message: "You have too many studies.",
  )
}

fn guard_visits(before: State, after: State, edit tx: Tx) {
  State { studies, visits, .. } = after
  now = clashes.minute_of(tx.now)

  is_confirmed = visits.all_new_values(
    before.visits,
    visit => visit.trip.study_id,
    id => studies.get(id)?.is_confirmed == true,
  )
    and studies.all_changes(before.studies, (id, _, study) => {
      study?.is_confirmed == true or not after.has_visits(id)
    })

  tx.guard_rule("only a confirmed study has visits", is_confirmed)

  within_visit_quota = visits.all_new_values(
    before.visits,
    visit => visit.trip.study_id,
    id => after.count_visits_to_come(id, now) <= max_visits_to_come,
  )
  tx.guard_rule(
    "a study has at most 1,000 visits to come",
    within_visit_quota,
    message: too_many_visits,
  )
}

fn guard_zones(before: State, after: State, edit tx: Tx) {
  State { trees, studies, zones, .. } = after

  is_confirmed = zones.all_new_values(
    before.zones,
    zone => zone.study_id,
    id => studies.get(id)?.is_confirmed == true,
  )
    and studies.all_changes(before.studies, (id, _, study) => {
      study?.is_confirmed == true or not after.has_zones(id)
    })

  tx.guard_rule("only a confirmed study has zones", is_confirmed)

  has_its_trees = zones.all_new_values(
    before.zones,
    zone => zone.trees,
    names => names.all(name => trees.has(name)),
  )
    and trees.all_changes(before.trees, (name, _, row) => {
      row is not none or not after.is_in_a_zone(name)
    })

  tx.guard_rule("a zone's trees are on record", has_its_trees)

  within_quota = zones.all_new_values(
    before.zones,
    zone => zone.study_id,
    id => zones.count_by(it => it.study, id) <= max_zones_per_study,
  )
  tx.guard_rule(
    "a study has at most 100 zones",
    within_quota,
    message: "The study has too many zones.",
  )
}

fn guard_clashes(before: State, after: State, edit tx: Tx) {
  State { trees, activities, zones, .. } = after
  now = clashes.minute_of(tx.now)

  // A booked visit always clashes with itself, over the crane.
  is_clear = all_bookings(before, after, now, visit => {
    trips.visits_in_the_way(after, visit.trip, spans.just(visit.start)).size == 1
  })

  tx.guard_rule("a new visit clashes with no other", is_clear)

  spares_zones = all_bookings(before, after, now, visit => {
    trips.zones_in_the_way(after, visit.trip, spans.just(visit.start), now).is_empty()
  })
    and zones.all_changes(before.zones, (_, _, row) => {
      zone = row else return true
      not zone.is_confirmed or intrusions.intruders(after, zone, now).is_empty()
    })

  tx.guard_rule("no visit disturbs a confirmed zone", spares_zones)

  leaves_clear = corrections.new_clashes(before, after, :crane, now).is_empty()
    and trees.all_changes(before.trees, (name, _, row) => {
      row is none or corrections.new_clashes(before, after, :tree(name), now).is_empty()
    })
    and activities.all_changes(before.activities, (name, _, _) => {
      corrections.new_clashes(before, after, :activity(name), now).is_empty()
    })

  tx.guard_rule("a correction makes no visits clash", leaves_clear)
}

// Tests each tree that's corrected. No visit names one that's being added or removed, so there's no
// need to read the calendar for those.
fn all_corrected_trees(before: State, after: State, is_allowed: fn(Str) -> Bool) -> Bool {
  after.trees.all_changes(before.trees, (name, was, row) => {
    was is none or row is none or is_allowed(name)
  })
}

fn guard_sampling(before: State, after: State, edit tx: Tx) {
  State { activities, seasons, visits, .. } = after
  now = clashes.minute_of(tx.now)

  spares_set_aside = all_bookings(before, after, now, visit => {
    sampling.forbidden_trees(after, visit.trip).is_empty()
  })
    and all_corrected_trees(before, after, name => {
      corrections.sampling_set_aside(after, name, now).is_empty()
    })

  tx.guard_rule("a tree that's set aside isn't sampled", spares_set_aside)

  within_counts = all_bookings(before, after, now, it => sampling.is_counted_and_allowed(after, it))
    and all_corrected_trees(before, after, name => {
      corrections.cutting_too_much(after, name, now).is_empty()
    })

  tx.guard_rule("cuttings are within a tree's seasonal count", within_counts)

  holds_its_cuttings = seasons.all_changes(before.seasons, (name, _, _) => {
    sampling.holds_its_cuttings(after, name)
  })

  tx.guard_rule("a season holds the visits that count toward it", holds_its_cuttings)

  reopens_within_counts = seasons.all_changes(before.seasons, (name, _, row) => {
    season = row else return true
    season.until <= now or sampling.is_within_counts(after, name)
  })

  tx.guard_rule("a season is only reopened within its trees' counts", reopens_within_counts)

  keeps_takes = activities.all_changes(before.activities, (name, was, row) => {
    was?.takes == row?.takes or visits.count_by(it => it.activity, name) == 0
  })

  tx.guard_rule("what a booked activity takes never changes", keeps_takes)
}
