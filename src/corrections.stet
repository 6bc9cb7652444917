// Finds the booked visits that a change to the station's records would put in the wrong. A lone
// State is the one with that change made.
import ./booking_spec
import ./calendar
import ./clashes { Cause, Crane, last_minute, longest_visit }
import ./disturbers { Booked, Pair }
import ./intrusions { Guarded }
import ./promises
import ./reasons { Obstacle, Reason }
import ./sampling
import ./spans { Span }
import ./state { State, Trip, Visit, Zone }

pub data Stranded { visit_id: Text, obstacle: Obstacle }

// The visit would really break a rule, for this reason and at these trees.
spec fn Stranded.is_real(self, state: State, now: Int) -> Bool {
  visit = state.visits.row(@visit_id) else return false
  (reason, trees) = (@obstacle.reason, @obstacle.trees.value)
  @obstacle.starts == spans.just(visit.start) and match reason {
    :in_the_past | :out_of_season => false
    :set_aside => trees is [tree] and will_sample(state, @visit_id, tree, now)
    :too_many_cuttings(season) => trees is [tree]
      and visit.season == season
      and sampling.is_overbooked(state, tree, season, now)
      and any name in visit.trip.trees { name == tree }
    :clash(other_id, kind) => other_id != @visit_id
      and state.visits.row(other_id) is some(other)
      and max(visit.start, other.start) > now
      and reasons.has_clash(state, visit.trip, visit.start, other_id, kind)
      and every tree: Text { trees.has(tree) == reason.involves(state, visit.trip, tree) }
    :zone(_, _) => reason.rules_out(state, visit.trip, visit.start, now)
      and every tree: Text { trees.has(tree) == reason.involves(state, visit.trip, tree) }
  }
}

fn strand(id: Str, visit: Visit, take reason: Reason, take trees: List<Text>) -> Stranded {
  Stranded {
    visit_id: id,
    obstacle: Obstacle { reason, trees: Frozen.of(trees), starts: spans.just(visit.start) },
  }
}

pub type Record = crane | tree(Text) | activity(Text)

fn Record.is_used_by(self, trip: Trip) -> Bool {
  match self {
    :crane => true
    :tree(name) => trip.includes(name)
    :activity(name) => trip.activity == name
  }
}

fn Record.is_in(self, zone: Zone) -> Bool { self is :tree(name) and zone.includes(name) }

// No visit or zone uses a record that's being added, so there's no need to read the calendar.
fn Record.is_new_to(self, state: State) -> Bool {
  match self {
    :crane => state.crane is none
    :tree(name) => not state.trees.has(name)
    :activity(name) => not state.activities.has(name)
  }
}

// The change added or replaced this record, and did nothing else.
spec fn Record.is_all_that_changed(self, before: State, after: State) -> Bool {
  match self {
    :crane => after.crane is not none and identical(after, State { ..before, crane: after.crane })
    :tree(name) => after.trees.row(name) is not none
      and after.trees.differs_only_at(before.trees, name)
      and identical(after, State { ..before, trees: after.trees })
    :activity(name) => after.activities.row(name) is not none
      and after.activities.differs_only_at(before.activities, name)
      and identical(after, State { ..before, activities: after.activities })
  }
}

// Whether the change alters where or how long anything is disturbed.
fn Record.shifts_disturbance(self, before: State, after: State) -> Bool {
  // A visit needs no second look if the answer is no, or if it doesn't use this record.
  claim every trip: Trip {
    if @is_all_that_changed(before, after)
        and promises.is_on_record(before, trip)
        and not (result and @is_used_by(trip)) {
      after.crane == before.crane
        and booking_spec.plan_of(after, trip) == booking_spec.plan_of(before, trip)
    }
  }

  // Nor does a zone.
  claim every zone: Zone {
    if @is_all_that_changed(before, after)
        and booking_spec.area_of(before, zone) is not none
        and not (result and @is_in(zone)) {
      booking_spec.area_of(after, zone) == booking_spec.area_of(before, zone)
    }
  }

  // `stranded_by` has tested this, but the store's rules call `new_clashes` directly.
  if @is_new_to(before) { return false }
  match self {
    :crane => before.crane != after.crane
    :tree(name) => before.trees.get(name)?.position != after.trees.get(name)?.position
    :activity(name) => before.activities.get(name)?.work != after.activities.get(name)?.work
  }
}

// Comparing visits is slow on a crowded calendar, which mustn't hold up protecting a tree.
pub fn new_clashes(before: State, after: State, record: Record, now: Int) -> List<Stranded> {
  claim if record.is_all_that_changed(before, after)
      and promises.visits_are_on_record(before)
      and promises.has_no_clash(before, now)
      and result.is_empty() {
    promises.has_no_clash(after, now)
  }

  claim if record.is_all_that_changed(before, after)
      and promises.visits_are_on_record(before)
      and promises.zones_are_on_record(before)
      and promises.keeps_zones_quiet(before, now)
      and result.is_empty() {
    promises.keeps_zones_quiet(after, now)
  }

  claim every it in result { it.is_real(after, now) }

  if record.shifts_disturbance(before, after) { clashing(after, record, now) } else { [] }
}

// It's empty if the change is fine. Otherwise it may leave some visits out.
pub fn stranded_by(before: State, after: State, record: Record, now: Int) -> List<Stranded> {
  spec is_one_change =
    record.is_all_that_changed(before, after) and promises.visits_are_on_record(before)
  claim if is_one_change and result.is_empty() and record is :tree(name) {
    every id: Text { not will_sample(after, id, name, now) }
  }

  claim if is_one_change and result.is_empty() and record is :tree(name) {
    every season: Text { not sampling.is_overbooked(after, name, season, now) }
  }

  claim if is_one_change and promises.has_no_clash(before, now) and result.is_empty() {
    promises.has_no_clash(after, now)
  }

  claim if is_one_change
      and promises.zones_are_on_record(before)
      and promises.keeps_zones_quiet(before, now)
      and result.is_empty() {
    promises.keeps_zones_quiet(after, now)
  }

  // A correction is only refused if it would break a promise.
  claim every it in result { it.is_real(after, now) }
  claim result.is_empty()
    or not (promises.has_no_clash(after, now)
      and promises.keeps_zones_quiet(after, now)
      and promises.spares_trees_set_aside(after, now)
      and promises.no_tree_is_overbooked(after, now))

  // `new_clashes` tests this too, but the checks on sampling would still read the calendar.
  if record.is_new_to(before) { return [] }

  var found = List<Stranded>()
  if record is :tree(name) {
    found += sampling_set_aside(after, name, now) + cutting_too_much(after, name, now)
  }

  prove every it in found { it.is_real(after, now) }
  found + new_clashes(before, after, record, now)
}

// ## Clashes

spec fn are_recent_and_coming(all: [Booked], state: State, record: Record, now: Int) -> Bool {
  (every one in all {
    state.visits.row(one.id) == some(one.visit)
      and booking_spec.plan_of(state, one.visit.trip) == some(one.plan)
      and one.is_corrected == record.is_used_by(one.visit.trip)
  })
    and every id: Text {
      if state.visits.row(id) is some(visit) and visit.start >= now - calendar.safe_gap {
        all.any(one => one.id == id)
      }
    }
}

// In order of time.
fn recent_and_coming(state: State, record: Record, now: Int) -> List<Booked> {
  claim disturbers.is_in_order(result)
  claim are_recent_and_coming(result, state, record, now)

  // They come in this order already, but the store doesn't claim that.
  var visits = calendar.visits_near(state, Span { from: now, until: last_minute })
  visits.sort_by(((_, visit)) => visit.start)
  visits.map(((id, visit)) => Booked {
    id,
    visit,
    plan: calendar.plan(state, visit.trip),
    is_corrected: record.is_used_by(visit.trip),
  })
}

spec fn Stranded.is_clash_between(self, crane: Crane, one: Booked, other: Booked) -> Bool {
  :clash(other_id, kind) = @obstacle.reason else return false
  @visit_id == one.id
    and other_id == other.id
    and @obstacle.starts == spans.just(one.visit.start)
    and clashes.has_clash(crane, kind, one.plan, one.visit.start, other.plan, other.visit.start)
    and every tree: Text {
      @obstacle.trees.value.has(tree) == clashes.involves(crane, kind, one.plan, other.plan, tree)
    }
}

fn clashes_of(crane: Crane, one: Booked, other: Booked) -> List<Stranded> {
  claim result.is_empty()
    == clashes.can_both_go(crane, one.plan, one.visit.start, other.plan, other.visit.start)
  claim every it in result { it.is_clash_between(crane, one, other) }

  clashes.find(crane, one.plan, spans.just(one.visit.start), other.plan, other.visit.start)
    .map(clash => strand(one.id, one.visit, :clash(other.id, clash.kind), clash.trees))
}

// A pair is told of from the side of each visit that uses the corrected record, in order of time.
fn sides_of(pairs: [Pair], all: [Booked]) -> List<(Int, Int)> {
  claim every (one, other) in result {
    any pair in pairs {
      (pair.disturber == one and pair.disturbed == other)
        or (pair.disturber == other and pair.disturbed == one)
    }
  }

  claim if result.is_empty() {
    every pair in pairs {
      all.get(pair.disturber)?.is_corrected == false
        and all.get(pair.disturbed)?.is_corrected == false
    }
  }

  var sides = List<(Int, Int)>()
  for Pair { disturber, disturbed } in pairs {
    if all[disturber].is_corrected { sides.push_unique((disturber, disturbed)) }
    if all[disturbed].is_corrected { sides.push_unique((disturbed, disturber)) }
  }

  sides.sorted()
}

spec fn cannot_stay(crane: Crane, all: [Booked], one: Int, other: Int, now: Int) -> Bool {
  all.get(one) is some(a)
    and all.get(other) is some(b)
    and a.id != b.id
    and max(a.visit.start, b.visit.start) > now
    and not clashes.can_both_go(crane, a.plan, a.visit.start, b.plan, b.visit.start)
}

spec fn Record.leaves_zones_quiet(self, state: State, now: Int) -> Bool {
  every id: Text, zone_id: Text, cause: Cause {
    if state.visits.row(id) is some(visit)
        and state.zones.row(zone_id) is some(zone)
        and zone.is_confirmed
        and (@is_used_by(visit.trip) or @is_in(zone)) {
      not booking_spec.disturbs_zone(state, visit.trip, visit.start, zone, cause, now)
    }
  }
}

// The visits that disturb a confirmed zone, where one of the two uses this record.
fn disturbing_zones(
  state: State,
  crane: Crane,
  all: [Booked],
  record: Record,
  now: Int,
) -> List<Stranded> {
  proved require state.crane == some(crane) and are_recent_and_coming(all, state, record, now)
  claim if result.is_empty() { record.leaves_zones_quiet(state, now) }
  claim every it in result { it.is_real(state, now) }

  zones = calendar.zones_in_force(state, now).map(((id, zone)) => Guarded {
    id,
    area: calendar.area(state, zone),
    is_corrected: record.is_in(zone),
  })

  intrusions.find(crane, all, zones, now).sorted_by(it => it.visit).map(it => {
    (one, zone) = (all[it.visit], zones[it.zone])
    trees = one.plan.trees_reached(crane, it.cause, zone.area.places)
    strand(one.id, one.visit, :zone(zone.id, it.cause), trees)
  })
}

// The clashes between a visit that uses this record and any other, and then those with zones. A
// correction moves no visit, so it can't make two share the crane.
fn clashing(state: State, record: Record, now: Int) -> List<Stranded> {
  claim if result.is_empty() and state.crane is not none {
    every id: Text, other_id: Text {
      if state.visits.row(id) is some(one)
          and state.visits.row(other_id) is some(other)
          and (one.start + one.trip.minutes <= other.start
            or other.start + other.trip.minutes <= one.start)
          and booking_spec.plan_of(state, one.trip) is not none
          and record.is_used_by(one.trip)
          and max(one.start, other.start) > now {
        booking_spec.is_clear_of(state, one.trip, one.start, other)
      }
    }
  }

  claim if result.is_empty() { record.leaves_zones_quiet(state, now) }
  claim every it in result { it.is_real(state, now) }

  crane = state.crane else return []
  all = recent_and_coming(state, record, now)
  pairs = disturbers.find(crane, all, now)
  sides = sides_of(pairs, all)
  prove every pair in pairs {
    cannot_stay(crane, all, pair.disturber, pair.disturbed, now)
      and cannot_stay(crane, all, pair.disturbed, pair.disturber, now)
  }

  found = sides.flat_map(((one, other)) => clashes_of(crane, all[one], all[other]))
  prove if found.is_empty() { pairs.is_empty() }
  found + disturbing_zones(state, crane, all, record, now)
}

// ## Sampling

spec fn will_sample(state: State, id: Str, tree: Str, now: Int) -> Bool {
  state.visits.row(id) is some(visit)
    and now < visit.start + visit.trip.minutes
    and sampling.samples_set_aside(state, visit.trip, tree)
}

// The visits that aren't over, and that sample this tree although it's set aside.
pub fn sampling_set_aside(state: State, tree: Str, now: Int) -> List<Stranded> {
  claim every id: Text {
    result.any(it => it.visit_id == id) == will_sample(state, id, tree, now)
  }

  claim every it in result {
    it.obstacle.reason is :set_aside and it.obstacle.trees.value == [tree]
  }

  if not state.tree(tree).is_set_aside { return [] }

  recent = state.visits.all_by(it => it.start).from(now - longest_visit).to_list()
  recent.filter_map(((id, visit)) => {
    is_over = visit.start + visit.trip.minutes <= now
    if is_over or not sampling.forbidden_trees(state, visit.trip).has(tree) { return none }
    strand(id, visit, :set_aside, [tree])
  })
}

// The visits that cut this tree, in each season that isn't over and has more booked than its count.
pub fn cutting_too_much(state: State, tree: Str, now: Int) -> List<Stranded> {
  claim result.is_empty()
    == every season: Text { not sampling.is_overbooked(state, tree, season, now) }
  claim every it in result { it.is_real(state, now) }

  count = state.tree(tree).cuttings_per_season
  var found = List<Stranded>()
  seasons = state.seasons.all().to_list()
  for done, (name, season) in seasons {
    invariant found.is_empty() == every (earlier, _) in seasons[..done] {
      not sampling.is_overbooked(state, tree, earlier, now)
    }

    if season.until <= now { continue }
    booked = sampling.visits_in(state, name)
    if sampling.cuttings_from(tree, booked) <= count { continue }
    cutting = booked.filter(((_, visit)) => visit.trip.includes(tree))
    prove not cutting.is_empty()
    found += cutting.map(((id, visit)) => strand(id, visit, :too_many_cuttings(name), [tree]))
  }

  found
}
