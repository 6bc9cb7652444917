// Compares searches, bookings, zones and corrections with a plain model. The model knows only what
// the spec says of a whole calendar. A step is allowed if the calendar is still sound afterward. It
// walks through minutes and degrees, and shares no helper with the code.
import server/saved_state
import ./bookings
import ./clashes { Crane, Disturbance, Minute, Quiet, Wait }
import ./conflicts
import ./corrections { Record }
import ./geometry { Bearing, Meters, Position, Tenths }
import ./intrusions { Intruder }
import ./reasons { Obstacle }
import ./schedules { Schedule }
import ./seasons
import ./spans { Span }
import ./state { Activity, manager_role, Name, Season, State, Study, Takes, Tree, Trip, Zone }
import ./trips { Options }
import ./wire

type Three = Int where 0 <= it <= 2
type Slot = Int where 0 <= it <= 40
type Sector = Int where 0 <= it <= 11

data ModelTree { degrees: Int, meters: Int, is_set_aside: Bool, count: Int }

data ModelVisit {
  id: Text,
  study: Three,
  activity: Three,
  trees: List<Int>,
  minutes: Int,
  start: Int,
}

data ModelZone {
  id: Text,
  study: Three,
  trees: List<Int>,
  start: Int,
  minutes: Int,
  days: Int,
  is_confirmed: Bool = false,
}

// All happens within an hour or so of this minute, but a zone may have begun on an earlier day.
const opening = 2 * 24 * 60

// Activities 0, 1 and 2 watch, sample and cut two leaves. No reach ties with a distance.
data Model {
  trees: List<ModelTree>,
  visits: List<ModelVisit> = [],
  zones: List<ModelZone> = [],
  parking: Int = 330,
  lingers: List<Wait> = [0, 6, 2],
  seasons: List<(Minute, Minute)> = [(opening + 2, opening + 20), (opening + 20, opening + 38)],
  now: Int = opening,
}

const reaches: [Meters] = [0.3, 21.3, 11.3]
const quiets: [Quiet?] = [none, Quiet { before: 4, after: 0 }, Quiet { before: 1, after: 3 }]

fn meters_apart(tree: ModelTree, degrees: Int, meters: F64) -> F64 {
  turn = F64(degrees - tree.degrees).to_radians()
  ((meters * turn.cos() - F64(tree.meters)).powi(2) + (meters * turn.sin()).powi(2)).sqrt()
}

fn Model.is_swept(self, visit: ModelVisit, tree: ModelTree) -> Bool {
  stops = visit.trees.map(it => @trees[it].degrees)
  var from = @parking
  for to in stops + [@parking] {
    for direction in [1, -1] {
      turn = (direction * (to - from)).floor_mod(360)
      if turn > 180 { continue }
      for step in 0..=turn by 30 {
        jib = from + direction * step
        foot = max(F64(tree.meters) * F64(jib - tree.degrees).to_radians().cos(), 0.0)
        if meters_apart(tree, jib, foot) <= 5.3 { return true }
      }
    }

    from = to
  }

  false
}

fn Model.is_disturbed(self, tree: ModelTree, minute: Int, by: ModelVisit) -> Bool {
  since_end = minute - (by.start + by.minutes)
  reach = F64(reaches[by.activity].units) / 10.0
  minute >= by.start
    and ((since_end < 1 and @is_swept(by, tree))
      or (since_end < @lingers[by.activity]
        and by.trees.any(
          it => meters_apart(tree, @trees[it].degrees, F64(@trees[it].meters)) <= reach
        )))
}

fn Model.harms(self, one: ModelVisit, other: ModelVisit) -> Bool {
  if one.start <= other.start < one.start + one.minutes { return true }
  quiet = quiets[other.study] else return false
  if one.study == other.study { return false }
  for minute in other.start - quiet.before..other.start + other.minutes + quiet.after {
    if other.trees.any(it => @is_disturbed(@trees[it], minute, one)) { return true }
  }

  false
}

fn ModelZone.needs_quiet(self, minute: Int) -> Bool {
  for day in 0..@days {
    if 0 <= minute - @start - day * 24 * 60 < @minutes { return true }
  }

  false
}

// In order. Nothing here lasts and lingers for 20 minutes.
fn Model.zone_trees_harmed(self, visit: ModelVisit, zone: ModelZone) -> List<Text> {
  if visit.study == zone.study { return [] }
  quiet = List.filled_by(20, i => visit.start + i).filter(it => it > @now and zone.needs_quiet(it))
  harmed = zone.trees.filter(it => quiet.any(minute => @is_disturbed(@trees[it], minute, visit)))
  harmed.sorted().map(it => "{it}")
}

fn Model.is_sound(self) -> Bool {
  for one in @visits {
    end = one.start + one.minutes
    if one.activity > 0 and end > @now and one.trees.any(it => @trees[it].is_set_aside) {
      return false
    }

    if one.activity == 2 and not @seasons.any(it => it.0 <= one.start and end <= it.1) {
      return false
    }

    if @zones.any(it => it.is_confirmed and not @zone_trees_harmed(one, it).is_empty()) {
      return false
    }

    for other in @visits {
      is_history = one.start <= @now and other.start <= @now
      if one.id != other.id and not is_history and @harms(one, other) { return false }
    }
  }

  for (from, until) in @seasons {
    if @seasons.count(it => it.0 < until and from < it.1) > 1 { return false }
    for index, tree in @trees {
      cuts =
        @visits.count(it => it.activity == 2 and from <= it.start < until and it.trees.has(index))
      if until > @now and 2 * cuts > tree.count { return false }
    }
  }

  true
}

fn Model.allows(self, visit: ModelVisit) -> Bool {
  visit.start > @now and Model { ..self, visits: @visits + [visit] }.is_sound()
}

fn Model.trees_harmed(self, one: ModelVisit, other: ModelVisit) -> List<Int> {
  quiet = quiets[other.study] else return []
  if one.study == other.study { return [] }
  var harmed = List<Int>()
  for minute in other.start - quiet.before..other.start + other.minutes + quiet.after {
    harmed += other.trees.filter(it => @is_disturbed(@trees[it], minute, one))
  }

  harmed
}

// Each study that's in the visit's way at one of these starts, with the trees concerned.
fn Model.studies_in_the_way(
  self,
  visit: ModelVisit,
  first: Int,
  last: Int,
) -> Map<Text, Set<Text>> {
  var found = Map<Text, Set<Text>>()
  for start in first..=last {
    new = ModelVisit { ..visit, start }
    for other in @visits.filter(it => @harms(new, it) or @harms(it, new)) {
      trees = @trees_harmed(new, other) + @trees_harmed(other, new)
      found.get_or_insert("{other.study}", Set()).extend(trees.map(it => "{it}"))
    }

    for zone in @zones.filter(it => it.is_confirmed) {
      trees = @zone_trees_harmed(new, zone)
      if not trees.is_empty() { found.get_or_insert("{zone.study}", Set()).extend(trees) }
    }
  }

  found
}

fn bearing(degrees: Int) -> Bearing { Bearing(Tenths.units(degrees * 10)) }

fn Model.write_records(self, edit state: State) {
  state.crane = Crane { parking: bearing(@parking), swing: Disturbance { reach: 5.3, lingers: 1 } }
  for i, tree in @trees {
    position = Position {
      bearing: bearing(tree.degrees),
      distance: Meters(Tenths.units(tree.meters * 10)),
    }

    state.trees.put("{i}", Tree {
      position,
      is_set_aside: tree.is_set_aside,
      cuttings_per_season: tree.count,
    })
  }

  for i in 0..3 {
    work = Disturbance { reach: reaches[i], lingers: @lingers[i] }
    state.activities.put("{i}", Activity { takes: Takes.all[i], work })
    state.studies.put("{i}", Study {
      name: "a study",
      researcher_id: "",
      researcher_name: "",
      quiet: quiets[i],
      is_confirmed: true,
    })
  }

  for i, (from, until) in @seasons { state.seasons.put("{i}", Season { from, until }) }
}

data Asked {
  study: Three,
  activity: Three,
  tree: Three,
  second_tree: Three,
  length: Three,
  pick: Slot,
}

data AskedZone {
  study: Three,
  tree: Three,
  second_tree: Three,
  slot: Slot,
  length: Slot,
  is_most_of_the_day: Bool,
  days_ago: Three,
  more_days: Three,
}

type Step =
  | propose_zone(AskedZone)
  | confirm_zone(Three)
  | remove_zone(Three)
  | book(Asked)
  | hand_over(Slot, study: Three)
  | cancel(Slot)
  | end(Slot, minutes_in: Three)
  | move_tree(Three, Sector)
  | protect_tree(Three, is_set_aside: Bool, cuts: Three)
  | park(Sector)
  | linger(Three, Three)
  | move_season(is_first: Bool, Slot, Slot)
  | wait(Three)

fn studies_named(state: State, found: [Obstacle]) -> Map<Text, Set<Text>> {
  Map.of(conflicts.studies_in_the_way(state, found), it => (it.id, Set.of(it.trees)))
}

// Compares every start with the model, and then books one that works, if any does.
fn search_and_book(edit state: State, edit model: Model, id: Str, asked: Asked) {
  var trees: List<Int> = [asked.tree]
  trees.push_unique(asked.second_tree)
  minutes = asked.length + 1
  visit = ModelVisit { id, study: asked.study, activity: asked.activity, trees, minutes, start: 0 }
  trip = Trip {
    study_id: "{asked.study}",
    activity: "{asked.activity}",
    trees: trees.map(it => Name("{it}")),
    minutes,
    cuttings_per_tree: if asked.activity == 2 { 2 } else { 0 },
  }

  Options { workable: offered, obstacles: found } =
    trips.search(state, trip, Span { from: opening, until: opening + 40 + minutes }, model.now)
  expect studies_named(state, found) == model.studies_in_the_way(visit, opening, opening + 40)

  var allowed = List<Minute>()
  for start in opening..=opening + 40 {
    is_allowed = model.allows(ModelVisit { ..visit, start })
    expect offered.any(it => it.from <= start < it.until) == is_allowed
    if is_allowed {
      allowed.push(start)
    } else {
      expect not bookings.book(edit state, id, trip, start, model.now).is_empty()
    }
  }

  if allowed.is_empty() { return }
  start = allowed[asked.pick % allowed.size]
  expect bookings.book(edit state, id, trip, start, model.now).is_empty()
  model.visits.push(ModelVisit { ..visit, start })
}

fn try_to_hand_over(edit state: State, edit model: Model, pick: Slot, study: Three) {
  to_come = model.visits.filter(it => it.start > model.now)
  if to_come.is_empty() { return }
  handed = ModelVisit { ..to_come[pick % to_come.size], study }
  rest = Model { ..model, visits: model.visits.filter(it => it.id != handed.id) }
  found = bookings.hand_over(edit state, handed.id, "{study}", model.now)
  expect found.is_empty() == rest.allows(handed)
  expect studies_named(state, found) == rest.studies_in_the_way(handed, handed.start, handed.start)
  if found.is_empty() { model.visits = rest.visits + [handed] }
  for visit in model.visits {
    expect state.visits.get(visit.id)?.trip.study_id == "{visit.study}"
  }
}

fn wait_and_end(edit state: State, edit model: Model, pick: Slot, minutes_in: Three) {
  if model.visits.is_empty() { return }
  index = pick % model.visits.size
  model.now = max(model.now, model.visits[index].start + minutes_in)
  edit visit = model.visits[index]
  while visit.start + visit.minutes - 1 > model.now { visit.minutes -= 1 }
  expect bookings.end(edit state, visit.id, model.now).trip.minutes == visit.minutes
  expect model.is_sound()
}

fn correct(edit state: State, edit model: Model, record: Record, change: fn(edit Model)) {
  var next_model = copy model, next_state = copy state
  change(edit next_model)
  next_model.write_records(edit next_state)
  is_accepted = corrections.stranded_by(state, next_state, record, model.now).is_empty()
  expect is_accepted == next_model.is_sound()
  if is_accepted {
    state = next_state
    model = next_model
  }
}

fn move_season(edit state: State, edit model: Model, index: Int, from: Minute, until: Minute) {
  var next_model = copy model, next_state = copy state
  next_model.seasons[index] = (from, until)
  season = Season { from, until }
  if next_model.is_sound() {
    seasons.put(edit state, "{index}", season, model.now)
    model = next_model
  } else {
    expect seasons.put(edit next_state, "{index}", season, model.now) fails seasons.Refusal(_)
  }
}

fn propose_zone(edit state: State, edit model: Model, id: Str, asked: AskedZone) {
  var trees: List<Int> = [asked.tree]
  trees.push_unique(asked.second_tree)
  start = opening + asked.slot - asked.days_ago * 24 * 60
  minutes = if asked.is_most_of_the_day { 1_439 - asked.length } else { asked.length + 1 }
  days = asked.more_days + 1
  model.zones.push(ModelZone { id, study: asked.study, trees, start, minutes, days })
  state.zones.insert(id, Zone {
    study_id: "{asked.study}",
    trees: trees.map(it => Name("{it}")),
    schedule: Schedule { start, minutes, days },
  })
}

fn confirm_zone(edit state: State, edit model: Model, index: Int) {
  wanted = model.zones.get(index) else return
  zone = state.zones.get(wanted.id) else panic("it was proposed")
  in_the_way = model.visits
    .sorted_by(it => it.start)
    .map(it => Intruder { visit_id: it.id, trees: model.zone_trees_harmed(it, wanted) })
    .filter(it => not it.trees.is_empty())
  expect intrusions.intruders(state, zone, model.now) == in_the_way
  if in_the_way.is_empty() {
    state.zones.put(wanted.id, Zone { ..zone, is_confirmed: true })
    model.zones[index].is_confirmed = true
  }
}

// A check that was too strict would answer a fair request with 500, which no proof rules out.
fn expect_saved(before: State, after: State, now: Int) {
  var tx = saved_state.fake_tx("manager", wire.moment(now), manager_role)
  saved_state.run_rules(before, after, edit tx)
  expect tx.broken_rule.map(e => "{e.text()}") is none
}

type Steps = List<Step> where it.size <= 20
type Requests = List<Asked> where it.size <= 8
type Proposals = List<AskedZone> where it.size <= 3

test "searches, bookings, zones and corrections agree with a plain model" (
  zones: Proposals,
  first: Requests,
  steps: Steps,
) {
  trees = [(0, 40), (30, 40), (240, 10)].map(((degrees, meters)) => ModelTree {
    degrees,
    meters,
    is_set_aside: false,
    count: 4,
  })

  var state = State {}, model = Model { trees }
  model.write_records(edit state)
  zoning =
    zones.map(asked => Step.propose_zone(asked)) + [Step.confirm_zone(0), Step.confirm_zone(1)]
  for number, step in zoning + first.map(asked => Step.book(asked)) + steps {
    before = copy state
    match step {
      :propose_zone(asked) => propose_zone(edit state, edit model, "{number}", asked)
      :confirm_zone(index) => confirm_zone(edit state, edit model, index)
      :remove_zone(index) => if model.zones.get(index) is some(zone) {
        state.zones.remove(zone.id)
        model.zones.remove(index)
      }
      :book(asked) => search_and_book(edit state, edit model, "{number}", asked)
      :hand_over(pick, study) => try_to_hand_over(edit state, edit model, pick, study)
      :end(pick, minutes_in) => wait_and_end(edit state, edit model, pick, minutes_in)
      :cancel(index) => if model.visits.get(index) is some(visit) and visit.start > model.now {
        state.visits.remove(visit.id)
        model.visits.remove(index)
      }
      :move_tree(i, sector) =>
        correct(edit state, edit model, :tree("{i}"), it => it.trees[i].degrees = sector * 30)
      :protect_tree(i, is_set_aside, cuts) => correct(edit state, edit model, :tree("{i}"), it => {
        it.trees[i].is_set_aside = is_set_aside
        it.trees[i].count = 2 * cuts
      })
      :park(sector) => correct(edit state, edit model, :crane, it => it.parking = sector * 30)
      :linger(i, length) =>
        correct(edit state, edit model, :activity("{i}"), it => it.lingers[i] = 5 * length)
      :move_season(is_first, a, b) => move_season(
        edit state,
        edit model,
        if is_first { 0 } else { 1 },
        opening + min(a, b),
        opening + max(a, b) + 1,
      )
      :wait(length) => model.now += 1 + 4 * length
    }

    expect_saved(before, state, model.now)
  }
}
