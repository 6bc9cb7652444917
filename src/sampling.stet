// What may be taken from a tree.
import ./spans { Span }
import ./state { Season, State, Trip, Visit }

// ## Trees that are set aside

pub spec fn spares_trees_set_aside(state: State, trip: Trip) -> Bool {
  state.activities.row(trip.activity)?.takes == :nothing
    or every name in trip.trees { state.trees.row(name)?.is_set_aside == false }
}

pub spec fn samples_set_aside(state: State, trip: Trip, tree: Str) -> Bool {
  state.activities.row(trip.activity)?.takes != :nothing
    and state.trees.row(tree)?.is_set_aside == true
    and any name in trip.trees { name == tree }
}

// The trees that this trip would sample although they're set aside.
pub fn forbidden_trees(state: State, trip: Trip) -> List<Text> {
  claim result.is_empty() == spares_trees_set_aside(state, trip)
  claim every tree: Text { result.has(tree) == samples_set_aside(state, trip, tree) }

  if state.activity(trip.activity).takes is :nothing { return [] }
  trip.trees.filter(name => state.tree(name).is_set_aside).map(name => copy name)
}

// ## Cuttings

pub spec fn taken_by(visit: Visit, tree: Str) -> Int {
  if any name in visit.trip.trees { name == tree } { visit.trip.cuttings_per_tree } else { 0 }
}

// All that's booked on a tree in a season. It reads every visit, and uses no index and no code.
pub spec fn total_booked(state: State, tree: Str, season: Str) -> Int {
  state.visits.entries().sum(row => if row.1.season == season { taken_by(row.1, tree) } else { 0 })
}

// Whether a season that isn't over has more booked on a tree than its count.
pub spec fn is_overbooked(state: State, tree: Str, season: Str, now: Int) -> Bool {
  state.seasons.row(season) is some(dates)
    and now < dates.until
    and state.trees.row(tree) is some(record)
    and total_booked(state, tree, season) > record.cuttings_per_season
}

// The visits whose cuttings count toward a season, by id.
pub fn visits_in(state: State, season: Str) -> List<(Text, Visit)> {
  claim every (id, visit) in result {
    state.visits.row(id) == some(visit) and visit.season == season
  }

  claim every id: Text {
    if state.visits.row(id) is some(visit) and visit.season == season { result.has((id, visit)) }
  }

  claim every tree: Text {
    result.sum(row => taken_by(row.1, tree)) == total_booked(state, tree, season)
  }

  rows = state.visits.all_with_key(it => it.season, season).to_list()

  // The index and a filter of the table give the same rows, each once, so they add up the same.
  spec expected = state.visits.entries().filter(row => row.1.season == season)
  prove every id: Text {
    if state.visits.row(id) is some(visit) and visit.season == season { rows.has((id, visit)) }
  }

  prove every row in rows { expected.has(row) }
  prove every row in expected { rows.has(row) }
  proof same_members_sorted(rows, expected, (a, b) => a.0 < b.0)
  rows
}

pub fn cuttings_from(tree: Str, visits: [(Text, Visit)]) -> Int {
  claim result == visits.sum(row => taken_by(row.1, tree))

  visits.sum(((_, visit)) => if visit.trip.includes(tree) {
    visit.trip.cuttings_per_tree
  } else {
    0
  })
}

pub spec fn is_inside(season: Season, trip: Trip, start: Int) -> Bool {
  season.from <= start and start + trip.minutes <= season.until
}

pub spec fn has_room(state: State, trip: Trip, season: Str) -> Bool {
  every name in trip.trees {
    state.trees.row(name) is some(tree)
      and total_booked(state, name, season) + trip.cuttings_per_tree <= tree.cuttings_per_season
  }
}

pub spec fn would_exhaust(state: State, trip: Trip, season: Str, name: Str) -> Bool {
  state.trees.row(name) is some(tree)
    and total_booked(state, name, season) + trip.cuttings_per_tree > tree.cuttings_per_season
    and any other in trip.trees { other == name }
}

// A trip that cuts is wholly inside a season, in which each of its trees has enough cuttings left.
pub spec fn may_cut(state: State, trip: Trip, start: Int) -> Bool {
  is_in_season = any name: Text {
    state.seasons.row(name) is some(season) and is_inside(season, trip, start)
  }

  is_within_counts = every name: Text {
    if state.seasons.row(name) is some(season) and is_inside(season, trip, start) {
      has_room(state, trip, name)
    }
  }

  trip.cuttings_per_tree == 0 or (is_in_season and is_within_counts)
}

// A visit that ran over the end of a season could take its cuttings in either one.
pub fn starts_inside(season: Season, trip: Trip) -> Span {
  Span { from: season.from, until: season.until - trip.minutes + 1 }
}

// The trees that this trip would take past their count for the season.
pub fn exhausted_trees(state: State, trip: Trip, season: Str) -> List<Text> {
  claim result.is_empty() == has_room(state, trip, season)
  claim every tree: Text { result.has(tree) == would_exhaust(state, trip, season, tree) }

  booked = visits_in(state, season)
  var exhausted = List<Text>()
  for name in trip.trees {
    total = cuttings_from(name, booked) + trip.cuttings_per_tree
    if total > state.tree(name).cuttings_per_season { exhausted.push(name) }
  }

  exhausted
}

// The name of the season that a trip's cuttings count toward, if it takes any.
pub fn season_for(state: State, trip: Trip, start: Int) -> Text? {
  claim if trip.cuttings_per_tree == 0 { result is none }
  claim if trip.cuttings_per_tree > 0 and may_cut(state, trip, start) {
    result is some(name)
      and state.seasons.row(name) is some(season)
      and is_inside(season, trip, start)
  }

  if trip.cuttings_per_tree == 0 { return none }
  seasons = state.seasons.all().to_list()
  seasons.first_where(((_, season)) => starts_inside(season, trip).has(start))?.0
}

// ## Checks on what's stored

pub fn is_in_its_season(state: State, visit: Visit) -> Bool {
  name = visit.season else return false
  season = state.seasons.get(name) else return false
  starts_inside(season, visit.trip).has(visit.start)
}

pub fn holds_its_cuttings(state: State, name: Str) -> Bool {
  claim result == every id: Text {
    if state.visits.row(id) is some(visit) and visit.season == name {
      state.seasons.row(name) is some(season) and is_inside(season, visit.trip, visit.start)
    }
  }

  visits_in(state, name).all(((_, visit)) => is_in_its_season(state, visit))
}

pub fn is_counted_and_allowed(state: State, visit: Visit) -> Bool {
  trip = visit.trip
  if state.activity(trip.activity).takes is not :cuttings { return trip.cuttings_per_tree == 0 }
  season = visit.season else return false
  booked = visits_in(state, season)
  trip.cuttings_per_tree > 0
    and is_in_its_season(state, visit)
    and trip.trees.all(name => cuttings_from(name, booked) <= state.tree(name).cuttings_per_season)
}

pub fn is_within_counts(state: State, season: Str) -> Bool {
  claim result == every name: Text {
    if state.trees.row(name) is some(tree) {
      total_booked(state, name, season) <= tree.cuttings_per_season
    }
  }

  booked = visits_in(state, season)
  var totals = Map<Text, Int>()
  for done, (_, visit) in booked {
    invariant every tree: Text {
      (totals.get(tree) else 0) == booked[..done].sum(row => taken_by(row.1, tree))
    }

    for at, name in visit.trip.trees {
      invariant every tree: Text {
        (totals.get(tree) else 0)
          == booked[..done].sum(row => taken_by(row.1, tree))
            + if any earlier in visit.trip.trees[..at] { earlier == tree } {
              visit.trip.cuttings_per_tree
            } else {
              0
            }
      }

      totals.get_or_insert(name, 0) += visit.trip.cuttings_per_tree
    }
  }

  totals.all((name, total) => total <= state.tree(name).cuttings_per_season)
}
