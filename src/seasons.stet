// The manager's changes to the seasons.
import ./promises
import ./sampling
import ./state { Season, State }

pub type Refusal = overlaps_another | strands_cuttings | over_a_count

// Adds a season or changes its dates. If that fails, the caller's change has to be undone.
pub fn put(edit state: State, name: Str, season: Season, now: Int) {
  claim if promises.keeps_seasonal_counts(old state, now) {
    succeeds == promises.keeps_seasonal_counts(state, now)
  }

  claim state.seasons.row(name) == some(season)

  state.seasons.put(name, season)
  if overlaps_another(state, name, season) { fail Refusal.overlaps_another }
  if not sampling.holds_its_cuttings(state, name) { fail Refusal.strands_cuttings }

  // A count may have been lowered after the season ended.
  if now < season.until and not sampling.is_within_counts(state, name) { fail Refusal.over_a_count }
}

pub fn remove(edit state: State, name: Str) {
  claim fails == any id: Text { (old state).visits.row(id)?.season == name }

  if not sampling.visits_in(state, name).is_empty() { fail Refusal.strands_cuttings }
  state.seasons.remove(name)
}

fn overlaps_another(state: State, name: Str, season: Season) -> Bool {
  claim result == any other_name: Text {
    other_name != name
      and state.seasons.row(other_name) is some(other)
      and other.from < season.until
      and season.from < other.until
  }

  state.seasons.all()
    .to_list()
    .any(((other_name, other)) => { other_name != name and other.span().overlaps(season.span()) })
}
