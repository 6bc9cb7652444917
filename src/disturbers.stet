// Finds which visits disturb which, after a correction. Comparing every two would take longer than
// the routes in records.stet allow. So for each cause, this takes a study at a time, and looks only
// at the suspects: other studies' visits that disturb something while it needs quiet. Those keep
// going back to the same trees, and so does the study, so each of its trees is taken once.
import ./clashes { Cause, Crane, Plan }
import ./conflicts
import ./geometry { Meters, Position, Sweep, Work }
import ./spans { Span }
import ./state { Visit }

// `is_corrected` says that it uses the record that's being corrected.
pub data Booked { id: Text, visit: Visit, plan: Plan, is_corrected: Bool }

// Two indexes in a list of Booked.
pub data Pair { disturber: Int, disturbed: Int }

// Any clash refuses a correction, and a wild one could cause millions. So a search stops once it
// has as many as a reply lists.
pub const enough = conflicts.max_listed

// If both have begun, there's nothing left to cancel, so a clash doesn't hold up the correction.
pub fn can_hold_up(a: Booked, b: Booked, now: Int) -> Bool {
  (a.is_corrected or b.is_corrected) and max(a.visit.start, b.visit.start) > now
}

spec fn harms(crane: Crane, cause: Cause, a: Booked, b: Booked, now: Int) -> Bool {
  can_hold_up(a, b, now)
    and clashes.disturbs_by(crane, cause, a.plan, a.visit.start, b.plan, b.visit.start)
}

pub spec fn Pair.is_real(self, crane: Crane, all: [Booked], now: Int) -> Bool {
  all.get(@disturber) is some(a)
    and all.get(@disturbed) is some(b)
    and (harms(crane, :work, a, b, now) or harms(crane, :swing, a, b, now))
}

pub spec fn is_in_order(all: [Booked]) -> Bool {
  every i in 0..all.size {
    every j in i..all.size { all[i].visit.start <= all[j].visit.start }
  }
}

// ## Where and when quiet is needed

// A tree at which this study needs quiet.
data Spot { study: Text, position: Position }

// The quiet period of the visit at this index.
data Need { at: Int, period: Span }

spec fn Need.is_of(self, study: Str, all: [Booked]) -> Bool {
  all.get(@at) is some(one)
    and one.plan.quiet_period(one.visit.start) == @period
    and one.plan.study == study
}

spec fn Need.is_at(self, spot: Spot, all: [Booked]) -> Bool {
  @is_of(spot.study, all) and any place in all[@at].plan.places { place.position == spot.position }
}

fn needs_by_study(all: [Booked]) -> Map<Text, List<Need>> {
  claim every study, needs in result {
    every need in needs { need.is_of(study, all) }
  }

  claim every at, one in all {
    if one.plan.quiet_period(one.visit.start) is some(period) {
      result.get(one.plan.study) is some(its) and its.has(Need { at, period })
    }
  }

  var by_study = Map<Text, List<Need>>()
  for at, one in all {
    period = one.plan.quiet_period(one.visit.start) else continue
    by_study.get_or_insert(one.plan.study, []).push(Need { at, period })
  }

  by_study
}

fn needs_by_position(needs: [Need], all: [Booked]) -> Map<Position, List<Need>> {
  proved require every need in needs { 0 <= need.at < all.size }
  claim every position, here in result {
    every need in here {
      needs.has(need) and any place in all[need.at].plan.places { place.position == position }
    }
  }

  claim every need in needs {
    every place in all[need.at].plan.places {
      result.get(place.position) is some(here) and here.has(need)
    }
  }

  var by_position = Map<Position, List<Need>>()
  for need in needs {
    for place in all[need.at].plan.places {
      by_position.get_or_insert(place.position, []).push(need)
    }
  }

  by_position
}

// ## Where visits disturb

type Source = work(Work) | sweep(Sweep, reach: Meters)

fn Source.reaches(self, tree: Position) -> Bool {
  match self {
    :work(work) => work.reaches(tree)
    :sweep(sweep, reach) => sweep.comes_within(reach, tree)
  }
}

fn sources_of(crane: Crane, cause: Cause, plan: Plan) -> List<Source> {
  claim every tree: Position {
    if clashes.is_reached(crane, plan, cause, tree) {
      any source in result { source.reaches(tree) }
    }
  }

  match cause {
    :work => plan.places.map(place => Source.work(Work {
      position: place.position,
      reach: plan.work.reach,
    }))
    :swing => [Source.sweep(plan.sweep(crane), crane.swing.reach)]
  }
}

// Each comes once, however many of the visits have it.
fn sources_among(crane: Crane, cause: Cause, all: [Booked], among: [Int]) -> List<Source> {
  proved require every at in among { 0 <= at < all.size }
  claim every at in among {
    every tree: Position {
      if clashes.is_reached(crane, all[at].plan, cause, tree) {
        any source in result { source.reaches(tree) }
      }
    }
  }

  var sources = Set<Source>()
  for at in among { sources.extend(sources_of(crane, cause, all[at].plan)) }
  sources.keys()
}

// ## Who breaks whose quiet

// Finds every pair, or `enough` of them.
pub fn find(crane: Crane, all: [Booked], now: Int) -> List<Pair> {
  proved require is_in_order(all)
  claim every pair in result { pair.is_real(crane, all, now) }
  claim if result.is_empty() {
    every a in all {
      every b in all {
        if can_hold_up(a, b, now) {
          not clashes.disturbs(crane, a.plan, a.visit.start, b.plan, b.visit.start)
        }
      }
    }
  }

  by_work = pairs_for_cause(crane, :work, all, now)
  by_work.union(pairs_for_cause(crane, :swing, all, now)).keys()
}

// What stays the same while the calendar is searched for one cause. `times` has the time for which
// each visit disturbs by that cause.
data Scan { crane: Crane, cause: Cause, all: [Booked], times: [Span], now: Int }

spec fn Scan.is_valid(self) -> Bool {
  is_in_order(@all)
    and @times == @all.map(one => one.plan.time_disturbing(@crane, @cause, one.visit.start))
}

spec fn Scan.spares(self, one: Booked, tree: Position, needs: [Need]) -> Bool {
  not clashes.is_reached(@crane, one.plan, @cause, tree) or every need in needs {
    if @all.get(need.at) is some(other) { not harms(@crane, @cause, one, other, @now) }
  }
}

fn pairs_for_cause(crane: Crane, cause: Cause, all: [Booked], now: Int) -> Set<Pair> {
  proved require is_in_order(all)
  claim every pair in result { pair.is_real(crane, all, now) }
  claim if result.is_empty() {
    every a in all {
      every b in all { not harms(crane, cause, a, b, now) }
    }
  }

  times = all.map(one => one.plan.time_disturbing(crane, cause, one.visit.start))
  scan = Scan { crane, cause, all, times, now }
  everyone = List.filled_by(all.size, at => at)
  by_study = needs_by_study(all)
  var found = Set<Pair>()
  for study, needs in by_study {
    invariant if found.is_empty() {
      every done, its_needs in by_study {
        _rest.has(done) or every one in all {
          every need in its_needs { not harms(crane, cause, one, all[need.at], now) }
        }
      }
    }

    during = scan.visits_during(needs, everyone)
    suspects = during.filter(at => all[at].plan.study != study).sorted()
    found.add_all(scan.pairs_for_study(study, needs, suspects))
    if found.size >= enough { return found }
  }

  found
}

fn Scan.pairs_for_study(self, study: Str, needs: [Need], suspects: [Int]) -> Set<Pair> {
  proved require @is_valid() and every need in needs { need.is_of(study, @all) }
  proved require spans.are_indexes_in_order(suspects, @all.size)
  proved require every at in suspects { @all[at].plan.study != study }
  claim every pair in result { pair.is_real(@crane, @all, @now) }
  claim if result.is_empty() {
    every at in suspects {
      every need in needs { not harms(@crane, @cause, @all[at], @all[need.at], @now) }
    }
  }

  sources = sources_among(@crane, @cause, @all, suspects)
  by_position = needs_by_position(needs, @all)
  var found = Set<Pair>()
  for position, here in by_position {
    invariant if found.is_empty() {
      every done, there in by_position {
        _rest.has(done) or every at in suspects { @spares(@all[at], done, there) }
      }
    }

    if not sources.any(source => source.reaches(position)) { continue }
    pairs = @pairs_for_tree(Spot { study, position }, here, suspects)
    if pairs.is_empty() { continue }
    found.extend(pairs)
    prove found.has(pairs[0])
    if found.size >= enough { return found }
  }

  found
}

fn Scan.pairs_for_tree(self, spot: Spot, needs: [Need], suspects: [Int]) -> List<Pair> {
  proved require @is_valid() and every need in needs { need.is_at(spot, @all) }
  proved require spans.are_indexes_in_order(suspects, @all.size)
  proved require every at in suspects { @all[at].plan.study != spot.study }
  claim every pair in result { pair.is_real(@crane, @all, @now) }
  claim if result.is_empty() {
    every at in suspects { @spares(@all[at], spot.position, needs) }
  }

  during = @visits_during(needs, suspects)

  var found = List<Pair>()
  for done, at in during {
    invariant every pair in found { pair.is_real(@crane, @all, @now) }
    invariant if found.is_empty() {
      every earlier in during[..done] { @spares(@all[earlier], spot.position, needs) }
    }

    one = @all[at]
    if not one.plan.reaches(@crane, @cause, spot.position) { continue }

    found += needs
      .filter(need => need.period.overlaps(@times[at]) and can_hold_up(one, @all[need.at], @now))
      .map(need => Pair { disturber: at, disturbed: need.at })
    if found.size >= enough { return found }
  }

  found
}

// The visits in `among` that disturb during one of these periods, where one of the two uses the
// corrected record.
fn Scan.visits_during(self, needs: [Need], among: [Int]) -> List<Int> {
  proved require spans.are_in_order(@times) and @times.size == @all.size
  proved require spans.are_indexes_in_order(among, @all.size)
  claim every at in result { among.has(at) }
  claim every at in among {
    every need in needs {
      if need.period.overlaps(@times[at])
          and (@all[at].is_corrected or @all.get(need.at)?.is_corrected == true) {
        result.has(at)
      }
    }
  }

  Scan { all, times, .. } = self
  periods = needs.map(need => need.period)
  corrected_periods = needs.filter(need => all[need.at].is_corrected).map(need => need.period)
  spans.find_overlapping(times, among, periods).filter(at => all[at].is_corrected)
    + spans.find_overlapping(times, among, corrected_periods).filter(at => not all[at].is_corrected)
}
