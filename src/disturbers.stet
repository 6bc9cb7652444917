// Finds which visits disturb which, across a whole calendar. Comparing every two would take longer
// than the store allows a change. But a study keeps going back to the same trees, so this takes
// each of those once, and looks at the visits that are made while it has to be quiet.
import ./clashes { Cause, Crane, Plan }
import ./geometry { Position }
import ./spans { Span }
import ./state { Visit }

// `is_corrected` says that it uses the record that's being corrected.
pub data Booked { id: Text, visit: Visit, plan: Plan, is_corrected: Bool }

// Two indexes in a list of Booked.
pub data Pair { disturber: Int, disturbed: Int }

// Any pair is enough to refuse a correction, and a wild one could cause millions.
pub const enough = 200

// If both have begun, there's nothing left to cancel, so a clash doesn't hold up the correction.
pub fn can_hold_up(a: Booked, b: Booked, now: Int) -> Bool {
  (a.is_corrected or b.is_corrected) and max(a.visit.start, b.visit.start) > now
}

spec fn harms(crane: Crane, cause: Cause, a: Booked, b: Booked, now: Int) -> Bool {
  can_hold_up(a, b, now)
    and clashes.disturbs_by(crane, cause, a.plan, a.visit.start, b.plan, b.visit.start)
}

pub spec fn Pair.is_real(self, crane: Crane, all: [Booked], now: Int) -> Bool {
  all.get(@disturber) is some(a)
    and all.get(@disturbed) is some(b)
    and (harms(crane, :work, a, b, now) or harms(crane, :swing, a, b, now))
}

pub spec fn is_in_order(all: [Booked]) -> Bool {
  every i in 0..all.size {
    every j in i..all.size { all[i].visit.start <= all[j].visit.start }
  }
}

// ## Where and when quiet is needed

data Spot { study: Text, position: Position }

// The quiet period of the visit at this index.
data Need { at: Int, period: Span }

spec fn Need.is_at(self, spot: Spot, all: [Booked]) -> Bool {
  all.get(@at) is some(one)
    and one.plan.quiet_period(one.visit.start) == @period
    and one.plan.study == spot.study
    and any place in one.plan.places { place.position == spot.position }
}

spec fn has_needs_of(needs: Map<Spot, List<Need>>, at: Int, one: Booked) -> Bool {
  period = one.plan.quiet_period(one.visit.start) else return true
  every place in one.plan.places {
    needs.get(Spot { study: one.plan.study, position: place.position }) is some(here)
      and here.has(Need { at, period })
  }
}

fn needs_by_spot(all: [Booked]) -> Map<Spot, List<Need>> {
  claim every spot, needs in result {
    every need in needs { need.is_at(spot, all) }
  }

  claim every at, one in all { has_needs_of(result, at, one) }

  var needs = Map<Spot, List<Need>>()
  for at, one in all {
    period = one.plan.quiet_period(one.visit.start) else continue
    for place in one.plan.places {
      spot = Spot { study: one.plan.study, position: place.position }
      needs.get_or_insert(spot, []).push(Need { at, period })
    }
  }

  needs
}

// ## Who breaks it

spec fn Spot.is_spared_by(
  self,
  crane: Crane,
  cause: Cause,
  one: Booked,
  needs: [Need],
  all: [Booked],
  now: Int,
) -> Bool {
  not clashes.is_reached(crane, one.plan, cause, @position) or every need in needs {
    if all.get(need.at) is some(other) { not harms(crane, cause, one, other, now) }
  }
}

// The visits that disturb during one of these periods, where one of the two uses the corrected
// record. `times` has the time for which each visit disturbs.
fn visits_during(needs: [Need], all: [Booked], times: [Span]) -> List<Int> {
  proved require spans.are_in_order(times) and times.size == all.size
  claim every at in result { 0 <= at < all.size }
  claim every at, one in all {
    every need in needs {
      if need.period.overlaps(times[at])
          and (one.is_corrected or all.get(need.at)?.is_corrected == true) {
        result.has(at)
      }
    }
  }

  periods = needs.map(need => need.period)
  corrected_periods = needs.filter(need => all[need.at].is_corrected).map(need => need.period)
  spans.find_overlapping(times, periods).filter(at => all[at].is_corrected)
    + spans.find_overlapping(times, corrected_periods).filter(at => not all[at].is_corrected)
}

fn pairs_at(
  crane: Crane,
  cause: Cause,
  all: [Booked],
  times: [Span],
  spot: Spot,
  needs: [Need],
  now: Int,
) -> List<Pair> {
  proved require is_in_order(all) and every need in needs { need.is_at(spot, all) }
  proved require times == all.map(one => one.plan.time_disturbing(crane, cause, one.visit.start))
  claim every pair in result { pair.is_real(crane, all, now) }
  claim if result.is_empty() {
    every one in all { spot.is_spared_by(crane, cause, one, needs, all, now) }
  }

  during = visits_during(needs, all, times)
  prove every at, one in all {
    during.has(at) or spot.is_spared_by(crane, cause, one, needs, all, now)
  }

  var found = List<Pair>()
  for done, at in during {
    invariant every pair in found { pair.is_real(crane, all, now) }
    invariant if found.is_empty() {
      every earlier in during[..done] {
        spot.is_spared_by(crane, cause, all[earlier], needs, all, now)
      }
    }

    one = all[at]
    if one.plan.study == spot.study or not one.plan.reaches(crane, cause, spot.position) {
      continue
    }

    found += needs
      .filter(need => need.period.overlaps(times[at]) and can_hold_up(one, all[need.at], now))
      .map(need => Pair { disturber: at, disturbed: need.at })
    if found.size >= enough { return found }
  }

  found
}

fn pairs_by(crane: Crane, cause: Cause, all: [Booked], now: Int) -> Set<Pair> {
  proved require is_in_order(all)
  claim every pair in result { pair.is_real(crane, all, now) }
  claim if result.is_empty() {
    every a in all {
      every b in all { not harms(crane, cause, a, b, now) }
    }
  }

  times = all.map(one => one.plan.time_disturbing(crane, cause, one.visit.start))
  by_spot = needs_by_spot(all)
  var found = Set<Pair>()
  for spot, needs in by_spot {
    invariant if found.is_empty() {
      every done, its_needs in by_spot {
        _rest.has(done)
          or every one in all { done.is_spared_by(crane, cause, one, its_needs, all, now) }
      }
    }

    found.extend(pairs_at(crane, cause, all, times, spot, needs, now))
    if found.size >= enough { return found }
  }

  found
}

// Finds every pair, or at least 200 of them.
pub fn find(crane: Crane, all: [Booked], now: Int) -> List<Pair> {
  proved require is_in_order(all)
  claim every pair in result { pair.is_real(crane, all, now) }
  claim if result.is_empty() {
    every a in all {
      every b in all {
        if can_hold_up(a, b, now) {
          not clashes.disturbs(crane, a.plan, a.visit.start, b.plan, b.visit.start)
        }
      }
    }
  }

  pairs_by(crane, :work, all, now).union(pairs_by(crane, :swing, all, now)).keys()
}
