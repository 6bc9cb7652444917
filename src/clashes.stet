// When one visit gets in the way of another: by needing the crane at the same time, or by
// disturbing a tree during another study's quiet period.
import ./geometry { Bearing, Meters, Position, Sweep, Swing }
import ./spans { Span }

pub const minutes_per_day = 1_440
pub const longest_visit = 7 * minutes_per_day
pub const longest_wait = 90 * minutes_per_day

// This is 9000-01-01, so all that follows a visit is still in a year that can be written.
pub const last_minute = 2_567_655 * minutes_per_day

// A time, in minutes since 1970.
pub type Minute = Int where 0 <= it <= last_minute
pub type Length = Int where 1 <= it <= longest_visit, "must be from 1 minute to 7 days"
pub type Wait = Int where 0 <= it <= longest_wait, "must be from 0 minutes to 90 days"

pub fn minute_of(time: Moment) -> Int {
  // The routes and their rules all tell the time by this, so only this claim would notice a slip.
  claim 0 <= time.micros() - result * 60_000_000 < 60_000_000

  time.micros().floor_div(60_000_000)
}

// How far something disturbs the trees, and for how many minutes after the visit has ended.
pub data Disturbance { reach: Meters, lingers: Wait }

pub data Crane { parking: Bearing, swing: Disturbance }

// The minutes of quiet that a study needs on either side of a visit, as well as during it.
pub data Quiet { before: Wait, after: Wait }

pub data Place { tree: Text, position: Position }

// A visit without its start, together with what the station's records say about it.
pub data Plan {
  study: Text,
  minutes: Length,
  places: List<Place>,  // in the order that they're visited
  work: Disturbance,
  quiet: Quiet?,
}

pub type Cause = work | swing

// The kind is from the new visit's side.
pub type ClashKind = crane_in_use | disturbs(Cause) | is_disturbed(Cause)

// `trees` are those whose quiet would be broken, if the new visit began at one of `starts`.
pub data Clash { kind: ClashKind, trees: List<Text>, starts: Span }

// ## The rule

// The bearings that the jib stops at, from parking to parking.
spec fn route(crane: Crane, plan: Plan) -> [Bearing] {
  [crane.parking] + plan.places.map(place => place.position.bearing) + [crane.parking]
}

pub spec fn is_reached(crane: Crane, source: Plan, cause: Cause, tree: Position) -> Bool {
  stops = route(crane, source)
  match cause {
    :work => any place in source.places { place.position.is_within(source.work.reach, tree) }
    :swing => any leg in 0..stops.size - 1 {
      Swing { from: stops[leg], to: stops[leg + 1] }.comes_within(crane.swing.reach, tree)
    }
  }
}

// Whether visit `a` breaks the quiet of visit `b`. Either may be the earlier one.
pub spec fn disturbs(crane: Crane, a: Plan, a_start: Int, b: Plan, b_start: Int) -> Bool {
  quiet = b.quiet else return false
  (quiet_from, quiet_until) = (b_start - quiet.before, b_start + b.minutes + quiet.after)
  by_work = quiet_from < a_start + a.minutes + a.work.lingers
    and any place in b.places { is_reached(crane, a, :work, place.position) }
  by_swing = quiet_from < a_start + a.minutes + crane.swing.lingers
    and any place in b.places { is_reached(crane, a, :swing, place.position) }
  a.study != b.study and a_start < quiet_until and (by_work or by_swing)
}

pub spec fn can_both_go(crane: Crane, a: Plan, a_start: Int, b: Plan, b_start: Int) -> Bool {
  (a_start + a.minutes <= b_start or b_start + b.minutes <= a_start)
    and not disturbs(crane, a, a_start, b, b_start)
    and not disturbs(crane, b, b_start, a, a_start)
}

// ## The same rule, a cause and a tree at a time

// Whether this tree is one of `places`, and is within reach of visit `a`.
pub spec fn reaches_tree_of(
  crane: Crane,
  a: Plan,
  cause: Cause,
  places: [Place],
  tree: Str,
) -> Bool {
  any place in places {
    place.tree == tree and is_reached(crane, a, cause, place.position)
  }
}

pub spec fn disturbs_by(
  crane: Crane,
  cause: Cause,
  a: Plan,
  a_start: Int,
  b: Plan,
  b_start: Int,
) -> Bool {
  quiet = b.quiet else return false
  lingers = if cause is :work { a.work.lingers } else { crane.swing.lingers }
  a.study != b.study
    and a_start < b_start + b.minutes + quiet.after
    and b_start - quiet.before < a_start + a.minutes + lingers
    and any place in b.places { is_reached(crane, a, cause, place.position) }
}

// Whether `new` clashes with `booked` in this way.
pub spec fn has_clash(
  crane: Crane,
  kind: ClashKind,
  new: Plan,
  start: Int,
  booked: Plan,
  booked_start: Int,
) -> Bool {
  match kind {
    :crane_in_use => start < booked_start + booked.minutes and booked_start < start + new.minutes
    :disturbs(cause) => disturbs_by(crane, cause, new, start, booked, booked_start)
    :is_disturbed(cause) => disturbs_by(crane, cause, booked, booked_start, new, start)
  }
}

// Whether such a clash would break this tree's quiet.
pub spec fn involves(crane: Crane, kind: ClashKind, new: Plan, booked: Plan, tree: Str) -> Bool {
  match kind {
    :crane_in_use => false
    :disturbs(cause) => reaches_tree_of(crane, new, cause, booked.places, tree)
    :is_disturbed(cause) => reaches_tree_of(crane, booked, cause, new.places, tree)
  }
}

// ## Where and when a visit disturbs

pub fn Plan.reaches(self, crane: Crane, cause: Cause, tree: Position) -> Bool {
  claim result == is_reached(crane, self, cause, tree)

  match cause {
    :work => @places.any(place => place.position.is_within(@work.reach, tree))
    :swing => @swing_reaches(crane, tree)
  }
}

fn Plan.swing_reaches(self, crane: Crane, tree: Position) -> Bool {
  claim result == is_reached(crane, self, :swing, tree)

  spec stops = route(crane, self)
  var from = crane.parking
  for done, place in @places {
    invariant from == stops[done]
    invariant every leg in 0..done {
      not (Swing { from: stops[leg], to: stops[leg + 1] }).comes_within(crane.swing.reach, tree)
    }

    to = place.position.bearing
    if (Swing { from, to }).comes_within(crane.swing.reach, tree) { return true }
    from = to
  }

  Swing { from, to: crane.parking }.comes_within(crane.swing.reach, tree)
}

pub spec fn Plan.stays_in(self, crane: Crane, sweep: Sweep) -> Bool {
  stops = route(crane, self)
  every leg in 0..stops.size - 1 { sweep.covers(Swing { from: stops[leg], to: stops[leg + 1] }) }
}

pub fn Plan.sweep(self, crane: Crane) -> Sweep {
  claim @stays_in(crane, result)

  geometry.sweep(crane.parking, @places.map(place => place.position.bearing) + [crane.parking])
}

// The names of the trees among `others` that this visit reaches.
pub fn Plan.trees_reached(self, crane: Crane, cause: Cause, others: [Place]) -> List<Text> {
  claim every name: Text {
    result.has(name) == reaches_tree_of(crane, self, cause, others, name)
  }

  others.filter(place => @reaches(crane, cause, place.position)).map(place => place.tree)
}

pub fn Plan.time_in_crane(self, start: Minute) -> Span {
  Span { from: start, until: start + @minutes }
}

// Nobody says when the basket is at which tree, so the whole route counts for the whole visit.
pub fn Plan.time_disturbing(self, crane: Crane, cause: Cause, start: Minute) -> Span {
  lingers = match cause {
    :work => @work.lingers
    :swing => crane.swing.lingers
  }

  Span { from: start, until: start + @minutes + lingers }
}

pub fn Plan.quiet_period(self, start: Minute) -> Span? {
  quiet = try @quiet
  Span { from: start - quiet.before, until: start + @minutes + quiet.after }
}

// ## Finding clashes

// `own` is a span of the new visit's, as if that began at 0. Returns the starts at which it would
// overlap `fixed`.
pub fn starts_meeting(own: Span, fixed: Span) -> Span {
  Span { from: fixed.from - own.until + 1, until: fixed.until - own.from }
}

// Each way in which `new` clashes with a booked visit, at any of the starts that are `wanted`.
pub fn find(
  crane: Crane,
  new: Plan,
  wanted: Span,
  booked: Plan,
  booked_start: Minute,
) -> List<Clash> {
  claim every start in wanted.from..wanted.until {
    result.any(clash => clash.starts.has(start))
      == not can_both_go(crane, new, start, booked, booked_start)
  }

  claim every clash in result { clash.starts.overlaps(wanted) }

  // Each clash has just the starts at which it happens, wanted or not, and just its trees.
  claim every clash in result {
    every start: Int {
      clash.starts.has(start) == has_clash(crane, clash.kind, new, start, booked, booked_start)
    }
  }

  claim every clash in result {
    every tree: Text {
      clash.trees.has(tree) == involves(crane, clash.kind, new, booked, tree)
    }
  }

  // None is left out because another rules out the same starts.
  claim every kind: ClashKind, start: Int {
    if wanted.has(start) and has_clash(crane, kind, new, start, booked, booked_start) {
      result.any(clash => clash.kind == kind)
    }
  }

  var found = List<Clash>()
  in_use = starts_meeting(new.time_in_crane(0), booked.time_in_crane(booked_start))
  if in_use.overlaps(wanted) {
    found.push(Clash { kind: :crane_in_use, trees: [], starts: in_use })
  }

  if new.study == booked.study { return found }

  for cause in Cause.all {
    if booked.quiet_period(booked_start) is some(quiet) {
      starts = starts_meeting(new.time_disturbing(crane, cause, 0), quiet)
      if starts.overlaps(wanted) {
        trees = new.trees_reached(crane, cause, booked.places)
        if not trees.is_empty() { found.push(Clash { kind: :disturbs(cause), trees, starts }) }
      }
    }

    if new.quiet_period(0) is some(quiet) {
      starts = starts_meeting(quiet, booked.time_disturbing(crane, cause, booked_start))
      if starts.overlaps(wanted) {
        trees = booked.trees_reached(crane, cause, new.places)
        if not trees.is_empty() {
          found.push(Clash { kind: :is_disturbed(cause), trees, starts })
        }
      }
    }
  }

  found
}

// The harm itself, with no reaches or routes: nobody from another study is in a tree while it's
// meant to be quiet.
pub proof fn nobody_climbs_a_quiet_tree(
  crane: Crane,
  a: Plan,
  a_start: Minute,
  b: Plan,
  b_start: Minute,
  shared: Place,
  minute: Int,
) {
  require a.study != b.study and a.places.has(shared) and b.places.has(shared)
  require a_start <= minute < a_start + a.minutes
  require b.quiet_period(b_start) is some(quiet) and quiet.has(minute)
  claim not can_both_go(crane, a, a_start, b, b_start)
}

// Nor does the jib pass over it, on any leg of another study's route.
pub proof fn nobody_swings_over_a_quiet_tree(
  crane: Crane,
  a: Plan,
  a_start: Minute,
  b: Plan,
  b_start: Minute,
  leg: Int,
  place: Place,
  minute: Int,
) {
  require a.study != b.study and b.places.has(place) and 0 <= leg <= a.places.size
  require Swing {
    from: if leg == 0 { crane.parking } else { a.places[leg - 1].position.bearing },
    to: a.places.get(leg)?.position.bearing else crane.parking,
  }.passes(place.position.bearing)

  require a_start <= minute < a_start + a.minutes
  require b.quiet_period(b_start) is some(quiet) and quiet.has(minute)
  claim not can_both_go(crane, a, a_start, b, b_start)

  spec stops = route(crane, a)
  spec swing = Swing { from: stops[leg], to: stops[leg + 1] }
  geometry.swing_reaches_every_tree_under_it(swing, place.position, crane.swing.reach)
}
