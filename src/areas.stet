// When a visit disturbs a quiet zone. A zone doesn't hold the crane and disturbs nothing, so that's
// the only way in which the two can clash.
import ./clashes { Cause, Crane, Minute, Place, Plan }
import ./schedules { Schedule }
import ./spans { Span }

// A zone, together with where the station's records say that its trees are.
pub data Area { study: Text, places: List<Place>, schedule: Schedule }

// ## The rule

// Whether it's another study's visit, and lasts or lingers into quiet that's still to come.
pub spec fn Area.is_exposed_to(
  self,
  crane: Crane,
  cause: Cause,
  plan: Plan,
  start: Int,
  now: Int,
) -> Bool {
  lingers = if cause is :work { plan.work.lingers } else { crane.swing.lingers }
  plan.study != @study and @schedule.has_quiet_in(start, start + plan.minutes + lingers, now)
}

pub spec fn Area.is_disturbed_by(
  self,
  crane: Crane,
  cause: Cause,
  plan: Plan,
  start: Int,
  now: Int,
) -> Bool {
  @is_exposed_to(crane, cause, plan, start, now)
    and any place in @places { clashes.is_reached(crane, plan, cause, place.position) }
}

// ## Finding what's disturbed

// Whether the visit would disturb any of these trees that it reaches by this cause.
pub fn Area.minds(self, crane: Crane, cause: Cause, plan: Plan, start: Minute, now: Int) -> Bool {
  claim result == @is_exposed_to(crane, cause, plan, start, now)

  @schedule.needs_quiet_during(plan.time_disturbing(crane, cause, start), now)
    and plan.study != @study
}

pub fn Area.trees_disturbed(
  self,
  crane: Crane,
  cause: Cause,
  plan: Plan,
  start: Minute,
  now: Int,
) -> List<Text> {
  claim result.is_empty() == not @is_disturbed_by(crane, cause, plan, start, now)
  claim every tree: Text {
    result.has(tree)
      == (@is_disturbed_by(crane, cause, plan, start, now)
        and clashes.reaches_tree_of(crane, plan, cause, @places, tree))
  }

  if not @minds(crane, cause, plan, start, now) { return [] }
  plan.trees_reached(crane, cause, @places)
}

// For each repeat, the starts at which the zone would mind the visit, if any of those are `wanted`.
pub fn Area.starts_minded(
  self,
  crane: Crane,
  cause: Cause,
  plan: Plan,
  wanted: Span,
  now: Int,
) -> List<Span> {
  claim every starts in result { starts.overlaps(wanted) }
  claim every starts in result {
    every start: Int {
      if starts.has(start) { @is_exposed_to(crane, cause, plan, start, now) }
    }
  }

  claim every start: Int {
    if wanted.has(start) and @is_exposed_to(crane, cause, plan, start, now) {
      any starts in result { starts.has(start) }
    }
  }

  if plan.study == @study or wanted.until <= wanted.from { return [] }
  own = plan.time_disturbing(crane, cause, 0)
  at_stake = Span { from: wanted.from, until: wanted.until - 1 + own.until }
  @schedule.repeats_during(at_stake, now).map(quiet => clashes.starts_meeting(own, quiet))
}
