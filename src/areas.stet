// When a visit disturbs a quiet zone. A zone doesn't hold the crane and disturbs nothing, so that's
// the only way in which the two can clash.
import ./clashes { Cause, Crane, Minute, Place, Plan }
import ./schedules { Schedule }

// A zone, together with where the station's records say that its trees are.
pub data Area { study: Text, places: List<Place>, schedule: Schedule }

// Whether the visit would disturb any of these trees that it reaches by this cause.
pub fn Area.minds(self, crane: Crane, cause: Cause, plan: Plan, start: Minute, now: Int) -> Bool {
  @schedule.needs_quiet_during(plan.time_disturbing(crane, cause, start), now)
    and plan.study != @study
}

pub fn Area.trees_disturbed(
  self,
  crane: Crane,
  cause: Cause,
  plan: Plan,
  start: Minute,
  now: Int,
) -> List<Text> {
  if not @minds(crane, cause, plan, start, now) { return [] }
  plan.trees_reached(crane, cause, @places)
}
