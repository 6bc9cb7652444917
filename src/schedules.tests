test "a span meets just the repeats that it shares a minute to come with" {
  schedule = each(
    Schedule { start: 2_000, minutes: 1, days: 3 },
    Schedule { start: 2_000, minutes: 1_439, days: 3 },
    Schedule { start: 2_000, minutes: 2_880, days: 1 },
  )

  // Each is at the edge of a repeat, or far from them all.
  times = [0, 1_999, 2_000, 2_001, 3_438, 3_439, 3_440, 3_441, 4_879, 4_880, 4_881, 6_319, 9_999]
  for now in times {
    for from in times {
      for until in times {
        shared = List.filled_by(schedule.days, day => day).filter(day => {
          begins = 2_000 + day * 1_440
          max(max(begins, from), now + 1) < min(begins + schedule.minutes, until)
        })

        span = Span { from, until }
        expect schedule.repeats_during(span, now) == shared.map(day => schedule.repeat(day, now))
        expect schedule.needs_quiet_during(span, now) == not shared.is_empty()
      }
    }
  }
}
