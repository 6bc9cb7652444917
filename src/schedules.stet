// When a quiet zone needs its quiet.
import ./clashes { Minute, minutes_per_day }
import ./spans { Span }

pub type QuietLength = Int
  where 1 <= it <= 366 * minutes_per_day, "must be from 1 minute to 366 days"

pub type Days = Int where 1 <= it <= 366, "must be from 1 to 366"

// Quiet for `minutes` from `start`, repeated every 24 hours, `days` times in all.
pub data Schedule { start: Minute, minutes: QuietLength, days: Days }
  where @days == 1 or @minutes < minutes_per_day

// Whether this day's repeat has a minute that's after `now`, and from `from` up to `until`.
pub spec fn Schedule.meets(self, day: Int, from: Int, until: Int, now: Int) -> Bool {
  begins = @start + day * 1_440
  0 <= day < @days and max(max(begins, from), now + 1) < min(begins + @minutes, until)
}

pub spec fn Schedule.has_quiet_in(self, from: Int, until: Int, now: Int) -> Bool {
  any day: Int { @meets(day, from, until, now) }
}

// When the last repeat ends.
pub fn Schedule.end(self) -> Int { @start + (@days - 1) * minutes_per_day + @minutes }

// Only the quiet from the next minute on ever counts.
pub fn Schedule.is_over(self, now: Int) -> Bool {
  claim result == every from: Int, until: Int { not @has_quiet_in(from, until, now) }

  prove @end() <= now + 1
    or (@meets(@days - 1, @start, @end(), now) and @has_quiet_in(@start, @end(), now))
  @end() <= now + 1
}

// What's still to come of one repeat, which may be nothing. The first is on day 0.
fn Schedule.repeat(self, day: Int, now: Int) -> Span {
  begins = @start + day * minutes_per_day
  Span { from: max(begins, now + 1), until: begins + @minutes }
}

// The first day whose repeat overlaps the span, and the day after the last.
fn Schedule.days_during(self, span: Span, now: Int) -> (Int, Int) {
  claim every day: Int {
    (result.0 <= day < result.1) == @meets(day, span.from, span.until, now)
  }

  from = max(span.from, now + 1)
  if span.until <= from { return (0, 0) }
  ended = (from - @start - @minutes).floor_div(minutes_per_day) + 1
  begun = (span.until - 1 - @start).floor_div(minutes_per_day) + 1
  (max(ended, 0), min(begun, @days))
}

pub fn Schedule.needs_quiet_during(self, span: Span, now: Int) -> Bool {
  claim result == @has_quiet_in(span.from, span.until, now)

  (first, after_last) = @days_during(span, now)
  first < after_last
}

pub fn Schedule.repeats_during(self, span: Span, now: Int) -> List<Span> {
  claim every quiet in result {
    any day in 0..@days {
      @meets(day, span.from, span.until, now) and quiet == @repeat(day, now)
    }
  }

  claim every day in 0..@days {
    if @meets(day, span.from, span.until, now) { result.has(@repeat(day, now)) }
  }

  (first, after_last) = @days_during(span, now)
  var found = List<Span>()
  for day in first..after_last { found.push(@repeat(day, now)) }

  found
}
