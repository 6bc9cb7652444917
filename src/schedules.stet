// When a quiet zone needs its quiet.
import ./clashes { Minute, minutes_per_day }

pub type QuietLength = Int
  where 1 <= it <= 366 * minutes_per_day, "must be from 1 minute to 366 days"

pub type Days = Int where 1 <= it <= 366, "must be from 1 to 366"

// Quiet for `minutes` from `start`, repeated every 24 hours, `days` times in all.
pub data Schedule { start: Minute, minutes: QuietLength, days: Days }
  where @days == 1 or @minutes < minutes_per_day

// When the last repeat ends.
pub fn Schedule.end(self) -> Int { @start + (@days - 1) * minutes_per_day + @minutes }

// Only the quiet from the next minute on ever counts.
pub fn Schedule.is_over(self, now: Int) -> Bool { @end() <= now + 1 }
