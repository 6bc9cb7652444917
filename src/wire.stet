// The forms that several routes read and send.
import json { Json }
import server/http
import server/store
import ./clashes { last_minute, Minute }
import ./spans { Span }

// ## Times

pub type WholeMinute = Moment
  where it.micros() % 60_000_000 == 0 and 0 <= clashes.minute_of(it) <= last_minute,
    "must be a whole minute, from 1970 to 9000"

// A Moment can't hold every Int of minutes, so this only speaks of those within 9,000 years of
// 1970.
pub spec fn stands_for(time: Moment, minutes: Int) -> Bool {
  minutes.abs() > 9_000 * 366 * 1_440 or time.micros() == minutes * 60_000_000
}

pub fn minute(time: WholeMinute) -> Minute {
  claim stands_for(time, result)

  clashes.minute_of(time)
}

pub fn moment(minutes: Int) -> Moment {
  claim stands_for(result, minutes)

  Moment.epoch() + minutes * 1m
}

// A caller is told the last start that a span has, which they can use as it is.
pub fn first_and_last(starts: Span) -> (Moment, Moment) {
  (moment(starts.from), moment(starts.until - 1))
}

// ## Lists

pub type PageSize = Int where 1 <= it <= 200
pub data Paging is http.Query { cursor: Text = "", limit: PageSize = 50 }

// `next` is the following page's cursor.
pub data Listing<T> { items: List<T>, next: Text? }
pub Listing<T: Json> is Json { writes_null = true }

pub fn listing<T: Owned>(take page: store.Page<T>) -> Listing<T> {
  Listing { items: take page.items, next: take page.next }
}
