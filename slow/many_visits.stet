// Makes each kind of correction with 20,000 visits booked, which takes about a minute to
// set up. Build it, and run it in an empty folder with the settings that test/service.stet names.
import /test/full_calendar { Shape }

const many = Shape {
  name: "many",
  studies: 20,
  trees_per_study: 20,
  visits_per_study: 999,
  trees_per_visit: 1,
  quiet_days: 90,
  hours_apart: 72,  // so that they're quicker to book
}

fn main() { full_calendar.fill_and_correct(many) }
